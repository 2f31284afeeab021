// What a channel should read along the track, and how far from that it may be.
import ./units { Millimeters, Position, Reading }

// How far a reading may be from its nominal.
pub type Limit = Reading where it > 0

// Track on the earlier run's odometer, ends included, whose nominal runs straight from `start` to
// `end`.
pub data Section {
  from: Position,
  to: Position,
  start: Reading,
  end: Reading,
  limit: Limit? = none,
} where from < to

// One channel's sections, in order along the track. They may touch, but never overlap.
pub type Profile { pub readonly sections: List<Section> }
  claim every j in 0..@sections.size {
    every i in 0..j { @sections[i].to <= @sections[j].from }
  }

// Two sections that overlap, by their indexes in the list that was given.
pub data Overlap { first: Int, second: Int }

// The sections may be in any order. Fails with Overlap.
pub fn Profile.new(sections: [Section]) -> Profile {
  claim succeeds == every j in 0..sections.size {
    every i in 0..j { not overlap(sections[i], sections[j]) }
  }

  claim if fails Overlap(pair) {
    0 <= pair.first < pair.second < sections.size
      and overlap(sections[pair.first], sections[pair.second])
  }

  claim if succeeds {
    sections.all(section => result.sections.has(section))
      and result.sections.all(section => sections.has(section))
  }

  var order = List.filled_by(sections.size, i => i)
  order.sort_by(i => sections[i].from)
  var in_order = List<Section>()
  for k, i in order {
    invariant in_order.size == k and every done in 0..k { in_order[done] == sections[order[done]] }
    invariant every b in 0..k {
      every a in 0..b { in_order[a].to <= in_order[b].from }
    }

    if k > 0 and sections[i].from < in_order[k - 1].to {
      fail Overlap { first: min(order[k - 1], i), second: max(order[k - 1], i) }
    }

    in_order.push(sections[i])
  }

  Profile { sections: in_order }
}

spec fn overlap(one: Section, other: Section) -> Bool {
  one.from < other.to and other.from < one.to
}

pub fn Profile.empty() -> Profile { Profile { sections: [] } }

// Where two sections touch, the one that begins there has the place.
pub fn Profile.section_at(self, at: Millimeters) -> Section? {
  claim (result is not none) == @sections.any(section => section.from <= at <= section.to)
  claim if result is some(found) {
    @sections.has(found)
      and found.from <= at <= found.to
      and @sections.all(other => other.from != at or other == found)
  }

  section = try @sections.get(@sections.partition_point(section => section.from <= at) - 1)
  if at <= section.to { section } else { none }
}

// How much of the track from `from` to `to` is in no section that has a limit.
pub fn Profile.length_without_limit(self, from: Position, to: Position) -> Millimeters {
  require from <= to

  claim 0 <= result <= to - from
  claim (result == 0) == every at in from..to { @has_limit_after(at) }

  var length = 0, done = from
  for i, section in @sections {
    invariant from <= done <= to and 0 <= length <= done - from
    invariant (length == 0) == every at in from..done { @has_limit_after(at) }
    invariant done == to
      or every k in 0..i { @sections[k].limit is none or @sections[k].to <= done }

    if section.limit is none { continue }
    start = section.from.clamp(done, to)
    length += start - done
    done = section.to.clamp(start, to)
  }

  length + (to - done)
}

// A section with a limit takes in the millimeter that begins at this place.
spec fn Profile.has_limit_after(self, at: Int) -> Bool {
  @sections.any(section => section.limit is not none and section.from <= at < section.to)
}

pub fn Section.nominal_at(self, at: Millimeters) -> Reading {
  require @from <= at <= @to

  // It's on the line, to the nearest millionth.
  spec rise_so_far = (@end.units - @start.units) * (at - @from)
  claim 2 * ((result.units - @start.units) * (@to - @from) - rise_so_far).abs() <= @to - @from

  rise = (@end - @start).mul_div(at - @from, @to - @from, :half_even)
    else panic("a part of the rise is no larger than all of it")
  @start + rise
}
