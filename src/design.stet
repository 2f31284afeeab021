// What a channel should read along the track, and how far from that it may be.
import ./units { Millimeters, Position, Reading }

// How far a reading may be from its nominal.
pub type Limit = Reading where it > 0

// Track on the earlier run's odometer, ends included, whose nominal runs straight from `start` to
// `end`.
pub data Section {
  from: Position,
  to: Position,
  start: Reading,
  end: Reading,
  limit: Limit? = none,
} where from < to

// One channel's sections, in order along the track. They may touch, but never overlap.
pub type Profile { pub readonly sections: List<Section> }
  claim every j in 0..@sections.size {
    every i in 0..j { @sections[i].to <= @sections[j].from }
  }

// Two sections that overlap, by their indexes in the list that was given.
pub data Overlap { first: Int, second: Int }

// The sections may be in any order. Fails with Overlap.
pub fn Profile.new(sections: [Section]) -> Profile {
  order = List.filled_by(sections.size, i => i).sorted_by(i => sections[i].from)
  for k in 1..order.size {
    (before, after) = (order[k - 1], order[k])
    if sections[after].from < sections[before].to {
      fail Overlap { first: min(before, after), second: max(before, after) }
    }
  }

  Profile { sections: order.map(i => sections[i]) }
}

pub fn Profile.empty() -> Profile { Profile { sections: [] } }

// Where two sections touch, the one that begins there has the place.
pub fn Profile.section_at(self, at: Millimeters) -> Section? {
  section = try @sections.get(@sections.partition_point(section => section.from <= at) - 1)
  if at <= section.to { section } else { none }
}

pub fn Section.nominal_at(self, at: Millimeters) -> Reading {
  require @from <= at <= @to

  rise = (@end - @start).mul_div(at - @from, @to - @from, :half_even)
    else panic("a part of the rise is no larger than all of it")
  @start + rise
}
