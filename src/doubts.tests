// Checks both lists against a slow, plain model of README.md's rules. The model takes the match and
// the lookups in the earlier run as given, since those have their own claims.
import random
import ./aligner { Alignment, Options }
import ./design { Profile, Section }
import ./helpers {
  Plateau, aligned, designed_at, drawn_plateaus, drawn_sections, only_rows, with_twist,
}
import ./made_up { Patch, Scenario, Survey }
import ./units { Amount, Reading }

const twist = 1
const threshold: Amount = 2.0

data Model { survey: read Survey, alignment: read Alignment, nominal: Reading, sections: [Section] }

// The row measured from the nearest earlier reading if it has changed, which is what the Bool says,
// and otherwise from the value at its mapped place. Returns none if it wasn't compared.
fn Model.measure(self, row: Int) -> (Difference, Bool)? {
  new_at = @survey.new.positions[row]
  at = @alignment.mapping.to_earlier(new_at)
  reach = try @alignment.coverage.uncertainty_at(at)
  new = try @survey.new.channels[twist].readings[row]
  nearby = try @survey.earlier.readings_around(twist, at - reach, at + reach)
  has_changed =
    nearby.all(other => new >= other + threshold) or nearby.all(other => new <= other - threshold)
  earlier: Reading = if has_changed {
    nearby.min_by(other => (new - other).abs()) else panic("there's a reading")
  } else {
    @survey.earlier.reading_at(twist, at) else panic("none is missing")
  }

  nominal = if designed_at(@sections, at) is some(designed) { designed.0 } else { @nominal }
  growth = (new - nominal).abs() - (earlier - nominal).abs()
  (Difference { at, new_at, earlier, new, growth }, has_changed)
}

fn size_of(reading: Difference) -> Amount { (reading.new - reading.earlier).abs() }

fn are_together(a: Difference, b: Difference) -> Bool {
  (a.at - b.at).abs() <= 1000 and (a.new > a.earlier) == (b.new > b.earlier)
}

fn Model.listed(self, readings: [Difference]) -> List<Change> {
  var groups = List<List<Difference>>()
  for i, reading in readings {
    if i == 0
        or not are_together(readings[i - 1], reading)
        or @alignment.coverage.ambiguity_between(readings[i - 1].at, reading.at) is not none {
      groups.push([])
    }

    groups[groups.size - 1].push(reading)
  }

  groups.flat_map(group => split(group))
}

fn split(group: [Difference]) -> List<Change> {
  sizes = group.map(reading => size_of(reading))
  for next in 1..sizes.size {
    highest = sizes[..next].find_max_by(size => size) else panic("there's a reading")
    lowest = highest + (sizes[highest..next].find_min_by(size => size) else panic("so there is"))
    if min(sizes[highest], sizes[next]) >= sizes[lowest] + threshold {
      return [whole(group[..lowest + 1])] + split(group[lowest + 1..])
    }
  }

  [whole(group)]
}

fn whole(group: [Difference]) -> Change {
  has_grown = group.any(reading => reading.growth >= threshold)
  peak = group.max_by(reading => if has_grown { reading.growth } else { size_of(reading) })
    else panic("there's a reading")
  Change { from: group[0].at, to: group[group.size - 1].at, peak }
}

// The first and last place of each stretch of the new run that's held.
fn Model.held(self) -> List<(Int, Int)> {
  new = @survey.new
  readings = new.channels[twist].readings
  var stretches = List<(Int, Int)>()
  for row, at in new.positions {
    if row > 0
        and readings[row] is not none
        and readings[row] == readings[row - 1]
        and at - new.positions[row - 1] <= 2 * new.spacing {
      stretches[stretches.size - 1].1 = at
    } else {
      stretches.push((at, at))
    }
  }

  stretches.filter(((from, to)) => to - from >= 10_000)
}

fn is_stuck(change: Change, held: [(Int, Int)]) -> Bool {
  change.peak.growth < 0 and held.any(((from, to)) => from <= change.peak.new_at <= to)
}

fn Model.lists(self) -> (List<Change>, List<PossibleChange>) {
  measured = List.filled_by(@survey.new.positions.size, row => row).filter_map(row => @measure(row))
  changed = measured.filter(each => each.1).map(each => each.0)
  doubtful = measured
    .filter(each => not each.1)
    .map(each => each.0)
    .filter(
      reading => size_of(reading) >= threshold
        and not changed.any(other => are_together(reading, other))
    )

  held = @held()
  changes = @listed(changed)
  possible = (changes.filter(change => is_stuck(change, held)) + @listed(doubtful)).map(
    change => PossibleChange {
      change,
      doubt: if is_stuck(change, held) { :stuck } else { :misalignment },
    }
  )

  (
    changes.filter(change => not is_stuck(change, held)),
    possible.sorted_by(each => each.change.from),
  )
}

type Nominal = Int where -2 <= it <= 2

test "both lists agree with a plain model" (seed: Int, nominal: Nominal, is_in_step: Bool) {
  var rng = random.new(seed)
  track = Scenario {
    seed,
    length: 120_000,
    start_offset: if is_in_step { 0 } else { 90 },
    drift: if is_in_step { 0 } else { 3000 },
    patches: [Patch { from: 80_000, to: 130_000, kind: :missing }],
  }.survey()

  // The new run keeps some of the old shape, and has a stretch of one value and a few lost rows.
  before = drawn_plateaus(edit rng)
  (stuck_at, lost) = (30_000 + rng.below(30_000), 120 + rng.below(160))
  stuck: Plateau = (stuck_at, stuck_at + 9500 + rng.below(1500), Amount(rng.between(-1, 1)))
  plateaus = before[..rng.below(before.size + 1)] + drawn_plateaus(edit rng) + [stuck]
  holed = only_rows(track.new, row => not (lost <= row < lost + seed.floor_mod(3)))
  survey = Survey {
    ..track,
    earlier: with_twist(track.earlier, before),
    new: with_twist(holed, plateaus),
  }

  sections = drawn_sections(edit rng)
  options = Options {
    nominals: Map.of_pairs([("twist", Amount(nominal))]),
    design: Map.of_pairs([("twist", Profile(sections))]),
  }

  alignment = aligned(survey, options)
  found = alignment.channels[twist]
  expect (found.changes, found.possible)
    == Model { survey, alignment, nominal: Amount(nominal), sections }.lists()
}
