// What the tests share: ways to make up two runs, to spoil them and to align them.
import math { tau }
import random
import ./aligner { Alignment, Options }
import ./anchors { Anchor, Limits }
import ./changes { Change, Kind }
import ./coverage { Cause }
import ./demo
import ./design { Limit, Profile, Section }
import ./made_up { Defect, Pass, Patch, PatchKind, Scenario, Survey }
import ./runs { Channel, Run }
import ./units { Amount, Millimeters, Reading }
import ./work { Forecast }

pub fn aligned(survey: Survey, options: Options = Options {}) -> Alignment {
  aligner.align(survey.earlier, survey.new, survey.anchors, options)
}

// For runs whose odometers agree, so that each row is matched at its own distance.
pub const exactly = Options { limits: Limits { drift: 0, anchor_tolerance: 0 } }

// What the command `demo` makes up, with its usual length and drift.
pub fn demo_line(seed: Int = 1) -> Scenario { demo.scenario(seed, 3_000_000, 3000) }

pub fn demo_survey(seed: Int = 1) -> Survey { demo_line(seed).survey() }

pub fn dip(at: Int, width: Int, earlier_depth: F64, new_depth: F64) -> Defect {
  Defect { at, width, earlier_depth, new_depth }
}

// Both runs' odometers start together here, so a dropout's range means about the same in either.
pub const in_step = Scenario { length: 400_000, anchor_spacing: 400_000, start_offset: 0 }

pub fn only_rows(run: Run, keep: fn(Int) -> Bool) -> Run {
  rows = List.filled_by(run.positions.size, row => row).filter(row => keep(row))
  channels = run.channels.map(channel => Channel {
    ..channel,
    readings: rows.map(row => channel.readings[row]),
  })

  Run(rows.map(row => run.positions[row]), channels)
}

// The run with one channel's readings passed through a function of the position.
pub fn altered(run: Run, channel: Int, alter: fn(Int, Reading) -> Reading?) -> Run {
  var channels = copy run.channels
  for row, position in run.positions {
    if channels[channel].readings[row] is some(reading) {
      channels[channel].readings[row] = alter(position, reading)
    }
  }

  Run(run.positions, channels)
}

// A smooth dip in one channel, by its middle on the run's own odometer.
pub fn with_dip(
  run: Run,
  channel: Int,
  middle: Millimeters,
  length: Millimeters,
  depth: F64,
) -> Run {
  altered(run, channel, (at, reading) => {
    if 2 * (at - middle).abs() >= length { return reading }
    fall = depth * (1.0 + (tau * F64(at - middle) / F64(length)).cos()) / 2.0
    units.reading_from_float((F64(reading.units) / 1e6 - fall).round_to(3))
  })
}

// Each row between the two distances has the readings of the row that's `rows` before it.
pub fn with_slip(run: Run, from: Millimeters, to: Millimeters, rows: Int) -> Run {
  Run(run.positions, run.channels.map(channel => Channel {
    ..channel,
    readings: List.filled_by(run.positions.size, row => {
      channel.readings[if from < run.positions[row] < to { row - rows } else { row }]
    }),
  }))
}

// How a car records the track that it didn't measure.
pub type Recording = empty_cells | no_rows

// The range includes both its ends, and is on the odometer of the run that loses it.
pub data Dropout { pass: Pass, recording: Recording, from: Millimeters, to: Millimeters }

pub fn with_dropout(survey: Survey, dropout: Dropout) -> Survey {
  match dropout.pass {
    :earlier => Survey { ..survey, earlier: dropout.cut(survey.earlier) }
    :new => Survey { ..survey, new: dropout.cut(survey.new) }
  }
}

fn Dropout.cut(self, run: Run) -> Run {
  is_lost = run.positions.map(at => @from <= at <= @to)
  if @recording == :no_rows { return only_rows(run, row => not is_lost[row]) }

  Run(run.positions, run.channels.map(channel => Channel {
    ..channel,
    readings: List.filled_by(is_lost.size, row => if is_lost[row] {
      none
    } else {
      channel.readings[row]
    }),
  }))
}

pub type Decimeters = Int where 0 <= it <= 600
pub data AnyDropout { pass: Pass, recording: Recording, start: Decimeters, length: Decimeters }
pub type AnyDropouts = List<AnyDropout> where it.size <= 5

pub fn AnyDropout.after(self, place: Int) -> Dropout {
  from = place + @start * 100
  Dropout { pass: @pass, recording: @recording, from, to: from + @length * 100 }
}

// The run with these channels, in this order. One that it doesn't have is added with no readings.
pub fn with_columns(run: Run, names: [Str]) -> Run {
  Run(run.positions, names.map(name => if run.find_channel(name) is some(i) {
    run.channels[i]
  } else {
    Channel { name, readings: List.filled(run.positions.size, none) }
  }))
}

pub fn with_only(survey: Survey, name: Str) -> Survey {
  Survey {
    ..survey,
    earlier: with_columns(survey.earlier, [name]),
    new: with_columns(survey.new, [name]),
  }
}

pub fn level_only(survey: Survey) -> Survey { with_only(survey, "level") }

// Two rows of each of these channels, which is too little to match.
pub fn two_rows(from: Int, to: Int, names: [Str]) -> Run {
  Run([from, to], names.map(name => Channel { name, readings: [0.0, 0.0] }))
}

// Wherever the track counts as matched, the true place is within the stated uncertainty.
pub fn is_honest(alignment: Alignment, true_new: fn(Int) -> Int) -> Bool {
  for span in alignment.coverage.matched {
    for at in span.from..=span.to by 1000 {
      if (alignment.mapping.to_new(at) - true_new(at)).abs() > span.uncertainty { return false }
    }
  }

  true
}

pub fn all_changes(alignment: Alignment) -> List<Change> {
  alignment.channels.flat_map(channel => channel.changes)
}

pub fn all_possible(alignment: Alignment) -> List<Change> {
  alignment.channels.flat_map(channel => channel.possible.map(possible => possible.change))
}

pub fn is_deterioration_near(alignment: Alignment, at: Int) -> Bool {
  (all_changes(alignment) + all_possible(alignment)).any(
    change => change.peak.kind() == :deterioration and change.from - 2000 <= at <= change.to + 2000
  )
}

// The cause that a long patch should be given.
pub table cause_of(kind: PatchKind) -> Cause {
  :flat       => :flat
  :repetitive => :repetitive
  :missing    => :missing
  :relaid     => :mismatch
}

// One ambiguous stretch takes in all of this track. Both ends are in meters.
pub fn is_ambiguous(alignment: Alignment, from: Int, to: Int) -> Bool {
  alignment.coverage.ambiguous.any(
    stretch => stretch.from <= from * 1000 and to * 1000 <= stretch.to
  )
}

pub fn has_demo_stretches(alignment: Alignment) -> Bool {
  [700, 1350, 2250].all(at => is_ambiguous(alignment, at, at))
}

// Each of the peaks is within 1.5 m of its place, which is in meters.
fn are_near(peaks: [Millimeters], places: [F64]) -> Bool {
  peaks.size == places.size
    and List
      .filled_by(peaks.size, i => F64(peaks[i]) / 1000.0 - places[i])
      .all(error => error.abs() <= 1.5)
}

// The channel has just these changes, by their kinds and their peaks' places in meters.
pub fn expect_changes(alignment: Alignment, name: Str, expected: [(Kind, F64)]) {
  channel =
    alignment.channels.first_where(each => each.name == name) else panic("there's no {name}")
  expect channel.changes.map(change => change.peak.kind()) == expected.map(entry => entry.0)
  expect are_near(channel.changes.map(change => change.peak.at), expected.map(entry => entry.1))
}

// Level has the demo's three changes, and deteriorations at these places.
pub fn expect_demo_changes(alignment: Alignment, more: [F64] = []) {
  var expected: List<(Kind, F64)> = [
    (:deterioration, 250),
    (:deterioration, 1750),
    (:improvement, 2600),
  ]
  for at in more { expected.push((:deterioration, at)) }
  expected.sort_by(entry => entry.1)
  expect_changes(alignment, "level", expected)
}

// Limits the level along all of the demo's line, with 60 days between the runs.
pub fn level_limited_to(limit: Limit) -> Options {
  section = Section { from: 0, to: 3_000_000, start: 0.0, end: 0.0, limit }
  Options {
    design: Map.of_pairs([("level", Profile([section]))]),
    forecast: Forecast { days: 60, ahead: 60 },
  }
}

// The work list has just these sites in level, by their peaks' places in meters.
pub fn expect_sites(alignment: Alignment, over: [F64], due: [F64]) {
  expect alignment.work.all(site => site.channel == "level")
  expect alignment.work.map(site => site.peak.state is :over)
    == over.map(_ => true) + due.map(_ => false)
  expect are_near(alignment.work.map(site => site.peak.at), over + due)
}

// What a channel reads from one place to another, inclusive. Where two overlap, the later counts.
pub type Plateau = (Millimeters, Millimeters, Reading?)

// Both runs have the first 600 m of the demo's level, so they match exactly. A second channel,
// twist, reads 0 but for these plateaus.
pub fn twist_survey(earlier: [Plateau], new: [Plateau]) -> Survey {
  track = only_rows(demo_survey().earlier, row => row <= 2400)
  Survey {
    earlier: with_twist(track, earlier),
    new: with_twist(track, new),
    anchors: [Anchor { name: "start", earlier: 0, new: 0 }],
  }
}

pub fn with_twist(run: Run, plateaus: [Plateau]) -> Run {
  with_channel(Run(run.positions, [run.channels[0]]), "twist", plateaus)
}

// Adds a channel that reads 0 but for these plateaus.
pub fn with_channel(run: Run, name: Str, plateaus: [Plateau]) -> Run {
  var readings = List<Reading?>()
  for at in run.positions {
    plateau = plateaus.last_where(((from, to, _)) => from <= at <= to)
    readings.push(if plateau is some(found) { found.2 } else { 0.0 })
  }

  Run(run.positions, run.channels + [Channel { name, readings }])
}

// Adds a channel to both runs. `signal` is given the run, a row and that row's distance.
pub fn with_signal(survey: Survey, name: Str, signal: fn(Pass, Int, Int) -> F64) -> Survey {
  both = [(Pass.earlier, survey.earlier), (Pass.new, survey.new)].map(((pass, run)) => {
    readings = List.filled_by(run.positions.size, row => {
      units.reading_from_float(signal(pass, row, run.positions[row]))
    })

    Run(run.positions, run.channels + [Channel { name, readings }])
  })

  Survey { ..survey, earlier: both[0], new: both[1] }
}

// Plateaus of a few rows, in whole numbers so that ties are common, on either side of the start of
// an ambiguous stretch at 70 m. A few are empty.
pub fn drawn_plateaus(edit rng: random.Rng) -> List<Plateau> {
  List.filled_by(rng.below(50), _ => {
    from = 30_000 + rng.below(45_000)
    reading: Reading? = if rng.below(20) == 0 { none } else { Amount(rng.between(-9, 9)) }
    (from, from + rng.below(2500), reading)
  })
}

// Two runs with drawn twist and cant, whose level is ambiguous from about 70 m.
pub fn drawn_survey(edit rng: random.Rng, is_in_step: Bool) -> Survey {
  var survey = Scenario {
    seed: rng.below(1_000_000),
    length: 120_000,
    start_offset: if is_in_step { 0 } else { 90 },
    drift: if is_in_step { 0 } else { 3000 },
    patches: [Patch { from: 80_000, to: 130_000, kind: :missing }],
  }.survey()

  for name in ["twist", "cant"] {
    before = drawn_plateaus(edit rng)
    after = before[..rng.below(before.size + 1)] + drawn_plateaus(edit rng)
    survey.earlier = with_channel(survey.earlier, name, before)
    survey.new = with_channel(survey.new, name, after)
  }

  survey
}

// Up to five sections from about 30 m on, in any order. Many touch, are level, or end on a row.
pub fn drawn_sections(edit rng: random.Rng) -> List<Section> {
  var sections = List<Section>(), from = 30_000
  for _ in 0..rng.below(6) {
    if rng.below(2) == 0 { from += rng.below(5000) }
    to = (from + 1 + rng.below(25_000)).round_up(if rng.below(2) == 0 { 250 } else { 1 })
    start = Amount(rng.between(-4, 4))
    end = if rng.below(2) == 0 { start } else { Amount(rng.between(-4, 4)) }
    limit: Limit? = if rng.below(5) == 0 { none } else { Amount(rng.between(1, 12)) }
    sections.push(Section { from, to, start, end, limit })
    from = to
  }

  rng.shuffle(edit sections)
  sections
}

// A plain model of the design: the nominal and the limit at a place, if a section has it.
pub fn designed_at(sections: [Section], at: Millimeters) -> (Amount, Limit?)? {
  section = try sections.filter(each => each.from <= at <= each.to).max_by(each => each.from)
  rise = (section.end - section.start) * (at - section.from)
  (section.start + rise.div(section.to - section.from, :half_even), section.limit)
}
