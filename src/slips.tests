// Slips, and what they mustn't be confused with. The seeds are fixed, since this is statistical,
// and README.md says how often it fails on others.
import random
import ./aligner { Alignment }
import ./helpers {
  Dropout, Recording, aligned, all_changes, demo_survey, dip, expect_demo_changes, is_ambiguous,
  is_deterioration_near, level_only,
}
import ./made_up { Defect, Pass, Scenario, Survey }
import ./runs { Channel, Run }

// The new run loses its readings between two distances in meters, ends not included.
fn with_lost(survey: Survey, recording: Recording, from: Int, to: Int) -> Survey {
  helpers.with_dropout(survey, Dropout {
    pass: :new,
    recording,
    from: from * 1000 + 1,
    to: to * 1000 - 1,
  })
}

test "a slip that's made up 20 m later is flagged, and its old dip isn't due" {
  var survey = demo_survey()
  survey.new = helpers.with_slip(survey.new, 455_000, 475_000, each(8, 4))
  alignment = aligned(survey, helpers.level_limited_to(15.0))
  expect is_ambiguous(alignment, 445, 455)
  expect alignment.coverage.ambiguous.count(stretch => stretch.cause == :mismatch) == 1
  expect_demo_changes(alignment)
  helpers.expect_sites(alignment, over: [], due: [1750, 250])
}

test "a slip is flagged though it has a dropout in it" {
  var survey = demo_survey()
  survey.new = helpers.with_slip(survey.new, 455_000, 485_000, 8)
  alignment = aligned(with_lost(survey, :no_rows, 476, 480))
  expect is_ambiguous(alignment, 445, 455)
  expect_demo_changes(alignment)
}

test "track that has slipped for 15 m or more gives no change, and isn't matched out of place" {
  seed = each(0..80)
  var rng = random.new(seed)
  (from, length) = (rng.between(60_000, 80_000), rng.between(15_000, 50_000))
  rows = rng.between(3, 12) * if rng.below(2) == 0 { 1 } else { -1 }
  depth = F64(rng.below(3) * 6)
  defects: List<Defect> = [dip(from + rng.below(length), 3000, depth, depth)]
  scenario = Scenario { seed, length: 200_000, anchor_spacing: 200_000, defects }
  var survey = if rng.below(2) == 0 { scenario.survey() } else { level_only(scenario.survey()) }

  (new_from, new_to) = (scenario.true_new(from), scenario.true_new(from + length))
  survey.new = helpers.with_slip(survey.new, new_from, new_to, rows)

  alignment = aligned(survey)
  expect all_changes(alignment) == []
  [stretch] = alignment.coverage.ambiguous else panic("there's one stretch")
  expect stretch.from <= from and from + length <= stretch.to

  // A longer slip has pins of its own. They can put those beside it in dispute, and it can seem
  // flat or repetitive.
  if length <= 25_000 {
    expect stretch.cause == :mismatch and stretch.to - stretch.from <= length + 50_000
  }
}

fn has_only_demo_stretches(alignment: Alignment) -> Bool {
  alignment.coverage.ambiguous.size == 3 and helpers.has_demo_stretches(alignment)
}

test "two lone new dips are both listed, and aren't taken for slips" {
  var survey = level_only(demo_survey(135))
  for middle in [174_000, 2_754_000] {
    survey.new = helpers.with_dip(survey.new, 0, middle, 6000, 4.0)
  }

  alignment = aligned(survey)
  expect has_only_demo_stretches(alignment)
  expect_demo_changes(alignment, [161.5, 2738.5])
}

test "a lone new dip in level is listed, and isn't taken for a slip" {
  (seed, middle, peak) = each((88, 1_113_000, 1100.0), (5, 992_000, 979.0))
  var survey = level_only(demo_survey(seed))
  survey.new = helpers.with_dip(survey.new, 0, middle, 6000, 4.0)
  alignment = aligned(survey)
  expect has_only_demo_stretches(alignment)
  expect_demo_changes(alignment, [peak])
}

test "a lone new dip in gauge is listed, and isn't taken for a slip" {
  var survey = helpers.with_only(demo_survey(21), "gauge")
  survey.new = helpers.with_dip(survey.new, 0, 992_000, 4000, 4.0)
  alignment = aligned(survey)
  expect has_only_demo_stretches(alignment)
  helpers.expect_changes(alignment, "gauge", [(:deterioration, 979)])
}

test "a short dropout is counted, and isn't taken for a slip" {
  (seed, from) = each((10, 873), (56, 2459))
  alignment = aligned(with_lost(demo_survey(seed), each(Recording.all), from, from + 4))
  expect has_only_demo_stretches(alignment)
  expect_demo_changes(alignment)
  expect alignment.channels.map(channel => channel.unjudged) == [16, 16]
}

test "a new dip beside a short dropout is listed" {
  var survey = with_lost(demo_survey(21), :no_rows, 992, 996)
  survey.new = helpers.with_dip(survey.new, 0, 984_000, 3000, 8.0)
  alignment = aligned(survey)
  expect has_only_demo_stretches(alignment)
  expect_demo_changes(alignment, [971])
  expect alignment.channels.map(channel => channel.unjudged) == [16, 16]
}

// Both runs have their rows at the same places and distances.
const line = Scenario { length: 130_000, start_offset: 0, drift: 0 }

fn is_listed(alignment: Alignment, at: Millimeters) -> Bool {
  alignment.channels[0].changes.any(change => change.from - 1000 <= at <= change.to + 1000)
}

// The 12 m around this place has a likeness `rows` further on, which is this much the same.
fn with_likeness(run: Run, middle: Millimeters, rows: Int, percent: Int) -> Run {
  Run(run.positions, run.channels.map(channel => Channel {
    ..channel,
    readings: List.filled_by(run.positions.size, row => {
      own = try channel.readings[row]
      if (run.positions[row] - rows * 250 - middle).abs() > 6000 { return own }
      like = try channel.readings[row - rows]
      units.reading_from_float(F64(percent * like.units + (100 - percent) * own.units) / 1e8)
    }),
  }))
}

// Ordinary track has such a likeness at about one place in 1,000.
fn drawn_look_alike(edit rng: random.Rng, middle: Millimeters) -> Survey {
  whole = Scenario { ..line, seed: rng.below(1_000_000) }.survey()
  survey = if rng.below(2) == 0 { whole } else { level_only(whole) }
  rows = rng.between(34, 40) * if rng.below(2) == 0 { 1 } else { -1 }
  percent = rng.between(70, 100)
  Survey {
    ..survey,
    earlier: with_likeness(survey.earlier, middle, rows, percent),
    new: with_likeness(survey.new, middle, rows, percent),
  }
}

test "a lone new dip keeps its track and is listed, though that track has a likeness beside it" {
  var rng = random.new(each(0..100))
  middle = rng.between(60_000, 70_000)
  var survey = drawn_look_alike(edit rng, middle)
  (length, depth) = (rng.between(3000, 12_000), F64(rng.between(4, 10)))
  for channel in 0..survey.new.channels.size {
    survey.new = helpers.with_dip(survey.new, channel, middle, length, depth)
  }

  alignment = aligned(survey)
  expect alignment.coverage.ambiguous == [] and is_listed(alignment, middle)
}

test "a dropout is matched or called missing, though its track has a likeness beside it" {
  var rng = random.new(each(0..100))
  middle = rng.between(60_000, 70_000)
  survey = drawn_look_alike(edit rng, middle)
  half = rng.between(500, 5000)
  (pass, recording) = (Pass.all[rng.below(2)], Recording.all[rng.below(2)])
  dropout = Dropout { pass, recording, from: middle - half, to: middle + half }
  stretches = aligned(helpers.with_dropout(survey, dropout)).coverage.ambiguous
  expect stretches.all(stretch => stretch.cause == :missing and half > 2000)
}

test "a new dip keeps its track and is listed, though there's an old one just like it beside it" {
  seed = each(0..200)
  var rng = random.new(seed)
  (old_at, width) = (rng.between(60_000, 70_000), rng.between(3000, 6000))
  at = old_at + (width + rng.between(-1000, 1000)) * if rng.below(2) == 0 { 1 } else { -1 }
  depth = F64(rng.between(8, 12))
  defects: List<Defect> = [
    Defect { at: old_at, width, earlier_depth: depth, new_depth: depth },
    Defect { at, width, earlier_depth: 0.0, new_depth: depth },
  ]

  alignment = aligned(level_only(Scenario { ..line, seed, defects }.survey()))
  expect alignment.coverage.ambiguous == [] and is_listed(alignment, at)
}

test "a dip that's repaired as a like one forms beside it isn't taken for a slip" {
  (seed, apart) = (each(1..4), each(2000, -3500, 6000))
  defects: List<Defect> = [dip(200_000, 3000, 10.0, 0.0), dip(200_000 + apart, 3000, 0.0, 10.0)]
  alignment = aligned(Scenario { seed, length: 400_000, anchor_spacing: 400_000, defects }.survey())
  expect alignment.coverage.ambiguous == []
  expect is_deterioration_near(alignment, 200_000 + apart)
}
