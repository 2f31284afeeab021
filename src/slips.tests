// What a slip mustn't be confused with. The seeds are fixed, since this is statistical, and
// README.md says how often it fails on others.
import random
import ./aligner { Alignment }
import ./helpers { Dropout, Recording, aligned }
import ./made_up { Defect, Pass, Scenario, Survey }
import ./runs { Channel, Run }

// Both runs have their rows at the same places and distances.
const line = Scenario { length: 130_000, start_offset: 0, drift: 0 }

fn is_listed(alignment: Alignment, at: Millimeters) -> Bool {
  alignment.channels[0].changes.any(change => change.from - 1000 <= at <= change.to + 1000)
}

// The 12 m around this place has a likeness `rows` further on, which is this much the same.
fn with_likeness(run: Run, middle: Millimeters, rows: Int, percent: Int) -> Run {
  Run(run.positions, run.channels.map(channel => Channel {
    ..channel,
    readings: List.filled_by(run.positions.size, row => {
      own = try channel.readings[row]
      if (run.positions[row] - rows * 250 - middle).abs() > 6000 { return own }
      like = try channel.readings[row - rows]
      units.reading_from_float(F64(percent * like.units + (100 - percent) * own.units) / 1e8)
    }),
  }))
}

// Ordinary track has such a likeness at about one place in 1,000.
fn drawn_look_alike(edit rng: random.Rng, middle: Millimeters) -> Survey {
  whole = Scenario { ..line, seed: rng.below(1_000_000) }.survey()
  survey = if rng.below(2) == 0 { whole } else { helpers.level_only(whole) }
  rows = rng.between(34, 40) * if rng.below(2) == 0 { 1 } else { -1 }
  percent = rng.between(70, 100)
  Survey {
    ..survey,
    earlier: with_likeness(survey.earlier, middle, rows, percent),
    new: with_likeness(survey.new, middle, rows, percent),
  }
}

test "a lone new dip keeps its track and is listed, though that track has a likeness beside it" {
  var rng = random.new(each(0..100))
  middle = rng.between(60_000, 70_000)
  var survey = drawn_look_alike(edit rng, middle)
  (length, depth) = (rng.between(3000, 12_000), F64(rng.between(4, 10)))
  for channel in 0..survey.new.channels.size {
    survey.new = helpers.with_dip(survey.new, channel, middle, length, depth)
  }

  alignment = aligned(survey)
  expect alignment.coverage.ambiguous == [] and is_listed(alignment, middle)
}

test "a dropout is matched or called missing, though its track has a likeness beside it" {
  var rng = random.new(each(0..100))
  middle = rng.between(60_000, 70_000)
  survey = drawn_look_alike(edit rng, middle)
  half = rng.between(500, 5000)
  (pass, recording) = (Pass.all[rng.below(2)], Recording.all[rng.below(2)])
  dropout = Dropout { pass, recording, from: middle - half, to: middle + half }
  stretches = aligned(helpers.with_dropout(survey, dropout)).coverage.ambiguous
  expect stretches.all(stretch => stretch.cause == :missing and half > 2000)
}

test "a new dip keeps its track and is listed, though there's an old one just like it beside it" {
  seed = each(0..200)
  var rng = random.new(seed)
  (old_at, width) = (rng.between(60_000, 70_000), rng.between(3000, 6000))
  at = old_at + (width + rng.between(-1000, 1000)) * if rng.below(2) == 0 { 1 } else { -1 }
  depth = F64(rng.between(8, 12))
  defects: List<Defect> = [
    Defect { at: old_at, width, earlier_depth: depth, new_depth: depth },
    Defect { at, width, earlier_depth: 0.0, new_depth: depth },
  ]

  alignment = aligned(helpers.level_only(Scenario { ..line, seed, defects }.survey()))
  expect alignment.coverage.ambiguous == [] and is_listed(alignment, at)
}
