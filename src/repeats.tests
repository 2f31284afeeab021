import math { tau }
import random
import ./aligner { Options }
import ./anchors { Limits }
import ./helpers {
  aligned, cause_of, demo_survey, expect_demo_changes, in_step, is_honest, level_only,
}
import ./made_up { Defect, Patch, PatchKind, Scenario, Survey }
import ./shapes { Grid }

// The cells from 80 to 120 m that repeat in this channel, if each fits the new run as well as can
// be.
fn repeated_cells(survey: Survey, channel: Int) -> Int {
  shape = Target(shapes.shape(survey.earlier, channel, Grid { tick: 50 }, 320 - reach, 800))
  find(shape, [4.6, 4.6, 4.6, 4.6]).count(repeats => repeats)
}

const line = Scenario { length: 200_000 }

fn dips(places: [Int]) -> List<Defect> {
  places.map(at => Defect { at, width: 3000, earlier_depth: 8.0, new_depth: 8.0 })
}

test "ordinary track doesn't repeat, and nor do its joints" {
  joints = dips(List.filled_by(each(0, 22), i => i * 9000))
  expect repeated_cells(Scenario { ..line, seed: each(1..5), defects: joints }.survey(), 0) == 0
}

test "a counter repeats, whether or not its length is a whole number of steps" {
  (spacing, period, cells) = each((250, 16, 4), (250, 140, 1), (100, 16, 4), (100, 351, 1))
  survey = Scenario { ..line, spacing }.survey()
  counted = helpers.with_signal(survey, "frame", (_, row, _) => F64(row % period))
  expect repeated_cells(counted, 2) == cells
}

test "dips on smooth track repeat if there are three, evenly spaced" {
  places: List<Int> =
    each([105_000, 135_000], [60_000, 105_000, 135_000], [75_000, 105_000, 135_000])
  patches: List<Patch> = [Patch { from: -10_000, to: 210_000, kind: :flat }]
  survey = Scenario { ..line, patches, defects: dips(places) }.survey()
  expect repeated_cells(survey, 0) == if places[0] == 75_000 { 1 } else { 0 }
}

test "a ripple in twist doesn't hide a grown dip in level" {
  (from, to) = each((150_000, 350_000), (-1000, 3_001_000))
  level = level_only(Scenario { ..helpers.demo_line(), drift: 0 }.survey())
  survey = helpers.with_signal(level, "twist", (pass, _, at) => {
    place = if pass == :new { at - 12_340 } else { at }
    if from < place < to { (tau * F64(place) / 1500.0).sin() } else { 0.0 }
  })

  alignment = aligned(survey)
  expect_demo_changes(alignment)
  helpers.expect_changes(alignment, "twist", [])
}

test "a frame counter neither moves the match, nor makes one of its own" {
  sensors = if each(false, true) { demo_survey() } else { level_only(demo_survey()) }

  // The logger counts its file's lines, and the first row is on line 2.
  survey = helpers.with_signal(sensors, "frame", (_, row, _) => F64((row + 2) % 16))
  alignment = aligned(survey, Options { thresholds: Map.of_pairs([("frame", 100.0)]) })
  expect_demo_changes(alignment)
  expect helpers.has_demo_stretches(alignment)
  truth = helpers.demo_line()
  for at in survey.earlier.positions {
    if alignment.coverage.uncertainty_at(at) is some(uncertainty) {
      expect (alignment.mapping.to_new(at) - truth.true_new(at)).abs() <= uncertainty
    }
  }
}

// What repeats in a column. Only a ripple is in step with the track.
type Repeater = ripple | wheel | counter

// Adds a column that repeats, with a drawn period, height and phase.
fn with_repeater(scenario: Scenario, survey: Survey, repeater: Repeater) -> Survey {
  var rng = random.new(scenario.seed)
  (wavelength, height) = (F64(rng.between(750, 4000)), 0.3 + 3.0 * rng.float())
  (period, lag) = (rng.between(4, 100), rng.below(100))
  helpers.with_signal(survey, "extra", (pass, row, at) => {
    count = if pass == :new { row + lag } else { row }
    place = if pass == :new { at - (scenario.true_new(at) - at) } else { at }
    match repeater {
      :ripple => height * (tau * F64(place) / wavelength).sin() + 0.1 * rng.normal()
      :wheel => height * (tau * F64(count * 250) / wavelength).sin() + 0.1 * rng.normal()
      :counter => F64(count % period)
    }
  })
}

// The seeds are fixed, since this is statistical.
test "level is matched and flagged the same, whatever column repeats beside it" {
  (seed, repeater, kind) = (each(0..6), each(Repeater.all), each(PatchKind.all))
  scenario = Scenario {
    ..in_step,
    seed,
    length: 450_000,
    patches: [Patch { from: 150_000, to: 350_000, kind }],
    defects: [
      Defect { at: 50_000, width: 4000, earlier_depth: 6.0, new_depth: 11.0 },
      Defect { at: 100_000, width: 3000, earlier_depth: 12.0, new_depth: 12.0 },
    ],
  }

  survey = with_repeater(scenario, level_only(scenario.survey()), repeater)
  alignment = aligned(survey, Options { limits: Limits { anchor_tolerance: 3000 } })

  expect is_honest(alignment, at => scenario.true_new(at))
  [stretch] = alignment.coverage.ambiguous else panic("there's one stretch")
  expect 125_000 <= stretch.from <= 185_000 and 315_000 <= stretch.to <= 375_000
  expect stretch.cause == cause_of(kind) or (kind == :flat and stretch.cause == :repetitive)
  [change] =
    alignment.channels[0].changes.filter(each => each.to < 150_000) else panic("there's one change")
  expect change.peak.kind() == :deterioration and change.from <= 50_000 <= change.to
}

test "a lone dip on smooth track is still a landmark, whatever column repeats beside it" {
  scenario = Scenario {
    ..in_step,
    seed: each(0..4),
    patches: [Patch { from: -10_000, to: 410_000, kind: :flat }],
    defects: [Defect { at: 205_000, width: 3000, earlier_depth: 5.0, new_depth: 10.0 }],
  }

  survey = with_repeater(scenario, level_only(scenario.survey()), each(Repeater.all))
  alignment = aligned(survey)
  expect is_honest(alignment, at => scenario.true_new(at))
  expect alignment.coverage.matched.all(span => 180_000 <= span.from and span.to <= 230_000)
  expect alignment.channels[0].changes.map(change => change.peak.kind()) == [:deterioration]
}
