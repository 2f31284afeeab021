import math { tau }
import ./aligner { Options }
import ./helpers { aligned, demo_survey, expect_demo_changes, level_only }
import ./made_up { Defect, Patch, Scenario, Survey }
import ./shapes { Grid }

// The cells from 80 to 120 m that repeat in this channel, if each fits the new run as well as can
// be.
fn repeated_cells(survey: Survey, channel: Int) -> Int {
  shape = Target(shapes.shape(survey.earlier, channel, Grid { tick: 50 }, 320 - reach, 800))
  find(shape, [4.6, 4.6, 4.6, 4.6]).count(repeats => repeats)
}

const line = Scenario { length: 200_000 }

fn dips(places: [Int]) -> List<Defect> {
  places.map(at => Defect { at, width: 3000, earlier_depth: 8.0, new_depth: 8.0 })
}

test "ordinary track doesn't repeat, and nor do its joints" {
  joints = dips(List.filled_by(each(0, 22), i => i * 9000))
  expect repeated_cells(Scenario { ..line, seed: each(1..5), defects: joints }.survey(), 0) == 0
}

test "a counter repeats, whether or not its length is a whole number of steps" {
  (spacing, period, cells) = each((250, 16, 4), (250, 140, 1), (100, 16, 4), (100, 351, 1))
  survey = Scenario { ..line, spacing }.survey()
  counted = helpers.with_signal(survey, "frame", (_, row, _) => F64(row % period))
  expect repeated_cells(counted, 2) == cells
}

test "dips on smooth track repeat if there are three, evenly spaced" {
  places: List<Int> =
    each([105_000, 135_000], [60_000, 105_000, 135_000], [75_000, 105_000, 135_000])
  patches: List<Patch> = [Patch { from: -10_000, to: 210_000, kind: :flat }]
  survey = Scenario { ..line, patches, defects: dips(places) }.survey()
  expect repeated_cells(survey, 0) == if places[0] == 75_000 { 1 } else { 0 }
}

test "a ripple in twist doesn't hide a grown dip in level" {
  (from, to) = each((150_000, 350_000), (-1000, 3_001_000))
  level = level_only(Scenario { ..helpers.demo_line(), drift: 0 }.survey())
  survey = helpers.with_signal(level, "twist", (pass, _, at) => {
    place = if pass == :new { at - 12_340 } else { at }
    if from < place < to { (tau * F64(place) / 1500.0).sin() } else { 0.0 }
  })

  alignment = aligned(survey)
  expect_demo_changes(alignment)
  helpers.expect_changes(alignment, "twist", [])
}

test "a frame counter neither moves the match, nor makes one of its own" {
  sensors = if each(false, true) { demo_survey() } else { level_only(demo_survey()) }

  // The logger counts its file's lines, and the first row is on line 2.
  survey = helpers.with_signal(sensors, "frame", (_, row, _) => F64((row + 2) % 16))
  alignment = aligned(survey, Options { thresholds: Map.of_pairs([("frame", 100.0)]) })
  expect_demo_changes(alignment)
  expect helpers.has_demo_stretches(alignment)
  truth = helpers.demo_line()
  for at in survey.earlier.positions {
    if alignment.coverage.uncertainty_at(at) is some(uncertainty) {
      expect (alignment.mapping.to_new(at) - truth.true_new(at)).abs() <= uncertainty
    }
  }
}
