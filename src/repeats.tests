import ./helpers
import ./made_up { Defect, Patch, Scenario, Survey }
import ./shapes { Grid }

// The cells from 80 to 120 m that repeat in this channel, if each fits the new run as well as can
// be.
fn repeated_cells(survey: Survey, channel: Int) -> Int {
  shape = Target(shapes.shape(survey.earlier, channel, Grid { tick: 50 }, 320 - reach, 800))
  find(shape, [4.6, 4.6, 4.6, 4.6]).count(repeats => repeats)
}

const line = Scenario { length: 200_000 }

fn dips(places: [Int]) -> List<Defect> {
  places.map(at => Defect { at, width: 3000, earlier_depth: 8.0, new_depth: 8.0 })
}

test "ordinary track doesn't repeat, and nor do its joints" {
  joints = dips(List.filled_by(each(0, 22), i => i * 9000))
  expect repeated_cells(Scenario { ..line, seed: each(1..5), defects: joints }.survey(), 0) == 0
}

test "a counter repeats, whether or not its length is a whole number of steps" {
  (spacing, period, cells) = each((250, 16, 4), (250, 140, 1), (100, 16, 4), (100, 351, 1))
  survey = Scenario { ..line, spacing }.survey()
  counted = helpers.with_signal(survey, "frame", (_, row, _) => F64(row % period))
  expect repeated_cells(counted, 2) == cells
}

test "dips on smooth track repeat if there are three, evenly spaced" {
  places: List<Int> =
    each([105_000, 135_000], [60_000, 105_000, 135_000], [75_000, 105_000, 135_000])
  patches: List<Patch> = [Patch { from: -10_000, to: 210_000, kind: :flat }]
  survey = Scenario { ..line, patches, defects: dips(places) }.survey()
  expect repeated_cells(survey, 0) == if places[0] == 75_000 { 1 } else { 0 }
}
