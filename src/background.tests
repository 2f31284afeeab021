import ./helpers
import ./made_up { Defect, Scenario }

const grid = Grid { tick: 50 }

// The scores of the cell from 20 m, at each tick from 5 m before its true place to 5 m after.
fn scores_with(defects: [Defect]) -> List<F64> {
  survey = Scenario { length: 50_000, drift: 0, defects }.survey()
  cell = Background.of(slopes(survey.earlier, 0, grid, 80, 40)) else panic("the track has bumps")
  cell.scores(slopes(survey.new, 0, grid, 60, 81), 40)
}

test "a cell fits best at its true place, whatever has become of a dip in it" {
  (earlier_depth, new_depth) = each((0.0, 0.0), (0.0, 30.0), (12.0, 0.0), (6.0, 12.0))
  scores = scores_with([Defect { at: each(22_000, 25_000), width: 2000, earlier_depth, new_depth }])
  expect scores.find_max_by(score => score) is some(best) and (best - 100).abs() <= 2
  expect scores[100] > 1.0
}

test "a dip alone doesn't make a fit" {
  repaired = Defect { at: 25_000, width: 2000, earlier_depth: 12.0, new_depth: 0.0 }
  new = Defect { at: 28_000, width: 2000, earlier_depth: 0.0, new_depth: 12.0 }
  expect scores_with([repaired, new])[160] < 0.5
}

test "a level or steadily rising cell has no background" {
  expect Background.of(List.filled(40, each(0.0, 125.0))) is none
}

test "a hole isn't left out as a defect is" {
  run = Scenario { length: 50_000 }.survey().earlier
  whole = slopes(run, 0, grid, 80, 41)
  holed = slopes(helpers.only_rows(run, row => not (90 < row < 105)), 0, grid, 80, 41)
  expect Background.of(holed[..40]) is none
  expect Background.of(whole[..40])?.score(holed, 0) == 0.0
}
