import ./made_up { Scenario }
import ./runs { Channel }
import ./units

const grid = Grid { tick: 50 }

fn run_of(spacing: Int, rows: Size, reading: fn(Int) -> F64?) -> Run {
  readings = List.filled_by(rows, i => units.reading_from_float(try reading(i)))
  Run(List.filled_by(rows, i => i * spacing), [Channel { name: "level", readings }])
}

test "a level or sloping signal has no shape, even beside a hole" {
  slope = each(0.0, 0.125)
  run = run_of(250, 100, i => if 40 <= i < 50 { none } else { 1435.1 + slope * F64(i) })
  expect shape(run, 0, grid, -5, 110).all(value => value == 0.0)
}

test "track has waves, and noise doesn't" {
  patches: List<made_up.Patch> = [made_up.Patch { from: 50_000, to: 100_000, kind: :flat }]
  run = Scenario { length: 100_000, patches }.survey().earlier
  expect has_waves(shape(run, 0, grid, 40, 40))
  expect not has_waves(shape(run, 0, grid, 280, 40))
}

test "the grid follows the coarser run, but is never finer than 250 mm" {
  expect Grid.of(run_of(20, 2, _ => 0.0), run_of(100, 2, _ => 0.0)).step() == 250
  expect Grid.of(run_of(250, 2, _ => 0.0), run_of(1000, 2, _ => 0.0)).cell() == 40_000
}

// Blends the target sample by sample, and works out the correlation from its definition.
fn plain_score(cell: [F64], target: [F64], ticks: Int) -> F64 {
  var product = 0.0, cell_energy = 0.0, target_energy = 0.0
  for i, value in cell {
    left = target[ticks / 5 + i]
    other = left + (target[ticks / 5 + i + 1] - left) * F64(ticks % 5) / 5.0
    product += value * other
    cell_energy += value * value
    target_energy += other * other
  }

  correlation = max(product / (cell_energy * target_energy).sqrt(), 0.0)
  -(1.0 - 0.99 * correlation * correlation).ln()
}

test "scores agree with a plain correlation" (seed: Int) {
  survey = Scenario { seed, length: 30_000 }.survey()
  cell = shape(survey.earlier, 0, grid, 40, 40)
  target = shape(survey.new, 0, grid, 20, 90)
  var scores = List.filled(200, 0.0)
  Target(target).add_scores(cell, 3, edit scores)
  for i, score in scores {
    expect score.is_near(plain_score(cell, target, 15 + i), 1e-9)
  }
}

test "a cell fits a taller copy of itself, even one that's sampled more densely" {
  wave = run_of(250, 200, i => (F64(i) / 3.0).sin() + (F64(i) / 7.0).sin())
  taller = run_of(50, 1000, i => 3.0 * ((F64(i - 2) / 15.0).sin() + (F64(i - 2) / 35.0).sin()))
  var scores = List.filled(100, 0.0)
  Target(shape(taller, 0, grid, 70, 60)).add_scores(shape(wave, 0, grid, 80, 40), 0, edit scores)
  expect scores.find_max_by(score => score) == 52
  expect scores[52] > 4.5
}
