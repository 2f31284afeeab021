// What matching looks at: the short waves in a channel, and how alike two pieces of them are.
import math { dot }
import ./runs { Run }
import ./units { Millimeters }

// Shapes are sampled once a step, and compared a cell at a time, at shifts of one tick.
pub const ticks_per_step = 5
pub const steps_per_cell = 40

// Track geometry is measured every 250 mm. Finer steps would make a cell too short for its waves.
const shortest_step = 250

// A step of a denser run is averaged over at most this many places.
const most_parts = 32

// A sample's shape is how far it stands out from the samples up to this many steps away.
const trend_steps = 10
const fewest_trend_pairs = 3

// No cell counts as more alike than this, so that one of them can't outvote its neighbors.
const greatest_fit = 0.99

// The few samples at the edge of a hole are just like any other edge, such as a dip's. So they can
// add to a match, but not make one by themselves.
const greatest_sliver_fit = 0.8

// A cell's energy, in squared resolutions, that rounding the readings could account for.
const rounding_energy = 2.5

pub data Grid { tick: Millimeters } where tick >= 1

// The grid suits the coarser of the two runs.
pub fn Grid.of(earlier: Run, new: Run) -> Grid {
  Grid { tick: max(max(earlier.spacing, new.spacing), shortest_step).ceil_div(ticks_per_step) }
}

pub fn Grid.step(self) -> Millimeters { @tick * ticks_per_step }

pub fn Grid.cell(self) -> Millimeters { @step() * steps_per_cell }

// Shifts, in ticks, from `low` to `high`.
pub data Shifts { low: Int, high: Int }

pub const no_shifts = Shifts { low: 0, high: -1 }

pub fn Shifts.has(self, shift: Int) -> Bool { @low <= shift <= @high }

pub fn Shifts.size(self) -> Size { @high - @low + 1 }

// A channel's shape at `count` steps, from step `first` after the run's start. It has no level or
// slope, so a sensor's bias or a curve doesn't affect it. It's 0 where readings are missing, and
// its unit is the channel's resolution.
pub fn shape(run: Run, channel: Int, grid: Grid, first: Int, count: Size) -> List<F64> {
  around = samples(run, channel, grid, first, count, border: trend_steps + 1)
  rough = List.filled_by(count + 2, i => without_trend(around[i..i + 2 * trend_steps + 1]))
  smoothed(rough, F64(max(run.resolutions[channel].units, 1)))
}

// The samples at `count` steps from step `first`, with `border` more on each side.
pub fn samples(
  run: Run,
  channel: Int,
  grid: Grid,
  first: Int,
  count: Size,
  border: Size,
) -> List<Int?> {
  List.filled_by(count + 2 * border, i => {
    sample(run, channel, run.start() + (first - border + i) * grid.step(), grid.step())
  })
}

// Each value but the first and last, blended with its neighbors, and in this unit.
pub fn smoothed(rough: [F64], unit: F64) -> List<F64> {
  List.filled_by(rough.size - 2, i => (rough[i] + 2.0 * rough[i + 1] + rough[i + 2]) / (4.0 * unit))
}

// The mean reading over one step, in millionths. These are whole numbers, so that a level or
// steadily rising signal has a shape of exactly 0.
pub fn sample(run: Run, channel: Int, center: Millimeters, step: Millimeters) -> Int? {
  parts = (step / run.spacing).clamp(1, most_parts)
  var total: i128 = 0, found = 0
  for part in 0..parts {
    if run.reading_at(channel, center + (2 * part + 1 - parts) * step / (2 * parts))
        is some(reading) {
      total += reading.units
      found += 1
    }
  }

  if found == 0 { none } else { Int(total / found) }
}

// How far the middle sample is above those around it. They're taken in pairs, one from each side,
// so that a slope still cancels out next to a hole.
fn without_trend(around: [Int?]) -> F64 {
  middle = around[trend_steps] else return 0.0
  var total = 0, pairs = 0
  for away in 1..=trend_steps {
    if around[trend_steps - away] is some(left) and around[trend_steps + away] is some(right) {
      total += 2 * middle - left - right
      pairs += 1
    }
  }

  if pairs < fewest_trend_pairs { 0.0 } else { F64(total) / F64(2 * pairs) }
}

// Whether enough of a cell has any shape. A few samples would fit almost anything.
pub fn has_shape(cell: [F64]) -> Bool { 2 * cell.count(value => value != 0.0) >= cell.size }

// Whether a cell has waves, and not just a sensor's noise, which forgets itself within two steps.
pub fn has_waves(cell: [F64]) -> Bool {
  has_shape(cell) and dot(cell[2..], cell[..cell.size - 2]) > 0.4 * dot(cell, cell)
}

// A piece of a run's shape, made ready for many cells to be slid along it.
pub type Target {
  shape: List<F64>,
  energy: List<F64>,   // of the cell that starts at each step
  overlap: List<F64>,  // the product of that cell and the one a step later
  fit_limit: List<F64>,
}

pub fn Target.new(take shape: List<F64>) -> Target {
  require shape.size >= steps_per_cell

  starts = shape.size - steps_per_cell + 1
  energy = List.filled_by(starts, i => dot(cell_at(shape, i), cell_at(shape, i)))
  overlap = List.filled_by(starts - 1, i => dot(cell_at(shape, i), cell_at(shape, i + 1)))
  fit_limit = List.filled_by(starts, i => {
    if has_shape(cell_at(shape, i)) { 1.0 } else { greatest_sliver_fit }
  })

  Target { shape, energy, overlap, fit_limit }
}

// Adds to each score how well the cell fits that many ticks after step `first`. With a correlation
// of r, that's about -ln(1 - r²): 0 for no likeness, 1 for r = 0.8 and 4.6 at most. It ignores
// size, so a defect that has grown still fits its old self, and a new one spoils only its own cell.
// But a shape that's as small as rounding scores little, since any flicker is just like another.
pub fn Target.add_scores(self, cell: [F64], first: Int, edit scores: [F64]) {
  require cell.size == steps_per_cell, scores.size % ticks_per_step == 0

  cell_energy = dot(cell, cell)
  var next_product = dot(cell, cell_at(@shape, first))
  for step in 0..scores.size / ticks_per_step {
    at = first + step
    product = replace(edit next_product, dot(cell, cell_at(@shape, at + 1)))
    for tick in 0..ticks_per_step {
      // Between steps the target is a blend of two cells, and so its sums are blends of theirs.
      far = F64(tick) / F64(ticks_per_step)
      near = 1.0 - far
      blended = near * product + far * next_product
      if blended <= 0.0 { continue }
      energy =
        near * near * @energy[at] + 2.0 * near * far * @overlap[at] + far * far * @energy[at + 1]
      scores[step * ticks_per_step + tick] += score_of(blended, cell_energy, energy, @fit_limit[at])
    }
  }
}

// The score of two pieces, given their product and each one's product with itself.
pub fn score_of(product: F64, one_energy: F64, other_energy: F64, fit_limit: F64 = 1.0) -> F64 {
  if product <= 0.0 { return 0.0 }
  energies = max(one_energy, rounding_energy) * max(other_energy, rounding_energy)

  // Rounding can leave a blend that cancels out with less energy than its product implies.
  fit = product * product / max(energies, product * product)
  -(1.0 - greatest_fit * min(fit, fit_limit)).ln()
}

// The squared correlation that has this score.
pub fn fit_for(score: F64) -> F64 { (1.0 - (-score).exp()) / greatest_fit }

// The squared correlation of the cells at two steps of this shape, with the correlation's sign.
pub fn Target.fit_between(self, one: Int, other: Int) -> F64 {
  product = dot(@cell(one), @cell(other))
  energies = max(@energy[one], rounding_energy) * max(@energy[other], rounding_energy)
  product * product.abs() / energies
}

pub fn Target.cell(self, first: Int) -> [F64] { cell_at(@shape, first) }

pub fn cell_at(shape: [F64], first: Int) -> [F64] { shape[first..first + steps_per_cell] }
