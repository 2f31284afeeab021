// Compares a cell with the new run by the ordinary bumps between its defects. One new defect swamps
// a whole cell's shape, though most of the cell hasn't changed.
import math { dot, sum }
import sorted
import ./runs { Run }
import ./shapes { Grid, cell_at, steps_per_cell, ticks_per_step }

// A slope is the rise over this many steps. So a defect only disturbs the slopes that touch it,
// where it disturbs the shape for meters on each side.
pub const slope_steps = 4

// A slope counts half as much where the squared slopes and differences around it are this many
// times the cell's usual squared slope.
const loudness_to_halve = 4.0

// A few slopes would fit almost anything, so a fit counts for less if fewer than this are left.
const fewest_slopes = 10.0

// A fit changes little within a step. Between two steps that score less than this, there's none.
const score_to_look_closer = 0.6

// A channel's slopes at `count` steps, from step `first` after the run's start. They're 0 where
// readings are missing.
pub fn slopes(run: Run, channel: Int, grid: Grid, first: Int, count: Size) -> List<F64> {
  samples = shapes.samples(run, channel, grid, first, count, border: slope_steps / 2 + 1)
  rises = List.filled_by(count + 2, i => {
    if samples[i] is some(low) and samples[i + slope_steps] is some(high) {
      F64(high - low)
    } else {
      0.0
    }
  })

  shapes.smoothed(rises, 1.0)
}

type Slopes = [F64; steps_per_cell]

// A cell of the earlier run. Its slopes are measured from `ramp`, which is their median, and
// `usual` is the median of their squares. A defect hardly moves either.
pub type Background { slopes: Slopes, ramp: F64, usual: F64 }

// Returns none if much of the cell is lost, or if most of it has no bumps at all.
pub fn Background.of(cell: [F64]) -> Background? {
  require cell.size == steps_per_cell

  if is_much_lost(cell) { return none }
  ramp = median(copy cell)
  var bumps: Slopes = [0.0; steps_per_cell]
  for i, slope in cell { bumps[i] = slope - ramp }
  usual = median(bumps.map(slope => slope * slope))
  if usual == 0.0 { none } else { Background { slopes: bumps, ramp, usual } }
}

// Whether over a quarter of the slopes are 0, as lost ones are. A hole mustn't be left out as if it
// were a defect, but one of a few rows does no harm.
fn is_much_lost(cell: [F64]) -> Bool { 4 * cell.count(slope => slope == 0.0) > cell.size }

fn median(take values: List<F64>) -> F64 {
  middle = values.size / 2
  sorted.select_nth(edit values, middle, (a, b) => a < b)
  values[middle]
}

// The cell's score at each tick of `steps` steps along the new run's slopes, from their start.
pub fn Background.scores(self, target: [F64], steps: Size) -> List<F64> {
  require target.size > steps + steps_per_cell

  var scores = List<F64>(), next = @score(target, 0)
  for step in 0..steps {
    here = replace(edit next, @score(target, (step + 1) * ticks_per_step))
    scores.push(here)
    for tick in 1..ticks_per_step {
      scores.push(
        if max(here, next) < score_to_look_closer {
          here + (next - here) * F64(tick) / F64(ticks_per_step)
        } else {
          @score(target, step * ticks_per_step + tick)
        }
      )
    }
  }

  scores
}

// How well the cell fits this many ticks along the new run's slopes, on the scale of a shape's
// score. It's a correlation in which a defect in either run has next to no weight.
pub fn Background.score(self, target: [F64], ticks: Int) -> F64 {
  new = @slopes_at(target, ticks) else return 0.0
  @weighted_score(new, @weights(new))
}

// The same, but every slope counts alike.
pub fn Background.score_with_defects(self, target: [F64], ticks: Int) -> F64 {
  new = @slopes_at(target, ticks) else return 0.0
  @weighted_score(new, [1.0; steps_per_cell])
}

pub fn Background.has_waves(self) -> Bool { shapes.has_waves(@slopes) }

// A cell of the new run's slopes, measured from this one's ramp, or none if much of it is lost.
fn Background.slopes_at(self, target: [F64], ticks: Int) -> Slopes? {
  (step, far) = (ticks / ticks_per_step, F64(ticks % ticks_per_step) / F64(ticks_per_step))
  (here, next) = (cell_at(target, step), cell_at(target, step + 1))
  if is_much_lost(here) { return none }
  var new: Slopes = [0.0; steps_per_cell]
  for i in 0..steps_per_cell { new[i] = here[i] + far * (next[i] - here[i]) - @ramp }
  new
}

fn Background.weighted_score(self, new: Slopes, weights: Slopes) -> F64 {
  var weighted_own = copy weights, weighted_new = copy weights
  for i in 0..steps_per_cell {
    weighted_own[i] *= @slopes[i]
    weighted_new[i] *= new[i]
  }

  (weight, own_sum, new_sum) = (sum(weights), sum(weighted_own), sum(weighted_new))
  min(weight / fewest_slopes, 1.0) * shapes.score_of(
    product: dot(weighted_own, new) - own_sum * new_sum / weight,
    one_energy: dot(weighted_own, @slopes) - own_sum * own_sum / weight,
    other_energy: dot(weighted_new, new) - new_sum * new_sum / weight,
  )
}

// From 1 on quiet track that's alike in both runs, to 0 at a defect. Each goes by five slopes,
// since single ones that agree could be picked out of any two pieces of track.
fn Background.weights(self, new: Slopes) -> Slopes {
  var loudness = [0.0; steps_per_cell + 4]
  for i, own in @slopes {
    loudness[i + 2] = own * own + (new[i] - own) * (new[i] - own)
  }

  for i in 0..2 {
    loudness[i] = loudness[2]
    loudness[steps_per_cell + 2 + i] = loudness[steps_per_cell + 1]
  }

  scale = 1.0 / (5.0 * loudness_to_halve * @usual)
  var weights: Slopes = [0.0; steps_per_cell]
  for i in 0..steps_per_cell {
    around = loudness[i] + loudness[i + 1] + loudness[i + 2] + loudness[i + 3] + loudness[i + 4]
    weights[i] = 1.0 / (1.0 + (around * scale) * (around * scale))
  }

  weights
}
