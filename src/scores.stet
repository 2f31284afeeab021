// Scores how well some consecutive cells of the earlier run fit the new run, at each shift.
import ./background { Background }
import ./cells { neighbors }
import ./lists { add_to, near, raise_to }
import ./repeats
import ./runs { ChannelPair, Run }
import ./search { Search }
import ./shapes { Grid, Shifts, Target, cell_at, no_shifts, steps_per_cell, ticks_per_step }

// Each list has an item for each cell from `first` on, and a cell has a score for each searched
// shift. The channels that repeat in a cell are left out of its scores.
pub data Scores {
  first: Int,
  searched: Shifts,
  totals: List<List<F64>>,     // added up over the channels
  strongest: List<List<F64>>,  // in the channel that fits best
  repeating: List<List<ChannelPair>>,
  wavy: List<List<ChannelPair>>,  // the other channels that have waves
}

pub fn Scores.of(search: Search, first: Int, count: Size, shifts: Shifts) -> Scores {
  first_step = first * steps_per_cell - repeats.reach
  steps = count * steps_per_cell + 2 * repeats.reach
  earlier_shapes = search.channels.map(
    pair => shapes.shape(search.earlier, pair.earlier, search.grid, first_step, steps)
  )

  // A stray row far from any anchor has a vast corridor, and nothing to search it with.
  is_blank = earlier_shapes.all(shape => shape.all(value => value == 0.0))
  searched = if is_blank { no_shifts } else { shifts }
  zeros = List.filled(searched.size(), 0.0)
  var scores = Scores {
    first,
    searched,
    totals: List.filled(count, zeros),
    strongest: List.filled(count, zeros),
    repeating: List.filled(count, []),
    wavy: List.filled(count, []),
  }

  for c, channel in search.channels {
    scores.add_channel(search, channel, Target(earlier_shapes[c]))
  }

  scores
}

// The earlier run's shape begins `repeats.reach` steps before the first cell.
fn Scores.add_channel(edit self, search: Search, channel: ChannelPair, earlier: Target) {
  count = @totals.size
  (target_start, target_steps) = @target_steps(@searched)
  target = Target(shapes.shape(search.new, channel.new, search.grid, target_start, target_steps))
  starts = List.filled_by(count, i => repeats.reach + i * steps_per_cell)
  by_cell = List.filled_by(count, i => {
    cell = earlier.cell(starts[i])
    if not shapes.has_shape(cell) { return none }
    var scores = List.filled(@searched.size(), 0.0)
    target.add_scores(cell, i * steps_per_cell, edit scores)
    some(scores)
  })

  // A lone channel is never left out, since there's no other to go by.
  is_left_out = if search.channels.size == 1 {
    List.filled(count, false)
  } else {
    repeats.find(earlier, best_fits(search, channel, by_cell, @first, target_start))
  }

  for i in 0..count {
    scores = by_cell[i] else continue
    if is_left_out[i] {
      @repeating[i].push(channel)
      continue
    }

    add_to(edit @totals[i], scores)
    raise_to(edit @strongest[i], scores)
    if shapes.has_waves(earlier.cell(starts[i])) { @wavy[i].push(channel) }
  }
}

// The first step of the new run that the cells are slid along, and how many steps that takes.
fn Scores.target_steps(self, shifts: Shifts) -> (Int, Size) {
  first = @first * steps_per_cell + shifts.low / ticks_per_step
  (first, @totals.size * steps_per_cell + shifts.size() / ticks_per_step)
}

// Each cell's best score, from cell `first` on. That one's scores begin at the new run's step
// `new_first`. A cell that has lost readings fits poorly whatever its track is like, so it takes
// the best score in its window.
fn best_fits(
  search: Search,
  channel: ChannelPair,
  by_cell: [List<F64>?],
  first: Int,
  new_first: Int,
) -> List<F64?> {
  peaks = by_cell.map(cell => {
    scores = try cell
    shift = try scores.find_max_by(score => score)
    some((scores[shift], shift))
  })

  List.filled_by(peaks.size, i => {
    (own, _) = try peaks[i]
    (best, shift) = try near(peaks, i, neighbors).filter_map(peak => peak).max_by(peak => peak.0)
    step = (first + i) * steps_per_cell
    new_step = new_first + i * steps_per_cell + shift / ticks_per_step
    has_lost = has_lost_readings(search.earlier, channel.earlier, search.grid, step)
      or has_lost_readings(search.new, channel.new, search.grid, new_step)
    some(if has_lost { best } else { own })
  })
}

// Whether the run has lost any readings in the cell's length from this step.
fn has_lost_readings(run: Run, channel: Int, grid: Grid, step: Int) -> Bool {
  start = run.start() + step * grid.step()
  (from, to) = (max(start, run.start()), min(start + grid.cell(), run.end()))
  from < to and run.measured_length(channel, from, to) < to - from
}

// Gives each wanted cell its background's score, at those of the shifts where that's the higher.
pub fn Scores.raise_by_backgrounds(edit self, search: Search, is_wanted: [Bool], shifts: Shifts) {
  if not is_wanted.has(true) { return }

  (first_step, steps) = (@first * steps_per_cell, is_wanted.size * steps_per_cell)
  (target_start, target_steps) = @target_steps(shifts)
  earlier = search.channels.map(
    pair => background.slopes(search.earlier, pair.earlier, search.grid, first_step, steps)
  )
  new = search.channels.map(
    pair => background.slopes(search.new, pair.new, search.grid, target_start, target_steps + 1)
  )
  (from, to) = (shifts.low - @searched.low, shifts.high + 1 - @searched.low)
  for i in 0..is_wanted.size {
    if not is_wanted[i] { continue }
    var total = List.filled(shifts.size(), 0.0)
    for c, channel in search.channels {
      if @repeating[i].has(channel) { continue }
      cell = Background.of(cell_at(earlier[c], i * steps_per_cell)) else continue
      scores = cell.scores(new[c][i * steps_per_cell..], shifts.size() / ticks_per_step)
      add_to(edit total, scores)
      raise_to(edit @strongest[i][from..to], scores)
    }

    raise_to(edit @totals[i][from..to], total)
  }
}
