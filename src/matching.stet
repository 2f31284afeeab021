// Decides, for each cell of the earlier run, whether its surroundings fit the new run in just one
// place. Each cell is judged on nearby track alone, so a sure match never vouches for a distant
// one.
import parallel
import ./anchors { Corridor, Offsets }
import ./background { Background }
import ./cells { Cell, Finding, Pin, cells_per_window, neighbors }
import ./lists { add_to, near, raise_to }
import ./peaks { Window }
import ./repeats
import ./runs { ChannelPair, Run }
import ./shapes { Grid, Shifts, Target, cell_at, no_shifts, steps_per_cell, ticks_per_step }
import ./units { Millimeters, Position }

// Cells are worked on in blocks, which bounds the memory and lets the cores share them.
const cells_per_block = 64
const ticks_per_cell = steps_per_cell * ticks_per_step

// The search goes this far outside the corridor. That shows how well track fits by chance, and
// whether it fits better somewhere that the anchors rule out.
const spare_ticks = ticks_per_cell

pub data Search {
  earlier: read Run,
  new: read Run,
  channels: [ChannelPair],
  corridor: read Corridor,
  grid: Grid,
  max_uncertainty: Millimeters,
}

// The cells in order. Those in a long gap in the earlier run's rows are left out.
pub fn Search.cells(self) -> List<Cell> {
  var blocks = List<Int>()
  for position in @earlier.positions {
    block = @block_at(position)
    if blocks.last() != block { blocks.push(block) }
  }

  parallel.map(blocks, block => @block(block * cells_per_block)).flat_map(cells => cells)
}

pub fn Search.block_at(self, at: Position) -> Int {
  (at - @earlier.start()) / (@grid.cell() * cells_per_block)
}

// At a shift of 0 the two runs start together.
fn Search.offset_of(self, shift: Int) -> Millimeters {
  @new.start() - @earlier.start() + shift * @grid.tick
}

fn Search.middle_of(self, cell: Int) -> Millimeters {
  @earlier.start() + cell * @grid.cell() + @grid.cell() / 2
}

fn Search.allowed_shifts(self, cell: Int) -> Shifts {
  offsets = @corridor.offsets_at(@middle_of(cell))
  Shifts {
    low: (offsets.low - @offset_of(0)).floor_div(@grid.tick),
    high: (offsets.high - @offset_of(0)).ceil_div(@grid.tick),
  }
}

fn Search.block(self, first: Int) -> List<Cell> {
  var cells = @judge_block(first)
  @settle_repeats(edit cells, first)
  cells
}

// Judges each cell by the channels that don't repeat in it.
fn Search.judge_block(self, first: Int) -> List<Cell> {
  whole_run = (@earlier.end() - @middle_of(0)).floor_div(@grid.cell()) + 1
  count = min(cells_per_block, whole_run - first)
  if count <= 0 { return [] }

  allowed = List.filled_by(count, i => @allowed_shifts(first + i))

  // The windows at the block's ends reach into the blocks beside it.
  (padded_first, padded_count) = (first - neighbors, count + 2 * neighbors)
  first_step = padded_first * steps_per_cell - repeats.reach
  steps = padded_count * steps_per_cell + 2 * repeats.reach
  earlier_shapes =
    @channels.map(pair => shapes.shape(@earlier, pair.earlier, @grid, first_step, steps))

  // A stray row far from any anchor has a vast corridor, and nothing to search it with.
  is_blank = earlier_shapes.all(shape => shape.all(value => value == 0.0))
  searched = if is_blank { no_shifts } else { @searched_shifts(first, allowed) }
  var rows = @score_rows(padded_first, padded_count, earlier_shapes, searched)
  var cells = List.filled_by(count, i => @cell(first + i, allowed[i], rows))
  @retry_without_defects(edit cells, allowed, edit rows)
  cells
}

// Where every channel repeats, none is any better than the others. So each by itself has to leave
// one match, and the same one.
fn Search.settle_repeats(self, edit cells: [Cell], first: Int) {
  var open =
    List.filled_by(cells.size, i => i).filter(i => cells[i].repeating.size == @channels.size)
  for i in open { cells[i].finding = :repetitive }

  var alone = List<List<Cell>>()
  for pair in @channels {
    if open.is_empty() { return }
    found = Search { ..self, channels: [pair] }.judge_block(first)
    open.retain(i => found[i].pin() is not none)
    alone.push(found)
  }

  for i in open {
    pins = alone.filter_map(found => found[i].pin())
    tightest = pins.min_by(pin => (pin.looseness(), pin.offset)) else panic("there's a channel")
    if pins.all(pin => pin.plausible.low <= tightest.offset <= pin.plausible.high) {
      cells[i].finding = :pinned(tightest)
    }
  }
}

fn Search.retry_without_defects(self, edit cells: [Cell], allowed: [Shifts], edit rows: Rows) {
  // It takes more than a few defects to leave a whole block with no pin, so that's not worth the
  // time.
  if cells.size == cells_per_block and cells.all(cell => cell.pin() is none) { return }

  is_spoiled = List.filled_by(cells.size, i => @may_be_spoiled(cells, i, rows))
  is_wanted =
    List.filled_by(rows.totals.size, i => near(is_spoiled, i - neighbors, neighbors).has(true))
  @raise_by_backgrounds(edit rows, is_wanted, @shifts_near_pins(cells, rows.searched))
  for i in 0..cells.size {
    if not is_spoiled[i] { continue }
    again = @cell(rows.first + neighbors + i, allowed[i], rows)
    pin = again.pin() else continue
    if cells[i].pin() is some(before) and before.looseness() <= pin.looseness() { continue }
    cells[i] = again
  }
}

// The searched shifts, in whole steps, less any that are far from all of a block's pins.
fn Search.shifts_near_pins(self, cells: [Cell], searched: Shifts) -> Shifts {
  steps = cells
    .filter_map(cell => cell.pin())
    .map(pin => (pin.offset - @offset_of(0)).floor_div(@grid.step()))
  (some(low), some(high)) = (steps.min(), steps.max()) else return searched
  Shifts {
    low: max(searched.low, low * ticks_per_step - 2 * spare_ticks),
    high: min(searched.high, high * ticks_per_step + 2 * spare_ticks - 1),
  }
}

// A few defects can take most of a window's evidence. Then its cell isn't pinned, or is pinned too
// loosely to bridge the one beside it, though the track has waves.
fn Search.may_be_spoiled(self, cells: [Cell], i: Int, rows: Rows) -> Bool {
  is_wavy = rows.has_waves(i).count(has_waves => has_waves) > neighbors
  match cells[i].finding {
    :pinned(pin) => is_wavy
      and pin.looseness() > @grid.step()
      and near(cells, i, 1).any(cell => cell.pin() is none)
    :flat => is_wavy
    :repetitive => false
    :mismatch => true
  }
}

fn Search.cell(self, cell: Int, allowed: Shifts, rows: Rows) -> Cell {
  (from, to) = (cell - neighbors - rows.first, cell + neighbors + 1 - rows.first)
  has_waves = rows.has_waves(from)
  window = Window {
    totals: rows.totals[from..to],
    strongest: rows.strongest[from..to],
    has_waves,
    allowed: Shifts {
      low: max(allowed.low, rows.searched.low) - rows.searched.low,
      high: min(allowed.high, rows.searched.high) - rows.searched.low,
    },
    drift: (@corridor.limits.drift * ticks_per_cell).ceil_div(1_000_000),
  }

  at = @middle_of(cell)
  Cell {
    at,
    finding: @finding_for(at, window, rows.searched.low),
    repeating: rows.repeating[cell - rows.first],
    wavy: rows.wavy[cell - rows.first],
  }
}

// The shifts to try for a block, in whole steps. Those that miss the new run altogether are left
// out, so a short run can be placed on a long one.
fn Search.searched_shifts(self, first: Int, allowed: [Shifts]) -> Shifts {
  var low = allowed[0].low, high = allowed[0].high
  for shifts in allowed { (low, high) = (min(low, shifts.low), max(high, shifts.high)) }
  low = max(low, -(first + allowed.size) * ticks_per_cell)
  high = min(high, (@new.end() - @new.start()) / @grid.tick - first * ticks_per_cell)
  if low > high { return no_shifts }
  Shifts {
    low: (low - spare_ticks).floor_div(ticks_per_step) * ticks_per_step,
    high: (high + spare_ticks).ceil_div(ticks_per_step) * ticks_per_step - 1,
  }
}

// For each cell from `first` on, its score at each of the searched shifts: added up over the
// channels, and in the one that fits best. The channels that repeat in it are left out.
data Rows {
  first: Int,
  searched: Shifts,
  totals: List<List<F64>>,
  strongest: List<List<F64>>,
  repeating: List<List<ChannelPair>>,
  wavy: List<List<ChannelPair>>,
}

// Which cells have waves, in the window that begins at this row.
fn Rows.has_waves(self, from: Int) -> List<Bool> {
  @wavy[from..from + cells_per_window].map(channels => not channels.is_empty())
}

// The first step of the new run that the cells are slid along, and how many steps that takes.
fn Rows.target_steps(self, shifts: Shifts) -> (Int, Size) {
  first = @first * steps_per_cell + shifts.low / ticks_per_step
  (first, @totals.size * steps_per_cell + shifts.size() / ticks_per_step)
}

// The earlier run's shapes begin `repeats.reach` steps before the first cell.
fn Search.score_rows(
  self,
  first: Int,
  count: Size,
  earlier_shapes: [List<F64>],
  searched: Shifts,
) -> Rows {
  zeros = List.filled(searched.size(), 0.0)
  var rows = Rows {
    first,
    searched,
    totals: List.filled(count, zeros),
    strongest: List.filled(count, zeros),
    repeating: List.filled(count, []),
    wavy: List.filled(count, []),
  }

  (target_start, target_steps) = rows.target_steps(searched)
  for c, channel in @channels {
    target = Target(shapes.shape(@new, channel.new, @grid, target_start, target_steps))
    earlier = Target(earlier_shapes[c])
    starts = List.filled_by(count, i => repeats.reach + i * steps_per_cell)
    scores = List.filled_by(count, i => {
      cell = earlier.cell(starts[i])
      if not shapes.has_shape(cell) { return none }
      var row = copy zeros
      target.add_scores(cell, i * steps_per_cell, edit row)
      some(row)
    })

    // A lone channel is never left out, since there's no other to go by.
    is_left_out = if @channels.size == 1 {
      List.filled(count, false)
    } else {
      repeats.find(earlier, @best_fits(channel, scores, first, target_start))
    }

    for i in 0..count {
      row = scores[i] else continue
      if is_left_out[i] {
        rows.repeating[i].push(channel)
        continue
      }

      add_to(edit rows.totals[i], row)
      raise_to(edit rows.strongest[i], row)
      if shapes.has_waves(earlier.cell(starts[i])) { rows.wavy[i].push(channel) }
    }
  }

  rows
}

// Each cell's best score, from cell `first` on. That one's scores begin at the new run's step
// `new_first`. A cell that has lost readings fits poorly whatever its track is like, so it takes
// the best score in its window.
fn Search.best_fits(
  self,
  channel: ChannelPair,
  scores: [List<F64>?],
  first: Int,
  new_first: Int,
) -> List<F64?> {
  peaks = scores.map(cell => {
    row = try cell
    shift = try row.find_max_by(score => score)
    some((row[shift], shift))
  })

  List.filled_by(peaks.size, i => {
    (own, _) = try peaks[i]
    (best, shift) = try near(peaks, i, neighbors).filter_map(peak => peak).max_by(peak => peak.0)
    has_lost = @has_hole(@earlier, channel.earlier, (first + i) * steps_per_cell)
      or @has_hole(@new, channel.new, new_first + i * steps_per_cell + shift / ticks_per_step)
    some(if has_lost { best } else { own })
  })
}

// Whether the run has lost any readings in the cell's length from this step.
fn Search.has_hole(self, run: Run, channel: Int, step: Int) -> Bool {
  start = run.start() + step * @grid.step()
  (from, to) = (max(start, run.start()), min(start + @grid.cell(), run.end()))
  from < to and run.measured_length(channel, from, to) < to - from
}

// Gives each wanted cell its background's score, at those of the shifts where that's the higher.
fn Search.raise_by_backgrounds(self, edit rows: Rows, is_wanted: [Bool], shifts: Shifts) {
  if not is_wanted.has(true) { return }

  (first_step, steps) = (rows.first * steps_per_cell, is_wanted.size * steps_per_cell)
  (target_start, target_steps) = rows.target_steps(shifts)
  earlier =
    @channels.map(pair => background.slopes(@earlier, pair.earlier, @grid, first_step, steps))
  new = @channels.map(
    pair => background.slopes(@new, pair.new, @grid, target_start, target_steps + 1)
  )
  (from, to) = (shifts.low - rows.searched.low, shifts.high + 1 - rows.searched.low)
  for i in 0..is_wanted.size {
    if not is_wanted[i] { continue }
    var total = List.filled(shifts.size(), 0.0)
    for c, channel in @channels {
      if rows.repeating[i].has(channel) { continue }
      cell = Background.of(cell_at(earlier[c], i * steps_per_cell)) else continue
      scores = cell.scores(new[c][i * steps_per_cell..], shifts.size() / ticks_per_step)
      add_to(edit total, scores)
      raise_to(edit rows.strongest[i][from..to], scores)
    }

    raise_to(edit rows.totals[i][from..to], total)
  }
}

fn Search.finding_for(self, at: Position, window: Window, first_shift: Int) -> Finding {
  peak = match window.find_peak() {
    :found(found) => found
    :rivaled => return :repetitive
    :unfit(_) => return if window.has_waves[neighbors] { :mismatch } else { :flat }
  }

  center = (peak.center * F64(@grid.tick)).round().to_int() else panic("a peak has some weight")
  offset = @offset_of(first_shift) + center

  // The true offset may be up to half a tick from the nearest one that was tried.
  half_tick = @grid.tick.ceil_div(2)
  plausible = Offsets {
    low: @offset_of(first_shift + peak.plausible.low) - half_tick,
    high: @offset_of(first_shift + peak.plausible.high) + half_tick,
  }

  pin = Pin { at, offset, plausible }
  if pin.looseness() > @max_uncertainty { :flat } else { :pinned(pin) }
}
