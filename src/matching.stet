// Decides, for each cell of the earlier run, whether its surroundings fit the new run in just one
// place. Each cell is judged on nearby track alone, so a sure match never vouches for a distant
// one.
import parallel
import ./anchors { Offsets }
import ./cells { Cell, Finding, Pin, cells_per_window, neighbors }
import ./lists { near }
import ./peaks { Peak, Window }
import ./scores { Scores }
import ./search { Search, cells_per_block, spare_ticks }
import ./shapes { Shifts, ticks_per_step }
import ./units { Position }

// The cells in order. Those in a long hole in the earlier run are left out.
pub fn find_cells(search: Search) -> List<Cell> {
  var blocks = List<Int>()
  for position in search.earlier.positions {
    block = search.block_at(position)
    if blocks.last() != block { blocks.push(block) }
  }

  parallel
    .map(blocks, block => cells_from(search, block * cells_per_block))
    .flat_map(cells => cells)
}

// The block of cells that begins at this one.
fn cells_from(search: Search, first: Int) -> List<Cell> {
  var cells = judge(search, first)
  settle_repeats(search, first, edit cells)
  cells
}

// Judges each cell of that block by the channels that don't repeat in it.
fn judge(search: Search, first: Int) -> List<Cell> {
  var block = Block.of(search, first) else return []
  var cells = List.filled_by(block.allowed.size, i => block.cell(i))
  retry_without_defects(edit block, edit cells)
  cells
}

// Where every channel repeats, none is any better than the others. So each by itself has to leave
// one match, and the same one.
fn settle_repeats(search: Search, first: Int, edit cells: [Cell]) {
  var open =
    List.filled_by(cells.size, i => i).filter(i => cells[i].repeating.size == search.channels.size)
  for i in open { cells[i].finding = :repetitive }

  var alone = List<List<Cell>>()
  for pair in search.channels {
    if open.is_empty() { return }
    found = judge(Search { ..search, channels: [pair] }, first)
    open.retain(i => found[i].pin() is not none)
    alone.push(found)
  }

  for i in open {
    pins = alone.filter_map(found => found[i].pin())
    tightest = pins.min_by(pin => (pin.looseness(), pin.offset)) else panic("there's a channel")
    if pins.all(pin => pin.plausible.low <= tightest.offset <= pin.plausible.high) {
      cells[i].finding = :pinned(tightest)
    }
  }
}

// The cells from `first` on, with the shifts that the anchors allow each one. The scores have a
// window's neighbors more at each end, so the window of the block's cell i begins at their item i.
data Block { search: read Search, first: Int, allowed: List<Shifts>, scores: Scores }

// Returns none if the earlier run ends before the middle of this cell.
fn Block.of(search: Search, first: Int) -> Block? {
  whole_run = (search.earlier.end() - search.middle_of(0)).floor_div(search.grid.cell()) + 1
  count = min(cells_per_block, whole_run - first)
  if count <= 0 { return none }

  allowed = List.filled_by(count, i => search.allowed_shifts(first + i))
  searched = search.searched_shifts(first, allowed)
  scores = Scores.of(search, first - neighbors, count + 2 * neighbors, searched)
  Block { search, first, allowed, scores }
}

// What the scores show of the block's cell i.
fn Block.cell(self, i: Int) -> Cell {
  at = @search.middle_of(@first + i)
  Cell {
    at,
    finding: @finding(i, at),
    repeating: @scores.repeating[i + neighbors],
    wavy: @scores.wavy[i + neighbors],
  }
}

// Which of the cells in that one's window have waves.
fn Block.has_waves(self, i: Int) -> List<Bool> {
  @scores.wavy[i..i + cells_per_window].map(channels => not channels.is_empty())
}

fn Block.finding(self, i: Int, at: Position) -> Finding {
  (has_waves, searched) = (@has_waves(i), @scores.searched)
  window = Window {
    totals: @scores.totals[i..i + cells_per_window],
    strongest: @scores.strongest[i..i + cells_per_window],
    has_waves,
    allowed: Shifts {
      low: max(@allowed[i].low, searched.low) - searched.low,
      high: min(@allowed[i].high, searched.high) - searched.low,
    },
    drift: @search.drift_per_cell(),
  }

  match window.find_peak() {
    :found(peak) => {
      pin = @pin_for(peak, at)
      if pin.looseness() > @search.max_uncertainty { :flat } else { :pinned(pin) }
    }
    :rivaled => :repetitive
    :unfit(_) => if has_waves[neighbors] { :mismatch } else { :flat }
  }
}

fn Block.pin_for(self, peak: Peak, at: Position) -> Pin {
  (tick, first_shift) = (@search.grid.tick, @scores.searched.low)
  center = (peak.center * F64(tick)).round().to_int() else panic("a peak has some weight")

  // The true offset may be up to half a tick from the nearest one that was tried.
  half_tick = tick.ceil_div(2)
  plausible = Offsets {
    low: @search.offset_of(first_shift + peak.plausible.low) - half_tick,
    high: @search.offset_of(first_shift + peak.plausible.high) + half_tick,
  }

  Pin { at, offset: @search.offset_of(first_shift) + center, plausible }
}

// Replaces each spoiled cell that is pinned by its background, if it had none or a looser one.
fn retry_without_defects(edit block: Block, edit cells: [Cell]) {
  // It takes more than a few defects to leave a whole block with no pin, so that's not worth the
  // time.
  if cells.size == cells_per_block and cells.all(cell => cell.pin() is none) { return }

  is_spoiled = List.filled_by(cells.size, i => may_be_spoiled(block, cells, i))
  is_wanted = List.filled_by(
    block.scores.totals.size,
    i => near(is_spoiled, i - neighbors, neighbors).has(true),
  )
  shifts = shifts_near_pins(block, cells)
  block.scores.raise_by_backgrounds(block.search, is_wanted, shifts)
  for i in 0..cells.size {
    if not is_spoiled[i] { continue }
    again = block.cell(i)
    pin = again.pin() else continue
    if cells[i].pin() is some(before) and before.looseness() <= pin.looseness() { continue }
    cells[i] = again
  }
}

// A few defects can take most of a window's evidence. Then its cell isn't pinned, or is pinned too
// loosely to bridge the one beside it, though the track has waves.
fn may_be_spoiled(block: Block, cells: [Cell], i: Int) -> Bool {
  is_wavy = block.has_waves(i).count(has_waves => has_waves) > neighbors
  match cells[i].finding {
    :pinned(pin) => is_wavy
      and pin.looseness() > block.search.grid.step()
      and near(cells, i, 1).any(cell => cell.pin() is none)
    :flat => is_wavy
    :repetitive => false
    :mismatch => true
  }
}

// The searched shifts, in whole steps, less any that are far from all of a block's pins.
fn shifts_near_pins(block: Block, cells: [Cell]) -> Shifts {
  searched = block.scores.searched
  steps = cells
    .filter_map(cell => cell.pin())
    .map(pin => (pin.offset - block.search.offset_of(0)).floor_div(block.search.grid.step()))
  (some(low), some(high)) = (steps.min(), steps.max()) else return searched
  Shifts {
    low: max(searched.low, low * ticks_per_step - 2 * spare_ticks),
    high: min(searched.high, high * ticks_per_step + 2 * spare_ticks - 1),
  }
}
