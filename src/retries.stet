// Tries again to pin the cells that a few defects may have spoiled, by the bumps between those.
import ./blocks { Block }
import ./cells { Cell, neighbors }
import ./lists { near }
import ./search { cells_per_block, spare_ticks }
import ./shapes { Shifts, ticks_per_step }

// Replaces each spoiled cell that is pinned by its background, if it had none or a looser one.
pub fn retry_without_defects(edit block: Block, edit cells: [Cell]) {
  // It takes more than a few defects to leave a whole block with no pin, so that's not worth the
  // time.
  if cells.size == cells_per_block and cells.all(cell => cell.pin() is none) { return }

  is_spoiled = List.filled_by(cells.size, i => may_be_spoiled(block, cells, i))
  is_wanted = List.filled_by(
    block.scores.totals.size,
    i => near(is_spoiled, i - neighbors, neighbors).has(true),
  )
  shifts = shifts_near_pins(block, cells)
  block.scores.raise_by_backgrounds(block.search, is_wanted, shifts)
  for i in 0..cells.size {
    if not is_spoiled[i] { continue }
    again = block.cell(i)
    pin = again.pin() else continue
    if cells[i].pin() is some(before) and before.looseness() <= pin.looseness() { continue }
    cells[i] = again
  }
}

// A few defects can take most of a window's evidence. Then its cell isn't pinned, or is pinned too
// loosely to bridge the one beside it, though the track has waves.
fn may_be_spoiled(block: Block, cells: [Cell], i: Int) -> Bool {
  is_wavy = block.has_waves(i).count(has_waves => has_waves) > neighbors
  match cells[i].finding {
    :pinned(pin) => is_wavy
      and pin.looseness() > block.search.grid.step()
      and near(cells, i, 1).any(cell => cell.pin() is none)
    :flat => is_wavy
    :repetitive => false
    :mismatch => true
  }
}

// The searched shifts, in whole steps, less any that are far from all of a block's pins.
fn shifts_near_pins(block: Block, cells: [Cell]) -> Shifts {
  searched = block.scores.searched
  steps = cells
    .filter_map(cell => cell.pin())
    .map(pin => (pin.offset - block.search.offset_of(0)).floor_div(block.search.grid.step()))
  (some(low), some(high)) = (steps.min(), steps.max()) else return searched
  Shifts {
    low: max(searched.low, low * ticks_per_step - 2 * spare_ticks),
    high: min(searched.high, high * ticks_per_step + 2 * spare_ticks - 1),
  }
}
