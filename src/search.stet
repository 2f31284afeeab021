// What's being matched, where its cells lie, and which shifts are worth trying for them.
import ./anchors { Corridor }
import ./runs { ChannelPair, Run }
import ./shapes { Grid, Shifts, no_shifts, steps_per_cell, ticks_per_step }
import ./units { Millimeters, Position }

// Cells are worked on in blocks, which bounds the memory and lets the cores share them.
pub const cells_per_block = 64
const ticks_per_cell = steps_per_cell * ticks_per_step

// The search goes this far outside the corridor. That shows how well track fits by chance, and
// whether it fits better somewhere that the anchors rule out.
pub const spare_ticks = ticks_per_cell

pub data Search {
  earlier: read Run,
  new: read Run,
  channels: [ChannelPair],
  corridor: read Corridor,
  grid: Grid,
  max_uncertainty: Millimeters,
}

pub fn Search.block_at(self, at: Position) -> Int {
  (at - @earlier.start()) / (@grid.cell() * cells_per_block)
}

// At a shift of 0 the two runs start together.
pub fn Search.offset_of(self, shift: Int) -> Millimeters {
  @new.start() - @earlier.start() + shift * @grid.tick
}

pub fn Search.middle_of(self, cell: Int) -> Millimeters {
  @earlier.start() + cell * @grid.cell() + @grid.cell() / 2
}

// How many ticks the shift may change by, from one cell to the next.
pub fn Search.drift_per_cell(self) -> Int {
  (@corridor.limits.drift * ticks_per_cell).ceil_div(1_000_000)
}

pub fn Search.allowed_shifts(self, cell: Int) -> Shifts {
  offsets = @corridor.offsets_at(@middle_of(cell))
  Shifts {
    low: (offsets.low - @offset_of(0)).floor_div(@grid.tick),
    high: (offsets.high - @offset_of(0)).ceil_div(@grid.tick),
  }
}

// The shifts to try for a block, in whole steps. Those that miss the new run altogether are left
// out, so a short run can be placed on a long one.
pub fn Search.searched_shifts(self, first: Int, allowed: [Shifts]) -> Shifts {
  var low = allowed[0].low, high = allowed[0].high
  for shifts in allowed { (low, high) = (min(low, shifts.low), max(high, shifts.high)) }
  low = max(low, -(first + allowed.size) * ticks_per_cell)
  high = min(high, (@new.end() - @new.start()) / @grid.tick - first * ticks_per_cell)
  if low > high { return no_shifts }
  Shifts {
    low: (low - spare_ticks).floor_div(ticks_per_step) * ticks_per_step,
    high: (high + spare_ticks).ceil_div(ticks_per_step) * ticks_per_step - 1,
  }
}
