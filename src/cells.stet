// What matching finds in each cell of the earlier run, which the later steps go by.
import ./anchors { Offsets }
import ./lists { near }
import ./runs { ChannelPair }
import ./units { Millimeters, Position }

// A cell's window is itself and this many cells on each side.
pub const neighbors = 2
pub const cells_per_window = 2 * neighbors + 1

// The best offset for the middle of a cell, and the range of the plausible ones.
pub data Pin { at: Position, offset: Millimeters, plausible: Offsets }

// How far this offset could be from the true one.
pub fn Pin.uncertainty(self, offset: Millimeters) -> Millimeters {
  max(offset - @plausible.low, @plausible.high - offset)
}

pub fn Pin.looseness(self) -> Millimeters { @uncertainty(@offset) }

pub type Finding =
  | pinned(Pin)
  | flat        // too little shape to tell one offset from the next
  | repetitive  // separate offsets fit about equally well
  | mismatch    // there's shape, but nothing that the anchors allow fits it

// A channel that repeats in a cell is left out of the finding, unless every channel does.
pub data Cell {
  at: Position,
  finding: Finding,
  repeating: List<ChannelPair>,
  wavy: List<ChannelPair>,  // the other channels that have waves in it
}

pub fn Cell.pin(self) -> Pin? {
  if @finding is :pinned(pin) { pin } else { none }
}

// The indexes of the cells whose middles are between two places: the first, and one past the last.
pub fn indexes_between(cells: [Cell], from: Millimeters, to: Millimeters) -> (Int, Int) {
  (cells.partition_point(cell => cell.at <= from), cells.partition_point(cell => cell.at < to))
}

// A window's worth of pins beside track that repeats are likely to be on more repeats. If those fit
// in only one place, the new run has lost the others, and their own may be among them.
pub fn Pin.is_stray_repeat(self, cells: [Cell]) -> Bool {
  own = cells.partition_point(cell => cell.at < @at)
  around = near(cells, own, cells_per_window)

  // Repeats in a channel that was left out only count if the pin may rest on that channel.
  around.any(
    cell => cell.finding is :repetitive or cell.repeating.any(pair => cells[own].wavy.has(pair))
  ) and around.count(cell => cell.finding is :pinned(_)) <= cells_per_window
}
