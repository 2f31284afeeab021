// Decides why a stretch is ambiguous. That isn't always what its cells seem to show, since a slip
// or a dropout misleads matching, in its own cells and in those beside them.
import ./cells { Cell, indexes_between, neighbors }
import ./coverage { Cause, Span }
import ./dropouts { Loss }
import ./lists { near }
import ./mapping { Mapping }
import ./search { Search }
import ./units { Millimeters }

pub data Clues {
  search: read Search,
  cells: [Cell],
  mapping: read Mapping,
  slipped: [Span],    // track that fits somewhere else than where it's mapped
  matchable: [Span],  // track that would be matched if no readings were lost
  hidden: [Cause?],   // for each cell, from `hidden_by_dropouts`
}

// A stretch has the commonest of its cells' causes.
pub fn Clues.cause_between(self, from: Millimeters, to: Millimeters) -> Cause {
  (first, end) = indexes_between(@cells, from, to)
  causes = List.filled_by(end - first, i => @cause_of(first + i))
  cells_without_rows = max((to - from) / @search.grid.cell() - causes.size, 0)
  Cause.all.max_by(
    cause => causes.count(each => each == cause)
      + if cause == :missing { cells_without_rows } else { 0 }
  ) else panic("there are causes")
}

// Each clue here overrules those after it.
fn Clues.cause_of(self, i: Int) -> Cause {
  cell = @cells[i]
  if coverage.covers(@slipped, cell.at) { return :mismatch }
  if coverage.covers(@matchable, cell.at) { return :missing }
  if @hidden[i] is some(cause) { return cause }
  apparent(@search, @mapping, cell)
}

// The cause that a cell seems to have, taken by itself.
pub fn apparent(search: Search, mapping: Mapping, cell: Cell) -> Cause {
  if dropouts.lacks_readings(search, mapping, cell) { :missing } else { by_finding(cell, mapping) }
}

fn by_finding(cell: Cell, mapping: Mapping) -> Cause {
  match cell.finding {
    // Track isn't flat if a channel that was left out repeats.
    :flat => if cell.repeating.is_empty() { :flat } else { :repetitive }
    :repetitive => :repetitive
    :mismatch => :mismatch
    :pinned(pin) => {
      is_followed = pin.plausible.low <= mapping.to_new(pin.at) - pin.at <= pin.plausible.high
      if is_followed { :flat } else { :mismatch }
    }
  }
}

// For each cell, the cause that a dropout has hidden, or none if matching wasn't misled there. A
// cell is `:missing` if it would probably have been pinned.
pub fn hidden_by_dropouts(
  search: Search,
  cells: [Cell],
  mapping: Mapping,
  matched: [Span],
) -> List<Cause?> {
  losses = dropouts.losses(search, cells, mapping, matched)

  // A cell can fail for a loss anywhere in its window, and then seems flat if it has no waves.
  is_in_doubt = List.filled_by(cells.size, i => {
    window = near(losses, i, neighbors)
    losses[i] != :harmless or (cells[i].finding is :flat and window.any(loss => loss != :harmless))
  })

  var causes = List<Cause?>()
  for group in is_in_doubt.chunks_by(doubt => doubt) {
    (first, end) = (causes.size, causes.size + group.size)
    if group[0] {
      sides = [first - 2, first - 1, end, end + 1]
        .filter(i => is_in_doubt.get(i) == false and cells[i].pin() is none)
        .map(i => by_finding(cells[i], mapping))
      for cause in causes_in_doubt(losses[first..end], sides) { causes.push(cause) }
    } else {
      causes.grow_to(end, none)
    }
  }

  causes
}

// Takes the cells of a dropout, with any that seem flat beside it, and the causes of the two cells
// on each side of those, unless they're pinned or in doubt too.
fn causes_in_doubt(losses: [Loss], sides: [Cause]) -> List<Cause> {
  repeats = sides.has(:repetitive)

  // Track that fails to match on both sides of a dropout wouldn't have matched inside it either.
  if sides.count(side => side is :repetitive | :mismatch) > 2 {
    return List.filled(losses.size, if repeats { Cause.repetitive } else { :mismatch })
  }

  // One run can't tell short ripples from a sensor's noise, so that's judged by the track beside.
  is_beside_flat = losses.count(loss => loss == :harmless) + sides.count(side => side == :flat) >= 2
  if_quiet: Cause = if repeats { :repetitive } else if is_beside_flat { :flat } else { :missing }
  losses.map(loss => if loss == :telling { :missing } else { if_quiet })
}
