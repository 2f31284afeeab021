// A dropout misleads matching, in its own cells and in those beside them. This works out what they
// would have shown, whichever run lost the readings, and whether its rows are empty or absent.
import parallel
import ./cells { Cell, Finding, neighbors }
import ./coverage { Cause, Span }
import ./lists { near }
import ./mapping { Mapping }
import ./runs { ChannelPair, Run }
import ./search { Search }
import ./shapes { Grid, steps_per_cell }
import ./units { Millimeters }

// A channel that has this much of a cell's readings nearly always matches as if it had them all.
const percent_to_match = 80

// If it has no waves, this much is enough to show that there was nothing to match.
const percent_to_be_flat = 60

type Loss =
  | harmless  // what's left is enough to judge the cell by
  | quiet     // the run that has the lost readings shows no waves in them
  | telling   // the lost readings had waves, or may have had

// For each cell, the cause that it really has, or none if matching wasn't misled there. A cell is
// `:missing` if it would probably have been pinned.
pub fn real_causes(
  search: Search,
  cells: [Cell],
  mapping: Mapping,
  matched: [Span],
) -> List<Cause?> {
  // A column that's empty in both runs has lost nothing.
  channels = search.channels.filter(
    pair => search.earlier.has_readings(pair.earlier) or search.new.has_readings(pair.new)
  )

  losses = parallel.map(cells, cell => {
    // No dropout makes ordinary track seem to repeat.
    is_sure = cell.finding is :repetitive or coverage.covers(matched, cell.at)
    if is_sure { Loss.harmless } else { loss_in(cell, search, channels, mapping) }
  })

  // A cell can fail for a loss anywhere in its window, and then seems flat if it has no waves.
  is_in_doubt = List.filled_by(cells.size, i => {
    window = near(losses, i, neighbors)
    losses[i] != :harmless or (cells[i].finding is :flat and window.any(loss => loss != :harmless))
  })

  var causes = List<Cause?>()
  for group in is_in_doubt.chunks_by(doubt => doubt) {
    (first, end) = (causes.size, causes.size + group.size)
    if group[0] {
      beside = [first - 2, first - 1, end, end + 1].filter(i => is_in_doubt.get(i) == false)
      sides = beside.map(i => cells[i].appearance())
      for cause in causes_in_doubt(losses[first..end], sides) { causes.push(cause) }
    } else {
      causes.grow_to(end, none)
    }
  }

  causes
}

// Takes the cells of a dropout, with any that seem flat beside it, and what was found in the two
// cells on each side of those, unless they're in doubt too.
fn causes_in_doubt(losses: [Loss], sides: [Finding]) -> List<Cause> {
  repeats = sides.any(side => side is :repetitive)

  // Track that fails to match on both sides of a dropout wouldn't have matched inside it either.
  if sides.count(side => side is :repetitive | :mismatch) > 2 {
    return List.filled(losses.size, if repeats { Cause.repetitive } else { :mismatch })
  }

  // One run can't tell short ripples from a sensor's noise, so that's judged by the track beside.
  is_beside_flat = losses.count(loss => loss == :harmless) + sides.count(side => side is :flat) >= 2
  if_quiet: Cause = if repeats { :repetitive } else if is_beside_flat { :flat } else { :missing }
  losses.map(loss => if loss == :telling { :missing } else { if_quiet })
}

fn loss_in(cell: Cell, search: Search, channels: [ChannelPair], mapping: Mapping) -> Loss {
  if not (search.new.start() <= mapping.to_new(cell.at) <= search.new.end()) { return :telling }

  half = search.grid.cell() / 2
  (from, to) = (cell.at - half, min(cell.at + half, search.earlier.end()))
  (new_from, new_to) = (mapping.to_new(from), mapping.to_new(to))

  // A channel that repeats here can't make up for one that was lost.
  pairs = channels.filter(pair => not cell.repeating.has(pair)).map(pair => Pieces {
    earlier: Piece { run: search.earlier, channel: pair.earlier, from, to },
    new: Piece { run: search.new, channel: pair.new, from: new_from, to: new_to },
  })

  if pairs.all(pair => pair.both_have(percent_to_match)) { return :harmless }

  // The channels that may have waves decide, and one of them that's in both runs is enough.
  wavy = pairs.filter(pair => pair.may_have_waves(search.grid))
  if not wavy.is_empty() {
    return if wavy.any(pair => pair.both_have(percent_to_match)) { :harmless } else { :telling }
  }

  if pairs.any(pair => pair.both_have(percent_to_be_flat)) { :harmless } else { :quiet }
}

data Pieces { earlier: Piece, new: Piece }

fn Pieces.both_have(self, percent: Int) -> Bool { @earlier.has(percent) and @new.has(percent) }

fn Pieces.may_have_waves(self, grid: Grid) -> Bool {
  measured = [@earlier, @new].filter(piece => piece.has(percent_to_match))
  measured.is_empty() or measured.any(piece => piece.has_waves(grid))
}

// One channel of one run, over one cell, on that run's own odometer.
data Piece { run: read Run, channel: Int, from: Millimeters, to: Millimeters }

fn Piece.has(self, percent: Int) -> Bool {
  100 * @run.measured_length(@channel, @from, @to) >= percent * (@to - @from)
}

fn Piece.has_waves(self, grid: Grid) -> Bool {
  first = (@from - @run.start()).floor_div(grid.step())
  shapes.has_waves(shapes.shape(@run, @channel, grid, first, steps_per_cell))
}
