// Works out what each cell has lost to a dropout, whichever run lost the readings, and whether its
// rows are empty or absent.
import parallel
import ./cells { Cell }
import ./coverage { Span }
import ./mapping { Mapping }
import ./runs { ChannelPair, Run }
import ./search { Search }
import ./shapes { Grid, steps_per_cell }
import ./units { Millimeters }

// A channel that has this much of a cell's readings nearly always matches as if it had them all.
const percent_to_match = 80

// If it has no waves, this much is enough to show that there was nothing to match.
const percent_to_be_flat = 60

// A cell is probed at this many places to see whether it has readings.
const probes_per_cell = 8

// Whether most of the cell has no channel that both runs measured.
pub fn lacks_readings(search: Search, mapping: Mapping, cell: Cell) -> Bool {
  var measured = 0
  for probe in 0..probes_per_cell {
    at = cell.at + (2 * probe + 1 - probes_per_cell) * search.grid.cell() / (2 * probes_per_cell)
    if search.channels.any(
      channel => search.earlier.reading_at(channel.earlier, at) is not none
        and search.new.reading_at(channel.new, mapping.to_new(at)) is not none
    ) {
      measured += 1
    }
  }

  2 * measured < probes_per_cell
}

pub type Loss =
  | harmless  // what's left is enough to judge the cell by
  | quiet     // the run that has the lost readings shows no waves in them
  | telling   // the lost readings had waves, or may have had

// What each cell has lost. That only matters outside the matched spans.
pub fn losses(search: Search, cells: [Cell], mapping: Mapping, matched: [Span]) -> List<Loss> {
  // A column that's empty in both runs has lost nothing.
  channels = search.channels.filter(
    pair => search.earlier.has_readings(pair.earlier) or search.new.has_readings(pair.new)
  )

  parallel.map(cells, cell => {
    // No dropout makes ordinary track seem to repeat.
    is_sure = cell.finding is :repetitive or coverage.covers(matched, cell.at)
    if is_sure { Loss.harmless } else { loss_in(cell, search, channels, mapping) }
  })
}

fn loss_in(cell: Cell, search: Search, channels: [ChannelPair], mapping: Mapping) -> Loss {
  if not (search.new.start() <= mapping.to_new(cell.at) <= search.new.end()) { return :telling }

  half = search.grid.cell() / 2
  (from, to) = (cell.at - half, min(cell.at + half, search.earlier.end()))
  (new_from, new_to) = (mapping.to_new(from), mapping.to_new(to))

  // A channel that repeats here can't make up for one that was lost.
  pairs = channels.filter(pair => not cell.repeating.has(pair)).map(pair => Excerpts {
    earlier: Excerpt { run: search.earlier, channel: pair.earlier, from, to },
    new: Excerpt { run: search.new, channel: pair.new, from: new_from, to: new_to },
  })

  if pairs.all(pair => pair.both_have(percent_to_match)) { return :harmless }

  // The channels that may have waves decide, and one of them that's in both runs is enough.
  wavy = pairs.filter(pair => pair.may_have_waves(search.grid))
  if not wavy.is_empty() {
    return if wavy.any(pair => pair.both_have(percent_to_match)) { :harmless } else { :telling }
  }

  if pairs.any(pair => pair.both_have(percent_to_be_flat)) { :harmless } else { :quiet }
}

data Excerpts { earlier: Excerpt, new: Excerpt }

fn Excerpts.both_have(self, percent: Int) -> Bool { @earlier.has(percent) and @new.has(percent) }

fn Excerpts.may_have_waves(self, grid: Grid) -> Bool {
  measured = [@earlier, @new].filter(excerpt => excerpt.has(percent_to_match))
  measured.is_empty() or measured.any(excerpt => excerpt.has_waves(grid))
}

// One channel of one run, over one cell, on that run's own odometer.
data Excerpt { run: read Run, channel: Int, from: Millimeters, to: Millimeters }

fn Excerpt.has(self, percent: Int) -> Bool {
  100 * @run.measured_length(@channel, @from, @to) >= percent * (@to - @from)
}

fn Excerpt.has_waves(self, grid: Grid) -> Bool {
  first = (@from - @run.start()).floor_div(grid.step())
  shapes.has_waves(shapes.shape(@run, @channel, grid, first, steps_per_cell))
}
