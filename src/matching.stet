// Decides, for each cell of the earlier run, whether its surroundings fit the new run in just one
// place. Each cell is judged on nearby track alone, so a sure match never vouches for a distant
// one.
import parallel
import ./blocks { Block }
import ./cells { Cell }
import ./retries { retry_without_defects }
import ./search { Search, cells_per_block }

// The cells in order. Those in a long hole in the earlier run are left out.
pub fn find_cells(search: Search) -> List<Cell> {
  var numbers = List<Int>()
  for position in search.earlier.positions {
    number = search.block_at(position)
    if numbers.last() != number { numbers.push(number) }
  }

  parallel
    .map(numbers, number => cells_from(search, number * cells_per_block))
    .flat_map(cells => cells)
}

// The block of cells that begins at this one.
fn cells_from(search: Search, first: Int) -> List<Cell> {
  var cells = judge(search, first)
  settle_repeats(search, first, edit cells)
  cells
}

// Judges each cell of that block by the channels that don't repeat in it.
fn judge(search: Search, first: Int) -> List<Cell> {
  var block = Block.of(search, first) else return []
  var cells = List.filled_by(block.allowed.size, i => block.cell(i))
  retry_without_defects(edit block, edit cells)
  cells
}

// Where every channel repeats, none is any better than the others. So each by itself has to leave
// one match, and the same one.
fn settle_repeats(search: Search, first: Int, edit cells: [Cell]) {
  var open =
    List.filled_by(cells.size, i => i).filter(i => cells[i].repeating.size == search.channels.size)
  for i in open { cells[i].finding = :repetitive }

  var alone = List<List<Cell>>()
  for pair in search.channels {
    if open.is_empty() { return }
    found = judge(Search { ..search, channels: [pair] }, first)
    open.retain(i => found[i].pin() is not none)
    alone.push(found)
  }

  for i in open {
    pins = alone.filter_map(found => found[i].pin())
    tightest = pins.min_by(pin => (pin.looseness(), pin.offset)) else panic("there's a channel")
    if pins.all(pin => pin.plausible.low <= tightest.offset <= pin.plausible.high) {
      cells[i].finding = :pinned(tightest)
    }
  }
}
