// Turns the scores of a block of cells into a finding for each one.
import ./anchors { Offsets }
import ./cells { Cell, Finding, Pin, cells_per_window, neighbors }
import ./peaks { Peak, Window }
import ./scores { Scores }
import ./search { Search, cells_per_block }
import ./shapes { Shifts }
import ./units { Position }

// The cells from `first` on, with the shifts that the anchors allow each one. The scores have a
// window's neighbors more at each end, so the window of the block's cell i begins at their item i.
pub data Block { search: read Search, first: Int, allowed: List<Shifts>, scores: Scores }

// Returns none if the earlier run ends before the middle of this cell.
pub fn Block.of(search: Search, first: Int) -> Block? {
  whole_run = (search.earlier.end() - search.middle_of(0)).floor_div(search.grid.cell()) + 1
  count = min(cells_per_block, whole_run - first)
  if count <= 0 { return none }

  allowed = List.filled_by(count, i => search.allowed_shifts(first + i))
  searched = search.searched_shifts(first, allowed)
  scores = Scores.of(search, first - neighbors, count + 2 * neighbors, searched)
  Block { search, first, allowed, scores }
}

// What the scores show of the block's cell i.
pub fn Block.cell(self, i: Int) -> Cell {
  at = @search.middle_of(@first + i)
  Cell {
    at,
    finding: @finding(i, at),
    repeating: @scores.repeating[i + neighbors],
    wavy: @scores.wavy[i + neighbors],
  }
}

// Which of the cells in that one's window have waves.
pub fn Block.has_waves(self, i: Int) -> List<Bool> {
  @scores.wavy[i..i + cells_per_window].map(channels => not channels.is_empty())
}

fn Block.finding(self, i: Int, at: Position) -> Finding {
  (has_waves, searched) = (@has_waves(i), @scores.searched)
  window = Window {
    totals: @scores.totals[i..i + cells_per_window],
    strongest: @scores.strongest[i..i + cells_per_window],
    has_waves,
    allowed: Shifts {
      low: max(@allowed[i].low, searched.low) - searched.low,
      high: min(@allowed[i].high, searched.high) - searched.low,
    },
    drift: @search.drift_per_cell(),
  }

  match window.find_peak() {
    :found(peak) => {
      pin = @pin_for(peak, at)
      if pin.looseness() > @search.max_uncertainty { :flat } else { :pinned(pin) }
    }
    :rivaled => :repetitive
    :unfit(_) => if has_waves[neighbors] { :mismatch } else { :flat }
  }
}

fn Block.pin_for(self, peak: Peak, at: Position) -> Pin {
  (tick, first_shift) = (@search.grid.tick, @scores.searched.low)
  center = (peak.center * F64(tick)).round().to_int() else panic("a peak has some weight")

  // The true offset may be up to half a tick from the nearest one that was tried.
  half_tick = tick.ceil_div(2)
  plausible = Offsets {
    low: @search.offset_of(first_shift + peak.plausible.low) - half_tick,
    high: @search.offset_of(first_shift + peak.plausible.high) + half_tick,
  }

  Pin { at, offset: @search.offset_of(first_shift) + center, plausible }
}
