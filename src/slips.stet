// Finds track that plainly fits somewhere else than where the mapping puts it, as when the odometer
// slips and soon makes that up. To matching, that's just a few spoiled cells, like a new defect.
import parallel
import ./background { Background }
import ./cells { Cell }
import ./coverage { Span }
import ./mapping { Mapping }
import ./misfits { Misfit }
import ./runs { ChannelPair }
import ./search { Search }
import ./shapes { cell_at, steps_per_cell, ticks_per_step }
import ./units { Millimeters }

// A piece of track is a cell long, and one begins at every so many steps.
const steps_between_pieces = 5

// It's looked for this many steps to each side of its mapped place.
const reach = steps_per_cell

// A piece's fit is its score with its defects plus its score without them. One that fits this well
// at its mapped place, in any channel, is where it should be.
const fit_in_place = 1.5

// It's plainly somewhere else if it fits this well there, and this many times better. Its
// background has to fit better too, or a dip that was repaired would be taken for a new one near
// it.
const plain_fit = 3.7
const times_better = 3.0
const least_background_gain = 0.65

// A plain fit scores at least this, with its defects, at the nearest whole step.
const score_to_look_closer = 0.7

// A piece that a new defect or a dropout has spoiled can have a likeness nearby by chance. So the
// track where it's found has to fit the mapping this many times worse than it fits the piece.
const times_worse = 1.5

// A piece of matched track.
data Piece {
  at: Millimeters,  // its middle
  step: Int,        // where it begins in the earlier run
  tick: Int,        // where the mapping has it begin in the new run
  uncertainty: Millimeters,
  repeating: [ChannelPair],
}

// The middles of the pieces in these spans that fit somewhere else, in order.
pub fn find(search: Search, cells: [Cell], mapping: Mapping, spans: [Span]) -> List<Millimeters> {
  blocks = cells.chunks_by(cell => search.block_at(cell.at))
  parallel
    .map(blocks, block => misplaced(search, pieces_in(search, mapping, block, spans)))
    .flat_map(places => places)
}

fn pieces_in(search: Search, mapping: Mapping, cells: [Cell], spans: [Span]) -> List<Piece> {
  (grid, half) = (search.grid, search.grid.cell() / 2)
  var pieces = List<Piece>()
  for cell in cells {
    for step in 0..steps_per_cell by steps_between_pieces {
      at = cell.at + (step - steps_per_cell / 2) * grid.step()
      span = coverage.span_at(spans, at) else continue
      pieces.push(Piece {
        at,
        step: (at - half - search.earlier.start()).floor_div(grid.step()),
        tick: (mapping.to_new(at) - half - search.new.start() + grid.tick / 2).floor_div(grid.tick),
        uncertainty: span.uncertainty,
        repeating: cell.repeating,
      })
    }
  }

  pieces
}

fn misplaced(search: Search, pieces: [Piece]) -> List<Millimeters> {
  if pieces.is_empty() { return [] }

  var places = List.filled(pieces.size, Place.unknown)
  for channel in search.channels {
    if places.all(place => place == :as_mapped) { break }
    slopes = Strip.under(pieces, search, channel)
    for i, piece in pieces {
      if places[i] == :as_mapped or piece.repeating.has(channel) { continue }
      place = slopes.place_of(piece)
      if place != :unknown { places[i] = place }
    }
  }

  List.filled_by(pieces.size, i => i).filter(i => places[i] == :elsewhere).map(i => pieces[i].at)
}

type Place = as_mapped | elsewhere | unknown

// One channel's slopes along some track. Each run's begin at a step of its own.
data Strip {
  search: read Search,
  channel: ChannelPair,
  earlier: List<F64>,
  earlier_first: Int,
  new: List<F64>,
  new_first: Int,
}

// It takes in these pieces, which are in order, and everywhere that they're looked for.
fn Strip.under(pieces: [Piece], search: Search, channel: ChannelPair) -> Strip {
  (first, last) = (pieces[0], pieces[pieces.size - 1])
  steps = last.step - first.step + steps_per_cell
  new_first = first.tick.floor_div(ticks_per_step) - reach - 1
  new_end = last.tick.ceil_div(ticks_per_step) + reach + steps_per_cell + 2
  Strip {
    search,
    channel,
    earlier: background.slopes(search.earlier, channel.earlier, search.grid, first.step, steps),
    earlier_first: first.step,
    new: background.slopes(search.new, channel.new, search.grid, new_first, new_end - new_first),
    new_first,
  }
}

fn Strip.place_of(self, piece: Piece) -> Place {
  own = Background.of(cell_at(@earlier, piece.step - @earlier_first)) else return :unknown
  mapped = piece.tick - @new_first * ticks_per_step
  var mapped_fit = own.score_with_defects(@new, mapped)
  if mapped_fit < fit_in_place { mapped_fit += own.score(@new, mapped) }
  if mapped_fit >= fit_in_place { return :as_mapped }

  shift = plain_shift(own, @new, mapped, mapped_fit) else return :unknown
  has_slipped = shift.abs() > piece.uncertainty / @search.grid.tick
    and not still_fits_mapping(@search, @channel, piece, shift)
  if has_slipped { :elsewhere } else { :unknown }
}

// How many ticks from its mapped place the piece plainly fits, if it does anywhere. That place is
// `mapped` ticks along the new run's slopes.
fn plain_shift(piece: Background, new: [F64], mapped: Int, mapped_fit: F64) -> Int? {
  if not piece.has_waves() { return none }

  var best = mapped, best_fit = mapped_fit
  for step in -reach..=reach {
    middle = mapped + step * ticks_per_step
    if piece.score_with_defects(new, middle) < score_to_look_closer { continue }
    for tick in middle - ticks_per_step / 2..=middle + ticks_per_step / 2 {
      fit = piece.score_with_defects(new, tick) + piece.score(new, tick)
      if fit > best_fit { (best, best_fit) = (tick, fit) }
    }
  }

  is_plain = best_fit >= max(plain_fit, times_better * mapped_fit)
    and piece.score(new, best) - piece.score(new, mapped) >= least_background_gain
  if is_plain { best - mapped } else { none }
}

// Whether the new run's track, where the piece was found, still fits the track that's mapped to it
// well enough. That's `shift` ticks from the piece's own mapped place.
fn still_fits_mapping(search: Search, channel: ChannelPair, piece: Piece, shift: Int) -> Bool {
  steps = (shift + ticks_per_step / 2).floor_div(ticks_per_step)
  mapped = Misfit.of(search, channel, piece.step + steps, piece.tick + steps * ticks_per_step)
    else return false
  slipped = Misfit.of(search, channel, piece.step, piece.tick + shift) else return false
  mapped.slopes < times_worse * slipped.slopes or mapped.bumps < times_worse * slipped.bumps
}
