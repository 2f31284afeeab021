// Finds track that plainly fits somewhere else than where the mapping puts it, as when the odometer
// slips and soon makes that up. To matching, that's just a few spoiled cells, like a new defect.
import parallel
import ./background { Background }
import ./cells { Cell }
import ./coverage { Span }
import ./mapping { Mapping }
import ./misfits { Misfit }
import ./runs { ChannelPair }
import ./search { Search }
import ./shapes { cell_at, steps_per_cell, ticks_per_step }
import ./units { Millimeters }

// A piece of track is a cell long, and one begins at every so many steps.
const steps_between_pieces = 5

// It's looked for this many steps to each side of its mapped place.
const reach = steps_per_cell

// A piece's fit is its score with its defects plus its score without them. One that fits this well
// at its mapped place, in any channel, is where it should be.
const fit_in_place = 1.5

// It's plainly somewhere else if it fits this well there, and this many times better. Its
// background has to fit better too, or a dip that was repaired would be taken for a new one near
// it.
const plain_fit = 3.7
const times_better = 3.0
const least_background_gain = 0.65

// A plain fit scores at least this, with its defects, at the nearest whole step.
const score_to_look_closer = 0.7

// A piece that a new defect or a dropout has spoiled can have a likeness nearby by chance. So the
// track where it's found has to fit the mapping this many times worse than it fits the piece.
const times_worse = 1.5

// A piece in matched track, by its middle.
data Piece { at: Millimeters, uncertainty: Millimeters, repeating: [ChannelPair] }

// The middles of the pieces in these spans that fit somewhere else, in order.
pub fn find(search: Search, cells: [Cell], mapping: Mapping, spans: [Span]) -> List<Millimeters> {
  blocks = cells.chunks_by(cell => search.block_at(cell.at))
  parallel
    .map(blocks, block => misplaced(search, mapping, pieces_in(search, block, spans)))
    .flat_map(places => places)
}

fn pieces_in(search: Search, cells: [Cell], spans: [Span]) -> List<Piece> {
  var pieces = List<Piece>()
  for cell in cells {
    for step in 0..steps_per_cell by steps_between_pieces {
      at = cell.at + (step - steps_per_cell / 2) * search.grid.step()
      if coverage.span_at(spans, at) is some(span) {
        pieces.push(Piece { at, uncertainty: span.uncertainty, repeating: cell.repeating })
      }
    }
  }

  pieces
}

fn misplaced(search: Search, mapping: Mapping, pieces: [Piece]) -> List<Millimeters> {
  if pieces.is_empty() { return [] }

  // Where each piece begins: at a step of the earlier run, and at a tick of the new one.
  (grid, half) = (search.grid, search.grid.cell() / 2)
  steps = pieces.map(piece => (piece.at - half - search.earlier.start()).floor_div(grid.step()))
  ticks = pieces.map(piece => {
    (mapping.to_new(piece.at) - half - search.new.start() + grid.tick / 2).floor_div(grid.tick)
  })

  last = pieces.size - 1
  new_first = ticks[0].floor_div(ticks_per_step) - reach - 1
  new_end = ticks[last].ceil_div(ticks_per_step) + reach + steps_per_cell + 2
  var places = List.filled(pieces.size, Place.unknown)
  for channel in search.channels {
    if places.all(place => place == :as_mapped) { break }
    earlier = background.slopes(
      search.earlier,
      channel.earlier,
      grid,
      steps[0],
      steps[last] - steps[0] + steps_per_cell,
    )
    new = background.slopes(search.new, channel.new, grid, new_first, new_end - new_first)
    for i, piece in pieces {
      if places[i] == :as_mapped or piece.repeating.has(channel) { continue }
      own = Background.of(cell_at(earlier, steps[i] - steps[0])) else continue
      place =
        place_of(own, new, ticks[i] - new_first * ticks_per_step, piece.uncertainty / grid.tick)
      if place is :elsewhere(shift) and is_spoken_for(search, channel, steps[i], ticks[i], shift) {
        continue
      }

      if place != :unknown { places[i] = place }
    }
  }

  List.filled_by(pieces.size, i => i).filter(i => places[i] is :elsewhere(_)).map(i => pieces[i].at)
}

// A shift is in ticks, from the mapped place.
type Place = as_mapped | elsewhere(shift: Int) | unknown

// The mapping puts the piece `mapped` ticks along the new run's slopes, give or take `uncertainty`.
fn place_of(piece: Background, new: [F64], mapped: Int, uncertainty: Int) -> Place {
  var mapped_fit = piece.score_with_defects(new, mapped)
  if mapped_fit < fit_in_place { mapped_fit += piece.score(new, mapped) }
  if mapped_fit >= fit_in_place { return :as_mapped }
  if not piece.has_waves() { return :unknown }

  var best = mapped, best_fit = mapped_fit
  for step in -reach..=reach {
    middle = mapped + step * ticks_per_step
    if piece.score_with_defects(new, middle) < score_to_look_closer { continue }
    for tick in middle - ticks_per_step / 2..=middle + ticks_per_step / 2 {
      fit = piece.score_with_defects(new, tick) + piece.score(new, tick)
      if fit > best_fit { (best, best_fit) = (tick, fit) }
    }
  }

  is_plain = best_fit >= max(plain_fit, times_better * mapped_fit)
    and piece.score(new, best) - piece.score(new, mapped) >= least_background_gain
  if is_plain and (best - mapped).abs() > uncertainty {
    :elsewhere(best - mapped)
  } else {
    :unknown
  }
}

// Whether the new run's track, where a piece was found, still fits the mapping well enough. The
// piece begins at `step`, is mapped to `tick`, and was found `shift` ticks from there.
fn is_spoken_for(search: Search, channel: ChannelPair, step: Int, tick: Int, shift: Int) -> Bool {
  steps = (shift + ticks_per_step / 2).floor_div(ticks_per_step)
  if Misfit.of(search, channel, step + steps, tick + steps * ticks_per_step) is some(mapped)
      and Misfit.of(search, channel, step, tick + shift) is some(slipped) {
    mapped.slopes < times_worse * slipped.slopes or mapped.bumps < times_worse * slipped.bumps
  } else {
    false
  }
}
