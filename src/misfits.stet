// How much a cell's length of the two runs differs, in two ways that a slip adds more to than a
// lone new defect does. Lost readings are left out, since they say nothing either way.
import ./background { slope_steps }
import ./runs { ChannelPair }
import ./search { Search }
import ./shapes { steps_per_cell }

// Both are means, of the size of the difference between the runs.
pub data Misfit {
  slopes: F64,  // in the half of its slopes that differ least, which leaves out a short defect
  bumps: F64,   // in its bumps of about 2 m, of which a defect has the less the longer it is
}

// The track begins at a step of the earlier run, and at a tick of the new one. Returns none if
// there are too few readings to compare.
pub fn Misfit.of(search: Search, channel: ChannelPair, step: Int, tick: Int) -> Misfit? {
  border = slope_steps + slope_steps / 2 + 1
  differences = List.filled_by(steps_per_cell + 2 * border, i => {
    difference_at(search, channel, step - border + i, tick + (i - border) * shapes.ticks_per_step)
  })

  rises = List.filled_by(differences.size - slope_steps, i => {
    some((try differences[i + slope_steps]) - (try differences[i]))
  })

  slopes = List.filled_by(rises.size - 2, i => {
    some((try rises[i]) + 2 * (try rises[i + 1]) + (try rises[i + 2]))
  })

  var slope_sizes = List<Int>(), bump_sizes = List<Int>()
  for i in slope_steps..slope_steps + steps_per_cell {
    slope = slopes[i] else continue
    slope_sizes.push(slope.abs())
    if slopes[i - slope_steps] is some(before) and slopes[i + slope_steps] is some(after) {
      bump_sizes.push((2 * slope - before - after).abs())
    }
  }

  if bump_sizes.is_empty() { return none }
  slope_sizes.sort()
  Misfit { slopes: mean(slope_sizes[..slope_sizes.size.ceil_div(2)]), bumps: mean(bump_sizes) }
}

// The new run's sample at a tick, less the earlier run's at a step.
fn difference_at(search: Search, channel: ChannelPair, step: Int, tick: Int) -> Int? {
  (earlier, new, grid) = (search.earlier, search.new, search.grid)
  before =
    try shapes.sample(earlier, channel.earlier, earlier.start() + step * grid.step(), grid.step())
  after = try shapes.sample(new, channel.new, new.start() + tick * grid.tick, grid.step())
  after - before
}

fn mean(sizes: [Int]) -> F64 { F64(sizes.sum()) / F64(sizes.size) }
