// The library's entry: aligns a new run of a measuring car with an earlier one. It uses no ports.
// Every place in an answer is on the earlier run's odometer, unless its name says otherwise.
import ./anchors { Anchor, Corridor, Limits, Tolerance }
import ./chain
import ./confidence
import ./coverage { Coverage }
import ./mapping { Mapping }
import ./matching { ChannelPair, Search }
import ./runs { Run }
import ./shapes { Grid }
import ./units { Millimeters }

pub data Options {
  limits: Limits = Limits {},
  // A stretch is ambiguous if the mapping could be off by more than this. The default suits the
  // runs' spacing and the allowed drift, and is 500 mm for rows 250 mm apart and 0.5%.
  max_uncertainty: Tolerance? = none,
}

pub data Alignment { mapping: Mapping, coverage: Coverage }

pub data NoCommonChannel {}

// Fails with anchors.Contradictions, anchors.NoAnchors or NoCommonChannel.
pub fn align(
  earlier: Run,
  new: Run,
  anchors: [Anchor],
  options: Options = Options {},
) -> Alignment {
  claim if succeeds {
    mapping.keeps_to_drift(result.mapping.earlier, result.mapping.new, options.limits)
  }

  claim if succeeds {
    every anchor in anchors {
      (result.mapping.to_new(anchor.earlier) - anchor.new).abs() <= options.limits.anchor_tolerance
    }
  }

  corridor = Corridor(anchors, options.limits)
  channels = common_channels(earlier, new)
  if channels.is_empty() { fail NoCommonChannel {} }

  grid = Grid.of(earlier, new)
  max_uncertainty = options.max_uncertainty else default_max_uncertainty(grid, options.limits)
  search = Search { earlier, new, channels, corridor, grid, max_uncertainty }
  cells = search.cells()
  pins = chain.longest_chain(cells.filter_map(cell => cell.pin()), options.limits)
  fitted = chain.mapping_through(pins, corridor, pin_reach: 2 * grid.cell())
  Alignment { mapping: fitted, coverage: confidence.assess(search, cells, pins, fitted) }
}

fn common_channels(earlier: Run, new: Run) -> List<ChannelPair> {
  var pairs = List<ChannelPair>()
  for i, channel in earlier.channels {
    if new.find_channel(channel.name) is some(k) { pairs.push(ChannelPair { earlier: i, new: k }) }
  }

  pairs
}

// This leaves room to bridge a whole window that has no pins, as where a new defect has changed
// the track's shape.
fn default_max_uncertainty(grid: Grid, limits: Limits) -> Millimeters {
  window = matching.cells_per_window * grid.cell()
  grid.step() + max(
    grid.step(),
    window.mul_div(limits.drift, 1_000_000, :ceiling) else panic("the drift is at most 100%"),
  )
}
