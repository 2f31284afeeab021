// Counts a channel's unjudged rows: those in matched track, present or lost, that lacked a reading
// to judge by. The report calls them "not compared".
part proofs/mentions

import ./changes { Comparison }
import ./holes
import ./runs { Hole, Run }

// Two parts of the count are known already, and would take time to find again. `missing` is from
// the channel's `Findings`, and `lost` is `holes.lost_rows`, which is the same for every channel.
pub fn count(comparison: Comparison, missing: Int, lost: Int) -> Int {
  proved require 0 <= comparison.channel.earlier < comparison.runs.earlier.channels.size
  proved require missing == comparison.count_missing(comparison.runs.new.positions.size)
  proved require comparison.runs.new.holes() returns _, comparison.runs.earlier.holes() returns _
  proved require lost == holes.count_lost(comparison.runs)

  claim result == true_count(comparison)
  claim result > 0 or is_nothing_passed_over(comparison)

  (runs, channel) = (comparison.runs, comparison.channel.earlier)
  proof none_is_silent(comparison)
  missing + lost + holes.blank_rows(runs, channel) + holes.unreached_rows(runs, channel)
}

// No hole is passed over in silence. In particular, one that's left out as mentioned really is.
proof fn none_is_silent(comparison: Comparison) {
  require 0 <= comparison.channel.earlier < comparison.runs.earlier.channels.size

  claim if count_in_dropouts(comparison) returns rows {
    rows > 0 or (rows == 0 and are_all_flagged(comparison))
  }

  runs = comparison.runs
  if runs.new.holes() returns new_holes
      and runs.earlier.holes() returns earlier_holes
      and runs.earlier.blanks(comparison.channel.earlier) returns blanks {
    holes.new_holes_show(runs, new_holes)
    holes.earlier_holes_are_mentioned(runs, earlier_holes)
    holes.earlier_holes_are_mentioned(runs, blanks)
    if count_in_dropouts(comparison) == 0 {
      no_row_mentions(comparison, new_holes, earlier_holes, blanks)
    }
  }
}

// What follows says what the count has to be, for claims.

pub spec fn true_count(comparison: Comparison) -> Int {
  (runs, channel) = (comparison.runs, comparison.channel.earlier)
  count_in_dropouts(comparison) + holes.count_unreached(runs, channel, runs.earlier.positions.size)
}

// All of the count but the track that the new run didn't reach.
spec fn count_in_dropouts(comparison: Comparison) -> Int {
  runs = comparison.runs
  comparison.count_missing(runs.new.positions.size)
    + holes.count_lost(runs)
    + holes.count_in_earlier(runs, runs.earlier.blanks(comparison.channel.earlier))
}

// What a count of 0 promises.
pub spec fn is_nothing_passed_over(comparison: Comparison) -> Bool {
  are_all_flagged(comparison) and holes.is_all_reached(comparison.runs, comparison.channel.earlier)
}

// Wherever either run lacks readings in this channel, there's an ambiguous stretch, unless it's
// off the ends of the earlier run.
spec fn are_all_flagged(comparison: Comparison) -> Bool {
  runs = comparison.runs
  holes.flags_in_new(runs, runs.new.holes())
    and holes.flags_in_earlier(runs, runs.earlier.holes())
    and holes.flags_in_earlier(runs, runs.earlier.blanks(comparison.channel.earlier))
    and every row in 0..runs.new.positions.size {
      if runs.new.reading(comparison.channel.new, row) is none {
        not runs.coverage.is_matched(comparison.place(row))
      }
    }
}
