// Counts the rows that holes have cost in matched track. Comparing the runs goes by the new run's
// rows, so it can't notice track that has none.
part proofs/counts

import ./changes { Comparison }
import ./coverage { Coverage, Stretch }
import ./mapping { Mapping }
import ./runs { Hole, Run }
import ./units { Millimeters }

pub data Aligned {
  earlier: read Run,
  new: read Run,
  mapping: read Mapping,
  coverage: read Coverage,
}

// The rows that are absent from either run, which every channel has lost.
pub fn Aligned.lost_rows(self) -> Int {
  claim result == @count_in_new(@new.holes()) + @count_in_earlier(@earlier.holes())

  @new.holes().sum(hole => @matched_rows(hole)) + @unmentioned_rows(@earlier.holes())
}

// The empty cells in one of the earlier run's channels that nothing else would mention.
pub fn Aligned.blank_rows(self, channel: Int) -> Int {
  claim result == @count_in_earlier(@earlier.blanks(channel))

  @unmentioned_rows(@earlier.blanks(channel))
}

// A channel's earlier readings in matched track that are further from the new run than a hole is
// long. Any two runs end a little apart, so the nearer ones aren't worth a mention.
pub fn unreached_rows(comparison: Comparison) -> Int {
  claim result == count_unreached(comparison, comparison.earlier.positions.size)
  claim result > 0 or (result == 0 and is_all_reached(comparison))

  earlier = comparison.earlier
  new = comparison.new
  from = comparison.mapping.to_earlier(new.start()) - 2 * new.spacing
  to = comparison.mapping.to_earlier(new.end()) + 2 * new.spacing
  var count = 0
  for row, at in earlier.positions {
    invariant count == count_unreached(comparison, row)
    invariant count > 0
      or (count == 0 and every done in 0..row { not is_unreached(comparison, done) })

    if not (from <= at <= to)
        and comparison.coverage.uncertainty_at(at) is not none
        and earlier.channels[comparison.channel.earlier].readings[row] is not none {
      count += 1
    }
  }

  count
}

// A hole in the earlier run is left out if it's mentioned anyway, so that it isn't counted twice.
fn Aligned.unmentioned_rows(self, holes: [Hole]) -> Int {
  claim result == @count_in_earlier(holes)

  holes.sum(hole => if @mentions(hole) { 0 } else { hole.rows })
}

// How many rows of a hole in the new run would be in matched track.
fn Aligned.matched_rows(self, hole: Hole) -> Int {
  claim result == @count_matched(hole)

  ambiguous =
    @coverage.stretches_between(@mapping.to_earlier(hole.from), @mapping.to_earlier(hole.to))
  proof matched_is_the_rest(self, hole, ambiguous)
  @rows_between(hole, @coverage.from, @coverage.to)
    - ambiguous.sum(stretch => @rows_between(hole, stretch.from, stretch.to))
}

// This searches, since a stray row can leave a hole of billions of rows.
fn Aligned.rows_between(self, hole: Hole, from: Millimeters, to: Millimeters) -> Int {
  proved require from <= to

  claim result == @count_between(hole, from, to)

  first = hole.rows.partition_point(row => @mapping.to_earlier(hole.position(row)) < from)
  end = hole.rows.partition_point(row => @mapping.to_earlier(hole.position(row)) <= to)
  proof search_counts(self, hole, from, to, first, end)
  end - first
}

// Whether a hole in the earlier run is in an ambiguous stretch, or some of the new run's rows are
// counted there. Neither need be so where the new run is coarser, or has ended.
fn Aligned.mentions(self, hole: Hole) -> Bool {
  claim result == @is_mentioned(hole)

  if @coverage.ambiguity_between(hole.from + 1, hole.to - 1) is not none { return true }

  (first, last) = @new.rows_around(@mapping.to_new(hole.from), @mapping.to_new(hole.to))
  for row in first..last + 1 {
    at = @mapping.to_earlier(@new.positions[row])
    if @coverage.uncertainty_at(at) is some(reach) and hole.from - reach < at < hole.to + reach {
      return true
    }

    if row < last and @new.hole_after(row) is some(other) and @matched_rows(other) > 0 {
      return true
    }
  }

  false
}

// No hole is passed over in silence. In particular, one that's left out as mentioned really is.
pub proof fn none_is_silent(comparison: Comparison) {
  require 0 <= comparison.channel.earlier < comparison.earlier.channels.size

  claim if count_uncompared(comparison) returns count {
    count > 0 or (count == 0 and are_all_flagged(comparison))
  }

  if comparison.new.holes() returns new_holes
      and comparison.earlier.holes() returns earlier_holes
      and comparison.earlier.blanks(comparison.channel.earlier) returns blanks {
    aligned = Aligned.of(comparison)
    new_holes_show(aligned, new_holes)
    earlier_holes_are_mentioned(aligned, earlier_holes)
    earlier_holes_are_mentioned(aligned, blanks)
    if count_uncompared(comparison) == 0 {
      no_row_mentions(comparison, new_holes, earlier_holes, blanks)
    }
  }
}

// What follows says what's counted, for claims. It takes the lost rows one at a time.

// What one channel should report as not compared, apart from track that the new run didn't reach.
pub spec fn count_uncompared(comparison: Comparison) -> Int {
  aligned = Aligned.of(comparison)
  comparison.count_unjudged(comparison.new.positions.size)
    + aligned.count_in_new(comparison.new.holes())
    + aligned.count_in_earlier(comparison.earlier.holes())
    + aligned.count_in_earlier(comparison.earlier.blanks(comparison.channel.earlier))
}

// Wherever either run lacks readings in this channel, there's an ambiguous stretch, unless it's
// off the ends of the earlier run.
pub spec fn are_all_flagged(comparison: Comparison) -> Bool {
  aligned = Aligned.of(comparison)
  aligned.flags_in_new(comparison.new.holes())
    and aligned.flags_in_earlier(comparison.earlier.holes())
    and aligned.flags_in_earlier(comparison.earlier.blanks(comparison.channel.earlier))
    and every row in 0..comparison.new.positions.size {
      if comparison.new.reading(comparison.channel.new, row) is none {
        not comparison.coverage.is_matched(comparison.place(row))
      }
    }
}

// The new run comes within two of its spacings of every earlier reading in matched track.
pub spec fn is_all_reached(comparison: Comparison) -> Bool {
  every row in 0..comparison.earlier.positions.size { not is_unreached(comparison, row) }
}

pub spec fn count_unreached(comparison: Comparison, rows: Int) -> Int {
  range_list(0, rows).count(row => is_unreached(comparison, row))
}

spec fn is_unreached(comparison: Comparison, row: Int) -> Bool {
  at = comparison.earlier.positions.get(row) else return false
  slack = 2 * comparison.new.spacing
  comparison.coverage.is_matched(at)
    and comparison.earlier.reading(comparison.channel.earlier, row) is not none
    and (at < comparison.mapping.to_earlier(comparison.new.start()) - slack
      or comparison.mapping.to_earlier(comparison.new.end()) + slack < at)
}

spec fn Aligned.of(comparison: Comparison) -> Aligned {
  Aligned {
    earlier: comparison.earlier,
    new: comparison.new,
    mapping: comparison.mapping,
    coverage: comparison.coverage,
  }
}

// The rows that would fill these holes in the new run, and would be in matched track.
spec fn Aligned.count_in_new(self, holes: [Hole]) -> Int { holes.sum(hole => @count_matched(hole)) }

// The rows of these holes in the earlier run, leaving out the holes that are mentioned anyway.
spec fn Aligned.count_in_earlier(self, holes: [Hole]) -> Int {
  holes.sum(hole => if @is_mentioned(hole) { 0 } else { hole.rows })
}

// Each of these holes in the new run has lost no row of matched track. So if the earlier run spans
// it, it touches an ambiguous stretch.
spec fn Aligned.flags_in_new(self, holes: [Hole]) -> Bool {
  every hole in holes { @is_flagged(hole) }
}

spec fn Aligned.is_flagged(self, hole: Hole) -> Bool {
  (from, to) = (@mapping.to_earlier(hole.from), @mapping.to_earlier(hole.to))
  (from < @coverage.from or @coverage.to < to or not @coverage.is_clear(from, to))
    and every row in 0..hole.rows { not @coverage.is_matched(@lost_place(hole, row)) }
}

// Each of these holes in the earlier run overlaps an ambiguous stretch.
spec fn Aligned.flags_in_earlier(self, holes: [Hole]) -> Bool {
  every hole in holes { not @coverage.is_clear(hole.from + 1, hole.to - 1) }
}

spec fn Aligned.count_matched(self, hole: Hole) -> Int {
  range_list(0, hole.rows).count(row => @coverage.is_matched(@lost_place(hole, row)))
}

// Where one of the rows that the new run has lost would be in the earlier run.
spec fn Aligned.lost_place(self, hole: Hole, row: Int) -> Int {
  @mapping.to_earlier(if 0 <= row < hole.rows { hole.position(row) } else { hole.from })
}

spec fn Aligned.is_mentioned(self, hole: Hole) -> Bool {
  not @coverage.is_clear(hole.from + 1, hole.to - 1)
    or any row in 0..@new.positions.size { @row_mentions(row, hole) }
}

// This row of the new run is around a hole in the earlier one. Either its uncertainty reaches into
// that hole, or it begins a hole of its own that overlaps that one, and is counted.
spec fn Aligned.row_mentions(self, row: Int, hole: Hole) -> Bool {
  (from, to) = (@mapping.to_new(hole.from), @mapping.to_new(hole.to))
  if not @new.is_around(row, from, to) { return false }
  at = @mapping.to_earlier(@new.positions[row])
  (@coverage.uncertainty_at(at) is some(reach) and hole.from - reach < at < hole.to + reach)
    or (@new.is_around(row + 1, from, to)
      and @new.hole_after(row) is some(other)
      and @count_matched(other) > 0)
}
