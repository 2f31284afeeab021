// Counts the rows that holes have cost in matched track, for unjudged.stet. Comparing the runs goes
// by the new run's rows, so it can't notice track that has none.
part proofs/counts

import ./coverage { Stretch }
import ./mapping
import ./matched { MatchedRuns }
import ./runs { Hole }
import ./units { Millimeters }

// The rows that are absent from either run, which every channel has lost.
pub fn lost_rows(runs: MatchedRuns) -> Int {
  claim result == count_lost(runs)

  runs.new.holes().sum(hole => matched_rows(runs, hole))
    + unmentioned_rows(runs, runs.earlier.holes())
}

// The empty cells in one of the earlier run's channels that nothing else would mention.
pub fn blank_rows(runs: MatchedRuns, channel: Int) -> Int {
  claim result == count_in_earlier(runs, runs.earlier.blanks(channel))

  unmentioned_rows(runs, runs.earlier.blanks(channel))
}

// A channel's earlier readings in matched track that are further from the new run than a hole is
// long. Any two runs end a little apart, so the nearer ones aren't worth a mention.
pub fn unreached_rows(runs: MatchedRuns, channel: Int) -> Int {
  claim result == count_unreached(runs, channel, runs.earlier.positions.size)
  claim result > 0 or (result == 0 and is_all_reached(runs, channel))

  from = runs.mapping.to_earlier(runs.new.start()) - 2 * runs.new.spacing
  to = runs.mapping.to_earlier(runs.new.end()) + 2 * runs.new.spacing
  var count = 0
  for row, at in runs.earlier.positions {
    invariant count == count_unreached(runs, channel, row)
    invariant count > 0
      or (count == 0 and every done in 0..row { not is_unreached(runs, channel, done) })

    if not (from <= at <= to)
        and runs.coverage.uncertainty_at(at) is not none
        and runs.earlier.channels[channel].readings[row] is not none {
      count += 1
    }
  }

  count
}

// A hole in the earlier run is left out if it's mentioned anyway, so that it isn't counted twice.
fn unmentioned_rows(runs: MatchedRuns, holes: [Hole]) -> Int {
  claim result == count_in_earlier(runs, holes)

  holes.sum(hole => if mentions(runs, hole) { 0 } else { hole.rows })
}

// How many rows of a hole in the new run would be in matched track.
fn matched_rows(runs: MatchedRuns, hole: Hole) -> Int {
  claim result == count_matched(runs, hole)

  ambiguous = runs.coverage.stretches_between(
    runs.mapping.to_earlier(hole.from),
    runs.mapping.to_earlier(hole.to),
  )
  proof matched_is_the_rest(runs, hole, ambiguous)
  rows_between(runs, hole, runs.coverage.from, runs.coverage.to)
    - ambiguous.sum(stretch => rows_between(runs, hole, stretch.from, stretch.to))
}

// This searches, since a stray row can leave a hole of billions of rows.
fn rows_between(runs: MatchedRuns, hole: Hole, from: Millimeters, to: Millimeters) -> Int {
  proved require from <= to

  claim result == count_between(runs, hole, from, to)

  first = hole.rows.partition_point(row => runs.mapping.to_earlier(hole.position(row)) < from)
  end = hole.rows.partition_point(row => runs.mapping.to_earlier(hole.position(row)) <= to)
  proof search_counts(runs, hole, from, to, first, end)
  end - first
}

// Whether a hole in the earlier run is in an ambiguous stretch, or some of the new run's rows are
// counted there. Neither need be so where the new run is coarser, or has ended.
fn mentions(runs: MatchedRuns, hole: Hole) -> Bool {
  claim result == is_mentioned(runs, hole)

  if runs.coverage.ambiguity_between(hole.from + 1, hole.to - 1) is not none { return true }

  (first, last) = runs.new.rows_around(runs.mapping.to_new(hole.from), runs.mapping.to_new(hole.to))
  for row in first..last + 1 {
    at = runs.mapping.to_earlier(runs.new.positions[row])
    if runs.coverage.uncertainty_at(at) is some(reach)
        and hole.from - reach < at < hole.to + reach {
      return true
    }

    if row < last and runs.new.hole_after(row) is some(other) and matched_rows(runs, other) > 0 {
      return true
    }
  }

  false
}

// What follows says what's counted, for claims. It takes the lost rows one at a time.

pub spec fn count_lost(runs: MatchedRuns) -> Int {
  count_in_new(runs, runs.new.holes()) + count_in_earlier(runs, runs.earlier.holes())
}

// The new run comes within two of its spacings of every earlier reading in matched track.
pub spec fn is_all_reached(runs: MatchedRuns, channel: Int) -> Bool {
  every row in 0..runs.earlier.positions.size { not is_unreached(runs, channel, row) }
}

pub spec fn count_unreached(runs: MatchedRuns, channel: Int, rows: Int) -> Int {
  range_list(0, rows).count(row => is_unreached(runs, channel, row))
}

spec fn is_unreached(runs: MatchedRuns, channel: Int, row: Int) -> Bool {
  at = runs.earlier.positions.get(row) else return false
  slack = 2 * runs.new.spacing
  runs.coverage.is_matched(at)
    and runs.earlier.reading(channel, row) is not none
    and (at < runs.mapping.to_earlier(runs.new.start()) - slack
      or runs.mapping.to_earlier(runs.new.end()) + slack < at)
}

// The rows that would fill these holes in the new run, and would be in matched track.
pub spec fn count_in_new(runs: MatchedRuns, holes: [Hole]) -> Int {
  holes.sum(hole => count_matched(runs, hole))
}

// The rows of these holes in the earlier run, leaving out the holes that are mentioned anyway.
pub spec fn count_in_earlier(runs: MatchedRuns, holes: [Hole]) -> Int {
  holes.sum(hole => if is_mentioned(runs, hole) { 0 } else { hole.rows })
}

// Each of these holes in the new run has lost no row of matched track. So if the earlier run spans
// it, it touches an ambiguous stretch.
pub spec fn flags_in_new(runs: MatchedRuns, holes: [Hole]) -> Bool {
  every hole in holes { is_flagged(runs, hole) }
}

spec fn is_flagged(runs: MatchedRuns, hole: Hole) -> Bool {
  (from, to) = (runs.mapping.to_earlier(hole.from), runs.mapping.to_earlier(hole.to))
  (from < runs.coverage.from or runs.coverage.to < to or not runs.coverage.is_clear(from, to))
    and every row in 0..hole.rows { not runs.coverage.is_matched(lost_place(runs, hole, row)) }
}

// Each of these holes in the earlier run overlaps an ambiguous stretch.
pub spec fn flags_in_earlier(runs: MatchedRuns, holes: [Hole]) -> Bool {
  every hole in holes { not runs.coverage.is_clear(hole.from + 1, hole.to - 1) }
}

pub spec fn count_matched(runs: MatchedRuns, hole: Hole) -> Int {
  range_list(0, hole.rows).count(row => runs.coverage.is_matched(lost_place(runs, hole, row)))
}

// Where one of the rows that the new run has lost would be in the earlier run.
spec fn lost_place(runs: MatchedRuns, hole: Hole, row: Int) -> Int {
  runs.mapping.to_earlier(if 0 <= row < hole.rows { hole.position(row) } else { hole.from })
}

pub spec fn is_mentioned(runs: MatchedRuns, hole: Hole) -> Bool {
  not runs.coverage.is_clear(hole.from + 1, hole.to - 1)
    or any row in 0..runs.new.positions.size { row_mentions(runs, row, hole) }
}

// This row of the new run is around a hole in the earlier one. Either its uncertainty reaches into
// that hole, or it begins a hole of its own that overlaps that one, and is counted.
pub spec fn row_mentions(runs: MatchedRuns, row: Int, hole: Hole) -> Bool {
  (from, to) = (runs.mapping.to_new(hole.from), runs.mapping.to_new(hole.to))
  if not runs.new.is_around(row, from, to) { return false }
  at = runs.mapping.to_earlier(runs.new.positions[row])
  (runs.coverage.uncertainty_at(at) is some(reach) and hole.from - reach < at < hole.to + reach)
    or (runs.new.is_around(row + 1, from, to)
      and runs.new.hole_after(row) is some(other)
      and count_matched(runs, other) > 0)
}
