// Counts the rows that holes have cost in matched track. Comparing the runs goes by the new run's
// rows, so it can't notice track that has none.
import ./coverage { Coverage }
import ./mapping { Mapping }
import ./runs { Hole, Run }
import ./units { Millimeters }

pub data Aligned {
  earlier: read Run,
  new: read Run,
  mapping: read Mapping,
  coverage: read Coverage,
}

// The rows that are absent from either run, which every channel has lost.
pub fn Aligned.lost_rows(self) -> Int {
  @new.holes().sum(hole => @matched_rows(hole)) + @unmentioned_rows(@earlier.holes())
}

// The empty cells in one of the earlier run's channels that nothing else would mention.
pub fn Aligned.blank_rows(self, channel: Int) -> Int { @unmentioned_rows(@earlier.blanks(channel)) }

// A hole in the earlier run is left out if it's mentioned anyway, so that it isn't counted twice.
fn Aligned.unmentioned_rows(self, holes: [Hole]) -> Int {
  holes.filter(hole => not @mentions(hole)).sum(hole => hole.rows)
}

// How many rows of a hole in the new run would be in matched track.
fn Aligned.matched_rows(self, hole: Hole) -> Int {
  ambiguous =
    @coverage.stretches_between(@mapping.to_earlier(hole.from), @mapping.to_earlier(hole.to))
  @rows_between(hole, @earlier.start(), @earlier.end())
    - ambiguous.sum(stretch => @rows_between(hole, stretch.from, stretch.to))
}

// This searches, since a stray row can leave a hole of billions of rows.
fn Aligned.rows_between(self, hole: Hole, from: Millimeters, to: Millimeters) -> Int {
  hole.rows.partition_point(row => @mapping.to_earlier(hole.position(row)) <= to)
    - hole.rows.partition_point(row => @mapping.to_earlier(hole.position(row)) < from)
}

// Whether a hole in the earlier run is in an ambiguous stretch, or some of the new run's rows are
// counted there. Neither need be so where the new run is coarser, or has ended.
fn Aligned.mentions(self, hole: Hole) -> Bool {
  if @coverage.ambiguity_between(hole.from + 1, hole.to - 1) is not none { return true }

  (first, last) = @new.rows_around(@mapping.to_new(hole.from), @mapping.to_new(hole.to))
  for row in first..=last {
    at = @mapping.to_earlier(@new.positions[row])
    if @coverage.uncertainty_at(at) is some(reach) and hole.from - reach < at < hole.to + reach {
      return true
    }

    if row < last and @new.hole_after(row) is some(other) and @matched_rows(other) > 0 {
      return true
    }
  }

  false
}
