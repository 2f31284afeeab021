// Says what a change is, for claims. It goes by the runs' rows, and doesn't use the code that looks
// them up or judges them.
part of changes

pub spec fn is_clear_of(earlier: [Reading], new: Reading, threshold: Threshold) -> Bool {
  earlier.all(other => new - other >= threshold) or earlier.all(other => other - new >= threshold)
}

pub spec fn are_clear(changes: [Change], coverage: Coverage) -> Bool {
  every change in changes {
    change.from <= change.peak.at <= change.to and coverage.is_clear(change.from, change.to)
  }
}

// Where a row of the new run is in the earlier one.
pub spec fn Comparison.place(self, row: Int) -> Int {
  @runs.mapping.to_earlier(@runs.new.positions.get(row) else 0)
}

// What the row, and the earlier values that it's compared with, are measured from.
pub spec fn Comparison.nominal(self, row: Int) -> Reading { @rule.nominal_at(@place(row)) }

// This row of the earlier run could be the same place as that one of the new run: it's within the
// uncertainty, or is the next row beyond it.
pub spec fn Comparison.could_be(self, earlier_row: Int, row: Int) -> Bool {
  @runs.coverage.uncertainty_at(@place(row)) is some(reach)
    and @runs.earlier.is_around(earlier_row, @place(row) - reach, @place(row) + reach)
}

// The row is in matched track, and neither run lacks a reading that it's judged by.
pub spec fn Comparison.can_judge(self, row: Int) -> Bool {
  @runs.coverage.uncertainty_at(@place(row)) is some(reach)
    and @runs.new.reading(@channel.new, row) is not none
    and not @runs.earlier.lacks_readings(@channel.earlier, @place(row) - reach, @place(row) + reach)
}

pub spec fn Comparison.is_missing(self, row: Int) -> Bool {
  @runs.coverage.is_matched(@place(row)) and not @can_judge(row)
}

pub spec fn Comparison.count_missing(self, rows: Int) -> Int {
  range_list(0, rows).count(row => @is_missing(row))
}

// The reading is the threshold above all the earlier ones that it could be, or below them all.
pub spec fn Comparison.has_changed(self, row: Int) -> Bool {
  @can_judge(row) and (@is_above_all(row) or @is_below_all(row))
}

spec fn Comparison.is_above_all(self, row: Int) -> Bool {
  new = @runs.new.reading(@channel.new, row) else return false
  every i in 0..@runs.earlier.positions.size {
    if @could_be(i, row) and @runs.earlier.reading(@channel.earlier, i) is some(other) {
      new - other >= @rule.threshold
    }
  }
}

spec fn Comparison.is_below_all(self, row: Int) -> Bool {
  new = @runs.new.reading(@channel.new, row) else return false
  every i in 0..@runs.earlier.positions.size {
    if @could_be(i, row) and @runs.earlier.reading(@channel.earlier, i) is some(other) {
      other - new >= @rule.threshold
    }
  }
}

// The reading is the threshold further from the nominal than all the earlier ones that it could be.
pub spec fn Comparison.has_grown(self, row: Int) -> Bool {
  new = @runs.new.reading(@channel.new, row) else return false
  every i in 0..@runs.earlier.positions.size {
    if @could_be(i, row) and @runs.earlier.reading(@channel.earlier, i) is some(other) {
      (new - @nominal(row)).abs() - (other - @nominal(row)).abs() >= @rule.threshold
    }
  }
}

// The difference gives this row's place and reading, and whether that's nearer the nominal than the
// earlier value that it gives.
spec fn Comparison.is_from_row(self, row: Int, difference: Difference) -> Bool {
  growth = (difference.new - @nominal(row)).abs() - (difference.earlier - @nominal(row)).abs()
  difference.at == @place(row)
    and @runs.new.positions.get(row) == difference.new_at
    and @runs.new.reading(@channel.new, row) == difference.new
    and difference.growth == growth
    and (difference.kind() == :improvement) == (growth < 0)
}

// The difference is between this row and an earlier reading that it could be.
pub spec fn Comparison.is_difference_at(self, row: Int, difference: Difference) -> Bool {
  @is_from_row(row, difference) and any i in 0..@runs.earlier.positions.size {
    @could_be(i, row) and @runs.earlier.reading(@channel.earlier, i) == difference.earlier
  }
}

// There's a difference for each of the first rows that has changed, and no other.
spec fn Comparison.are_the_changed(self, differences: [Difference], rows: Int) -> Bool {
  differences.all(difference => any row in 0..rows {
    @has_changed(row) and @is_difference_at(row, difference)
  })
    and every row in 0..rows {
      if @has_changed(row) {
        differences.any(difference => @is_difference_at(row, difference))
      }
    }
}

// Each reading that has changed is part of a change, which is a deterioration if it has grown. If
// it hasn't grown, it may instead be put down to a stuck sensor.
pub spec fn Comparison.all_show_in(self, changes: [Change], possible: [PossibleChange]) -> Bool {
  every row in 0..@runs.new.positions.size {
    if @has_changed(row) {
      @shows_in(changes, row) or (not @has_grown(row) and is_in_stuck(possible, @place(row)))
    }
  }
}

spec fn Comparison.shows_in(self, changes: [Change], row: Int) -> Bool {
  any change in changes {
    change.from <= @place(row) <= change.to
      and (not @has_grown(row)
        or (change.peak.kind() == :deterioration and change.peak.growth >= @rule.threshold))
  }
}

pub spec fn Comparison.are_real(self, changes: [Change]) -> Bool {
  every change in changes { @is_of_changed(change) }
}

// The change begins, peaks and ends at a reading that has changed.
spec fn Comparison.is_of_changed(self, change: Change) -> Bool {
  @has_change_at(change.from) and @is_real(change.peak) and @has_change_at(change.to)
}

spec fn Comparison.has_change_at(self, at: Int) -> Bool {
  any row in 0..@runs.new.positions.size { @has_changed(row) and @place(row) == at }
}

spec fn Comparison.is_real(self, difference: Difference) -> Bool {
  any row in 0..@runs.new.positions.size {
    @has_changed(row) and @is_difference_at(row, difference)
  }
}

// Of the rule, only the threshold decides which readings have changed, so a design can't.
pub proof fn nominal_is_ignored(comparison: Comparison, rule: Rule, row: Int) {
  require rule.threshold == comparison.rule.threshold

  claim Comparison { ..comparison, rule }.has_changed(row) == comparison.has_changed(row)
}
