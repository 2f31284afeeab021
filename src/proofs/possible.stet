// Says what a possible change is, for claims.
part of changes

// The difference is between this row and the earlier run's value at its mapped place.
spec fn Comparison.is_mapped_difference_at(self, row: Int, difference: Difference) -> Bool {
  @is_from_row(row, difference) and @mapped_value(row) == difference.earlier
}

spec fn Comparison.mapped_value(self, row: Int) -> Reading? {
  @runs.earlier.reading_at(@channel.earlier, @place(row))
}

// The reading was compared, and is the threshold from the earlier run at its mapped place.
pub spec fn Comparison.differs(self, row: Int) -> Bool {
  @can_judge(row)
    and @runs.new.reading(@channel.new, row) is some(new)
    and @mapped_value(row) is some(value)
    and (new - value).abs() >= @rule.threshold
}

// Whoever visits both lists comes within a meter of every reading that differs.
pub spec fn Comparison.all_are_near(self, changes: [Change], possible: [PossibleChange]) -> Bool {
  every row in 0..@runs.new.positions.size {
    if @differs(row) {
      changes.any(change => change.from - 1000 <= @place(row) <= change.to + 1000)
        or possible.any(each => each.change.from - 1000 <= @place(row) <= each.change.to + 1000)
    }
  }
}

// The reading differs but hasn't changed, and no changed one within a meter moved the same way.
spec fn Comparison.is_doubtful(self, row: Int) -> Bool {
  @differs(row) and not @has_changed(row) and every other in 0..@runs.new.positions.size {
    if @has_changed(other) and (@place(other) - @place(row)).abs() <= 1000 {
      @is_above_all(other) != @is_above_mapped_value(row)
    }
  }
}

spec fn Comparison.is_above_mapped_value(self, row: Int) -> Bool {
  @runs.new.reading(@channel.new, row) is some(new)
    and @mapped_value(row) is some(value)
    and new > value
}

// Each doubtful reading is part of a possible change.
pub spec fn Comparison.all_doubts_show_in(self, possible: [PossibleChange]) -> Bool {
  every row in 0..@runs.new.positions.size {
    if @is_doubtful(row) {
      possible.any(each => each.change.from <= @place(row) <= each.change.to)
    }
  }
}

// A possible change is of doubtful readings, or of changed ones from a sensor that may be stuck.
spec fn Comparison.are_possible(self, possible: [PossibleChange]) -> Bool {
  every each in possible {
    @is_of_doubtful(each.change) or (each.doubt == :stuck and @is_of_changed(each.change))
  }
}

// The change begins, peaks and ends at a doubtful reading.
spec fn Comparison.is_of_doubtful(self, change: Change) -> Bool {
  @has_doubt_at(change.from) and @is_doubt(change.peak) and @has_doubt_at(change.to)
}

spec fn Comparison.has_doubt_at(self, at: Int) -> Bool {
  any row in 0..@runs.new.positions.size { @is_doubtful(row) and @place(row) == at }
}

spec fn Comparison.is_doubt(self, difference: Difference) -> Bool {
  any row in 0..@runs.new.positions.size {
    @is_doubtful(row) and @is_mapped_difference_at(row, difference)
  }
}

// The change is an improvement that a stuck sensor could have given.
spec fn Comparison.is_held_improvement(self, change: Change) -> Bool {
  change.peak.kind() == :improvement and @runs.new.holds_at(@channel.new, change.peak.new_at)
}

// No improvement is taken on the word of a sensor that may be stuck, and nothing else is put down
// to one.
pub spec fn Comparison.doubts_held_readings(
  self,
  changes: [Change],
  possible: [PossibleChange],
) -> Bool {
  changes.all(change => not @is_held_improvement(change))
    and possible.all(each => (each.doubt == :stuck) == @is_held_improvement(each.change))
}

spec fn is_in_stuck(possible: [PossibleChange], at: Int) -> Bool {
  possible.any(each => each.doubt == :stuck and each.change.from <= at <= each.change.to)
}

// There's a difference for each of the first rows that differs but hasn't changed, and no other.
spec fn Comparison.are_the_differing(self, differences: [Difference], rows: Int) -> Bool {
  differences.all(difference => any row in 0..rows {
    @differs(row) and not @has_changed(row) and @is_mapped_difference_at(row, difference)
  })
    and every row in 0..rows {
      if @differs(row) and not @has_changed(row) {
        differences.any(difference => @is_mapped_difference_at(row, difference))
      }
    }
}

proof fn doubtful_unless_flank(
  comparison: Comparison,
  changed: [Difference],
  row: Int,
  difference: Difference,
) {
  require comparison.are_the_changed(changed, comparison.runs.new.positions.size)
  require comparison.differs(row) and not comparison.has_changed(row)
  require comparison.is_mapped_difference_at(row, difference)

  claim comparison.is_doubtful(row)
    == not any other in changed { doubts.go_together(difference, other) }

  // A changed reading is above all the earlier ones just if it's above the nearest of them.
  prove every other_row in 0..comparison.runs.new.positions.size {
    every other in changed {
      if comparison.has_changed(other_row) and comparison.is_difference_at(other_row, other) {
        comparison.is_above_all(other_row) == (other.new > other.earlier)
      }
    }
  }
}

proof fn differing_is_near(comparison: Comparison, changes: [Change], possible: [PossibleChange]) {
  require comparison.all_show_in(changes, possible), comparison.all_doubts_show_in(possible)

  claim comparison.all_are_near(changes, possible)
}
