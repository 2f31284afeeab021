// Why a hole in the earlier run that's left out of the count, as mentioned anyway, really is.
part of unjudged

// A row of the new run only mentions a hole or a blank if something is counted for it.
proof fn no_row_mentions(
  comparison: Comparison,
  new_holes: [Hole],
  earlier_holes: [Hole],
  blanks: [Hole],
) {
  require new_holes == comparison.runs.new.holes(), earlier_holes == comparison.runs.earlier.holes()
  require blanks == comparison.runs.earlier.blanks(comparison.channel.earlier)
  require comparison.count_missing(comparison.runs.new.positions.size) == 0
  require every hole in new_holes { holes.count_matched(comparison.runs, hole) == 0 }

  spec runs = comparison.runs
  spec rows = comparison.runs.new.positions.size
  claim every row in 0..rows { not comparison.is_missing(row) }
  claim every hole in earlier_holes {
    every row in 0..rows { not holes.row_mentions(runs, row, hole) }
  }

  claim every hole in blanks {
    every row in 0..rows { not holes.row_mentions(runs, row, hole) }
  }

  prove every row in 0..rows { not comparison.is_missing(row) } by {
    prove range_list(0, rows)[row] == row
  }

  prove every row in 0..rows - 1 {
    if comparison.runs.new.hole_after(row) is some(hole) { new_holes.has(hole) }
  }

  prove every hole in blanks {
    every row in 0..rows { not holes.row_mentions(runs, row, hole) }
  } by {
    at = comparison.place(row)
    if comparison.runs.coverage.uncertainty_at(at) is some(reach) {
      blank_is_noticed(
        comparison.runs.earlier,
        comparison.channel.earlier,
        hole,
        at - reach,
        at + reach,
      )
    }
  }
}

// Track that overlaps a blank has one of its empty cells around it.
proof fn blank_is_noticed(run: Run, channel: Int, blank: Hole, from: Int, to: Int) {
  require from <= to,
    any first in 0..run.positions.size { run.is_blank_from(channel, first, blank) }

  claim if blank.from < to and from < blank.to { run.lacks_readings(channel, from, to) }

  prove every first in 0..run.positions.size {
    if run.is_blank_from(channel, first, blank) and blank.from < to and from < blank.to {
      run.lacks_readings(channel, from, to)
    }
  } by {
    row = min(
      max(run.positions.partition_point(at => at <= from) - 1, first),
      first + blank.rows - 1,
    )
    prove run.is_around(row, from, to) and run.reading(channel, row) is none
  }
}
