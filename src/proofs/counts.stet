// Why searching a hole's rows, and subtracting those in ambiguous stretches, counts the matched
// ones.
part of holes

spec fn Aligned.count_between(self, hole: Hole, from: Int, to: Int) -> Int {
  range_list(0, hole.rows).count(row => from <= @lost_place(hole, row) <= to)
}

proof fn lost_rows_keep_order(aligned: Aligned, hole: Hole, a: Int, b: Int) {
  claim if 0 <= a <= b < hole.rows { aligned.lost_place(hole, a) <= aligned.lost_place(hole, b) }

  if 0 <= a <= b < hole.rows {
    mapping.order_is_kept(aligned.mapping, hole.position(a), hole.position(b))
  }
}

proof fn search_counts(aligned: Aligned, hole: Hole, from: Int, to: Int, first: Int, end: Int) {
  require from <= to, 0 <= first <= hole.rows, 0 <= end <= hole.rows
  require first == 0 or aligned.lost_place(hole, first - 1) < from
  require first == hole.rows or aligned.lost_place(hole, first) >= from
  require end == 0 or aligned.lost_place(hole, end - 1) <= to
  require end == hole.rows or aligned.lost_place(hole, end) > to

  claim aligned.count_between(hole, from, to) == end - first

  prove every row in 0..hole.rows {
    (from <= aligned.lost_place(hole, row) <= to) == (first <= row < end)
  } by {
    lost_rows_keep_order(aligned, hole, row, first - 1)
    lost_rows_keep_order(aligned, hole, first, row)
    lost_rows_keep_order(aligned, hole, row, end - 1)
    lost_rows_keep_order(aligned, hole, end, row)
  }

  lost_rows_keep_order(aligned, hole, end, first - 1)
  count_same(
    range_list(0, hole.rows),
    row => from <= aligned.lost_place(hole, row) <= to,
    row => first <= row < end,
  )
  count_of_range(hole.rows, first, end)
}

proof fn count_of_range(size: Int, first: Int, end: Int) {
  require 0 <= first <= end, size >= 0

  claim range_list(0, size).count(row => first <= row < end) == min(end, size) - min(first, size)

  if size > 0 { count_of_range(size - 1, first, end) }
}

proof fn matched_is_the_rest(aligned: Aligned, hole: Hole, stretches: [Stretch]) {
  require coverage.are_apart(stretches),
    stretches.all(stretch => aligned.coverage.ambiguous.has(stretch))
  require every stretch in aligned.coverage.ambiguous {
    if aligned.mapping.to_earlier(hole.from) <= stretch.to
        and stretch.from <= aligned.mapping.to_earlier(hole.to) {
      stretches.has(stretch)
    }
  }

  claim aligned.count_matched(hole)
    == aligned.count_between(hole, aligned.coverage.from, aligned.coverage.to)
      - stretches.sum(stretch => aligned.count_between(hole, stretch.from, stretch.to))

  prove every row in 0..hole.rows {
    aligned.coverage.is_matched(aligned.lost_place(hole, row))
      == aligned.is_outside(stretches, aligned.lost_place(hole, row))
  } by {
    mapping.order_is_kept(aligned.mapping, hole.from, hole.position(row))
    mapping.order_is_kept(aligned.mapping, hole.position(row), hole.to)
  }

  count_same(
    range_list(0, hole.rows),
    row => aligned.coverage.is_matched(aligned.lost_place(hole, row)),
    row => aligned.is_outside(stretches, aligned.lost_place(hole, row)),
  )
  stretches_subtract(aligned, hole, stretches)
}

spec fn Aligned.is_outside(self, stretches: [Stretch], at: Int) -> Bool {
  @coverage.from <= at <= @coverage.to
    and stretches.all(stretch => at < stretch.from or stretch.to < at)
}

// No row is subtracted twice, since the stretches are apart.
proof fn stretches_subtract(aligned: Aligned, hole: Hole, stretches: [Stretch]) {
  require coverage.are_apart(stretches)
  require stretches.all(
    stretch => aligned.coverage.from <= stretch.from and stretch.to <= aligned.coverage.to
  )

  claim range_list(0, hole.rows)
      .count(row => aligned.is_outside(stretches, aligned.lost_place(hole, row)))
    == aligned.count_between(hole, aligned.coverage.from, aligned.coverage.to)
      - stretches.sum(stretch => aligned.count_between(hole, stretch.from, stretch.to))

  if stretches.size > 0 {
    stretches_subtract(aligned, hole, stretches[..stretches.size - 1])
  }
}

proof fn new_holes_show(aligned: Aligned, holes: [Hole]) {
  claim aligned.count_in_new(holes) >= 0
  claim if aligned.count_in_new(holes) == 0 {
    aligned.flags_in_new(holes) and every hole in holes { aligned.count_matched(hole) == 0 }
  }

  if holes.last() is some(hole) {
    new_holes_show(aligned, holes[..holes.size - 1])
    uncounted_hole_is_flagged(aligned, hole)
  }
}

proof fn earlier_holes_are_mentioned(aligned: Aligned, holes: [Hole]) {
  claim aligned.count_in_earlier(holes) >= 0
  claim if aligned.count_in_earlier(holes) == 0 {
    every hole in holes { aligned.is_mentioned(hole) }
  }

  if holes.size > 0 {
    earlier_holes_are_mentioned(aligned, holes[..holes.size - 1])
  }
}

// Track that overlaps a blank has one of its empty cells around it.
proof fn blank_is_noticed(run: Run, channel: Int, blank: Hole, from: Int, to: Int) {
  require from <= to,
    any first in 0..run.positions.size { run.is_blank_from(channel, first, blank) }

  claim if blank.from < to and from < blank.to { run.lacks_readings(channel, from, to) }

  prove every first in 0..run.positions.size {
    if run.is_blank_from(channel, first, blank) and blank.from < to and from < blank.to {
      run.lacks_readings(channel, from, to)
    }
  } by {
    row = min(
      max(run.positions.partition_point(at => at <= from) - 1, first),
      first + blank.rows - 1,
    )
    prove run.is_around(row, from, to) and run.reading(channel, row) is none
  }
}

proof fn uncounted_hole_is_flagged(aligned: Aligned, hole: Hole) {
  claim aligned.count_matched(hole) > 0
    or (aligned.count_matched(hole) == 0 and aligned.is_flagged(hole))

  if aligned.count_matched(hole) == 0 {
    prove every row in 0..hole.rows {
      not aligned.coverage.is_matched(aligned.lost_place(hole, row))
    } by {
      prove range_list(0, hole.rows)[row] == row
    }

    prove not aligned.coverage.is_matched(aligned.lost_place(hole, 0))
    mapping.order_is_kept(aligned.mapping, hole.from, hole.position(0))
    mapping.order_is_kept(aligned.mapping, hole.position(0), hole.to)
  }
}

// A row of the new run only mentions a hole or a blank if something is counted for it.
proof fn no_row_mentions(
  comparison: Comparison,
  new_holes: [Hole],
  earlier_holes: [Hole],
  blanks: [Hole],
) {
  require new_holes == comparison.new.holes(), earlier_holes == comparison.earlier.holes()
  require blanks == comparison.earlier.blanks(comparison.channel.earlier)
  require comparison.count_unjudged(comparison.new.positions.size) == 0
  require every hole in new_holes { Aligned.of(comparison).count_matched(hole) == 0 }

  spec aligned = Aligned.of(comparison)
  spec rows = comparison.new.positions.size
  claim every row in 0..rows { not comparison.is_unjudged(row) }
  claim every hole in earlier_holes {
    every row in 0..rows { not aligned.row_mentions(row, hole) }
  }

  claim every hole in blanks {
    every row in 0..rows { not aligned.row_mentions(row, hole) }
  }

  prove every row in 0..rows { not comparison.is_unjudged(row) } by {
    prove range_list(0, rows)[row] == row
  }

  prove every row in 0..rows - 1 {
    if comparison.new.hole_after(row) is some(hole) { new_holes.has(hole) }
  }

  prove every hole in blanks {
    every row in 0..rows { not aligned.row_mentions(row, hole) }
  } by {
    at = comparison.place(row)
    if comparison.coverage.uncertainty_at(at) is some(reach) {
      blank_is_noticed(comparison.earlier, comparison.channel.earlier, hole, at - reach, at + reach)
    }
  }
}
