// Why searching a hole's rows, and subtracting those in ambiguous stretches, counts the matched
// ones.
part of holes

spec fn count_between(runs: MatchedRuns, hole: Hole, from: Int, to: Int) -> Int {
  range_list(0, hole.rows).count(row => from <= lost_place(runs, hole, row) <= to)
}

proof fn lost_rows_keep_order(runs: MatchedRuns, hole: Hole, a: Int, b: Int) {
  claim if 0 <= a <= b < hole.rows { lost_place(runs, hole, a) <= lost_place(runs, hole, b) }

  if 0 <= a <= b < hole.rows {
    mapping.order_is_kept(runs.mapping, hole.position(a), hole.position(b))
  }
}

proof fn search_counts(runs: MatchedRuns, hole: Hole, from: Int, to: Int, first: Int, end: Int) {
  require from <= to, 0 <= first <= hole.rows, 0 <= end <= hole.rows
  require first == 0 or lost_place(runs, hole, first - 1) < from
  require first == hole.rows or lost_place(runs, hole, first) >= from
  require end == 0 or lost_place(runs, hole, end - 1) <= to
  require end == hole.rows or lost_place(runs, hole, end) > to

  claim count_between(runs, hole, from, to) == end - first

  prove every row in 0..hole.rows {
    (from <= lost_place(runs, hole, row) <= to) == (first <= row < end)
  } by {
    lost_rows_keep_order(runs, hole, row, first - 1)
    lost_rows_keep_order(runs, hole, first, row)
    lost_rows_keep_order(runs, hole, row, end - 1)
    lost_rows_keep_order(runs, hole, end, row)
  }

  lost_rows_keep_order(runs, hole, end, first - 1)
  count_same(
    range_list(0, hole.rows),
    row => from <= lost_place(runs, hole, row) <= to,
    row => first <= row < end,
  )
  count_of_range(hole.rows, first, end)
}

proof fn count_of_range(size: Int, first: Int, end: Int) {
  require 0 <= first <= end, size >= 0

  claim range_list(0, size).count(row => first <= row < end) == min(end, size) - min(first, size)

  if size > 0 { count_of_range(size - 1, first, end) }
}

proof fn matched_is_the_rest(runs: MatchedRuns, hole: Hole, stretches: [Stretch]) {
  require coverage.are_apart(stretches),
    stretches.all(stretch => runs.coverage.ambiguous.has(stretch))
  require every stretch in runs.coverage.ambiguous {
    if runs.mapping.to_earlier(hole.from) <= stretch.to
        and stretch.from <= runs.mapping.to_earlier(hole.to) {
      stretches.has(stretch)
    }
  }

  claim count_matched(runs, hole)
    == count_between(runs, hole, runs.coverage.from, runs.coverage.to)
      - stretches.sum(stretch => count_between(runs, hole, stretch.from, stretch.to))

  prove every row in 0..hole.rows {
    runs.coverage.is_matched(lost_place(runs, hole, row))
      == is_outside(runs, stretches, lost_place(runs, hole, row))
  } by {
    mapping.order_is_kept(runs.mapping, hole.from, hole.position(row))
    mapping.order_is_kept(runs.mapping, hole.position(row), hole.to)
  }

  count_same(
    range_list(0, hole.rows),
    row => runs.coverage.is_matched(lost_place(runs, hole, row)),
    row => is_outside(runs, stretches, lost_place(runs, hole, row)),
  )
  stretches_subtract(runs, hole, stretches)
}

spec fn is_outside(runs: MatchedRuns, stretches: [Stretch], at: Int) -> Bool {
  runs.coverage.from <= at <= runs.coverage.to
    and stretches.all(stretch => at < stretch.from or stretch.to < at)
}

// No row is subtracted twice, since the stretches are apart.
proof fn stretches_subtract(runs: MatchedRuns, hole: Hole, stretches: [Stretch]) {
  require coverage.are_apart(stretches)
  require stretches.all(
    stretch => runs.coverage.from <= stretch.from and stretch.to <= runs.coverage.to
  )

  claim range_list(0, hole.rows)
      .count(row => is_outside(runs, stretches, lost_place(runs, hole, row)))
    == count_between(runs, hole, runs.coverage.from, runs.coverage.to)
      - stretches.sum(stretch => count_between(runs, hole, stretch.from, stretch.to))

  if stretches.size > 0 {
    stretches_subtract(runs, hole, stretches[..stretches.size - 1])
  }
}

pub proof fn new_holes_show(runs: MatchedRuns, holes: [Hole]) {
  claim count_in_new(runs, holes) >= 0
  claim if count_in_new(runs, holes) == 0 {
    flags_in_new(runs, holes) and every hole in holes { count_matched(runs, hole) == 0 }
  }

  if holes.last() is some(hole) {
    new_holes_show(runs, holes[..holes.size - 1])
    uncounted_hole_is_flagged(runs, hole)
  }
}

pub proof fn earlier_holes_are_mentioned(runs: MatchedRuns, holes: [Hole]) {
  claim count_in_earlier(runs, holes) >= 0
  claim if count_in_earlier(runs, holes) == 0 {
    every hole in holes { is_mentioned(runs, hole) }
  }

  if holes.size > 0 { earlier_holes_are_mentioned(runs, holes[..holes.size - 1]) }
}

proof fn uncounted_hole_is_flagged(runs: MatchedRuns, hole: Hole) {
  claim count_matched(runs, hole) > 0 or (count_matched(runs, hole) == 0 and is_flagged(runs, hole))

  if count_matched(runs, hole) == 0 {
    prove every row in 0..hole.rows {
      not runs.coverage.is_matched(lost_place(runs, hole, row))
    } by {
      prove range_list(0, hole.rows)[row] == row
    }

    prove not runs.coverage.is_matched(lost_place(runs, hole, 0))
    mapping.order_is_kept(runs.mapping, hole.from, hole.position(0))
    mapping.order_is_kept(runs.mapping, hole.position(0), hole.to)
  }
}
