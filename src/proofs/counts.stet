// Why searching a hole's rows, and subtracting those in ambiguous stretches, counts the matched
// ones.
part of holes

spec fn Aligned.count_between(self, hole: Hole, from: Int, to: Int) -> Int {
  range_list(0, hole.rows).count(row => from <= @lost_place(hole, row) <= to)
}

proof fn lost_rows_keep_order(aligned: Aligned, hole: Hole, a: Int, b: Int) {
  claim if 0 <= a <= b < hole.rows { aligned.lost_place(hole, a) <= aligned.lost_place(hole, b) }

  if 0 <= a <= b < hole.rows {
    mapping.order_is_kept(aligned.mapping, hole.position(a), hole.position(b))
  }
}

proof fn search_counts(aligned: Aligned, hole: Hole, from: Int, to: Int, first: Int, end: Int) {
  require from <= to, 0 <= first <= hole.rows, 0 <= end <= hole.rows
  require first == 0 or aligned.lost_place(hole, first - 1) < from
  require first == hole.rows or aligned.lost_place(hole, first) >= from
  require end == 0 or aligned.lost_place(hole, end - 1) <= to
  require end == hole.rows or aligned.lost_place(hole, end) > to

  claim aligned.count_between(hole, from, to) == end - first

  prove every row in 0..hole.rows {
    (from <= aligned.lost_place(hole, row) <= to) == (first <= row < end)
  } by {
    lost_rows_keep_order(aligned, hole, row, first - 1)
    lost_rows_keep_order(aligned, hole, first, row)
    lost_rows_keep_order(aligned, hole, row, end - 1)
    lost_rows_keep_order(aligned, hole, end, row)
  }

  lost_rows_keep_order(aligned, hole, end, first - 1)
  count_same(
    range_list(0, hole.rows),
    row => from <= aligned.lost_place(hole, row) <= to,
    row => first <= row < end,
  )
  count_of_range(hole.rows, first, end)
}

proof fn count_of_range(size: Int, first: Int, end: Int) {
  require 0 <= first <= end, size >= 0

  claim range_list(0, size).count(row => first <= row < end) == min(end, size) - min(first, size)

  if size > 0 { count_of_range(size - 1, first, end) }
}

proof fn matched_is_the_rest(aligned: Aligned, hole: Hole, stretches: [Stretch]) {
  require coverage.are_apart(stretches),
    stretches.all(stretch => aligned.coverage.ambiguous.has(stretch))
  require every stretch in aligned.coverage.ambiguous {
    if aligned.mapping.to_earlier(hole.from) <= stretch.to
        and stretch.from <= aligned.mapping.to_earlier(hole.to) {
      stretches.has(stretch)
    }
  }

  claim aligned.count_matched(hole)
    == aligned.count_between(hole, aligned.coverage.from, aligned.coverage.to)
      - stretches.sum(stretch => aligned.count_between(hole, stretch.from, stretch.to))

  prove every row in 0..hole.rows {
    aligned.coverage.is_matched(aligned.lost_place(hole, row))
      == aligned.is_outside(stretches, aligned.lost_place(hole, row))
  } by {
    mapping.order_is_kept(aligned.mapping, hole.from, hole.position(row))
    mapping.order_is_kept(aligned.mapping, hole.position(row), hole.to)
  }

  count_same(
    range_list(0, hole.rows),
    row => aligned.coverage.is_matched(aligned.lost_place(hole, row)),
    row => aligned.is_outside(stretches, aligned.lost_place(hole, row)),
  )
  stretches_subtract(aligned, hole, stretches)
}

spec fn Aligned.is_outside(self, stretches: [Stretch], at: Int) -> Bool {
  @coverage.from <= at <= @coverage.to
    and stretches.all(stretch => at < stretch.from or stretch.to < at)
}

// No row is subtracted twice, since the stretches are apart.
proof fn stretches_subtract(aligned: Aligned, hole: Hole, stretches: [Stretch]) {
  require coverage.are_apart(stretches)
  require stretches.all(
    stretch => aligned.coverage.from <= stretch.from and stretch.to <= aligned.coverage.to
  )

  claim range_list(0, hole.rows)
      .count(row => aligned.is_outside(stretches, aligned.lost_place(hole, row)))
    == aligned.count_between(hole, aligned.coverage.from, aligned.coverage.to)
      - stretches.sum(stretch => aligned.count_between(hole, stretch.from, stretch.to))

  if stretches.last() is some(last) {
    rest = stretches[..stretches.size - 1]
    stretches_subtract(aligned, hole, rest)
    counts_add(
      hole.rows,
      row => aligned.is_outside(rest, aligned.lost_place(hole, row)),
      row => aligned.is_outside(stretches, aligned.lost_place(hole, row)),
      row => last.from <= aligned.lost_place(hole, row) <= last.to,
    )
  }
}

proof fn counts_add(size: Int, either: fn(Int) -> Bool, f: fn(Int) -> Bool, g: fn(Int) -> Bool) {
  require size >= 0, every row in 0..size { Int(either(row)) == Int(f(row)) + Int(g(row)) }

  claim range_list(0, size).count(either)
    == range_list(0, size).count(f) + range_list(0, size).count(g)

  if size > 0 { counts_add(size - 1, either, f, g) }
}
