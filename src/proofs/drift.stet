// Why the drift that's kept between knots is kept between any two places.
part of mapping

// How far a place is ahead of a line with this slope, in millionths.
spec fn lead(earlier: Int, new: Int, slope: Int) -> Int { 1_000_000 * new - slope * earlier }

spec fn Mapping.lead_at(self, knot: Int, slope: Int) -> Int {
  lead(@earlier.get(knot) else 0, @new.get(knot) else 0, slope)
}

// Against a slope that no knot gains a millimeter on, no place gains two.
proof fn gains_little(mapping: Mapping, limits: Limits, a: Position, b: Position, is_fast: Bool) {
  require keeps_to_drift(mapping.earlier, mapping.new, limits), a <= b

  spec slope = if is_fast { 1_000_000 + limits.drift } else { 1_000_000 - limits.drift }
  spec gain = lead(b, mapping.to_new(b), slope) - lead(a, mapping.to_new(a), slope)
  claim if is_fast { gain < 2_000_000 } else { gain > -2_000_000 }

  after_a = mapping.earlier.partition_point(knot => knot <= a)
  after_b = mapping.earlier.partition_point(knot => knot <= b)
  prove after_a <= after_b
  prove every j in 0..mapping.earlier.size {
    every i in 0..j {
      between = mapping.lead_at(j, slope) - mapping.lead_at(i, slope)
      if is_fast { between < 1_000_000 } else { between > -1_000_000 }
    }
  }

  stays_by_its_knots(mapping, a, after_a, slope)
  stays_by_its_knots(mapping, b, after_b, slope)
  if 0 < after_a and after_a == after_b and after_b < mapping.earlier.size {
    (start, first) = (mapping.earlier[after_a - 1], mapping.lead_at(after_a - 1, slope))
    part_gains_no_more(
      mapping.lead_at(after_a, slope) - first,
      mapping.earlier[after_a] - start,
      a - start,
      b - start,
      lead(a, mapping.to_new(a), slope) - first,
      lead(b, mapping.to_new(b), slope) - first,
    )
  }
}

// `share` is the part of `whole` that's due after `along` of `width`, less up to a millimeter.
spec fn is_share(share: Int, whole: Int, along: Int, width: Int) -> Bool {
  opaque
  share * width <= whole * along < (share + 1_000_000) * width
}

proof fn stays_by_its_knots(mapping: Mapping, at: Position, next: Int, slope: Int) {
  require next == mapping.earlier.partition_point(knot => knot <= at)

  spec here = lead(at, mapping.to_new(at), slope)
  spec before = mapping.lead_at(next - 1, slope)
  spec after = mapping.lead_at(next, slope)
  claim if next == 0 {
    here == after + (slope - 1_000_000) * (mapping.earlier[0] - at)
  }

  claim if next == mapping.earlier.size {
    here == before - (slope - 1_000_000) * (at - mapping.earlier[next - 1])
  }

  claim if 0 < next < mapping.earlier.size {
    start = mapping.earlier[next - 1]
    is_share(here - before, after - before, at - start, mapping.earlier[next] - start)
      and min(before, after) - 1_000_000 < here <= max(before, after)
  }

  if 0 < next < mapping.earlier.size {
    (start, new_start) = (mapping.earlier[next - 1], mapping.new[next - 1])
    (along, width) = (at - start, mapping.earlier[next] - start)
    (risen, rise) = (mapping.to_new(at) - new_start, mapping.new[next] - new_start)
    rounds_down(risen, rise, along, width, slope)
  }
}

proof fn rounds_down(risen: Int, rise: Int, along: Int, width: Int, slope: Int) {
  require 0 <= along < width, risen * width <= rise * along < (risen + 1) * width

  spec here = lead(along, risen, slope)
  spec end = lead(width, rise, slope)
  claim is_share(here, end, along, width) and min(0, end) - 1_000_000 < here <= max(0, end)

  prove here * width <= end * along < (here + 1_000_000) * width
}

proof fn part_gains_no_more(whole: Int, width: Int, a: Int, b: Int, at_a: Int, at_b: Int) {
  require 0 <= a <= b < width, is_share(at_a, whole, a, width), is_share(at_b, whole, b, width)

  claim min(0, whole) - 1_000_000 < at_b - at_a < max(0, whole) + 1_000_000

  // The gain from a to b is their part of the whole, give or take the rounding at each.
  prove (at_b - at_a - 1_000_000) * width < whole * (b - a) < (at_b - at_a + 1_000_000) * width
}
