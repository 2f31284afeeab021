// Says what a margin does to an entry, for claims. It doesn't use the code that finds the room.
part of margins

pub spec fn are_wider_changes(
  wide: [Change],
  tight: [Change],
  margin: Int,
  coverage: Coverage,
) -> Bool {
  wide.size == tight.size
    and every i in 0..tight.size { is_wider_change(wide[i], tight[i], margin, coverage) }
}

pub spec fn are_wider_possible(
  wide: [PossibleChange],
  tight: [PossibleChange],
  margin: Int,
  coverage: Coverage,
) -> Bool {
  wide.size == tight.size and every i in 0..tight.size {
    wide[i].doubt == tight[i].doubt
      and is_wider_change(wide[i].change, tight[i].change, margin, coverage)
  }
}

pub spec fn are_wider_sites(wide: [Site], tight: [Site], margin: Int, coverage: Coverage) -> Bool {
  wide.size == tight.size
    and every i in 0..tight.size { is_wider_site(wide[i], tight[i], margin, coverage) }
}

spec fn is_wider_change(wide: Change, tight: Change, margin: Int, coverage: Coverage) -> Bool {
  wide.peak == tight.peak
    and is_wider((wide.from, wide.to), (tight.from, tight.to), true, margin, coverage)
}

spec fn is_wider_site(wide: Site, tight: Site, margin: Int, coverage: Coverage) -> Bool {
  wide.channel == tight.channel
    and wide.peak == tight.peak
    and is_wider(
      (wide.from, wide.to),
      (tight.from, tight.to),
      tight.peak.is_matched,
      margin,
      coverage,
    )
}

spec fn is_wider(
  wide: (Int, Int),
  tight: (Int, Int),
  is_matched: Bool,
  margin: Int,
  coverage: Coverage,
) -> Bool {
  (from, to) = wide

  // It takes in all of the tight range, and gains no more than the margin at either end.
  is_bounded = tight.0 - margin <= from <= tight.0 and tight.1 <= to <= tight.1 + margin

  // It gains nothing beyond the earlier run, and in matched track, nothing that's ambiguous.
  has_room = (from == tight.0 or coverage.from <= from)
    and (to == tight.1 or to <= coverage.to)
    and (not is_matched or coverage.is_clear(from, to))

  // Nothing else cuts it short.
  starts_in_full = from == tight.0 - margin
    or from <= coverage.from
    or (is_matched and not coverage.is_clear(from - 1, from - 1))
  ends_in_full = to == tight.1 + margin
    or to >= coverage.to
    or (is_matched and not coverage.is_clear(to + 1, to + 1))

  is_bounded and has_room and starts_in_full and ends_in_full
}
