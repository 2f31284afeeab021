// Widens the listed ranges, so that a crew has track to find a place on, and to run in and out on.
part proofs/widened

import ./changes { Change }
import ./coverage { Coverage }
import ./doubts { PossibleChange }
import ./units { Millimeters }
import ./work { Site }

// What a range gains at each end, in millimeters.
pub type Margin = Int where 0 <= it <= 1_000_000

pub fn widen_change(change: Change, margin: Margin, coverage: Coverage) -> Change {
  claim if change.from <= change.peak.at <= change.to
      and coverage.is_clear(change.from, change.to) {
    is_wider_change(result, change, margin, coverage)
  }

  (from, to) = widen(change.from, change.to, margin, coverage.room_around(change.peak.at))
  Change { ..change, from, to }
}

// Only a site that's marked as uncertain may touch an ambiguous stretch.
pub fn widen_site(take site: Site, margin: Margin, coverage: Coverage) -> Site {
  claim if work.are_honest([old site], coverage) {
    is_wider_site(result, old site, margin, coverage)
  }

  room = if site.peak.is_matched {
    coverage.room_around(site.peak.at)
  } else {
    (coverage.from, coverage.to)
  }

  (from, to) = widen(site.from, site.to, margin, room)
  Site { ..site, from, to }
}

// An end that's already outside the room stays where it is.
fn widen(
  from: Millimeters,
  to: Millimeters,
  margin: Margin,
  room: (Millimeters, Millimeters),
) -> (Millimeters, Millimeters) {
  (first, last) = room
  (min(from, max(from - margin, first)), max(to, min(to + margin, last)))
}
