// Changes that may not be real. They're listed apart, so that they neither pass for certain nor go
// unvisited.
import ./changes { Change, Difference }
import ./coverage { Coverage }
import ./joining { joining_distance }

pub table Doubt | description: Str {
  misalignment  | "could be misalignment"
  stuck         | "the sensor may be stuck"
}

pub data PossibleChange { change: Change, doubt: Doubt }

// Whether a changed reading within a meter moved the same way. Then this one is just its flank.
pub fn is_flank(difference: Difference, changed: [Difference]) -> Bool {
  proved require are_in_order(changed)

  claim result == any other in changed { go_together(difference, other) }

  first = changed.partition_point(other => other.at < difference.at - joining_distance)
  end = changed.partition_point(other => other.at <= difference.at + joining_distance)
  prove every i in 0..changed.size {
    (first <= i < end) == ((changed[i].at - difference.at).abs() <= 1000)
  }

  for i in first..end {
    if changed[i].has_risen() == difference.has_risen() { return true }
  }

  false
}

pub spec fn go_together(one: Difference, other: Difference) -> Bool {
  (one.at - other.at).abs() <= 1000 and (one.new > one.earlier) == (other.new > other.earlier)
}

pub spec fn are_in_order(differences: [Difference]) -> Bool {
  every j in 0..differences.size {
    every i in 0..j { differences[i].at <= differences[j].at }
  }
}

pub spec fn are_clear(possible: [PossibleChange], coverage: Coverage) -> Bool {
  every each in possible {
    each.change.from <= each.change.peak.at <= each.change.to
      and coverage.is_clear(each.change.from, each.change.to)
  }
}
