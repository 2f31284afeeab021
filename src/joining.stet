// Joins readings that have moved into changes, each with a peak that speaks for it.
import ./changes { Change, Difference, Threshold, are_clear }
import ./coverage { Coverage }

// Readings that are no further apart than this belong to one change.
pub const joining_distance = 1000

// The differences are taken in the order of the new run's rows, and so are the changes.
pub fn join(differences: [Difference], coverage: Coverage, threshold: Threshold) -> List<Change> {
  proved require differences.all(difference => coverage.is_clear(difference.at, difference.at))

  claim are_clear(result, coverage)
  claim every difference in differences { shows(result, difference, threshold) }
  claim every change in result { is_made_of(change, differences) }

  var changes = List<Change>(), first = 0
  while first < differences.size {
    end = end_of_change(differences, first, coverage, threshold)
    changes.push(change_of(differences[first..end], threshold))
    first = end
  }

  changes
}

// The index after the last of the differences in the change that begins at `first`. A change has
// just one peak, so if its size falls by the threshold and rises by it again, it ends in the
// trough.
fn end_of_change(
  differences: [Difference],
  first: Int,
  coverage: Coverage,
  threshold: Threshold,
) -> Int {
  proved require 0 <= first < differences.size
  proved require coverage.is_clear(differences[first].at, differences[first].at)

  claim first < result <= differences.size
  claim coverage.is_clear(differences[first].at, differences[result - 1].at)
  claim every i in first..result {
    differences[first].at <= differences[i].at <= differences[result - 1].at
  }

  claim not has_two_peaks(differences, first, result, threshold)

  var highest = differences[first].size(), trough = first  // the first lowest since the highest
  for next in first + 1..differences.size {
    invariant every i in first..next { differences[i].size() <= highest }
    invariant every j in first..next {
      every i in first..j {
        if differences[i].size() - differences[j].size() >= threshold {
          differences[trough].size() <= differences[j].size()
        }
      }
    }

    if not carries_on(differences[next - 1], differences[next], coverage) { return next }
    (size, lowest) = (differences[next].size(), differences[trough].size())
    if highest - lowest >= threshold and size - lowest >= threshold { return trough + 1 }
    if size > highest or size < lowest { trough = next }
    highest = max(highest, size)
  }

  differences.size
}

fn carries_on(last: Difference, next: Difference, coverage: Coverage) -> Bool {
  last.has_risen() == next.has_risen()
    and last.at <= next.at <= last.at + joining_distance
    and coverage.ambiguity_between(last.at, next.at) is none
}

fn change_of(differences: [Difference], threshold: Threshold) -> Change {
  require differences.size >= 1

  claim result.from == differences[0].at and result.to == differences[differences.size - 1].at
  claim differences.has(result.peak)
  claim differences.all(other => other.growth < threshold or other.growth <= result.peak.growth)

  var peak = differences[0]
  for difference in differences {
    if outranks(difference, peak, threshold) { peak = difference }
  }

  Change { from: differences[0].at, to: differences[differences.size - 1].at, peak }
}

// A reading that has grown by the threshold always comes first, so no repair beside it can hide it.
fn outranks(one: Difference, other: Difference, threshold: Threshold) -> Bool {
  if max(one.growth, other.growth) >= threshold {
    one.growth > other.growth
  } else {
    one.size() > other.size()
  }
}

// One of the changes takes in this reading. If the reading has grown by the threshold, that change
// is a deterioration, whose peak has grown at least as much.
pub spec fn shows(changes: [Change], difference: Difference, threshold: Threshold) -> Bool {
  changes.any(
    change => change.from <= difference.at <= change.to
      and (difference.growth < threshold
        or (change.peak.kind() == :deterioration and change.peak.growth >= difference.growth))
  )
}

// The change begins, peaks and ends at one of the differences.
pub spec fn is_made_of(change: Change, differences: [Difference]) -> Bool {
  differences.any(difference => difference.at == change.from)
    and differences.has(change.peak)
    and differences.any(difference => difference.at == change.to)
}

// Two of the differences in this range are the threshold larger than one that's between them.
spec fn has_two_peaks(
  differences: [Difference],
  first: Int,
  end: Int,
  threshold: Threshold,
) -> Bool {
  any k in first..end {
    any j in first..k {
      any i in first..j {
        min(differences[i].size(), differences[k].size()) - differences[j].size() >= threshold
      }
    }
  }
}
