import ./changes { Kind, growth }
import ./coverage { Span }
import ./units { Reading }

fn moved(at: Int, earlier: Reading, new: Reading) -> Difference {
  Difference { at, new_at: at, earlier, new, growth: growth(earlier, new, 0.0) }
}

fn joined(differences: [Difference]) -> List<Change> {
  matched = Coverage(0, 10_000, [Span { from: 0, to: 10_000, uncertainty: 0 }], (_, _) => :flat)
  join(differences, matched, 2.0)
}

// The kinds of the changes that pairs of earlier and new readings make, at rows 250 mm apart.
fn kinds_of(readings: [(Reading, Reading)]) -> List<Kind> {
  joined(List.filled_by(readings.size, row => moved(row * 250, readings[row].0, readings[row].1)))
    .map(change => change.peak.kind())
}

test "the flank of a dip or a repair is part of it, and a repair can't hide growth beside it" {
  expect kinds_of([(1.586, -7.145), (1.275, -1.262)]) == [:deterioration]
  expect kinds_of([(-0.5, 1.6), (-9.0, 0.0)]) == [:improvement]
  expect kinds_of([(-12.0, -1.0), (1.0, 4.0)]) == [:deterioration]
  expect kinds_of([(-9.0, -1.0), (0.0, -4.0)]) == [:improvement, :deterioration]
}

test "changed readings a meter apart are one change, and those any further apart are two" {
  changes = joined([1000, 2000, 3001].map(at => moved(at, 0.0, 3.0)))
  expect changes.map(change => (change.from, change.to)) == [(1000, 2000), (3001, 3001)]
}

// The first and last row of each change that these new readings make, where the earlier run read 0.
fn parts_of(readings: [Reading]) -> List<(Int, Int)> {
  joined(List.filled_by(readings.size, row => moved(row * 250, 0.0, readings[row])))
    .map(change => (change.from / 250, change.to / 250))
}

test parts_of {
  [6.0, 4.0, 6.0]                     => [(0, 1), (2, 2)]
  [-6.0, -4.0, -6.0]                  => [(0, 1), (2, 2)]
  [5.999999, 4.0, 9.0]                => [(0, 2)]
  [9.0, 4.0, 5.999999]                => [(0, 2)]
  [9.0, 4.0, 5.0, 4.0, 5.0, 6.0]      => [(0, 1), (2, 5)]
  [9.0, 5.0, 6.0, 4.0, 6.0]           => [(0, 3), (4, 4)]
  [3.0, 2.0, 9.0, 8.0, 9.0]           => [(0, 4)]
  [9.0, 2.0, 5.0, 4.0, 6.0]           => [(0, 1), (2, 4)]
  [9.0, 2.0, 4.0, 2.0, 4.0, 2.0, 4.0] => [(0, 1), (2, 3), (4, 5), (6, 6)]
}

test "each part of a change has its own kind" {
  expect kinds_of([(-9.0, 0.0), (-3.0, 0.0), (0.0, 6.0)]) == [:improvement, :deterioration]
}
