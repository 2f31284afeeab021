import ./cells { cells_per_window }

// Shifts 10 to 20 are allowed, and each cell scores 2 at shift 15 and `elsewhere` at shift 50.
fn peak_beside(elsewhere: F64) -> Outcome {
  var scores = List.filled(100, 0.0)
  scores[15] = 2.0
  scores[50] = elsewhere
  totals = List.filled(cells_per_window, scores)
  has_waves = List.filled(cells_per_window, true)
  allowed = Shifts { low: 10, high: 20 }
  Window { totals, strongest: totals, has_waves, allowed, drift: 0 }.find_peak()
}

test "a match doesn't count if there's a clearly better one that the anchors rule out" {
  expect peak_beside(2.2) is :found(peak) and peak.center == 15.0
  expect peak_beside(3.0) == :unfit(:better_ruled_out)
}

test "the best score spreads exactly as far as its reach" (numbers: List<u8>, reach: u8) {
  var scores = numbers.map(n => F64(n))
  spread_best(edit scores, reach)
  for i, score in scores {
    within = numbers[max(i - reach, 0)..min(i + reach + 1, numbers.size)]
    expect within.max().map(n => F64(n)) == score
  }
}
