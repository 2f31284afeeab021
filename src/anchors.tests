const half_percent = Limits { drift: 5000, anchor_tolerance: 1000 }

fn anchor(earlier: Position, new: Position) -> Anchor { Anchor { name: "post", earlier, new } }

test "anchors may drift right up to the limit, and no further" {
  expect contradictions([anchor(0, 0), anchor(1_000_000, 1_007_000)], half_percent) == []
  expect contradictions([anchor(0, 0), anchor(1_000_000, each(1_007_001, 992_999))], half_percent)
    == [Contradiction { first: 0, second: 1, reason: :too_much_drift }]
}

test "anchors in opposite orders are reported, however they're listed" {
  anchors = [anchor(20_000, 10_000), anchor(5_000_000, 5_000_000), anchor(10_000, 20_000)]
  expect Corridor(anchors, half_percent) fails Contradictions {
    pairs: [Contradiction { first: 0, second: 2, reason: :reversed }],
  }
}

test "one place can't be at two distances" {
  expect contradictions([anchor(0, 0), anchor(0, 0)], half_percent) == []
  expect contradictions([anchor(0, 0), anchor(0, 2001)], half_percent).size == 1
}

test "anchors that agree with their neighbors can still contradict each other" {
  anchors = [anchor(0, 0), anchor(100_000, 102_400), anchor(200_000, 204_800)]
  expect contradictions(anchors, half_percent)
    == [Contradiction { first: 0, second: 2, reason: :too_much_drift }]
}

test "alignment needs an anchor to start from" {
  expect Corridor([], half_percent) fails NoAnchors {}
}

test "the corridor is narrow at an anchor and widens away from it" {
  corridor = Corridor([anchor(0, 50_000), anchor(1_000_000, 1_052_000)], half_percent)
  expect corridor.offsets_at(0) == Offsets { low: 49_000, high: 51_000 }
  expect corridor.offsets_at(500_000) == Offsets { low: 48_500, high: 53_500 }
  expect corridor.offsets_at(-200_000) == Offsets { low: 48_000, high: 52_000 }
}
