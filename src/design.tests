fn flat(from: Position, to: Position) -> Section { Section { from, to, start: 0.0, end: 0.0 } }

test "the nominal runs straight from start to end, to six places" {
  ramp = Section { from: -1000, to: 2000, start: 1.0, end: -1.0 }
  expect [-1000, 0, 500, 1500, 2000].map(at => ramp.nominal_at(at))
    == [1.0, 0.333333, 0.0, -0.666667, -1.0]

  tiny = Section { from: 0, to: 4, start: 0.0, end: 0.000002 }
  expect [1, 3].map(at => tiny.nominal_at(at)) == [0.0, 0.000002]
}

test "the longest and steepest section doesn't overflow" {
  far = 1_000_000_000_000
  ramp = Section { from: -far, to: far, start: 1_000_000_000.0, end: -1_000_000_000.0 }
  expect [-far, 1, far].map(at => ramp.nominal_at(at))
    == [1_000_000_000.0, -0.001, -1_000_000_000.0]
}

// Where the section that has this place begins.
fn owner_of(at: Int) -> Int? {
  Profile([flat(300, 400), flat(100, 200), flat(0, 100)]).section_at(at)?.from
}

test owner_of {
  -1  => none
  0   => 0
  99  => 0
  100 => 100
  200 => 100
  201 => none
  300 => 300
  400 => 300
  401 => none
}

test "sections that overlap are named, however they're ordered" {
  expect Profile([flat(0, 100), flat(99, 200)]) fails Overlap { first: 0, second: 1 }
  expect Profile([flat(0, 100), flat(0, 100)]) fails Overlap { first: 0, second: 1 }
  expect Profile([flat(40, 50), flat(200, 300), flat(0, 100)]) fails Overlap { first: 0, second: 2 }
}
