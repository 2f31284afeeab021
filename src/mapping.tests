import ./anchors { Anchor }

fn corridor_of(places: [(Position, Position)], limits: Limits) -> Corridor {
  Corridor(places.map(((earlier, new)) => Anchor { name: "post", earlier, new }), limits)
}

test "the mapping runs straight between knots, and keeps its offset beyond them" {
  corridor = corridor_of([(0, 500)], Limits {})
  mapping = fit(corridor, [Wish { at: 0, offset: 500 }, Wish { at: 100_000, offset: 900 }])
  expect mapping.to_new(-10) == 490
  expect mapping.to_new(50_000) == 50_700
  expect mapping.to_new(200_000) == 200_900
  expect mapping.to_earlier(50_700) == 50_000
  expect mapping.to_earlier(200_900) == 200_000
}

test "a wish gives way to the drift and to the anchors" {
  corridor = corridor_of([(0, 0), (1_000_000, 1_005_000)], Limits { anchor_tolerance: 0 })
  wishes = [0, 400_000, 1_000_000].map(at => Wish { at, offset: -9000 })
  expect fit(corridor, wishes).new == [0, 402_000, 1_005_000]
}

data Step { length: u16, offset: i32 }

test "no wishes make any two points swap, or drift too far" (
  steps: List<Step>,
  drift: anchors.PartsPerMillion,
  a: u16,
  length: u16,
) {
  var wishes: List<Wish> = [Wish { at: 0, offset: 0 }]
  for i, step in steps {
    wishes.push(Wish { at: wishes[i].at + step.length, offset: step.offset })
  }

  mapping = fit(corridor_of([(0, 0)], Limits { drift }), wishes)

  traveled = mapping.to_new(Int(a) + length) - mapping.to_new(a)
  expect traveled >= 0
  expect (traveled - length).abs() <= drift * length / 1_000_000 + 2
}
