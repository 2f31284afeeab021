import ./anchors { Anchor, Offsets }

// Pins 10 m apart, from one of which the offset may drift 50 mm to the next.
fn pins_at(offsets: [Int]) -> List<Pin> {
  List.filled_by(offsets.size, i => Pin {
    at: i * 10_000,
    offset: offsets[i],
    plausible: Offsets { low: offsets[i] - 10, high: offsets[i] + 10 },
  })
}

test "a stray pin is dropped, wherever it is" {
  chain = longest_chain(pins_at([900, 0, 40, -2000, 100, 150, 3000]), Limits {})
  expect chain.map(pin => pin.offset) == [0, 40, 100, 150]
  expect longest_chain([], Limits {}) == []
}

fn is_chain(pins: [Pin]) -> Bool {
  every i in 1..pins.size {
    0 < pins[i].at - pins[i - 1].at
      and (pins[i].offset - pins[i - 1].offset).abs() <= 20 + (pins[i].at - pins[i - 1].at) / 200
  }
}

type FewOffsets = List<u8> where it.size <= 8

test "no choice of pins makes a longer chain" (offsets: FewOffsets) {
  pins = pins_at(offsets.map(offset => Int(offset) * 2))
  chain = longest_chain(pins, Limits {})
  expect is_chain(chain)
  for choice in 0..1 << pins.size {
    chosen = pins.filter(pin => (choice >> (pin.at / 10_000)) % 2 == 1)
    if is_chain(chosen) { expect chosen.size <= chain.size }
  }
}

test "pins outrank an anchor beside them, and an anchor far from any pin is followed" {
  near = Anchor { name: "near", earlier: 15_000, new: 15_800 }
  far = Anchor { name: "far", earlier: 900_000, new: 902_000 }
  result = mapping_through(pins_at([0, 20, 40]), Corridor([far, near], Limits {}), 10_000)
  expect result.earlier == [0, 10_000, 15_000, 20_000, 900_000]
  expect result.new == [0, 10_020, 15_030, 20_040, 902_000]
}

test "an anchor between two pins is placed, however far apart they are" {
  pins = [(0, 0), (80_000_000_000, -240_000_000)].map(((at, offset)) => Pin {
    at,
    offset,
    plausible: Offsets { low: offset, high: offset },
  })

  anchor = Anchor { name: "post", earlier: 60_000_000_000, new: 59_820_000_500 }
  result = mapping_through(pins, Corridor([anchor], Limits {}), 80_000_000_000)
  expect result.to_new(anchor.earlier) == 59_820_000_000
}

test "it takes more than a window of pins to outvote one that disagrees" {
  (agreeing, kept) = each((1, 0), (5, 0), (6, 6))
  zeros = List.filled(agreeing, 0)
  expect sure_pins(pins_at(each([9000] + zeros, zeros + [9000])), Limits {}).size == kept
}
