// The distance mapping between two runs, which can't put two points in the wrong order.
part proofs/drift

import ./anchors { Corridor, Limits }
import ./units { Millimeters, Position }

// The mapping runs straight from each knot to the next, and keeps its offset beyond the outer
// ones. Knot i is at `earlier[i]` in one run and `new[i]` in the other.
pub type Mapping { pub readonly earlier: List<Position>, pub readonly new: List<Millimeters> }
  claim @earlier.size == @new.size and @new.size >= 1
  claim never_falls(@earlier) and never_falls(@new)
  // This is why mapping a position, in either direction, can't overflow.
  claim every knot in @new { knot.abs() <= 10_000_000_000_000 }

// The offset that the mapping should have at a place in the earlier run, if it can.
pub data Wish { at: Position, offset: Millimeters }

pub spec fn never_falls(xs: [Int]) -> Bool {
  every j in 0..xs.size {
    every i in 0..j { xs[i] <= xs[j] }
  }
}

// Where a place in the earlier run is in the new one.
pub fn Mapping.to_new(self, earlier: Millimeters) -> Millimeters { follow(@earlier, @new, earlier) }

// Where a place in the new run is in the earlier one.
pub fn Mapping.to_earlier(self, new: Millimeters) -> Millimeters { follow(@new, @earlier, new) }

pub proof fn order_is_kept(mapping: Mapping, a: Millimeters, b: Millimeters) {
  require a <= b

  claim mapping.to_new(a) <= mapping.to_new(b)
  claim mapping.to_earlier(a) <= mapping.to_earlier(b)
}

pub proof fn every_position_is_mapped(mapping: Mapping, at: Position) {
  claim mapping.to_new(at) returns _ and mapping.to_earlier(at) returns _
}

// The two directions are one mapping: a new position goes back to within a millimeter of the
// place that's mapped to it.
pub proof fn directions_agree(mapping: Mapping, new: Position) {
  spec place = mapping.to_earlier(new)
  claim mapping.to_new(place - 1) <= new <= mapping.to_new(place + 1)
}

// The drift is kept to between any two places, but for 2 mm of rounding.
pub proof fn drift_is_kept(mapping: Mapping, limits: Limits, a: Position, b: Position) {
  require keeps_to_drift(mapping.earlier, mapping.new, limits), a <= b

  claim (((mapping.to_new(b) - mapping.to_new(a)) - (b - a)).abs() - 2) * 1_000_000
    < limits.drift * (b - a)

  gains_little(mapping, limits, a, b, is_fast: true)
  gains_little(mapping, limits, a, b, is_fast: false)
}

fn follow(from: [Int], to: [Int], at: Int) -> Int {
  next = from.partition_point(knot => knot <= at)
  if next == 0 { return to[0] + (at - from[0]) }
  last = next - 1
  if next == from.size { return to[last] + (at - from[last]) }

  rise = (to[next] - to[last]).mul_div(at - from[last], from[next] - from[last], :floor)
    else panic("a part of the rise is no larger than all of it")
  to[last] + rise
}

// Makes the mapping that has a knot for each wish, in order, as near to it as the anchors and the
// drift allow. Whatever the matching proposes, the result keeps to the user's limits.
pub fn fit(corridor: Corridor, wishes: [Wish]) -> Mapping {
  require wishes.size >= 1
  require every i in 1..wishes.size { wishes[i - 1].at <= wishes[i].at }

  claim result.earlier == wishes.map(wish => wish.at)
  claim keeps_to_drift(result.earlier, result.new, corridor.limits)
  claim every anchor in corridor.anchors {
    if wishes.any(wish => wish.at == anchor.earlier) {
      (result.to_new(anchor.earlier) - anchor.new).abs() <= corridor.limits.anchor_tolerance
    }
  }

  var earlier = List<Position>(), new = List<Millimeters>()
  for i, wish in wishes {
    invariant earlier.size == i and new.size == i
    invariant every k in 0..i {
      earlier[k] == wishes[k].at and corridor.allows(earlier[k], new[k] - earlier[k])
    }

    invariant every j in 0..i {
      every k in 0..j {
        earlier[k] <= earlier[j]
          and ((new[j] - earlier[j]) - (new[k] - earlier[k])).abs()
            <= corridor.limits.allowance(earlier[k], earlier[j])
      }
    }

    var offset = wish.offset
    if i > 0 {
      previous = new[i - 1] - earlier[i - 1]
      allowance = corridor.limits.allowance(earlier[i - 1], wish.at)
      offset = offset.clamp(previous - allowance, previous + allowance)
    }

    // This can't undo the limit above, since the corridor's sides move no faster than the drift.
    allowed = corridor.offsets_at(wish.at)
    offset = offset.clamp(allowed.low, allowed.high)
    earlier.push(wish.at)
    new.push(wish.at + offset)
  }

  Mapping { earlier, new }
}

// From any knot to any other, the odometers drift by less than a millimeter more than the limit.
pub spec fn keeps_to_drift(earlier: [Int], new: [Int], limits: Limits) -> Bool {
  every j in 0..earlier.size {
    every i in 0..j {
      (((new[j] - new[i]) - (earlier[j] - earlier[i])).abs() - 1) * 1_000_000
        < limits.drift * (earlier[j] - earlier[i])
    }
  }
}
