// Landmarks that both runs recorded, and what they and the allowed drift say about the track
// between them. An offset is a place's position in the new run minus its position in the earlier.
import ./units { Millimeters, Position }

const million = 1_000_000

// The name is only for messages.
pub data Anchor { name: Text, earlier: Position, new: Position }

// More than 100% would let an odometer run backward.
pub type PartsPerMillion = Int where 0 <= it <= million
pub type Tolerance = Position where it >= 0

pub data Limits {
  // How far the odometers may drift apart, as a share of the distance traveled.
  drift: PartsPerMillion = 5000,
  // How far an anchor's offset may be from the true one.
  anchor_tolerance: Tolerance = 1000,
}

pub type Reason = reversed | too_much_drift

// Two anchors that can't both be right, by their indexes in the list that was given.
pub data Contradiction { first: Int, second: Int, reason: Reason }

pub data Contradictions { pairs: List<Contradiction> }

// The offsets from `low` to `high`, including both.
pub data Offsets { low: Millimeters, high: Millimeters }

// Anchors that can all be right at once.
pub type Corridor { pub readonly anchors: List<Anchor>, pub readonly limits: Limits }
  claim @anchors.size >= 1
  claim every a in @anchors {
    every b in @anchors { can_both_hold(a, b, @limits) }
  }

pub data NoAnchors {}

pub fn Anchor.offset(self) -> Millimeters { @new - @earlier }

// The drift over the track between two anchors, and their tolerances, explain their offsets.
pub spec fn can_both_hold(a: Anchor, b: Anchor, limits: Limits) -> Bool {
  unexplained = ((b.new - a.new) - (b.earlier - a.earlier)).abs() - 2 * limits.anchor_tolerance
  unexplained * million <= limits.drift * (b.earlier - a.earlier).abs()
}

pub spec fn can_all_hold(anchors: [Anchor], limits: Limits) -> Bool {
  every a in anchors {
    every b in anchors { can_both_hold(a, b, limits) }
  }
}

// How much the offset may change between two places. Each place's share is rounded by itself, so
// that the allowances of short steps add up to that of the whole way.
pub fn Limits.allowance(self, from: Position, to: Position) -> Millimeters {
  claim result >= 0
  claim (result * million - @drift * (to - from).abs()).abs() < million

  (drift_from_zero(@drift, to) - drift_from_zero(@drift, from)).abs()
}

fn drift_from_zero(drift: PartsPerMillion, at: Position) -> Millimeters {
  (drift * at).floor_div(million)
}

fn disagreement(a: Anchor, b: Anchor, limits: Limits) -> Reason? {
  claim (result is none) == can_both_hold(a, b, limits)

  explained = limits.drift * (b.earlier - a.earlier).abs() / million + 2 * limits.anchor_tolerance
  if (b.offset() - a.offset()).abs() <= explained { return none }
  is_reversed = (b.earlier - a.earlier).sign() * (b.new - a.new).sign() < 0
  if is_reversed { :reversed } else { :too_much_drift }
}

// Compares every pair, since tolerances can hide between neighbors what shows over a longer way.
pub fn contradictions(anchors: [Anchor], limits: Limits) -> List<Contradiction> {
  claim are_the_contradictions(result, anchors, limits)

  var pairs = List<Contradiction>()
  for second in 0..anchors.size {
    invariant every j in 0..second { names_all(pairs, anchors, limits, j, j) }

    for first in 0..second {
      invariant names_all(pairs, anchors, limits, second, first)

      if disagreement(anchors[first], anchors[second], limits) is some(reason) {
        pairs.push(Contradiction { first, second, reason })
      }
    }
  }

  pairs
}

// The pairs name every two anchors that can't both be right, and no others.
pub spec fn are_the_contradictions(
  pairs: [Contradiction],
  anchors: [Anchor],
  limits: Limits,
) -> Bool {
  pairs.all(
    pair => 0 <= pair.first < pair.second < anchors.size
      and not can_both_hold(anchors[pair.first], anchors[pair.second], limits)
  ) and every j in 0..anchors.size { names_all(pairs, anchors, limits, j, j) }
}

// Each of the first `count` anchors that contradicts anchor `second` is paired with it.
spec fn names_all(
  pairs: [Contradiction],
  anchors: [Anchor],
  limits: Limits,
  second: Int,
  count: Int,
) -> Bool {
  every first in 0..count {
    can_both_hold(anchors[first], anchors[second], limits)
      or pairs.any(pair => pair.first == first and pair.second == second)
  }
}

// The anchors may be in any order.
pub fn Corridor.new(take anchors: List<Anchor>, limits: Limits) -> Corridor {
  claim if succeeds { result.anchors == old anchors and result.limits == limits }
  claim succeeds == ((old anchors).size >= 1 and can_all_hold(old anchors, limits))
  claim if (old anchors).is_empty() { fails NoAnchors }
  claim if not can_all_hold(old anchors, limits) {
    fails Contradictions(found) and are_the_contradictions(found.pairs, old anchors, limits)
  }

  if anchors.is_empty() { fail NoAnchors {} }
  pairs = contradictions(anchors, limits)
  if not pairs.is_empty() { fail Contradictions { pairs } }
  Corridor { anchors, limits }
}

// The offsets that every anchor allows at this place in the earlier run.
pub fn Corridor.offsets_at(self, at: Position) -> Offsets {
  claim result.low <= result.high
  claim @anchors.all(anchor => anchor.offset() - @reach(anchor, at) <= result.low)
  claim @anchors.all(anchor => anchor.offset() + @reach(anchor, at) >= result.high)
  claim @anchors.any(anchor => anchor.offset() - @reach(anchor, at) == result.low)
  claim @anchors.any(anchor => anchor.offset() + @reach(anchor, at) == result.high)

  first = @anchors[0]
  var low = first.offset() - @reach(first, at), high = first.offset() + @reach(first, at)
  for anchor in @anchors {
    invariant @anchors.any(other => other.offset() - @reach(other, at) == low)
    invariant @anchors.any(other => other.offset() + @reach(other, at) == high)

    low = max(low, anchor.offset() - @reach(anchor, at))
    high = min(high, anchor.offset() + @reach(anchor, at))
  }

  Offsets { low, high }
}

// The anchors leave room for this offset at this place.
pub spec fn Corridor.allows(self, at: Position, offset: Int) -> Bool {
  every anchor in @anchors { (offset - anchor.offset()).abs() <= @reach(anchor, at) }
}

// How far the offset at a place may be from this anchor's.
fn Corridor.reach(self, anchor: Anchor, at: Position) -> Millimeters {
  @limits.anchor_tolerance + @limits.allowance(anchor.earlier, at)
}
