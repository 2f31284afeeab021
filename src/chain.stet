// Turns pins, each of which was found by itself, into one mapping.
import ./anchors { Corridor, Limits }
import ./cells { Pin, cells_per_window }
import ./mapping { Mapping, Wish }
import ./units { Millimeters }

// The longest chain, less the pins that are in dispute. Those in one window may all rest on one
// landmark, so it takes more than that to outvote a pin that disagrees with them.
pub fn sure_pins(pins: [Pin], limits: Limits) -> List<Pin> {
  chain = longest_chain(pins, limits)
  var disputed = Set<Int>()
  for pin in pins {
    next = chain.partition_point(other => other.at < pin.at)
    if chain.get(next) == pin { continue }

    // These are enough to tell whether it's outvoted.
    before = chain[..next].last_items(cells_per_window + 1)
    after = chain[next..].first_items(cells_per_window + 1)
    opponents = before.filter(other => not can_follow(other, pin, limits))
      + after.filter(other => not can_follow(pin, other, limits))
    if opponents.size <= cells_per_window { disputed.extend(opponents.map(other => other.at)) }
  }

  chain.filter(pin => not disputed.has(pin.at))
}

// The most pins that can follow one another without drifting too fast. This drops a chance match,
// which would otherwise drag the mapping away from the true pins around it.
fn longest_chain(pins: [Pin], limits: Limits) -> List<Pin> {
  var links = List<Link>()
  for i, pin in pins {
    var length = 1, previous: Int? = none
    for k in reverse 0..i {
      // Nearly always the pin just before ends the longest chain so far, so this stops at once.
      if links[k].longest_so_far < length { break }
      if links[k].length >= length and can_follow(pins[k], pin, limits) {
        (length, previous) = (links[k].length + 1, k)
      }
    }

    links.push(Link {
      length,
      previous,
      longest_so_far: max(length, links.last()?.longest_so_far else 0),
    })
  }

  var chain = List<Pin>(), next = links.find_max_by(link => link.length)
  while next is some(i) {
    chain.push(pins[i])
    next = links[i].previous
  }

  chain.reversed()
}

// The longest chain that ends at a pin, and the longest that ends there or sooner.
data Link { length: Int, previous: Int?, longest_so_far: Int }

fn can_follow(first: Pin, second: Pin, limits: Limits) -> Bool {
  allowance = limits.allowance(first.at, second.at)
  second.plausible.low <= first.plausible.high + allowance
    and second.plausible.high >= first.plausible.low - allowance
}

// The mapping through the pins, which are in order. An anchor that's within `pin_reach` of a pin
// only limits the mapping, since the signals place it better than its recorded distances do.
pub fn mapping_through(pins: [Pin], corridor: Corridor, pin_reach: Millimeters) -> Mapping {
  claim mapping.keeps_to_drift(result.earlier, result.new, corridor.limits)
  claim every anchor in corridor.anchors {
    (result.to_new(anchor.earlier) - anchor.new).abs() <= corridor.limits.anchor_tolerance
  }

  var wishes = pins.map(pin => Wish { at: pin.at, offset: pin.offset })
  for anchor in corridor.anchors {
    wishes.push(Wish {
      at: anchor.earlier,
      offset: offset_for(anchor, pins, corridor.limits, pin_reach),
    })
  }

  wishes.sort_by(wish => wish.at)
  mapping.fit(corridor, wishes)
}

fn offset_for(
  anchor: anchors.Anchor,
  pins: [Pin],
  limits: Limits,
  pin_reach: Millimeters,
) -> Millimeters {
  at = anchor.earlier
  next = pins.partition_point(pin => pin.at < at)
  before = pins.get(next - 1)
  after = pins.get(next)
  if before is some(left) and after is some(right) and right.at - left.at <= 2 * pin_reach {
    rise = (right.offset - left.offset).mul_div(at - left.at, right.at - left.at, :down)
      else panic("a part of the rise is no larger than all of it")
    return left.offset + rise
  }

  if before is some(pin) and at - pin.at <= pin_reach { return pin.offset }
  pin = after else return anchor.offset()
  if pin.at - at <= pin_reach { return pin.offset }

  // The mapping is fitted from the start on, so the next pin has to be left within reach.
  allowance = limits.allowance(at, pin.at)
  anchor.offset().clamp(pin.offset - allowance, pin.offset + allowance)
}
