// The work list: where the new run is past the design's limits, or soon will be.
part proofs/sites

import ./changes { Comparison }
import ./coverage { Coverage }
import ./design { Limit }
import ./joining { joining_distance }
import ./mapping { order_is_kept }
import ./units { Amount, Millimeters, Position, Reading }

pub type Days = Int where 1 <= it <= 100_000

// The days between the two runs, and how many to look ahead from the new one.
pub data Forecast { days: Days, ahead: Days }

// A reading is past its limit, or will reach it in so many whole days.
pub type State = over | due(days_left: Int)

// One new reading that calls for work.
pub data Fault {
  at: Millimeters,
  new_at: Position,
  new: Reading,
  nominal: Reading,
  limit: Limit,
  state: State,
  is_matched: Bool,  // If not, its place is a guess, and so are its nominal and limit.
}

// A channel's faults from `from` to `to`. The peak is the most urgent of them.
pub data Site { channel: Text, from: Millimeters, to: Millimeters, peak: Fault }

fn Fault.distance(self) -> Amount { (@new - @nominal).abs() }

fn Fault.is_above(self) -> Bool { @new > @nominal }

fn Fault.is_more_urgent_than(self, other: Fault) -> Bool {
  match (@state, other.state) {
    // The shares of their limits are cross-multiplied, so that no rounding can make or break a tie.
    (:over, :over) =>
      i128(@distance().units) * other.limit.units > i128(other.distance().units) * @limit.units
    (:over, :due(_)) => true
    (:due(_), :over) => false
    (:due(days), :due(other_days)) => days < other_days
  }
}

// One channel's sites, in order along the track.
pub fn sites(channel: Str, comparison: Comparison, forecast: Forecast?) -> List<Site> {
  claim is_faithful(result, channel, comparison, forecast)
  claim are_honest(result, comparison.runs.coverage) and result.all(site => site.channel == channel)

  var sites = List<Site>()
  if comparison.rule.profile.sections.is_empty() { return sites }
  for row in 0..comparison.runs.new.positions.size {
    invariant every done in 0..row { is_listed(sites, channel, comparison, done, forecast) }
    invariant every site in sites {
      site.channel == channel and is_real(site, comparison, forecast)
    }

    invariant are_honest(sites, comparison.runs.coverage)
    invariant sites.is_empty()
      or any done in 0..row { sites[sites.size - 1].to == comparison.place(done) }

    prove every done in 0..row { comparison.place(done) <= comparison.place(row) } by {
      order_is_kept(
        comparison.runs.mapping,
        comparison.runs.new.positions[done],
        comparison.runs.new.positions[row],
      )
    }

    fault = fault_at(comparison, row, forecast) else continue
    last = sites.size - 1
    if last >= 0 and sites[last].carries_on_to(fault, comparison.runs.coverage) {
      sites[last].to = fault.at
      if fault.is_more_urgent_than(sites[last].peak) { sites[last].peak = fault }
    } else {
      sites.push(Site { channel, from: fault.at, to: fault.at, peak: fault })
    }
  }

  sites
}

fn fault_at(comparison: Comparison, row: Int, forecast: Forecast?) -> Fault? {
  claim (result is not none) == (is_over(comparison, row) or is_due(comparison, row, forecast))
  claim if result is some(fault) { is_fault_at(comparison, row, forecast, fault) }

  new = try comparison.runs.new.channels[comparison.channel.new].readings[row]
  new_at = comparison.runs.new.positions[row]
  at = comparison.runs.mapping.to_earlier(new_at)
  section = try comparison.rule.profile.section_at(at)
  limit = try section.limit
  nominal = section.nominal_at(at)
  distance: Amount = (new - nominal).abs()
  state: State = if distance > limit {
    :over
  } else {
    plan = try forecast
    before = try earlier_distance(comparison, at, nominal)
    prove was_at_most(comparison, row, before.units)
    prove every other: Int {
      if was_at_most(comparison, row, other) { other == before.units }
    }

    days_left = try plan.days_if_due(limit - distance, distance - before)
    prove is_due_in(comparison, row, forecast, days_left)
    :due(days_left)
  }

  is_matched = comparison.runs.coverage.uncertainty_at(at) is not none
  Fault { at, new_at, new, nominal, limit, state, is_matched }
}

// The furthest from the nominal that the earlier run could have been here, so that misalignment
// isn't taken for growth. Returns none outside matched track, or if a reading is missing.
fn earlier_distance(comparison: Comparison, at: Millimeters, nominal: Reading) -> Amount? {
  claim every row in 0..comparison.runs.new.positions.size {
    if at == comparison.place(row)
        and nominal == comparison.nominal(row)
        and comparison.runs.new.reading(comparison.channel.new, row) is not none {
      (result is not none) == comparison.can_judge(row)
        and (result is none
          or (result is some(furthest) and was_at_most(comparison, row, furthest.units)))
    }
  }

  reach = try comparison.runs.coverage.uncertainty_at(at)
  nearby =
    try comparison.runs.earlier.readings_around(comparison.channel.earlier, at - reach, at + reach)
  furthest = nearby.max_by(reading => (reading - nominal).abs()) else panic("there's a reading")
  (furthest - nominal).abs()
}

// The whole days until the headroom below the limit is used up, if it's shrinking and they're
// within the forecast.
fn Forecast.days_if_due(self, headroom: Amount, growth: Amount) -> Int? {
  require headroom >= 0

  claim (result is not none)
    == (growth > 0 and (headroom.units * @days).floor_div(growth.units) <= @ahead)
  claim if result is some(days_left) {
    days_left == (headroom.units * @days).floor_div(growth.units)
  }

  if growth <= 0 { return none }

  // More days than an Int can hold are beyond any forecast.
  days_left = try headroom.units.mul_div(@days, growth.units, :floor)
  if days_left <= @ahead { days_left } else { none }
}

fn Site.carries_on_to(self, next: Fault, coverage: Coverage) -> Bool {
  next.at <= @to + joining_distance
    and next.is_above() == @peak.is_above()
    and next.is_matched == @peak.is_matched
    and (not next.is_matched or coverage.ambiguity_between(@to, next.at) is none)
}

// Puts the most urgent first. Ties go to the first along the track, and then keep their order.
pub fn ranked(take sites: List<Site>) -> List<Site> {
  claim result.all(site => (old sites).has(site)) and (old sites).all(site => result.has(site))
  claim is_ranked(result)

  sites.sort_with((one, other) => comes_before(one.peak, other.peak))
  sites
}

fn comes_before(one: Fault, other: Fault) -> Bool {
  one.is_more_urgent_than(other) or (not other.is_more_urgent_than(one) and one.at < other.at)
}
