// Says what the work list is, for claims. It goes by the runs' rows, and doesn't use the code that
// finds faults or ranks them.
part of work

spec fn limit_of(comparison: Comparison, row: Int) -> Limit? {
  try (try comparison.rule.profile.section_at(comparison.place(row))).limit
}

// How far a reading of either run is from this row's nominal, in millionths.
spec fn distance_of(comparison: Comparison, row: Int, reading: Reading) -> Int {
  (reading.units - comparison.nominal(row).units).abs()
}

spec fn is_over(comparison: Comparison, row: Int) -> Bool {
  comparison.runs.new.reading(comparison.channel.new, row) is some(new)
    and limit_of(comparison, row) is some(limit)
    and distance_of(comparison, row, new) > limit.units
}

// Of the earlier readings that could be this row's place, the furthest from the nominal is so far.
spec fn was_at_most(comparison: Comparison, row: Int, distance: Int) -> Bool {
  (every i in 0..comparison.runs.earlier.positions.size {
    if comparison.could_be(i, row)
        and comparison.runs.earlier.reading(comparison.channel.earlier, i) is some(other) {
      distance_of(comparison, row, other) <= distance
    }
  })
    and any i in 0..comparison.runs.earlier.positions.size {
      comparison.could_be(i, row)
        and comparison.runs.earlier.reading(comparison.channel.earlier, i) is some(other)
        and distance_of(comparison, row, other) == distance
    }
}

// The row was compared, has grown, and has so many whole days left, which are within the forecast.
spec fn is_due_in(comparison: Comparison, row: Int, forecast: Forecast?, days_left: Int) -> Bool {
  plan = forecast else return false
  new = comparison.runs.new.reading(comparison.channel.new, row) else return false
  limit = limit_of(comparison, row) else return false
  distance = distance_of(comparison, row, new)
  comparison.can_judge(row)
    and distance <= limit.units
    and days_left <= plan.ahead
    and any before: Int {
      was_at_most(comparison, row, before)
        and before < distance
        and days_left == ((limit.units - distance) * plan.days).floor_div(distance - before)
    }
}

spec fn is_due(comparison: Comparison, row: Int, forecast: Forecast?) -> Bool {
  any days_left: Int { is_due_in(comparison, row, forecast, days_left) }
}

// All that the fault says is true of this row.
spec fn is_fault_at(comparison: Comparison, row: Int, forecast: Forecast?, fault: Fault) -> Bool {
  fault.at == comparison.place(row)
    and comparison.runs.new.positions.get(row) == fault.new_at
    and comparison.runs.new.reading(comparison.channel.new, row) == fault.new
    and fault.nominal == comparison.nominal(row)
    and limit_of(comparison, row) == fault.limit
    and fault.is_matched == comparison.runs.coverage.is_matched(fault.at)
    and match fault.state {
      :over => is_over(comparison, row)
      :due(days_left) => is_due_in(comparison, row, forecast, days_left)
    }
}

spec fn has_fault_at(comparison: Comparison, forecast: Forecast?, at: Int) -> Bool {
  any row in 0..comparison.runs.new.positions.size {
    comparison.place(row) == at and (is_over(comparison, row) or is_due(comparison, row, forecast))
  }
}

// The site begins, peaks and ends at a reading that's over or due.
spec fn is_real(site: Site, comparison: Comparison, forecast: Forecast?) -> Bool {
  has_fault_at(comparison, forecast, site.from)
    and has_fault_at(comparison, forecast, site.to)
    and any row in 0..comparison.runs.new.positions.size {
      is_fault_at(comparison, row, forecast, site.peak)
    }
}

// If the row is over, it's in one of the channel's sites that's over. If it's due, it's in a site.
spec fn is_listed(
  sites: [Site],
  channel: Str,
  comparison: Comparison,
  row: Int,
  forecast: Forecast?,
) -> Bool {
  not (is_over(comparison, row) or is_due(comparison, row, forecast)) or any site in sites {
    site.channel == channel
      and site.from <= comparison.place(row) <= site.to
      and (site.peak.state is :over or not is_over(comparison, row))
  }
}

// The channel's sites leave out no reading that's over or due, and none of them is made up.
pub spec fn is_faithful(
  sites: [Site],
  channel: Str,
  comparison: Comparison,
  forecast: Forecast?,
) -> Bool {
  (every row in 0..comparison.runs.new.positions.size {
    is_listed(sites, channel, comparison, row, forecast)
  })
    and every site in sites {
      if site.channel == channel { is_real(site, comparison, forecast) }
    }
}

// A site that touches an ambiguous stretch is over, and has its place marked as uncertain.
pub spec fn are_honest(sites: [Site], coverage: Coverage) -> Bool {
  every site in sites {
    site.from <= site.peak.at <= site.to
      and if site.peak.is_matched {
        coverage.is_clear(site.from, site.to)
      } else {
        site.peak.state is :over
      }
  }
}

// No site is more urgent than one before it, or as urgent and earlier along the track.
pub spec fn is_ranked(sites: [Site]) -> Bool {
  every j in 0..sites.size {
    every i in 0..j { may_precede(sites[i].peak, sites[j].peak) }
  }
}

spec fn may_precede(one: Fault, other: Fault) -> Bool {
  lead = match (one.state, other.state) {
    (:over, :over) => (one.new.units - one.nominal.units).abs() * other.limit.units
      - (other.new.units - other.nominal.units).abs() * one.limit.units
    (:over, :due(_)) => 1
    (:due(_), :over) => -1
    (:due(days), :due(other_days)) => other_days - days
  }

  lead > 0 or (lead == 0 and one.at <= other.at)
}
