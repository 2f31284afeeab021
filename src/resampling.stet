// Moves the new run's readings onto the earlier run's rows.
import ./coverage { Coverage }
import ./mapping { Mapping }
import ./runs { Run }
import ./units { Position, Reading }

// One channel of the new run, at each of these places in the earlier one. An ambiguous stretch is
// left empty, so that subtracting the two runs can't show a change there.
pub fn resample(
  new: Run,
  channel: Int,
  places: [Position],
  mapping: Mapping,
  coverage: Coverage,
) -> List<Reading?> {
  claim is_empty_where_ambiguous(result, places, coverage)

  var readings = List<Reading?>()
  for at in places {
    is_ambiguous = coverage.ambiguity_between(at, at) is not none
    readings.push(if is_ambiguous { none } else { new.reading_at(channel, mapping.to_new(at)) })
  }

  readings
}

pub spec fn is_empty_where_ambiguous(
  readings: [Reading?],
  places: [Int],
  coverage: Coverage,
) -> Bool {
  readings.size == places.size and every i in 0..places.size {
    readings[i] is none or coverage.is_clear(places[i], places[i])
  }
}
