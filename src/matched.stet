// The two runs once they're matched, which is what every channel is compared by.
import ./coverage { Coverage }
import ./mapping { Mapping }
import ./runs { Run }

pub data MatchedRuns {
  earlier: read Run,
  new: read Run,
  mapping: read Mapping,
  coverage: read Coverage,
}
