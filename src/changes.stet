// Finds where a channel has changed between two aligned runs. It judges the new run's own readings,
// since resampling them would blunt a narrow defect.
import ./coverage { Coverage }
import ./mapping { Mapping }
import ./matching { ChannelPair }
import ./runs { Run }
import ./units { Amount, Millimeters, Position, Reading }

// Changed readings that are no further apart than this belong to one change.
const joining_distance = 1000

pub type Threshold = Amount where it > 0

pub data Rule {
  threshold: Threshold,  // the least change that counts
  nominal: Reading,      // what perfect track would read
}

pub type Kind = deterioration | improvement

// One reading that has changed. `earlier` is the most alike of the earlier readings that could be
// at the same place, so the real change is at least the difference between the two.
pub data Difference {
  at: Millimeters,
  new_at: Position,
  earlier: Reading,
  new: Reading,
  growth: Amount,  // how much further from the nominal it is now
}

// Readings from `from` to `to` that have all risen or all fallen. The peak speaks for them, since
// the flanks of one new dip can pass the nominal and look like improvements by themselves.
pub data Change { from: Millimeters, to: Millimeters, peak: Difference }

pub fn Difference.amount(self) -> Amount { @new - @earlier }

pub fn Difference.kind(self) -> Kind {
  if @growth < 0 { :improvement } else { :deterioration }
}

// A reading that has grown by the threshold always comes first, so no repair beside it can hide it.
fn Difference.outranks(self, other: Difference, threshold: Threshold) -> Bool {
  if max(@growth, other.growth) >= threshold {
    @growth > other.growth
  } else {
    @amount().abs() > other.amount().abs()
  }
}

// Returns the nearest earlier reading if the new one is clear of them all by the threshold. Any of
// them could be the same place, so a reading that's among them or near one shows nothing.
pub fn nearest_if_changed(earlier: [Reading], new: Reading, threshold: Threshold) -> Reading? {
  require earlier.size >= 1

  claim (result is not none) == is_clear_of(earlier, new, threshold)
  claim if result is some(nearest) {
    earlier.has(nearest) and earlier.all(other => (new - nearest).abs() <= (new - other).abs())
  }

  lowest = earlier.min() else panic("there's a reading")
  highest = earlier.max() else panic("there's a reading")
  if new - highest >= threshold { return highest }
  if lowest - new >= threshold { return lowest }
  none
}

pub spec fn is_clear_of(earlier: [Reading], new: Reading, threshold: Threshold) -> Bool {
  earlier.all(other => new - other >= threshold) or earlier.all(other => other - new >= threshold)
}

pub fn growth(earlier: Reading, new: Reading, nominal: Reading) -> Amount {
  (new - nominal).abs() - (earlier - nominal).abs()
}

pub data Comparison {
  earlier: read Run,
  new: read Run,
  channel: ChannelPair,
  mapping: read Mapping,
  coverage: read Coverage,
  rule: Rule,
}

// Why a reading of the new run wasn't judged, or else what it showed.
pub type Verdict = not_matched | missing | same | changed(Difference)

pub fn Comparison.judge(self, row: Int) -> Verdict {
  claim if result is :changed(difference) { @coverage.is_clear(difference.at, difference.at) }

  // A reading in matched track is always called changed if it's clear of the earlier ones around
  // it.
  spec place = @mapping.to_earlier(@new.positions[row])
  claim if @coverage.uncertainty_at(place) is some(uncertainty)
      and @new.channels[@channel.new].readings[row] is some(reading)
      and @earlier.readings_around(@channel.earlier, place - uncertainty, place + uncertainty)
        is some(around)
      and is_clear_of(around, reading, @rule.threshold) {
    result is :changed(difference)
      and difference.at == place
      and difference.new == reading
      and around.has(difference.earlier)
      and difference.growth
        == (reading - @rule.nominal).abs() - (difference.earlier - @rule.nominal).abs()
  }

  // A reading isn't called changed if the earlier run had a similar one that may be the same place.
  claim if result is :changed(difference) {
    @coverage.uncertainty_at(difference.at) is some(uncertainty)
      and every i in 0..@earlier.positions.size {
        if (@earlier.positions[i] - difference.at).abs() <= uncertainty {
          @earlier.channels[@channel.earlier].readings[i] is some(other)
            and (difference.new - other).abs() >= @rule.threshold
        }
      }
  }

  new_at = @new.positions[row]
  at = @mapping.to_earlier(new_at)
  uncertainty = @coverage.uncertainty_at(at) else return :not_matched
  new = @new.channels[@channel.new].readings[row] else return :missing
  nearby = @earlier.readings_around(@channel.earlier, at - uncertainty, at + uncertainty)
    else return :missing
  earlier = nearest_if_changed(nearby, new, @rule.threshold) else return :same
  :changed(Difference { at, new_at, earlier, new, growth: growth(earlier, new, @rule.nominal) })
}

// The changes in one channel, in order along the track.
pub data Findings {
  changes: List<Change>,
  unjudged: Int,  // the new readings in matched track that had a reading missing in either run
}

pub spec fn are_clear(changes: [Change], coverage: Coverage) -> Bool {
  every change in changes {
    change.from <= change.peak.at <= change.to and coverage.is_clear(change.from, change.to)
  }
}

// One of the changes takes in this reading. If the reading has grown by the threshold, that change
// is a deterioration, whose peak has grown at least as much.
spec fn shows(changes: [Change], difference: Difference, threshold: Threshold) -> Bool {
  changes.any(
    change => change.from <= difference.at <= change.to
      and (difference.growth < threshold
        or (change.peak.kind() == :deterioration and change.peak.growth >= difference.growth))
  )
}

pub fn Comparison.changes(self) -> Findings {
  claim are_clear(result.changes, @coverage)
  claim every row in 0..@new.positions.size {
    if @judge(row) returns :changed(difference) {
      shows(result.changes, difference, @rule.threshold)
    }
  }

  var changes = List<Change>(), unjudged = 0
  for row in 0..@new.positions.size {
    match @judge(row) {
      :not_matched | :same => {}
      :missing => unjudged += 1
      :changed(difference) => record(edit changes, difference, @coverage, @rule.threshold)
    }
  }

  Findings { changes, unjudged }
}

// Adds the difference to the last change if it carries that on, and otherwise starts a new one.
fn record(
  edit changes: List<Change>,
  difference: Difference,
  coverage: Coverage,
  threshold: Threshold,
) {
  proved require are_clear(changes, coverage), coverage.is_clear(difference.at, difference.at)

  claim are_clear(changes, coverage)
  claim shows(changes, difference, threshold)
  claim every other: Difference {
    if shows(old changes, other, threshold) { shows(changes, other, threshold) }
  }

  if edit changes.last() is some(last)
      and (last.peak.amount() > 0) == (difference.amount() > 0)
      and last.to <= difference.at <= last.to + joining_distance
      and coverage.ambiguity_between(last.from, difference.at) is none {
    last.to = difference.at
    if difference.outranks(last.peak, threshold) { last.peak = difference }
    return
  }

  changes.push(Change { from: difference.at, to: difference.at, peak: difference })
}
