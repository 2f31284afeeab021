// Finds where a channel has changed between two aligned runs. It judges the new run's own readings,
// since resampling them would blunt a narrow defect.
part proofs/changed, proofs/possible

import ./coverage { Coverage }
import ./design { Profile }
import ./doubts { PossibleChange, are_in_order }
import ./joining { shows }
import ./mapping { order_is_kept }
import ./matched { MatchedRuns }
import ./runs { ChannelPair }
import ./units { Amount, Millimeters, Position, Reading }

pub type Threshold = Amount where it > 0

pub data Rule {
  threshold: Threshold,  // the least change that counts
  nominal: Reading,      // what perfect track would read, outside the profile's sections
  profile: Profile,
}

pub fn Rule.nominal_at(self, at: Millimeters) -> Reading {
  claim if @profile.sections.all(section => at < section.from or section.to < at) {
    result == @nominal
  }

  claim if @profile.section_at(at) is some(section) { result == section.nominal_at(at) }

  if @profile.section_at(at) is some(section) { section.nominal_at(at) } else { @nominal }
}

pub type Kind = deterioration | improvement

// One reading that has moved. If it has changed, `earlier` is the most alike of the earlier
// readings that could be at the same place, so the real change is at least the difference between
// the two. If it's only doubtful, `earlier` is the earlier run's value at its mapped place.
pub data Difference {
  at: Millimeters,
  new_at: Position,
  earlier: Reading,
  new: Reading,
  growth: Amount,  // how much further it is now from the nominal at `at`
}

// Readings from `from` to `to` that have all risen or all fallen. The peak speaks for them, since
// the flanks of one new dip can pass the nominal and look like improvements by themselves.
pub data Change { from: Millimeters, to: Millimeters, peak: Difference }

pub fn Difference.amount(self) -> Amount { @new - @earlier }

pub fn Difference.size(self) -> Amount { @amount().abs() }

pub fn Difference.has_risen(self) -> Bool { @new > @earlier }

pub fn Difference.kind(self) -> Kind {
  if @growth < 0 { :improvement } else { :deterioration }
}

// Returns the nearest earlier reading if the new one is clear of them all by the threshold. Any of
// them could be the same place, so a reading that's among them or near one shows nothing.
pub fn nearest_if_changed(earlier: [Reading], new: Reading, threshold: Threshold) -> Reading? {
  require earlier.size >= 1

  claim (result is not none) == is_clear_of(earlier, new, threshold)
  claim if result is some(nearest) {
    earlier.has(nearest) and earlier.all(other => (new - nearest).abs() <= (new - other).abs())
  }

  lowest = earlier.min() else panic("there's a reading")
  highest = earlier.max() else panic("there's a reading")
  if new - highest >= threshold { return highest }
  if lowest - new >= threshold { return lowest }
  none
}

pub fn growth(earlier: Reading, new: Reading, nominal: Reading) -> Amount {
  (new - nominal).abs() - (earlier - nominal).abs()
}

// One channel of the matched runs, and what it's judged by.
pub data Comparison { runs: MatchedRuns, channel: ChannelPair, rule: Rule }

// Why a reading of the new run wasn't judged, or else what it showed.
pub type Verdict =
  | not_matched
  | missing
  | same
  | differs(Difference)  // from its mapped place, but not from every place that it could be
  | changed(Difference)

pub fn Comparison.judge(self, row: Int) -> Verdict {
  claim if result is :changed(difference) | :differs(difference) {
    @runs.coverage.is_clear(difference.at, difference.at)
  }

  claim (result is :missing) == @is_missing(row)
  claim (result is :changed(_)) == @has_changed(row)
  claim if result is :changed(difference) { @is_difference_at(row, difference) }
  claim (result is :differs(_)) == (@differs(row) and not @has_changed(row))
  claim if result is :differs(difference) { @is_mapped_difference_at(row, difference) }

  new_at = @runs.new.positions[row]
  at = @runs.mapping.to_earlier(new_at)
  uncertainty = @runs.coverage.uncertainty_at(at) else return :not_matched
  new = @runs.new.channels[@channel.new].readings[row] else return :missing
  nearby = @runs.earlier.readings_around(@channel.earlier, at - uncertainty, at + uncertainty)
    else return :missing

  // This is the usual case, and saves looking up the value at the mapped place, which is among
  // them.
  if nearby.all(other => (new - other).abs() < @rule.threshold) { return :same }

  nearest = nearest_if_changed(nearby, new, @rule.threshold)
  earlier =
    nearest else @runs.earlier.reading_at(@channel.earlier, at) else panic("none is missing")
  if (new - earlier).abs() < @rule.threshold { return :same }
  nominal = @rule.nominal_at(at)
  difference = Difference { at, new_at, earlier, new, growth: growth(earlier, new, nominal) }
  if nearest is none { :differs(difference) } else { :changed(difference) }
}

// What one channel shows. Both lists are in order along the track.
pub data Findings {
  changes: List<Change>,
  possible: List<PossibleChange>,
  missing: Int,  // the new readings in matched track that had a reading missing in either run
}

pub fn Comparison.changes(self) -> Findings {
  claim @all_show_in(result.changes, result.possible) and @are_real(result.changes)
  claim @all_doubts_show_in(result.possible) and @are_possible(result.possible)
  claim @all_are_near(result.changes, result.possible)
  claim @doubts_held_readings(result.changes, result.possible)
  claim result.missing == @count_missing(@runs.new.positions.size)
  claim are_clear(result.changes, @runs.coverage)
    and doubts.are_clear(result.possible, @runs.coverage)

  // `all_show_in` only asks for a deterioration where a reading has grown from every earlier one
  // that it could be. This asks for one where it has grown from the nearest, and that the peak has
  // grown at least as much.
  claim every row in 0..@runs.new.positions.size {
    if @judge(row) returns :changed(difference) {
      shows(result.changes, difference, @rule.threshold)
        or (difference.growth < @rule.threshold and is_in_stuck(result.possible, difference.at))
    }
  }

  verdicts = @verdicts()
  changed = joining.join(verdicts.changed, @runs.coverage, @rule.threshold)
  prove every row in 0..@runs.new.positions.size {
    if @has_changed(row) { @shows_in(changed, row) }
  }

  doubtful = joining.join(@doubtful(verdicts), @runs.coverage, @rule.threshold)
  (changes, possible) = @sort_out(changed, doubtful)
  prove @all_show_in(changes, possible)
  prove @are_real(changes)
  prove @all_doubts_show_in(possible)
  prove @are_possible(possible)
  proof differing_is_near(self, changes, possible)
  Findings { changes, possible, missing: verdicts.missing }
}

// Makes the two lists, from the joined readings that have changed and those that are doubtful.
fn Comparison.sort_out(
  self,
  changed: [Change],
  doubtful: [Change],
) -> (List<Change>, List<PossibleChange>) {
  claim @doubts_held_readings(result.0, result.1)
  claim every change in result.0 { changed.has(change) }
  claim every each in result.1 {
    doubtful.has(each.change) or (each.doubt == :stuck and changed.has(each.change))
  }

  claim every change in changed {
    result.0.has(change)
      or (change.peak.kind() == :improvement
        and result.1.has(PossibleChange { change, doubt: :stuck }))
  }

  claim every difference: Difference {
    if shows(changed, difference, @rule.threshold) {
      shows(result.0, difference, @rule.threshold)
        or (difference.growth < @rule.threshold and is_in_stuck(result.1, difference.at))
    }
  }

  claim every i in 1..result.1.size { result.1[i - 1].change.from <= result.1[i].change.from }
  claim every change in doubtful { result.1.any(each => each.change == change) }

  var changes = List<Change>(), possible = List<PossibleChange>()
  for change in changed {
    if @may_be_stuck(change) {
      possible.push(PossibleChange { change, doubt: :stuck })
    } else {
      changes.push(change)
    }
  }

  for change in doubtful {
    possible.push(PossibleChange {
      change,
      doubt: if @may_be_stuck(change) { :stuck } else { :misalignment },
    })
  }

  possible.sort_by(each => each.change.from)
  (changes, possible)
}

// A deterioration is never doubted for this, since a false alarm costs less than a missed defect.
fn Comparison.may_be_stuck(self, change: Change) -> Bool {
  claim result == @is_held_improvement(change)

  change.peak.kind() == :improvement and @runs.new.is_held_at(@channel.new, change.peak.new_at)
}

// What all of the new run's rows showed, in their order.
data Verdicts { changed: List<Difference>, differing: List<Difference>, missing: Int }

fn Comparison.verdicts(self) -> Verdicts {
  claim @are_the_changed(result.changed, @runs.new.positions.size) and are_in_order(result.changed)
  claim @are_the_differing(result.differing, @runs.new.positions.size)
  claim result.missing == @count_missing(@runs.new.positions.size)

  // `are_the_changed` allows a difference from any earlier reading that could be the same place.
  // This says that it's the one that `judge` gave, which is from the nearest.
  claim every row in 0..@runs.new.positions.size {
    if @judge(row) returns :changed(difference) { result.changed.has(difference) }
  }

  var changed = List<Difference>(), differing = List<Difference>(), missing = 0
  for row in 0..@runs.new.positions.size {
    invariant @are_the_changed(changed, row) and are_in_order(changed)
    invariant @are_the_differing(differing, row)
    invariant every done in 0..row {
      if @judge(done) returns :changed(difference) { changed.has(difference) }
    }

    match @judge(row) {
      :not_matched | :same => {}
      :missing => missing += 1
      :differs(difference) => differing.push(difference)
      :changed(difference) => {
        prove every done in 0..row { @place(done) <= @place(row) } by {
          order_is_kept(@runs.mapping, @runs.new.positions[done], @runs.new.positions[row])
        }

        changed.push(difference)
      }
    }
  }

  Verdicts { changed, differing, missing }
}

fn Comparison.doubtful(self, verdicts: Verdicts) -> List<Difference> {
  proved require @are_the_changed(verdicts.changed, @runs.new.positions.size)
  proved require @are_the_differing(verdicts.differing, @runs.new.positions.size)
  proved require are_in_order(verdicts.changed)

  claim every difference in result { @is_doubt(difference) }
  claim every row in 0..@runs.new.positions.size {
    if @is_doubtful(row) { result.any(difference => difference.at == @place(row)) }
  }

  prove every row in 0..@runs.new.positions.size {
    every difference in verdicts.differing {
      if @differs(row) and not @has_changed(row) and @is_mapped_difference_at(row, difference) {
        @is_doubtful(row)
          == not any other in verdicts.changed { doubts.go_together(difference, other) }
      }
    }
  } by {
    doubtful_unless_flank(self, verdicts.changed, row, difference)
  }

  var doubtful = List<Difference>()
  for i, difference in verdicts.differing {
    invariant every found in doubtful { @is_doubt(found) }
    invariant every done in verdicts.differing[..i] {
      doubtful.has(done) or any other in verdicts.changed { doubts.go_together(done, other) }
    }

    if not doubts.is_flank(difference, verdicts.changed) { doubtful.push(difference) }
  }

  doubtful
}
