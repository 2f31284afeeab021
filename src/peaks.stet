// Decides whether a window of cells fits the new run at just one of the shifts that are allowed.
import math
import ./cells { neighbors }
import ./lists { add_to, near }
import ./shapes { Shifts }

// How far above chance a window's score must be to count as a match. Each cell with waves gives
// chance another try, so less is asked of a lone dip on smooth track.
const evidence_per_wavy_cell = 1.0
const least_window_evidence = 2.5

// Chance grows with the channels, and fastest if they're alike, as the two rails' levels are. So if
// it takes several to make up that evidence, it must be this many of chance's standard deviations.
// It's so many because chance has a long tail: noise can reach 13.
const deviations_to_match = 16.0

// How far above chance the middle cell's own score must be.
const cell_evidence = 0.5

// A shift is plausible if its score is within a fixed leeway, plus a share, of the best one's.
const fixed_leeway = 1.5
const leeway_share = 0.1

// A cell fits another repeat as well if it scores this share there. Exact repeats can differ by
// nearly that much, according to where the rows fall on them.
const repeat_share = 0.5

// Such cells make that repeat a rival, if they have this share of the best shift's evidence.
const rival_share = 0.33

// Each cell's score at each searched shift. In this module, a shift is an index into those scores.
pub data Window {
  totals: [List<F64>],     // added up over the channels
  strongest: [List<F64>],  // in the channel that fits best
  has_waves: [Bool],
  allowed: Shifts,  // by the anchors, for the middle cell
  drift: Int,       // how much the shift may change from one cell to the next
}

// The plausible shifts around the best one.
pub data Peak { center: F64, plausible: Shifts }

pub type Outcome =
  | found(Peak)
  | rivaled  // a separate shift fits about as well
  | unfit(Reason)

// Why the best of the allowed shifts is no match.
pub type Reason =
  | none_allowed      // the anchors put the window where the new run has no track
  | near_chance       // it doesn't fit much better than any shift does
  | better_ruled_out  // a shift that the anchors don't allow fits clearly better
  | no_clear_lead     // a shift that's no match comes close, so it's weak, and nothing repeats
  | could_be_noise    // it takes several channels to add up to a match, and their noise might
  | middle_misfits    // only the neighbors fit, and a wheel may have slipped between them

pub fn Window.find_peak(self) -> Outcome {
  best = @best() else return :unfit(:none_allowed)
  if best.evidence() < @needed_evidence() { return :unfit(:near_chance) }
  if best.is_outdone() { return :unfit(:better_ruled_out) }

  plausible = best.shifts_above(best.floor())
  runner_up = @runner_up(best, plausible)
  if runner_up >= best.floor() {
    is_weak = runner_up - best.chance < least_window_evidence
    return if is_weak { :unfit(:no_clear_lead) } else { :rivaled }
  }

  hill = best.shifts_above(best.chance)
  if @could_be_noise(best, hill) { return :unfit(:could_be_noise) }
  if evidence_at(best.shift, @totals[neighbors]) < cell_evidence { return :unfit(:middle_misfits) }
  if @fits_another_repeat(best, hill) { return :rivaled }
  :found(Peak { center: best.center_of(plausible), plausible })
}

// The best of the allowed shifts, among the whole window's scores. Their mean is what chance gives.
data Best { shift: Int, scores: List<F64>, chance: F64 }

fn Window.best(self) -> Best? {
  if @allowed.low > @allowed.high { return none }
  scores = window_scores(@totals, @drift)
  shift = @allowed.low + try scores[@allowed.low..@allowed.high + 1].find_max_by(score => score)
  chance = mean(scores)
  Best { shift, scores, chance }
}

fn Best.score(self) -> F64 { @scores[@shift] }

fn Best.evidence(self) -> F64 { @score() - @chance }

fn Best.leeway(self) -> F64 { fixed_leeway + leeway_share * @score() }

// The least that a plausible shift scores.
fn Best.floor(self) -> F64 { @score() - @leeway() }

fn Best.is_outdone(self) -> Bool {
  ceiling = @score() + @leeway()
  @scores.any(score => score > ceiling)
}

// The unbroken range of shifts around the best one that score at least this.
fn Best.shifts_above(self, least: F64) -> Shifts {
  var low = @shift, high = @shift
  while low > 0 and @scores[low - 1] >= least { low -= 1 }
  while high + 1 < @scores.size and @scores[high + 1] >= least { high += 1 }
  Shifts { low, high }
}

// The mean of the plausible shifts, weighted by how far each one scores above the floor.
fn Best.center_of(self, plausible: Shifts) -> F64 {
  floor = @floor()
  var weighted = 0.0, weight = 0.0
  for i in plausible.low..=plausible.high {
    weighted += F64(i) * (@scores[i] - floor)
    weight += @scores[i] - floor
  }

  weighted / weight
}

fn Window.needed_evidence(self) -> F64 {
  wavy_cells = F64(@has_waves.count(has_waves => has_waves))
  max(evidence_per_wavy_cell * wavy_cells, least_window_evidence)
}

// The best score of the allowed shifts that are separate from the plausible ones.
fn Window.runner_up(self, best: Best, plausible: Shifts) -> F64 {
  var highest = 0.0
  for i in @allowed.low..=@allowed.high {
    if not plausible.has(i) { highest = max(highest, best.scores[i]) }
  }

  highest
}

// The hill is the shifts around the best one that score above chance.
fn Window.could_be_noise(self, best: Best, hill: Shifts) -> Bool {
  evidence_at(best.shift, window_scores(@strongest, @drift)) < @needed_evidence()
    and best.evidence() < deviations_to_match * @deviation_beside(hill)
}

// The standard deviation of the window's score by chance, going by the shifts that aren't
// `skipped`.
fn Window.deviation_beside(self, skipped: Shifts) -> F64 {
  var variance = 0.0
  for scores in @totals {
    others = scores[..skipped.low] + scores[skipped.high + 1..]
    usual = mean(others)
    variance += mean(others.map(score => (score - usual) * (score - usual)))
  }

  variance.sqrt()
}

fn Window.fits_another_repeat(self, best: Best, hill: Shifts) -> Bool {
  rival_floor = best.chance + max(least_window_evidence, rival_share * best.evidence())
  for i in @allowed.low..=@allowed.high {
    if best.scores[i] < rival_floor or hill.has(i) { continue }
    if @repeated_score(best.shift, i) >= rival_floor { return true }
  }

  false
}

// The score at shift `other` of the cells that fit about as well there as at `best`. The rest don't
// rule that shift out, since a dropout or a repair may have taken what they would have fitted.
fn Window.repeated_score(self, best: Int, other: Int) -> F64 {
  var total = 0.0
  for i, scores in @totals {
    reach = (i - neighbors).abs() * @drift
    score = best_near(scores, other, reach)
    if score >= repeat_share * best_near(scores, best, reach) { total += score }
  }

  total
}

// For each shift of the middle cell, the best total of the window's cells, where the shift may
// change by `drift` from one cell to the next.
fn window_scores(cells: [List<F64>], drift: Int) -> List<F64> {
  var before = List.filled(cells[0].size, 0.0), after = List.filled(cells[0].size, 0.0)
  for away in 0..neighbors {
    add_to(edit before, cells[away])
    spread_best(edit before, drift)
    add_to(edit after, cells[cells.size - 1 - away])
    spread_best(edit after, drift)
  }

  add_to(edit before, cells[neighbors])
  add_to(edit before, after)
  before
}

// Replaces each score with the best one within `reach` of it. The reach doubles on each round.
fn spread_best(edit scores: [F64], reach: Int) {
  var done = 0
  while done < reach {
    jump = min(done + 1, reach - done)
    for i in jump..scores.size { scores[i - jump] = max(scores[i - jump], scores[i]) }
    for i in reverse jump..scores.size { scores[i] = max(scores[i], scores[i - jump]) }
    done += jump
  }
}

fn best_near(scores: [F64], shift: Int, reach: Int) -> F64 {
  var best = scores[shift]
  for score in near(scores, shift, reach) { best = max(best, score) }
  best
}

// How far above chance a shift scores.
fn evidence_at(shift: Int, scores: [F64]) -> F64 { scores[shift] - mean(scores) }

fn mean(scores: [F64]) -> F64 { math.sum(scores) / F64(scores.size) }
