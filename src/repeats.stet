// Tells whether a channel repeats itself along the earlier run. Such a channel can't be trusted
// even where the anchors leave room for only one repeat, since it may come from the car and not
// from the track, as a frame counter or an out-of-round wheel does.
import ./lists { near }
import ./shapes { Target, steps_per_cell, ticks_per_step }

// A cell is compared with the track this many steps to each side, which takes in an 8-bit counter.
pub const reach = 260

// A short repeat has this many likenesses within two cells. Each has to score enough to add up to a
// match, and this share of the cell's best fit to the new run. A greater share would let a wheel's
// wave move the match, where it's nearly in step with the track in the same channel.
const fewest_near_likenesses = 5
const least_likeness = 0.5
const likeness_share = 0.5

// A longer one has to be nearly exact. The joints of real rails are alike too, but the track
// between them tells them apart.
const exact_score = 4.2

// A close likeness, which is the least that an exact one can be at the nearest whole step.
const close_score = 2.0

// A cell that's merely alike counts if it's beside one that's repeated. The repeats may begin or
// end in it, as at a hole or the run's start.
type Grade = unlike | alike | repeated

// Which cells repeat. The first is `reach` steps into the shape. Each has its best score on the new
// run, or none if it has no shape.
pub fn find(shape: Target, best_fits: [F64?]) -> List<Bool> {
  grades = List.filled_by(best_fits.size, i => {
    best_fit = best_fits[i] else return Grade.unlike
    grade(shape, reach + i * steps_per_cell, best_fit)
  })

  List.filled_by(grades.size, i => grades[i] != :unlike and near(grades, i, 1).has(:repeated))
}

fn grade(shape: Target, at: Int, best_fit: F64) -> Grade {
  fits = List.filled_by(2 * reach + 1, i => shape.fit_between(at, at - reach + i))
  near_fits = near(fits, reach, 2 * steps_per_cell)
  likeness = max(least_likeness, likeness_share * best_fit)
  if likenesses(near_fits, likeness).size >= fewest_near_likenesses { return :repeated }

  // Two like defects aren't a repeat, and nor are three unless they're evenly spaced.
  close = likenesses(fits, close_score)
  exact = close.filter(lag => is_exact(shape, at, lag))
  if exact.any(
    lag => exact.any(other => (other + lag).abs() <= 1 or (other - 2 * lag).abs() <= 1)
  ) {
    return :repeated
  }

  is_alike = close.size >= 2 or likenesses(near_fits, least_likeness).size >= fewest_near_likenesses
  if is_alike { :alike } else { :unlike }
}

// The lags, from the middle of `fits`, of the separate peaks that reach this score. The cell's own
// is left out, and so is one that's cut off at either end.
fn likenesses(fits: [F64], score: F64) -> List<Int> {
  least_fit = shapes.fit_for(score)
  var lags = List<Int>(), peak: Int? = none
  for i, fit in fits {
    if fit > (peak.map(best => fits[best]) else least_fit) { peak = i }
    if fit <= 0.0 and peak.take() is some(best) and best != 0 and best != fits.size / 2 {
      lags.push(best - fits.size / 2)
    }
  }

  lags
}

// A repeat's length needn't be a whole number of steps.
fn is_exact(shape: Target, at: Int, lag: Int) -> Bool {
  var scores = List.filled(2 * ticks_per_step, 0.0)
  shape.add_scores(shape.cell(at), at + lag - 1, edit scores)
  scores.any(score => score >= exact_score)
}
