// Track that invites a false match, of kinds that made_up.stet doesn't make. The odometers agree,
// so the true offset is 0 everywhere.
import math { tau }
import random
import ./aligner { Alignment, Options }
import ./anchors { Anchor, Tolerance }
import ./helpers
import ./made_up { Pass, Scenario, Survey }
import ./runs { Channel, Run }

// A run with a row every 250 mm. `height` is given a channel and a place.
fn measured(from: Position, to: Position, channels: Size, height: fn(Int, Int) -> F64?) -> Run {
  positions: List<Position> = List.filled_by((to - from) / 250 + 1, row => from + row * 250)
  Run(positions, List.filled_by(channels, c => Channel {
    name: "sensor {c}",
    readings: positions.map(at => units.reading_from_float(try height(c, at))),
  }))
}

// The anchor is right, but leaves room for any offset within `reach`.
fn aligned_from_zero(earlier: Run, new: Run, reach: Tolerance = 1000) -> Alignment {
  survey = Survey { earlier, new, anchors: [Anchor { name: "start", earlier: 0, new: 0 }] }
  helpers.aligned(survey, Options { limits: Limits { anchor_tolerance: reach } })
}

// Flat track. `common` is the share of each channel's noise that they all have.
fn noise(edit rng: random.Rng, channels: Size, common: F64) -> Run {
  shaking = List.filled_by(2001, _ => rng.normal())
  measured(0, 500_000, channels, (_, at) => {
    0.1 * (common * shaking[at / 250] + (1.0 - common) * rng.normal())
  })
}

test "flat track isn't matched by noise that four channels share" {
  var rng = random.new(each(1..6))
  earlier = noise(edit rng, 4, 1.0)
  expect aligned_from_zero(earlier, noise(edit rng, 4, 1.0)).coverage.matched == []
}

type Channels = Int where 1 <= it <= 24
type Quarters = Int where 0 <= it <= 4

test "flat track isn't matched, however many channels there are and however alike" (
  seed: Int,
  channels: Channels,
  common: Quarters,
) {
  var rng = random.new(seed)
  earlier = noise(edit rng, channels, F64(common) / 4.0)
  expect aligned_from_zero(earlier, noise(edit rng, channels, F64(common) / 4.0)).coverage.matched
    == []
}

// Ordinary track, which every channel measures alike.
fn ordinary(seed: Int, channels: Size) -> Run {
  run = Scenario { seed, length: 500_000 }.survey().earlier
  Run(run.positions, List.filled_by(channels, c => Channel {
    ..run.channels[0],
    name: "sensor {c}",
  }))
}

test "more channels of the same shape don't match unrelated track, and still match the same track" {
  (seed, channels) = (each(1..10), each(1, 2, 4, 8))
  earlier = ordinary(seed, channels)
  expect aligned_from_zero(earlier, ordinary(-seed, channels)).coverage.matched == []
  expect aligned_from_zero(earlier, earlier).coverage.ambiguous == []
}

fn dip(at: Int, middle: Int, width: Int, depth: F64) -> F64 {
  across = F64(at - middle) / F64(width)
  if across.abs() < 0.5 { -depth * (1.0 + (tau * across).cos()) / 2.0 } else { 0.0 }
}

test "a lone dip in one channel of many is still a landmark" {
  var rng = random.new(1)
  (channels, width) = (each(1, 6, 12), each(1000, 3000))
  both = [5.0, 10.0].map(depth => measured(0, 200_000, channels, (c, at) => {
    0.1 * rng.normal() + if c == 0 { dip(at, 105_000, width, depth) } else { 0.0 }
  }))

  expect aligned_from_zero(both[0], both[1]).channels[0].changes.map(change => change.peak.kind())
    == [:deterioration]
}

test "flat track isn't matched by a flicker in each run's last digit" {
  both = [105_000, 105_750].map(flicker => {
    measured(0, 200_000, 1, (_, at) => if at == flicker { 1435.1 } else { 1435.0 })
  })

  expect aligned_from_zero(both[0], both[1]).coverage.matched == []
}

// Flat track, whose readings are rounded to a multiple of `resolution`. The sensor's noise is the
// share `noisiness` of that.
fn rounded(edit rng: random.Rng, channels: Size, resolution: F64, noisiness: F64) -> Run {
  measured(0, 500_000, channels, (_, _) => 1435.0 + resolution * (noisiness * rng.normal()).round())
}

table Resolution | size: F64 {
  fine           | 0.001
  tenth          | 0.1
  binary         | 0.125
  whole          | 1.0
}

// With less noise than this the readings never flicker, and with more they always do.
type Percent = Int where 15 <= it <= 35

test "flat track isn't matched, however its readings are rounded" (
  seed: Int,
  resolution: Resolution,
  percent: Percent,
) {
  var rng = random.new(seed)
  (channels, noisiness) = (each(1, 3), F64(percent) / 100.0)
  earlier = rounded(edit rng, channels, resolution.size, noisiness)
  new = rounded(edit rng, channels, resolution.size, noisiness)
  expect aligned_from_zero(earlier, new).coverage.matched == []
}

test "ordinary track is still matched if its readings are rounded" {
  (survey, size) = (Scenario { length: 400_000 }.survey(), each(Resolution.all).size)
  both = [survey.earlier, survey.new].map(run => measured(run.start(), run.end(), 2, (c, at) => {
    (F64((try run.reading_at(c, at)).units) / 1e6 / size).round() * size
  }))

  expect aligner.align(both[0], both[1], survey.anchors).coverage.ambiguous == []
}

// Each run has its own noise, and the new one's rows are `lag` behind the earlier one's.
fn aligned_ripple(seed: Int, wavelength: Int, lag: u8, reach: Tolerance) -> Alignment {
  var rng = random.new(seed)
  both = [0, -Int(lag)].map(from => measured(from, 200_000, 1, (_, at) => {
    2.0 * (tau * F64(at) / F64(wavelength)).sin() + 0.03 * rng.normal()
  }))

  aligned_from_zero(both[0], both[1], reach)
}

test "a ripple isn't matched at the repeat that happens to suit the rows" {
  expect aligned_ripple(0, 758, 0, 758).coverage.matched == []
}

// What became of some joints.
type Fate = unmeasured | repaired | deepened
data Mishap { pass: Pass, fate: Fate, from: Int, to: Int }

// Smooth rails with a dip at each joint. The anchor leaves room for a rail's length each way.
fn aligned_joints(seed: Int, rail: Tolerance, mishap: Mishap) -> Alignment {
  var rng = random.new(seed)
  both = Pass.all.map(pass => {
    beyond = if pass == :new { 50_100 } else { 0 }
    measured(-beyond, 300_000 + beyond, 1, (_, at) => {
      is_struck = pass == mishap.pass and mishap.from <= at <= mishap.to
      depth = match mishap.fate {
        :unmeasured if is_struck => return none
        :repaired if is_struck => 0.0
        :deepened if is_struck => 9.0
        else => 5.0
      }

      dip(at.floor_mod(rail), rail / 2, 3000, depth) + 0.05 * rng.normal()
    })
  })

  aligned_from_zero(both[0], both[1], rail + 1000)
}

test "a joint isn't matched to the next one because its own self is missing or repaired" {
  mishap = Mishap { pass: :new, fate: each(Fate.unmeasured, :repaired), from: 100_000, to: 175_000 }
  expect aligned_joints(1, 25_000, mishap).coverage.matched == []
}

test "nor is it if every joint in its window is missing, so that only the wrong place fits" {
  (seed, rail, from, to) = each((1244, 17_067, 100_696, 194_571), (2974, 23_278, 53_681, 150_203))
  mishap = Mishap { pass: :new, fate: :unmeasured, from, to }
  expect aligned_joints(seed, rail, mishap).coverage.matched == []
}

// From three rows to a third of a cell.
type Wavelength = Int where 750 <= it <= 3300
type Repeats = Int where 1 <= it <= 3

test "no ripple is matched if the anchors leave room for another repeat" (
  seed: Int,
  wavelength: Wavelength,
  lag: u8,
  repeats: Repeats,
) {
  expect aligned_ripple(seed, wavelength, lag, repeats * wavelength).coverage.matched == []
}

type Rail = Int where 6000 <= it <= 25_000
type Meters = Int where 0 <= it <= 100

test "no jointed track is either, whatever became of some of its joints" (
  seed: Int,
  rail: Rail,
  pass: Pass,
  fate: Fate,
  start: Meters,
  length: Meters,
) {
  from = 50_000 + start * 1000
  mishap = Mishap { pass, fate, from, to: from + length * 1000 }
  expect aligned_joints(seed, rail, mishap).coverage.matched == []
}

// Smooth track had two dips that were alike. One has been repaired, and the other has grown.
fn aligned_twins(seed: Int, repaired: Int, grown: Int, width: Int) -> Alignment {
  var rng = random.new(seed)
  both = [(5.0, 5.0), (0.0, 9.0)].map(depths => measured(0, 200_000, 1, (_, at) => {
    dip(at, repaired, width, depths.0) + dip(at, grown, width, depths.1) + 0.05 * rng.normal()
  }))

  aligned_from_zero(both[0], both[1], (grown - repaired).abs() + 1000)
}

test "a dip that could be either of two earlier ones isn't matched to the first" {
  expect aligned_twins(1, 65_000, 125_000, 3000).channels[0].changes == []
}

test "nor to the second, though the edge of the first seems to repeat" {
  (seed, repaired, grown, width) = each((0, 101_992, 51_367, 1000), (1833, 117_732, 32_129, 2012))
  expect aligned_twins(seed, repaired, grown, width).coverage.matched == []
}

type Place = Int where 30_000 <= it <= 70_000
type Apart = Int where 15_000 <= it <= 100_000
type Width = Int where 1000 <= it <= 3000

test "neither of two such dips is matched, wherever they are and whichever is left" (
  seed: Int,
  first: Place,
  apart: Apart,
  width: Width,
) {
  (repaired, grown) = each((Int(first), first + apart), (first + apart, Int(first)))
  expect aligned_twins(seed, repaired, grown, width).coverage.matched == []
}

// Smooth rails with a dip at each joint, and a second channel that's flat. The new run has lost
// some.
fn aligned_joints_and_flat(seed: Int) -> Alignment {
  var rng = random.new(seed)
  (rail, from, length) =
    (rng.between(6000, 25_000), rng.between(50_000, 150_000), rng.below(100_000))
  both = Pass.all.map(pass => measured(0, 300_000, 2, (c, at) => {
    if c == 0 and pass == :new and from <= at <= from + length { return none }
    0.1 * rng.normal() + if c == 0 { dip(at % rail, rail / 2, 3000, 5.0) } else { 0.0 }
  }))

  aligned_from_zero(both[0], both[1], 26_000)
}

// Some of the joints are exact enough to be left out as repeats, and the others aren't.
test "jointed track isn't matched at a wrong joint because a flat channel is beside it" {
  expect aligned_joints_and_flat(each(0..120)).coverage.matched == []
}

test "beside an anchor, repeats in every channel are matched just if the channels agree" {
  lag = each(0, 750)
  both = [0, lag].map(behind => measured(0, 100_000, 2, (c, at) => {
    if c == 0 { (tau * F64(at) / 3000.0).sin() } else { (tau * F64(at - behind) / 3700.0).sin() }
  }))

  expect (aligned_from_zero(both[0], both[1]).coverage.uncertainty_at(50_000) is not none)
    == (lag == 0)
}
