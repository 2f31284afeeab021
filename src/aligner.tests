import math { tau }
import random
import ./coverage { Cause }
import ./helpers { Dropout, Recording, aligned, is_honest, only_rows, with_columns, with_dropout }
import ./made_up { Pass, Patch, PatchKind, Scenario, Survey }
import ./runs { Channel }
import ./units { Position }

fn expect_close_match(seed: Int) {
  scenario = Scenario { seed, length: 400_000, anchor_spacing: 400_000 }
  alignment = aligned(scenario.survey())
  expect alignment.coverage.ambiguous == []
  expect is_honest(alignment, at => scenario.true_new(at))
  for at in 0..=400_000 by 1000 {
    // The first and last whole windows are 25 m from the run's ends. Beyond them, the match leans
    // on track that's further in, and so it lags by some of the drift from there.
    beyond_whole_windows = max(25_000 - min(at, 400_000 - at), 0)
    lag = beyond_whole_windows * scenario.drift / 1_000_000
    expect (alignment.mapping.to_new(at) - scenario.true_new(at)).abs() <= 125 + lag
  }
}

test "ordinary track is matched from end to end, to within half a row but for its ends" (
  seed: Int,
) {
  expect_close_match(seed)
}

// These are off by 133 and 158 mm at the first row. The second is the worst of 100,000 seeds.
test "a noisy match at the start of a run is still within its uncertainty" {
  expect_close_match(each(-1_451_964_630_556, 83_760))
}

table cause_of(kind: PatchKind) -> Cause {
  :flat       => :flat
  :repetitive => :repetitive
  :missing    => :missing
  :relaid     => :mismatch
}

test "a flat, repetitive, missing or relaid patch is flagged, and little else" (
  seed: Int,
  kind: PatchKind,
) {
  patches: List<Patch> = [Patch { from: 200_000, to: 400_000, kind }]
  scenario = Scenario { seed, length: 600_000, anchor_spacing: 600_000, patches }
  alignment = aligned(scenario.survey())
  expect alignment.coverage.ambiguous.size == 1
  stretch = alignment.coverage.ambiguous[0]
  expect stretch.cause == cause_of(kind)
  expect 175_000 <= stretch.from <= 235_000 and 365_000 <= stretch.to <= 425_000
  expect is_honest(alignment, at => scenario.true_new(at))
}

test "a patch at either end of the run is flagged too, though it has an anchor in it" {
  kind = each(PatchKind.all)
  (from, to, end, inside) =
    each((-10_000, 200_000, 0, 165_000), (200_000, 410_000, 400_000, 235_000))
  scenario = Scenario {
    length: 400_000,
    anchor_spacing: 400_000,
    patches: [Patch { from, to, kind }],
  }

  // This tolerance leaves room for several repeats, even at the anchor.
  alignment = aligned(scenario.survey(), Options { limits: Limits { anchor_tolerance: 3000 } })
  [stretch] = alignment.coverage.ambiguous else panic("there's one stretch")
  expect stretch.cause == cause_of(kind)
  expect stretch.from <= min(end, inside) and max(end, inside) <= stretch.to
  expect is_honest(alignment, at => scenario.true_new(at))
}

test "a short flat patch is bridged, since the drift leaves it only one match" {
  scenario = Scenario { patches: [Patch { from: 300_000, to: 330_000, kind: :flat }] }
  alignment = aligned(scenario.survey())
  expect alignment.coverage.ambiguous == []
  expect is_honest(alignment, at => scenario.true_new(at))
}

test "a tighter limit on the uncertainty flags that patch, and a looser one bridges a longer" {
  (to, limit, stretches) =
    each((350_000, none, 0), (350_000, 330, 1), (450_000, none, 1), (450_000, 1500, 0))
  scenario = Scenario { patches: [Patch { from: 300_000, to, kind: :flat }] }
  alignment = aligned(scenario.survey(), Options { max_uncertainty: limit })
  expect alignment.coverage.ambiguous.size == stretches
  expect is_honest(alignment, at => scenario.true_new(at))
}

test "one anchor is enough, and a large drift is followed if it's allowed" {
  scenario = Scenario { drift: 40_000, length: 600_000 }
  alignment = aligned(scenario.survey(), Options { limits: Limits { drift: 50_000 } })
  expect alignment.coverage.ambiguous == []
  expect is_honest(alignment, at => scenario.true_new(at))
}

test "more drift than is allowed is flagged, and not passed off as a match" {
  scenario = Scenario { drift: 15_000, length: 600_000 }
  alignment = aligned(scenario.survey())
  expect alignment.coverage.ambiguous.any(
    stretch => stretch.cause == :mismatch and stretch.to - stretch.from > 300_000
  )
  expect is_honest(alignment, at => scenario.true_new(at))
}

test "a wrong anchor that contradicts no other is flagged where it misleads" {
  scenario = Scenario { anchor_spacing: 2_000_000 }
  survey = scenario.survey()
  wrong = Anchor {
    name: "wrong",
    earlier: 1_000_000,
    new: scenario.true_new(1_000_000) + each(1600, 3000, -4000),
  }

  alignment = align(survey.earlier, survey.new, [survey.anchors[0], wrong])
  expect alignment.coverage.uncertainty_at(990_000) is none
  expect alignment.coverage.uncertainty_at(10_000) is not none
  expect is_honest(alignment, at => scenario.true_new(at))
}

test "runs that share no track, or no channel, aren't matched" {
  survey = Scenario { length: 100_000 }.survey()
  far = Anchor { name: "far", earlier: 0, new: each(-5_000_000, 5_000_000) }
  expect align(survey.earlier, survey.new, [far]).coverage.ambiguous
    == [coverage.Stretch { from: 0, to: 100_000, cause: :missing }]

  other = Run([0, 250], [Channel { name: "twist", readings: [0.0, 0.0] }])
  expect align(survey.earlier, other, [far]) fails NoCommonChannel {}
}

test "a wheel slip is flagged, wherever in a cell it comes" {
  scenario = Scenario { length: 400_000, anchor_spacing: 400_000 }
  survey = scenario.survey()
  slip_at = scenario.true_new(200_000 + 1000 * each(0..10))
  slipped: List<Position> =
    survey.new.positions.map(at => if at > slip_at { at + 20_000 } else { at })
  alignment = align(survey.earlier, Run(slipped, survey.new.channels), survey.anchors[..1])
  expect alignment.coverage.uncertainty_at(150_000) is not none
  expect alignment.coverage.matched.all(span => scenario.true_new(span.to) <= slip_at)
}

test "the resampled run lies on the earlier one, and is empty where the match is ambiguous" {
  patches: List<Patch> = [Patch { from: 200_000, to: 400_000, kind: :flat }]
  survey = Scenario { length: 600_000, noise: 0.01, patches }.survey()
  alignment = aligned(survey)
  for c, channel in alignment.channels {
    expect channel.resampled.size == 2401
    expect channel.resampled[900..1500].all(reading => reading is none)
    for row in 1..2399 {
      if 700 < row < 1700 { continue }
      expect channel.resampled[row] is some(new)
        and survey.earlier.channels[c].readings[row] is some(earlier)
        and (new - earlier).abs() < 0.2
    }
  }
}

test "runs with different spacings are matched" {
  scenario = Scenario { length: 400_000, spacing: 50 }
  survey = scenario.survey()
  (earlier_skip, new_skip) = each((1, 5), (10, 1), (6, 5), (2, 2))
  earlier = only_rows(survey.earlier, row => row % earlier_skip == 0)
  alignment = align(earlier, only_rows(survey.new, row => row % new_skip == 0), survey.anchors)
  expect alignment.coverage.ambiguous == []
  expect is_honest(alignment, at => scenario.true_new(at))
}

test "track that the earlier run has no rows for, or the new run never reached, is flagged" {
  scenario = Scenario { length: 3_000_000 }
  survey = scenario.survey()
  earlier = only_rows(survey.earlier, row => not (2000 < row < 8000))
  alignment = align(earlier, only_rows(survey.new, row => 400 < row < 10_000), survey.anchors)
  expect alignment.coverage.ambiguous.map(stretch => stretch.cause)
    == [:missing, :missing, :missing]
  expect [150_000, 450_000, 2_050_000, 2_450_000].all(
    at => alignment.coverage.uncertainty_at(at) is not none
  )
  expect is_honest(alignment, at => scenario.true_new(at))
}

fn with_last_row_at(run: Run, at: Position) -> Run {
  Run(run.positions[..run.positions.size - 1] + [at], run.channels)
}

test "a stray row a million kilometers away costs nothing" {
  survey = Scenario { length: 200_000 }.survey()
  far = 1_000_000_000_000
  alignment =
    align(with_last_row_at(survey.earlier, far), with_last_row_at(survey.new, far), survey.anchors)
  expect alignment.coverage.ambiguous
    == [coverage.Stretch { from: 190_000, to: far, cause: :missing }]
}

table Spacing | length: Int {
  dense       | 1
  usual       | 250
  vast        | 1_000_000_000
}

// The readings repeat until there are enough rows.
data AnyRun { start: i32, spacing: Spacing, rows: u8, readings: List<Reading?> }

fn AnyRun.run(self) -> Run {
  size = Int(@rows) * 2 + 2
  readings = List.filled_by(size, row => if @readings.is_empty() {
    none
  } else {
    @readings[row % @readings.size]
  })

  Run(List.filled_by(size, row => @start + row * @spacing.length), [
    Channel { name: "level", readings },
  ])
}

test "any two runs get an answer that accounts for all of the track" (
  earlier: AnyRun,
  new: AnyRun,
  shift: i16,
  limits: Limits,
) {
  run = earlier.run()
  anchor = Anchor { name: "start", earlier: earlier.start, new: Int(new.start) + shift }
  alignment = align(run, new.run(), [anchor], Options { limits })
  matched = alignment.coverage.matched.sum(span => span.to - span.from)
  ambiguous = alignment.coverage.ambiguous.sum(stretch => stretch.to - stretch.from)
  expect matched + ambiguous == run.end() - run.start()
}

test "an odometer that strays and comes back is flagged, though so little drift is allowed" {
  survey = Scenario { drift: 0 }.survey()
  strayed: List<Position> =
    survey.new.positions.map(at => at + max(200_000 - (at - 500_000).abs(), 0) / 100)
  options = Options { limits: Limits { drift: 100 } }
  alignment = align(survey.earlier, Run(strayed, survey.new.channels), survey.anchors, options)
  expect alignment.coverage.ambiguous.map(stretch => stretch.cause) == [:mismatch]
  expect alignment.coverage.uncertainty_at(500_000) is none
  expect alignment.channels.all(channel => channel.changes.is_empty())
}

// Fills each of the run's holes with rows, one at a time, and counts those in matched track.
fn lost_rows_in_matched_track(new: Run, alignment: Alignment) -> Int {
  var count = 0
  for row in 1..new.positions.size {
    (from, length) = (new.positions[row - 1], new.positions[row] - new.positions[row - 1])
    if length <= 2 * new.spacing { continue }
    steps = (F64(length) / F64(new.spacing)).round().to_int() else panic("the hole is finite")
    for step in 1..steps {
      at = alignment.mapping.to_earlier(from + length * step / steps)
      if alignment.coverage.uncertainty_at(at) is not none { count += 1 }
    }
  }

  count
}

type Meter = Int where 0 <= it <= 200
type LostRows = Int where 1 <= it <= 60
type Holes = List<(Meter, LostRows)> where it.size <= 6

// The earlier run is the shorter and has a flat patch, so that holes cross the ends of matched
// track. After a hole, the new run's rows may be out of step with those before it.
test "the new run's holes count as the rows that would fill them" (
  seed: Int,
  holes: Holes,
  lag: u8,
) {
  patches: List<Patch> = [Patch { from: 60_000, to: 150_000, kind: :flat }]
  scenario = Scenario { seed, length: 220_000, patches }
  var survey = scenario.survey(), last = 0
  for (meter, rows) in holes {
    from = survey.new.start() + meter * 1000 + 250
    survey = with_dropout(survey, Dropout {
      pass: :new,
      recording: :no_rows,
      from,
      to: from + rows * 250 - 1,
    })

    last = max(last, from)
  }

  lagged: List<Position> = survey.new.positions.map(at => if at >= last { at + lag } else { at })
  new = Run(lagged, survey.new.channels)
  alignment = align(only_rows(survey.earlier, row => 10 <= row <= 790), new, survey.anchors)
  expected = lost_rows_in_matched_track(new, alignment)
  expect alignment.channels.map(channel => channel.unjudged) == [expected, expected]
}

test "a hole in the earlier run is counted once" {
  survey = Scenario { length: 100_000, drift: 0 }.survey()
  cut = with_dropout(survey, Dropout {
    pass: :earlier,
    recording: each(Recording.all),
    from: 98_000,
    to: 99_000,
  })

  // The new run has no rows there, since it has ended or has a hole of its own. If it has ended,
  // the hole's 5 rows are counted, and 6 more that it didn't reach.
  (from, to, rows) = each((97_000, 100_000, 5 + 6), (97_000, 99_500, 11))
  both = with_dropout(cut, Dropout {
    pass: :new,
    recording: :no_rows,
    from: from + 12_340,
    to: to + 12_340,
  })

  expect aligned(both).channels.map(channel => channel.unjudged) == [rows, rows]

  // Here it has, so those are counted, as they are if the earlier run's cells are empty.
  blank = with_dropout(survey, Dropout {
    pass: :earlier,
    recording: :empty_cells,
    from: 98_000,
    to: 99_000,
  })

  expect aligned(cut).channels[0].unjudged == aligned(blank).channels[0].unjudged
}

fn is_mentioned(alignment: Alignment, from: Int, to: Int) -> Bool {
  alignment.coverage.ambiguity_between(from, to) is not none
    or alignment.channels.all(channel => channel.unjudged > 0)
}

table Density | skip: Int {
  fine        | 1
  usual       | 5
  coarse      | 10
}

// The new run stops short, so that the earlier one has track that's matched but has no new rows.
test "no hole in either run is passed over in silence" (
  seed: Int,
  pass: Pass,
  recording: Recording,
  densities: (Density, Density),
  place: u8,
  rows: LostRows,
) {
  scenario = Scenario { seed, length: 80_000, spacing: 50, drift: 0 }
  whole = scenario.survey()
  survey = Survey {
    ..whole,
    earlier: only_rows(whole.earlier, row => row % densities.0.skip == 0),
    new: only_rows(whole.new, row => row % densities.1.skip == 0 and row <= 1540),
  }

  // The hole is counted back from the run's end, and leaves its last row.
  run = if pass == :new { survey.new } else { survey.earlier }
  end = run.positions.size - 1 - place % 80
  (from, to) = (run.positions[end - rows - 2], run.positions[end])
  cut = with_dropout(survey, Dropout { pass, recording, from: from + 1, to: to - 1 })
  alignment = aligned(cut, Options { limits: Limits { drift: 100 } })
  offset = if pass == :new { scenario.start_offset } else { 0 }
  expect is_mentioned(alignment, from - offset, to - offset)
}

fn causes_of(survey: Survey) -> List<Cause> {
  aligned(survey).coverage.ambiguous.map(stretch => stretch.cause)
}

// Both runs' odometers start together here, so a dropout's range means about the same in either.
const in_step = Scenario { length: 400_000, anchor_spacing: 400_000, start_offset: 0 }

type Decimeters = Int where 0 <= it <= 600
data AnyDropout { pass: Pass, recording: Recording, start: Decimeters, length: Decimeters }
type AnyDropouts = List<AnyDropout> where it.size <= 5

fn AnyDropout.after(self, place: Int) -> Dropout {
  from = place + @start * 100
  Dropout { pass: @pass, recording: @recording, from, to: from + @length * 100 }
}

test "track that's ambiguous only because of dropouts has the cause missing" (
  seed: Int,
  dropouts: AnyDropouts,
) {
  var survey = Scenario { ..in_step, seed, length: 325_000 }.survey()
  expect causes_of(survey) == []
  for i, dropout in dropouts { survey = with_dropout(survey, dropout.after(i * 50_000)) }
  expect causes_of(survey).all(cause => cause == :missing)
}

test "dropouts close together don't pass for track that has changed shape" {
  var survey = Scenario { ..in_step, seed: 0, length: 325_000 }.survey()
  for (pass, from, to) in [
    (Pass.new, 0, 33_800),
    (:new, 50_000, 84_800),
    (:new, 100_000, 139_300),
    (:earlier, 150_000, 164_000),
  ] {
    survey = with_dropout(survey, Dropout { pass, recording: :no_rows, from, to })
  }

  expect causes_of(survey) == [:missing]
}

test "a long patch keeps its own cause with a dropout in it" (
  seed: Int,
  kind: PatchKind,
  dropout: AnyDropout,
) {
  patches: List<Patch> = [Patch { from: 250_000, to: 490_000, kind }]
  survey = Scenario { ..in_step, seed, length: 700_000, anchor_spacing: 700_000, patches }.survey()
  expect causes_of(with_dropout(survey, dropout.after(300_000))) == [cause_of(kind)]
}

test "a dropout that takes half of a patch, or splits a short one, doesn't change its cause" {
  kind = each(PatchKind.flat, :repetitive, :relaid)
  (patch_end, from, to) = each((350_000, 200_000, 300_000), (290_000, 205_000, 230_000))
  survey = Scenario {
    ..in_step,
    length: 500_000,
    anchor_spacing: 500_000,
    patches: [Patch { from: 150_000, to: patch_end, kind }],
  }.survey()

  dropout = Dropout { pass: each(Pass.all), recording: :empty_cells, from, to }
  expect causes_of(with_dropout(survey, dropout)) == [cause_of(kind)]
}

test "flat track that would match but for a dropout isn't called flat" {
  // The first patch is short enough to bridge, and the second has a dip that pins its middle.
  (length, depth) = each((40_000, 0.0), (100_000, 6.0))
  survey = Scenario {
    ..in_step,
    patches: [Patch { from: 205_000 - length / 2, to: 205_000 + length / 2, kind: :flat }],
    defects: [made_up.Defect { at: 205_000, width: 3000, earlier_depth: depth, new_depth: depth }],
  }.survey()

  expect causes_of(survey) == []
  dropout = Dropout {
    pass: each(Pass.all),
    recording: each(Recording.all),
    from: 200_000,
    to: 210_000,
  }

  expect causes_of(with_dropout(survey, dropout)) == [:missing]
}

test "flat track is still flat if a run loses a quarter of its rows all through it" {
  whole =
    Scenario { ..in_step, patches: [Patch { from: 100_000, to: 300_000, kind: :flat }] }.survey()
  expect causes_of(Survey { ..whole, new: only_rows(whole.new, row => row % 8 < 6) }) == [:flat]
}

fn with_gauge(run: Run, reading: units.Reading?) -> Run {
  gauge = Channel { name: "gauge", readings: List.filled(run.positions.size, reading) }
  Run(run.positions, [run.channels[0], gauge])
}

test "losing the only channel that has any shape is a dropout too" {
  whole = in_step.survey()
  dropout = Dropout { pass: each(Pass.all), recording: :empty_cells, from: 150_000, to: 250_000 }
  cut = with_dropout(whole, dropout)
  survey = Survey {
    ..cut,
    earlier: with_gauge(cut.earlier, 1435.0),
    new: with_gauge(cut.new, 1435.0),
  }

  expect causes_of(survey) == [:missing]
}

test "a dead sensor doesn't change a patch's cause" {
  kind = each(PatchKind.all)
  whole = Scenario { ..in_step, patches: [Patch { from: 100_000, to: 300_000, kind }] }.survey()
  earlier = if each(false, true) { with_gauge(whole.earlier, none) } else { copy whole.earlier }
  expect causes_of(Survey { ..whole, earlier, new: with_gauge(whole.new, none) })
    == [cause_of(kind)]
}

test "the answer doesn't depend on the order of the columns, or on those that only one run has" (
  seed: Int,
  kind: PatchKind,
  dropout: AnyDropout,
) {
  whole = Scenario {
    ..in_step,
    seed,
    patches: [Patch { from: 150_000, to: 350_000, kind }],
    defects: [made_up.Defect { at: 50_000, width: 4000, earlier_depth: 6.0, new_depth: 11.0 }],
  }.survey()

  survey = with_dropout(whole, dropout.after(100_000))
  earlier = with_columns(survey.earlier, ["twist", "cant", "gauge", "level"])
  new = with_columns(survey.new, ["level", "gauge", "speed", "wear"])
  plain = aligned(survey)
  shuffled = align(earlier, new, survey.anchors)
  expect shuffled.mapping == plain.mapping and shuffled.coverage == plain.coverage
  expect shuffled.channels.reversed() == plain.channels
}

// At the largest scale, 200 m of track becomes most of a million kilometers.
table Scale | times: Int {
  usual     | 1
  coarse    | 10
  large     | 10_000
  largest   | 4_000_000
}

// Where a run is put, in the range that an odometer can have.
type Placing = lowest | zero | highest

fn stretched(run: Run, scale: Scale, placing: Placing) -> Run {
  start = match placing {
    :lowest => -1_000_000_000_000
    :zero => 0
    :highest => 1_000_000_000_000 - (run.end() - run.start()) * scale.times
  }

  Run(run.positions.map(at => start + (at - run.start()) * scale.times), run.channels)
}

// The claims say nothing of a call that panics. These runs have a shape, so that they get pinned.
test "runs that match get an answer at any scale, and with any limits" (
  seed: Int,
  scale: Scale,
  placings: (Placing, Placing),
  limits: Limits,
  max_uncertainty: Tolerance?,
  places: List<Position>,
  dropouts: AnyDropouts,
  kind: PatchKind,
) {
  patches: List<Patch> = [Patch { from: 60_000, to: 130_000, kind }]
  var survey = Scenario { ..in_step, seed, length: 200_000, patches }.survey()
  for i, dropout in dropouts { survey = with_dropout(survey, dropout.after(i * 15_000)) }
  earlier = stretched(survey.earlier, scale, placings.0)
  new = stretched(survey.new, scale, placings.1)
  anchors = (places + [earlier.start()]).filter_map(at => {
    Anchor { name: "post", earlier: at, new: try Position.of(at + new.start() - earlier.start()) }
  })

  expect align(earlier, new, anchors, Options { limits, max_uncertainty }) succeeds
}

test "640 m that the earlier run has no rows for isn't matched, though little drift is allowed" {
  whole = Scenario { length: 1_400_000, drift: 0 }.survey()
  earlier = only_rows(whole.earlier, row => not (2560 <= row < 5120))
  alignment = align(earlier, whole.new, whole.anchors, Options { limits: Limits { drift: 100 } })
  expect alignment.coverage.ambiguous
    == [coverage.Stretch { from: 630_000, to: 1_290_000, cause: :missing }]
}

// Cells are worked on in blocks of 640 m, so a hole's ends are tried near those and away from them.
test "a long hole in either run is flagged as missing, however far the limits could bridge" {
  (pass, recording) = (each(Pass.all), each(Recording.all))
  (from, to) = (each(600_000, 637_000, 643_000), each(1_277_000, 1_283_000, 1_922_000))
  whole = Scenario { length: to + 60_000, drift: 0, start_offset: 0 }.survey()
  cut = with_dropout(whole, Dropout { pass, recording, from, to })
  options = Options { max_uncertainty: 100_000 }
  expect aligned(cut, options).coverage.ambiguous
    .any(stretch => stretch.cause == :missing and stretch.from <= from and to <= stretch.to)
}

test "a new run that starts late or stops short is mentioned, unless it's by two rows or less" {
  whole = Scenario { length: each(100_000, 104_750), drift: 0, start_offset: 0 }.survey()
  (lost, is_late) = (each(0, 1, 3, 10, 19, 30, 39, 60), each(false, true))
  size = whole.new.positions.size
  new = only_rows(whole.new, row => if is_late { row >= lost } else { row < size - lost })
  end = if is_late { whole.earlier.start() } else { whole.earlier.end() }
  expect is_mentioned(align(whole.earlier, new, whole.anchors), end, end) == (lost > 2)
}

// What repeats in a column. Only a ripple is in step with the track.
type Repeater = ripple | wheel | counter

// Adds a column that repeats, with a drawn period, height and phase.
fn with_repeater(scenario: Scenario, survey: Survey, repeater: Repeater) -> Survey {
  var rng = random.new(scenario.seed)
  (wavelength, height) = (F64(rng.between(750, 4000)), 0.3 + 3.0 * rng.float())
  (period, lag) = (rng.between(4, 100), rng.below(100))
  helpers.with_signal(survey, "extra", (pass, row, at) => {
    count = if pass == :new { row + lag } else { row }
    place = if pass == :new { at - (scenario.true_new(at) - at) } else { at }
    match repeater {
      :ripple => height * (tau * F64(place) / wavelength).sin() + 0.1 * rng.normal()
      :wheel => height * (tau * F64(count * 250) / wavelength).sin() + 0.1 * rng.normal()
      :counter => F64(count % period)
    }
  })
}

// The seeds are fixed, since this is statistical.
test "level is matched and flagged the same, whatever column repeats beside it" {
  (seed, repeater, kind) = (each(0..6), each(Repeater.all), each(PatchKind.all))
  scenario = Scenario {
    ..in_step,
    seed,
    length: 450_000,
    patches: [Patch { from: 150_000, to: 350_000, kind }],
    defects: [
      made_up.Defect { at: 50_000, width: 4000, earlier_depth: 6.0, new_depth: 11.0 },
      made_up.Defect { at: 100_000, width: 3000, earlier_depth: 12.0, new_depth: 12.0 },
    ],
  }

  survey = with_repeater(scenario, helpers.level_only(scenario.survey()), repeater)
  alignment = aligned(survey, Options { limits: Limits { anchor_tolerance: 3000 } })

  expect is_honest(alignment, at => scenario.true_new(at))
  [stretch] = alignment.coverage.ambiguous else panic("there's one stretch")
  expect 125_000 <= stretch.from <= 185_000 and 315_000 <= stretch.to <= 375_000
  expect stretch.cause == cause_of(kind) or (kind == :flat and stretch.cause == :repetitive)
  [change] =
    alignment.channels[0].changes.filter(each => each.to < 150_000) else panic("there's one change")
  expect change.peak.kind() == :deterioration and change.from <= 50_000 <= change.to
}

test "a lone dip on smooth track is still a landmark, whatever column repeats beside it" {
  scenario = Scenario {
    ..in_step,
    seed: each(0..4),
    patches: [Patch { from: -10_000, to: 410_000, kind: :flat }],
    defects: [made_up.Defect { at: 205_000, width: 3000, earlier_depth: 5.0, new_depth: 10.0 }],
  }

  survey = with_repeater(scenario, helpers.level_only(scenario.survey()), each(Repeater.all))
  alignment = aligned(survey)
  expect is_honest(alignment, at => scenario.true_new(at))
  expect alignment.coverage.matched.all(span => 180_000 <= span.from and span.to <= 230_000)
  expect alignment.channels[0].changes.map(change => change.peak.kind()) == [:deterioration]
}

// At each dropout, a channel is a little like five other places nearby.
test "a dropout isn't made worse by track that faintly repeats" {
  (seed, middle, length, causes): (Int, Int, Int, List<Cause>) =
    each((4038, 65_081, 6000, []), (17_230, 61_787, 12_000, [Cause.missing]))

  scenario = Scenario { seed, length: 130_000 }
  from = scenario.true_new(middle) - length / 2
  dropout = Dropout { pass: :new, recording: each(Recording.all), from, to: from + length }
  expect causes_of(with_dropout(scenario.survey(), dropout)) == causes
}
