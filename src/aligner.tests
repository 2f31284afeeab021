import ./helpers {
  AnyDropout, AnyDropouts, Dropout, Recording, aligned, cause_of, in_step, is_honest, only_rows,
  with_columns, with_dropout,
}
import ./made_up { Pass, Patch, PatchKind, Scenario }
import ./runs { Channel }
import ./units { Position }

fn expect_close_match(seed: Int) {
  scenario = Scenario { seed, length: 400_000, anchor_spacing: 400_000 }
  alignment = aligned(scenario.survey())
  expect alignment.coverage.ambiguous == []
  expect is_honest(alignment, at => scenario.true_new(at))
  for at in 0..=400_000 by 1000 {
    // The first and last whole windows are 25 m from the run's ends. Beyond them, the match leans
    // on track that's further in, and so it lags by some of the drift from there.
    beyond_whole_windows = max(25_000 - min(at, 400_000 - at), 0)
    lag = beyond_whole_windows * scenario.drift / 1_000_000
    expect (alignment.mapping.to_new(at) - scenario.true_new(at)).abs() <= 125 + lag
  }
}

test "ordinary track is matched from end to end, to within half a row but for its ends" (
  seed: Int,
) {
  expect_close_match(seed)
}

// These are off by 133 and 158 mm at the first row. The second is the worst of 100,000 seeds.
test "a noisy match at the start of a run is still within its uncertainty" {
  expect_close_match(each(-1_451_964_630_556, 83_760))
}

test "a flat, repetitive, missing or relaid patch is flagged, and little else" (
  seed: Int,
  kind: PatchKind,
) {
  patches: List<Patch> = [Patch { from: 200_000, to: 400_000, kind }]
  scenario = Scenario { seed, length: 600_000, anchor_spacing: 600_000, patches }
  alignment = aligned(scenario.survey())
  expect alignment.coverage.ambiguous.size == 1
  stretch = alignment.coverage.ambiguous[0]
  expect stretch.cause == cause_of(kind)
  expect 175_000 <= stretch.from <= 235_000 and 365_000 <= stretch.to <= 425_000
  expect is_honest(alignment, at => scenario.true_new(at))
}

test "a patch at either end of the run is flagged too, though it has an anchor in it" {
  kind = each(PatchKind.all)
  (from, to, end, inside) =
    each((-10_000, 200_000, 0, 165_000), (200_000, 410_000, 400_000, 235_000))
  scenario = Scenario {
    length: 400_000,
    anchor_spacing: 400_000,
    patches: [Patch { from, to, kind }],
  }

  // This tolerance leaves room for several repeats, even at the anchor.
  alignment = aligned(scenario.survey(), Options { limits: Limits { anchor_tolerance: 3000 } })
  [stretch] = alignment.coverage.ambiguous else panic("there's one stretch")
  expect stretch.cause == cause_of(kind)
  expect stretch.from <= min(end, inside) and max(end, inside) <= stretch.to
  expect is_honest(alignment, at => scenario.true_new(at))
}

test "a short flat patch is bridged, since the drift leaves it only one match" {
  scenario = Scenario { patches: [Patch { from: 300_000, to: 330_000, kind: :flat }] }
  alignment = aligned(scenario.survey())
  expect alignment.coverage.ambiguous == []
  expect is_honest(alignment, at => scenario.true_new(at))
}

test "a tighter limit on the uncertainty flags that patch, and a looser one bridges a longer" {
  (to, limit, stretches) =
    each((350_000, none, 0), (350_000, 330, 1), (450_000, none, 1), (450_000, 1500, 0))
  scenario = Scenario { patches: [Patch { from: 300_000, to, kind: :flat }] }
  alignment = aligned(scenario.survey(), Options { max_uncertainty: limit })
  expect alignment.coverage.ambiguous.size == stretches
  expect is_honest(alignment, at => scenario.true_new(at))
}

test "one anchor is enough, and a large drift is followed if it's allowed" {
  scenario = Scenario { drift: 40_000, length: 600_000 }
  alignment = aligned(scenario.survey(), Options { limits: Limits { drift: 50_000 } })
  expect alignment.coverage.ambiguous == []
  expect is_honest(alignment, at => scenario.true_new(at))
}

test "more drift than is allowed is flagged, and not passed off as a match" {
  scenario = Scenario { drift: 15_000, length: 600_000 }
  alignment = aligned(scenario.survey())
  expect alignment.coverage.ambiguous.any(
    stretch => stretch.cause == :mismatch and stretch.to - stretch.from > 300_000
  )
  expect is_honest(alignment, at => scenario.true_new(at))
}

test "an odometer that strays and comes back is flagged, though so little drift is allowed" {
  survey = Scenario { drift: 0 }.survey()
  strayed: List<Position> =
    survey.new.positions.map(at => at + max(200_000 - (at - 500_000).abs(), 0) / 100)
  options = Options { limits: Limits { drift: 100 } }
  alignment = align(survey.earlier, Run(strayed, survey.new.channels), survey.anchors, options)
  expect alignment.coverage.ambiguous.map(stretch => stretch.cause) == [:mismatch]
  expect alignment.coverage.uncertainty_at(500_000) is none
  expect alignment.channels.all(channel => channel.changes.is_empty())
}

test "a wrong anchor that contradicts no other is flagged where it misleads" {
  scenario = Scenario { anchor_spacing: 2_000_000 }
  survey = scenario.survey()
  wrong = Anchor {
    name: "wrong",
    earlier: 1_000_000,
    new: scenario.true_new(1_000_000) + each(1600, 3000, -4000),
  }

  alignment = align(survey.earlier, survey.new, [survey.anchors[0], wrong])
  expect alignment.coverage.uncertainty_at(990_000) is none
  expect alignment.coverage.uncertainty_at(10_000) is not none
  expect is_honest(alignment, at => scenario.true_new(at))
}

test "runs that share no track, or no channel, aren't matched" {
  survey = Scenario { length: 100_000 }.survey()
  far = Anchor { name: "far", earlier: 0, new: each(-5_000_000, 5_000_000) }
  expect align(survey.earlier, survey.new, [far]).coverage.ambiguous
    == [coverage.Stretch { from: 0, to: 100_000, cause: :missing }]

  other = Run([0, 250], [Channel { name: "twist", readings: [0.0, 0.0] }])
  expect align(survey.earlier, other, [far]) fails NoCommonChannel {}
}

test "a wheel slip is flagged, wherever in a cell it comes" {
  scenario = Scenario { length: 400_000, anchor_spacing: 400_000 }
  survey = scenario.survey()
  slip_at = scenario.true_new(200_000 + 1000 * each(0..10))
  slipped: List<Position> =
    survey.new.positions.map(at => if at > slip_at { at + 20_000 } else { at })
  alignment = align(survey.earlier, Run(slipped, survey.new.channels), survey.anchors[..1])
  expect alignment.coverage.uncertainty_at(150_000) is not none
  expect alignment.coverage.matched.all(span => scenario.true_new(span.to) <= slip_at)
}

test "the resampled run lies on the earlier one, and is empty where the match is ambiguous" {
  patches: List<Patch> = [Patch { from: 200_000, to: 400_000, kind: :flat }]
  survey = Scenario { length: 600_000, noise: 0.01, patches }.survey()
  alignment = aligned(survey)
  for c, channel in alignment.channels {
    expect channel.resampled.size == 2401
    expect channel.resampled[900..1500].all(reading => reading is none)
    for row in 1..2399 {
      if 700 < row < 1700 { continue }
      expect channel.resampled[row] is some(new)
        and survey.earlier.channels[c].readings[row] is some(earlier)
        and (new - earlier).abs() < 0.2
    }
  }
}

test "runs with different spacings are matched" {
  scenario = Scenario { length: 400_000, spacing: 50 }
  survey = scenario.survey()
  (earlier_skip, new_skip) = each((1, 5), (10, 1), (6, 5), (2, 2))
  earlier = only_rows(survey.earlier, row => row % earlier_skip == 0)
  alignment = align(earlier, only_rows(survey.new, row => row % new_skip == 0), survey.anchors)
  expect alignment.coverage.ambiguous == []
  expect is_honest(alignment, at => scenario.true_new(at))
}

test "the answer doesn't depend on the order of the columns, or on those that only one run has" (
  seed: Int,
  kind: PatchKind,
  dropout: AnyDropout,
) {
  whole = Scenario {
    ..in_step,
    seed,
    patches: [Patch { from: 150_000, to: 350_000, kind }],
    defects: [made_up.Defect { at: 50_000, width: 4000, earlier_depth: 6.0, new_depth: 11.0 }],
  }.survey()

  survey = with_dropout(whole, dropout.after(100_000))
  earlier = with_columns(survey.earlier, ["twist", "cant", "gauge", "level"])
  new = with_columns(survey.new, ["level", "gauge", "speed", "wear"])
  plain = aligned(survey)
  shuffled = align(earlier, new, survey.anchors)
  expect shuffled.mapping == plain.mapping and shuffled.coverage == plain.coverage
  expect shuffled.channels.reversed() == plain.channels
}

test "track that the earlier run has no rows for, or the new run never reached, is flagged" {
  scenario = Scenario { length: 3_000_000 }
  survey = scenario.survey()
  earlier = only_rows(survey.earlier, row => not (2000 < row < 8000))
  alignment = align(earlier, only_rows(survey.new, row => 400 < row < 10_000), survey.anchors)
  expect alignment.coverage.ambiguous.map(stretch => stretch.cause)
    == [:missing, :missing, :missing]
  expect [150_000, 450_000, 2_050_000, 2_450_000].all(
    at => alignment.coverage.uncertainty_at(at) is not none
  )
  expect is_honest(alignment, at => scenario.true_new(at))
}

test "640 m that the earlier run has no rows for isn't matched, though little drift is allowed" {
  whole = Scenario { length: 1_400_000, drift: 0 }.survey()
  earlier = only_rows(whole.earlier, row => not (2560 <= row < 5120))
  alignment = align(earlier, whole.new, whole.anchors, Options { limits: Limits { drift: 100 } })
  expect alignment.coverage.ambiguous
    == [coverage.Stretch { from: 630_000, to: 1_290_000, cause: :missing }]
}

// Cells are worked on in blocks of 640 m, so a hole's ends are tried near those and away from them.
test "a long hole in either run is flagged as missing, however far the limits could bridge" {
  (pass, recording) = (each(Pass.all), each(Recording.all))
  (from, to) = (each(600_000, 637_000, 643_000), each(1_277_000, 1_283_000, 1_922_000))
  whole = Scenario { length: to + 60_000, drift: 0, start_offset: 0 }.survey()
  cut = with_dropout(whole, Dropout { pass, recording, from, to })
  options = Options { max_uncertainty: 100_000 }
  expect aligned(cut, options).coverage.ambiguous
    .any(stretch => stretch.cause == :missing and stretch.from <= from and to <= stretch.to)
}

fn with_last_row_at(run: Run, at: Position) -> Run {
  Run(run.positions[..run.positions.size - 1] + [at], run.channels)
}

test "a stray row a million kilometers away costs nothing" {
  survey = Scenario { length: 200_000 }.survey()
  far = 1_000_000_000_000
  alignment =
    align(with_last_row_at(survey.earlier, far), with_last_row_at(survey.new, far), survey.anchors)
  expect alignment.coverage.ambiguous
    == [coverage.Stretch { from: 190_000, to: far, cause: :missing }]
}

table Spacing | length: Int {
  dense       | 1
  usual       | 250
  vast        | 1_000_000_000
}

// The readings repeat until there are enough rows.
data AnyRun { start: i32, spacing: Spacing, rows: u8, readings: List<Reading?> }

fn AnyRun.run(self) -> Run {
  size = Int(@rows) * 2 + 2
  readings = List.filled_by(size, row => if @readings.is_empty() {
    none
  } else {
    @readings[row % @readings.size]
  })

  Run(List.filled_by(size, row => @start + row * @spacing.length), [
    Channel { name: "level", readings },
  ])
}

test "any two runs get an answer that accounts for all of the track" (
  earlier: AnyRun,
  new: AnyRun,
  shift: i16,
  limits: Limits,
) {
  run = earlier.run()
  anchor = Anchor { name: "start", earlier: earlier.start, new: Int(new.start) + shift }
  alignment = align(run, new.run(), [anchor], Options { limits })
  matched = alignment.coverage.matched.sum(span => span.to - span.from)
  ambiguous = alignment.coverage.ambiguous.sum(stretch => stretch.to - stretch.from)
  expect matched + ambiguous == run.end() - run.start()
}

// At the largest scale, 200 m of track becomes most of a million kilometers.
table Scale | times: Int {
  usual     | 1
  coarse    | 10
  large     | 10_000
  largest   | 4_000_000
}

// Where a run is put, in the range that an odometer can have.
type Placing = lowest | zero | highest

fn stretched(run: Run, scale: Scale, placing: Placing) -> Run {
  start = match placing {
    :lowest => -1_000_000_000_000
    :zero => 0
    :highest => 1_000_000_000_000 - (run.end() - run.start()) * scale.times
  }

  Run(run.positions.map(at => start + (at - run.start()) * scale.times), run.channels)
}

// The claims say nothing of a call that panics. These runs have a shape, so that they get pinned.
test "runs that match get an answer at any scale, and with any limits" (
  seed: Int,
  scale: Scale,
  placings: (Placing, Placing),
  limits: Limits,
  max_uncertainty: Tolerance?,
  places: List<Position>,
  dropouts: AnyDropouts,
  kind: PatchKind,
) {
  patches: List<Patch> = [Patch { from: 60_000, to: 130_000, kind }]
  var survey = Scenario { ..in_step, seed, length: 200_000, patches }.survey()
  for i, dropout in dropouts { survey = with_dropout(survey, dropout.after(i * 15_000)) }
  earlier = stretched(survey.earlier, scale, placings.0)
  new = stretched(survey.new, scale, placings.1)
  anchors = (places + [earlier.start()]).filter_map(at => {
    Anchor { name: "post", earlier: at, new: try Position.of(at + new.start() - earlier.start()) }
  })

  expect align(earlier, new, anchors, Options { limits, max_uncertainty }) succeeds
}
