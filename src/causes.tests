// The cause that's given for an ambiguous stretch, where a dropout or a dead sensor could hide it.
import ./coverage { Cause }
import ./helpers {
  AnyDropout, AnyDropouts, Dropout, Recording, aligned, cause_of, in_step, only_rows, with_dropout,
}
import ./made_up { Pass, Patch, PatchKind, Scenario, Survey }
import ./runs { Channel, Run }
import ./units

fn causes_of(survey: Survey) -> List<Cause> {
  aligned(survey).coverage.ambiguous.map(stretch => stretch.cause)
}

test "track that's ambiguous only because of dropouts has the cause missing" (
  seed: Int,
  dropouts: AnyDropouts,
) {
  var survey = Scenario { ..in_step, seed, length: 325_000 }.survey()
  expect causes_of(survey) == []
  for i, dropout in dropouts { survey = with_dropout(survey, dropout.after(i * 50_000)) }
  expect causes_of(survey).all(cause => cause == :missing)
}

test "dropouts close together don't pass for track that has changed shape" {
  var survey = Scenario { ..in_step, seed: 0, length: 325_000 }.survey()
  for (pass, from, to) in [
    (Pass.new, 0, 33_800),
    (:new, 50_000, 84_800),
    (:new, 100_000, 139_300),
    (:earlier, 150_000, 164_000),
  ] {
    survey = with_dropout(survey, Dropout { pass, recording: :no_rows, from, to })
  }

  expect causes_of(survey) == [:missing]
}

test "a long patch keeps its own cause with a dropout in it" (
  seed: Int,
  kind: PatchKind,
  dropout: AnyDropout,
) {
  patches: List<Patch> = [Patch { from: 250_000, to: 490_000, kind }]
  survey = Scenario { ..in_step, seed, length: 700_000, anchor_spacing: 700_000, patches }.survey()
  expect causes_of(with_dropout(survey, dropout.after(300_000))) == [cause_of(kind)]
}

test "a dropout that takes half of a patch, or splits a short one, doesn't change its cause" {
  kind = each(PatchKind.flat, :repetitive, :relaid)
  (patch_end, from, to) = each((350_000, 200_000, 300_000), (290_000, 205_000, 230_000))
  survey = Scenario {
    ..in_step,
    length: 500_000,
    anchor_spacing: 500_000,
    patches: [Patch { from: 150_000, to: patch_end, kind }],
  }.survey()

  dropout = Dropout { pass: each(Pass.all), recording: :empty_cells, from, to }
  expect causes_of(with_dropout(survey, dropout)) == [cause_of(kind)]
}

test "flat track that would match but for a dropout isn't called flat" {
  // The first patch is short enough to bridge, and the second has a dip that pins its middle.
  (length, depth) = each((40_000, 0.0), (100_000, 6.0))
  survey = Scenario {
    ..in_step,
    patches: [Patch { from: 205_000 - length / 2, to: 205_000 + length / 2, kind: :flat }],
    defects: [made_up.Defect { at: 205_000, width: 3000, earlier_depth: depth, new_depth: depth }],
  }.survey()

  expect causes_of(survey) == []
  dropout = Dropout {
    pass: each(Pass.all),
    recording: each(Recording.all),
    from: 200_000,
    to: 210_000,
  }

  expect causes_of(with_dropout(survey, dropout)) == [:missing]
}

test "flat track is still flat if a run loses a quarter of its rows all through it" {
  whole =
    Scenario { ..in_step, patches: [Patch { from: 100_000, to: 300_000, kind: :flat }] }.survey()
  expect causes_of(Survey { ..whole, new: only_rows(whole.new, row => row % 8 < 6) }) == [:flat]
}

fn with_gauge(run: Run, reading: units.Reading?) -> Run {
  gauge = Channel { name: "gauge", readings: List.filled(run.positions.size, reading) }
  Run(run.positions, [run.channels[0], gauge])
}

test "losing the only channel that has any shape is a dropout too" {
  whole = in_step.survey()
  dropout = Dropout { pass: each(Pass.all), recording: :empty_cells, from: 150_000, to: 250_000 }
  cut = with_dropout(whole, dropout)
  survey = Survey {
    ..cut,
    earlier: with_gauge(cut.earlier, 1435.0),
    new: with_gauge(cut.new, 1435.0),
  }

  expect causes_of(survey) == [:missing]
}

test "a dead sensor doesn't change a patch's cause" {
  kind = each(PatchKind.all)
  whole = Scenario { ..in_step, patches: [Patch { from: 100_000, to: 300_000, kind }] }.survey()
  earlier = if each(false, true) { with_gauge(whole.earlier, none) } else { copy whole.earlier }
  expect causes_of(Survey { ..whole, earlier, new: with_gauge(whole.new, none) })
    == [cause_of(kind)]
}

// At each dropout, a channel is a little like five other places nearby.
test "a dropout isn't made worse by track that faintly repeats" {
  (seed, middle, length, causes): (Int, Int, Int, List<Cause>) =
    each((4038, 65_081, 6000, []), (17_230, 61_787, 12_000, [Cause.missing]))

  scenario = Scenario { seed, length: 130_000 }
  from = scenario.true_new(middle) - length / 2
  dropout = Dropout { pass: :new, recording: each(Recording.all), from, to: from + length }
  expect causes_of(with_dropout(scenario.survey(), dropout)) == causes
}
