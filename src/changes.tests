import ./aligner { Options }
import ./design { Section }
import ./helpers {
  Plateau, aligned, all_changes, all_possible, altered, dip, exactly, is_deterioration_near,
  only_rows, twist_survey,
}
import ./made_up { Defect, Patch, PatchKind, Scenario, Survey }

const short = Scenario { length: 400_000, anchor_spacing: 400_000 }

test nearest_if_changed {
  [1.0, 3.1, 2.0], 5.1, 2.0      => 3.1
  [1.0, 3.1, 2.0], 5.099999, 2.0 => none
  [1.0, 3.1, 2.0], -1.0, 2.0     => 1.0
  [0.0, 9.0], 4.5, 2.0           => none
}

test growth {
  -3.0, -6.0, 0.0        => 3.0
  -6.0, 1.0, 0.0         => -5.0
  -3.0, 3.0, 0.0         => 0.0
  1433.0, 1430.0, 1435.0 => 3.0
}

test "a dip that has grown shows, at its place and nearly its full size" (seed: Int) {
  alignment = aligned(Scenario { ..short, seed, defects: [dip(200_000, 4000, 8.0, 12.0)] }.survey())
  [change] = all_changes(alignment) else panic("there's one change")
  expect change.peak.kind() == :deterioration
  expect 198_000 < change.from <= 200_000 <= change.to < 202_000
  expect -4.6 <= change.peak.amount() <= -3.0
}

test "a new dip shows, even one that swamps the track's shape" {
  defect = dip(each(200_000, 205_000), each(1000, 8000, 25_000), 0.0, 30.0)
  changes = all_changes(aligned(Scenario { ..short, defects: [defect] }.survey()))
  expect changes.any(
    change => change.peak.kind() == :deterioration
      and change.from <= defect.at <= change.to
      and change.peak.amount() < -25.0
  )
}

test "a defect in a single reading shows" {
  survey = short.survey()
  spike_at = survey.new.positions[each(300, 701, 1102)]
  new = altered(survey.new, 1, (at, reading) => if at == spike_at {
    reading + 3.0
  } else {
    reading
  })

  alignment = aligned(Survey { ..survey, new })
  expect all_changes(alignment).map(change => (change.peak.new_at, change.peak.kind()))
    == [(spike_at, :deterioration)]
}

// This is one of the limits in README.md. The new run's rows are halfway between the old.
test "an old defect that the earlier run's rows stepped over can't be told from a new one" {
  survey =
    Scenario { ..short, spacing: 125, drift: 0, defects: [dip(200_125, 200, 6.0, 6.0)] }.survey()
  earlier = only_rows(survey.earlier, row => row % 2 == 0)
  alignment = aligned(Survey { ..survey, earlier, new: only_rows(survey.new, row => row % 2 == 1) })
  expect all_changes(alignment).map(change => change.peak.kind()) == [:deterioration]
}

test "gauge that has spread over a long stretch shows, and isn't taken for a sensor's bias" {
  survey = short.survey()
  new = altered(survey.new, 1, (at, reading) => if 100_000 < at < 350_000 {
    reading + 6.0
  } else {
    reading
  })

  [change] = all_changes(aligned(Survey { ..survey, new })) else panic("there's one change")
  expect change.peak.kind() == :deterioration and change.to - change.from > 248_000
}

test "a repair is an improvement" {
  changes =
    all_changes(aligned(Scenario { ..short, defects: [dip(200_000, 5000, 12.0, 6.0)] }.survey()))
  expect changes.max_by(change => change.peak.amount())?.peak.kind() == :improvement
}

test "steep defects that haven't changed aren't reported" (seed: Int) {
  defects = List.filled_by(10, i => dip(20_000 + i * 37_130, 2000 + i * 300, 15.0, 15.0))
  alignment = aligned(Scenario { ..short, seed, defects }.survey())
  expect alignment.coverage.ambiguous == []
  expect all_changes(alignment) == []
}

test "nothing is claimed in an ambiguous stretch, and a defect beside it still shows" {
  patches: List<Patch> = [Patch { from: 100_000, to: 300_000, kind: each(PatchKind.all) }]
  defects: List<Defect> = [dip(200_000, 4000, 0.0, 9.0), dip(345_000, 4000, 6.0, 12.0)]
  [change] = all_changes(aligned(Scenario { ..short, patches, defects }.survey()))
    else panic("there's one change")
  expect change.from <= 345_000 <= change.to
}

test "a dead sensor is counted, and doesn't hide a defect in another channel" {
  survey = Scenario { ..short, defects: [dip(200_000, 4000, 6.0, 12.0)] }.survey()
  alignment = aligned(Survey { ..survey, new: altered(survey.new, 1, (_, _) => none) })
  expect alignment.channels.map(channel => channel.changes.size) == [1, 0]
  expect alignment.channels[0].unjudged == 0 and alignment.channels[1].unjudged > 1590
}

test "a channel can have its own threshold and nominal" {
  survey = Scenario { ..short, defects: [dip(200_000, 4000, 6.0, 12.0)] }.survey()
  expect all_changes(aligned(survey, Options { thresholds: Map.of_pairs([("level", 7.0)]) })) == []
  expect all_changes(aligned(survey, Options { nominals: Map.of_pairs([("level", -20.0)]) }))
      .map(change => change.peak.kind())
    == [:improvement]
  expect aligned(survey, Options {
    nominals: Map.of_pairs([("levle", 0.0)]),
  }) fails aligner.UnknownChannel { name: "levle" }
}

test "a lone dip on smooth track is its own landmark, so its growth shows" {
  patches: List<Patch> = [Patch { from: -10_000, to: 410_000, kind: :flat }]
  at = 200_000 + 1000 * each(0..10)
  alignment = aligned(Scenario { ..short, patches, defects: [dip(at, 3000, 5.0, 10.0)] }.survey())
  expect alignment.coverage.ambiguous.map(stretch => stretch.cause) == [:flat, :flat]
  [change] = all_changes(alignment) else panic("there's one change")
  expect change.peak.kind() == :deterioration and change.from <= at <= change.to
}

test "a defect isn't called new where the earlier run has a hole" {
  survey = Scenario { ..short, defects: [dip(200_000, 1000, 9.0, 9.0)] }.survey()
  earlier = altered(survey.earlier, 0, (at, reading) => if (at - 200_000).abs() < 500 {
    none
  } else {
    reading
  })

  alignment = aligned(Survey { ..survey, earlier })
  expect alignment.coverage.ambiguous == []
  expect all_changes(alignment) == [] and alignment.channels[0].unjudged >= 3
}

test "growth on the steep side of an old dip is a possible change, and is in the resampled run" {
  defects: List<Defect> = [dip(200_000, 4000, 12.0, 12.0), dip(201_000, 600, 0.0, 4.0)]
  survey = Scenario { ..short, defects }.survey()
  alignment = aligned(survey)
  expect all_changes(alignment) == []
  [possible] = all_possible(alignment) else panic("there's one possible change")
  expect possible.peak.kind() == :deterioration and (possible.peak.at - 201_000).abs() <= 125
  expect alignment.channels[0].resampled[804] is some(new)
    and survey.earlier.channels[0].readings[804] is some(earlier)
    and earlier - new > 2.0
}

type Shift = Int where 0 <= it <= 10_000
type Widening = Int where 1000 <= it <= 2000
type Side = Int where 600 <= it.abs() <= 1400

test "a dip that has widened shows" (seed: Int, shift: Shift, widening: Widening) {
  at = 200_000 + shift
  defects: List<Defect> = [dip(at, 2000, 10.0, 0.0), dip(at, 2000 + widening, 0.0, 10.0)]
  expect is_deterioration_near(aligned(Scenario { ..short, seed, defects }.survey()), at)
}

test "growth on either side of an old dip shows" (seed: Int, shift: Shift, side: Side) {
  at = 200_000 + shift
  defects: List<Defect> = [dip(at, 4000, 12.0, 12.0), dip(at + side, 1000, 0.0, 4.0)]
  expect is_deterioration_near(aligned(Scenario { ..short, seed, defects }.survey()), at + side)
}

test "a design decides a change's kind and peak, inside its sections" {
  earlier: List<Plateau> = [(100_000, 300_000, 50.0)]
  sags: List<Plateau> = [
    (150_000, 150_000, 44.0),
    (150_250, 150_250, 42.0),
    (250_000, 250_000, 42.0),
  ]
  survey = twist_survey(earlier, earlier + sags)
  curve = Profile([Section { from: 150_000, to: 150_250, start: 50.0, end: 45.0 }])
  designed = Options { ..exactly, design: Map.of_pairs([("twist", curve)]) }
  expect all_changes(aligned(survey, exactly)).map(change => (change.peak.at, change.peak.kind()))
    == [(150_250, :improvement), (250_000, :improvement)]
  expect all_changes(aligned(survey, designed)).map(change => (change.peak.at, change.peak.kind()))
    == [(150_000, :deterioration), (250_000, :improvement)]
  expect aligned(survey, Options {
    design: Map.of_pairs([("cant", curve)]),
  }) fails aligner.UnknownChannel { name: "cant" }
}

type Height = Int where 2 <= it <= 20
type Rows = Int where 2 <= it <= 100
type Spikes = List<(Rows, Height)> where 1 <= it.size <= 8

test "every new defect in a long change is named" (base: Height, spikes: Spikes, is_fall: Bool) {
  sign = if is_fall { -1 } else { 1 }
  var plateaus: List<Plateau> = [(100_000, 400_000, Amount(sign * base))], at = 100_000
  for (rows, height) in spikes {
    at += rows * 250
    plateaus.push((at, at, Amount(sign * (base + height))))
  }

  expect all_changes(aligned(twist_survey([], plateaus), exactly)).map(change => change.peak.at)
    == plateaus[1..].map(plateau => plateau.0)
}

type Start = Int where 200 <= it <= 600
type StuckRows = Int where 40 <= it <= 800
type Value = Int where -3 <= it <= 3

test "a sensor that sticks, at any value, reports no repair" (
  seed: Int,
  first: Start,
  rows: StuckRows,
  value: Value,
) {
  place = (first + rows / 2) * 250
  survey = Scenario { ..short, seed, defects: [dip(place, 4000, 12.0, 12.0)] }.survey()
  (from, to) = (survey.new.positions[first], survey.new.positions[first + rows])
  new = altered(survey.new, 0, (at, reading) => if from <= at <= to {
    Amount(value)
  } else {
    reading
  })

  expect all_changes(aligned(Survey { ..survey, new }))
    .all(change => change.peak.kind() == :deterioration)
}
