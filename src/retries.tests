// A few new defects close together mustn't cost track its match, or they'd hide each other.
import random
import ./aligner { Options }
import ./anchors { Limits }
import ./changes { Kind }
import ./helpers {
  aligned, all_changes, all_possible, demo_survey, dip, expect_demo_changes, level_only,
}
import ./made_up { Defect, Scenario, Survey }
import ./units { Amount }

// Adds the amount to a channel of the new run, for 2 m from each of these places in meters.
fn with_steps(survey: Survey, channel: Int, starts: [Int], amount: Amount) -> Survey {
  new = helpers.altered(survey.new, channel, (at, reading) => {
    is_inside = starts.any(start => start * 1000 < at < (start + 2) * 1000)
    if is_inside { reading + amount } else { reading }
  })

  Survey { ..survey, new }
}

test "two new dips 30 m apart are both listed, and both due" {
  survey = with_steps(level_only(demo_survey()), 0, [1904, 1934], -6.0)
  alignment = aligned(survey, helpers.level_limited_to(10.0))
  expect_demo_changes(alignment, [1890, 1920])
  helpers.expect_sites(alignment, over: [450, 250], due: [1750, 1890, 1920])
  expect alignment.work[3].peak.state is :due(23..=27)
  expect alignment.work[4].peak.state is :due(28..=32)
}

test "two new defects are listed though every channel has them" {
  survey = with_steps(with_steps(demo_survey(), 0, [1904, 1934], -6.0), 1, [1904, 1934], 4.0)
  alignment = aligned(survey)
  expect_demo_changes(alignment, [1890, 1920])
  helpers.expect_changes(alignment, "gauge", [(:deterioration, 1890), (:deterioration, 1920)])
}

test "four new dips at rail joints are all listed" {
  survey = with_steps(level_only(demo_survey()), 0, [1904, 1922, 1940, 1958], -6.0)
  expect_demo_changes(aligned(survey), [1890, 1908, 1926, 1944])
}

test "a new dip 20 m before a dropout is listed" {
  alignment = aligned(with_steps(level_only(demo_survey()), 0, [2194], -8.0))
  expect_demo_changes(alignment, [2180])
  expect helpers.is_ambiguous(alignment, 2200, 2300)
}

// Up to five short dips, 12 to 30 m apart, each of which is new or has been repaired.
fn drawn_group(edit rng: random.Rng, first: Int) -> List<Defect> {
  var at = first
  List.filled_by(rng.between(1, 5), _ => {
    (width, depth) = (rng.between(1500, 4000), F64(rng.between(8, 20)))
    defect = if rng.below(4) == 0 { dip(at, width, depth, 0.0) } else { dip(at, width, 0.0, depth) }
    at += rng.between(12_000, 30_000)
    defect
  })
}

// The seeds are fixed, since this is statistical. README.md says how often it fails on others.
test "a few short defects don't cost track its match, wherever they are, and each is listed" {
  seed = each(0..60)
  var rng = random.new(seed)
  defects = drawn_group(edit rng, rng.between(2000, 70_000))
  scenario = Scenario { seed, length: 200_000, anchor_spacing: 200_000, defects }
  alignment = aligned(level_only(scenario.survey()))
  expect alignment.coverage.ambiguous == []
  expect helpers.is_honest(alignment, at => scenario.true_new(at))
  for defect in defects {
    // The repair of a narrow dip may only be possible.
    possible = if defect.new_depth == 0.0 { all_possible(alignment) } else { [] }
    expect (all_changes(alignment) + possible).any(
      change => (change.peak.at - defect.at).abs() <= 1500
    )
  }
}

test "new dips close together are listed though the anchors leave a wide search" {
  defects = List.filled_by(4, i => dip(100_000 + i * 18_000, 3000, 0.0, 8.0))
  survey = level_only(Scenario { length: 200_000, defects }.survey())
  alignment = aligned(survey, Options { limits: Limits { anchor_tolerance: 60_000 } })
  expect all_changes(alignment).map(change => change.peak.kind())
    == List.filled(4, Kind.deterioration)
}
