// A few new defects close together mustn't cost track its match, or they'd hide each other.
import ./helpers { aligned, demo_survey, expect_demo_changes, level_only }
import ./made_up { Survey }
import ./units { Amount }

// Adds the amount to a channel of the new run, for 2 m from each of these places in meters.
fn with_steps(survey: Survey, channel: Int, starts: [Int], amount: Amount) -> Survey {
  new = helpers.altered(survey.new, channel, (at, reading) => {
    is_inside = starts.any(start => start * 1000 < at < (start + 2) * 1000)
    if is_inside { reading + amount } else { reading }
  })

  Survey { ..survey, new }
}

test "two new dips 30 m apart are both listed, and both due" {
  survey = with_steps(level_only(demo_survey()), 0, [1904, 1934], -6.0)
  alignment = aligned(survey, helpers.level_limited_to(10.0))
  expect_demo_changes(alignment, [1890, 1920])
  helpers.expect_sites(alignment, over: [450, 250], due: [1750, 1890, 1920])
  expect alignment.work[3].peak.state is :due(23..=27)
  expect alignment.work[4].peak.state is :due(28..=32)
}

test "two new defects are listed though every channel has them" {
  survey = with_steps(with_steps(demo_survey(), 0, [1904, 1934], -6.0), 1, [1904, 1934], 4.0)
  alignment = aligned(survey)
  expect_demo_changes(alignment, [1890, 1920])
  helpers.expect_changes(alignment, "gauge", [(:deterioration, 1890), (:deterioration, 1920)])
}

test "four new dips at rail joints are all listed" {
  survey = with_steps(level_only(demo_survey()), 0, [1904, 1922, 1940, 1958], -6.0)
  expect_demo_changes(aligned(survey), [1890, 1908, 1926, 1944])
}

test "a new dip 20 m before a dropout is listed" {
  alignment = aligned(with_steps(level_only(demo_survey()), 0, [2194], -8.0))
  expect_demo_changes(alignment, [2180])
  expect helpers.is_ambiguous(alignment, 2200, 2300)
}
