test "the new run shows the same track at the drifted distance" {
  scenario = Scenario { length: 300_000, noise: 0.0, drift: 10_000 }
  survey = scenario.survey()
  expect scenario.true_new(0) == 12_340
  expect scenario.true_new(300_000) == 314_902
  for at in 1000..299_000 by 1000 {
    earlier = survey.earlier.reading_at(0, at) else panic("nothing is missing")
    new = survey.new.reading_at(0, scenario.true_new(at)) else panic("nothing is missing")
    expect (new - earlier).abs() < 0.1
  }
}

test "patches and defects are where the scenario puts them" {
  scenario = Scenario {
    length: 100_000,
    noise: 0.0,
    patches: [
      Patch { from: 0, to: 50_000, kind: :flat },
      Patch { from: 60_000, to: 70_000, kind: :missing },
    ],
    defects: [Defect { at: 20_000, width: 3000, earlier_depth: 2.0, new_depth: 6.0 }],
  }

  survey = scenario.survey()
  expect survey.earlier.reading_at(1, 10_000) == 1435.0
  expect survey.earlier.reading_at(0, 20_000) == -2.0
  expect survey.new.reading_at(0, scenario.true_new(20_000)) is some(level) and level < -5.8
  expect survey.new.reading_at(0, scenario.true_new(65_000)) is none
  expect survey.earlier.reading_at(0, 65_000) is not none
}
