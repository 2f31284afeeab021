import random
import ./anchors { Corridor, Limits }
import ./cells { Finding }
import ./helpers { Dropout }
import ./made_up { Pass, Patch, PatchKind, Scenario, Survey }
import ./runs { ChannelPair }
import ./shapes { Grid }

fn cells_of(scenario: Scenario) -> List<Cell> { cells_in(scenario.survey()) }

fn cells_in(survey: Survey) -> List<Cell> {
  corridor = Corridor(survey.anchors, Limits {})
  channels = [ChannelPair { earlier: 0, new: 0 }, ChannelPair { earlier: 1, new: 1 }]
  grid = Grid.of(survey.earlier, survey.new)
  find_cells(Search {
    earlier: survey.earlier,
    new: survey.new,
    channels,
    corridor,
    grid,
    max_uncertainty: 500,
  })
}

test "ordinary track is pinned at its true offset" {
  scenario = Scenario { seed: each(1, 2, 3) }
  cells = cells_of(scenario)
  expect cells.map(cell => cell.at) == List.filled_by(100, i => 5000 + i * 10_000)
  for cell in cells {
    :pinned(pin) = cell.finding else panic("the cell at {cell.at} is {cell.finding}")
    true_offset = scenario.true_new(pin.at) - pin.at
    expect (pin.offset - true_offset).abs() <= scenario.spacing / 2
    expect pin.plausible.low <= true_offset <= pin.plausible.high
  }
}

fn findings_in_patch(kind: PatchKind) -> List<Finding> {
  cells = cells_of(Scenario { patches: [Patch { from: 300_000, to: 700_000, kind }] })
  cells[33..67].map(cell => cell.finding)
}

test "flat, repetitive and relaid track isn't pinned" {
  expect findings_in_patch(:flat).count(finding => finding is :flat) >= 30
  expect findings_in_patch(:repetitive).all(finding => finding is :repetitive)
  expect findings_in_patch(:relaid).count(finding => finding is :mismatch) >= 30
  expect not findings_in_patch(each(PatchKind.all)).any(finding => finding is :pinned(_))
}

// The seeds are fixed, since this is statistical.
test "no dropout makes a channel of ordinary track seem to repeat" {
  (seed, pass) = (each(0..10), each(Pass.all))
  var rng = random.new(seed), survey = Scenario { seed, length: 5_000_000 }.survey()
  for start in 50_000..4_950_000 by 50_000 {
    from = start + rng.below(10_000)
    recording = helpers.Recording.all[rng.below(2)]
    survey = helpers.with_dropout(survey, Dropout {
      pass,
      recording,
      from,
      to: from + rng.between(1000, 12_000),
    })
  }

  expect cells_in(survey).filter(cell => not cell.repeating.is_empty()).map(cell => cell.at) == []
}
