// The made-up line that the demo aligns, and how the answer compares with the truth.
import ./aligner { Alignment }
import ./anchors { PartsPerMillion }
import ./made_up { Defect, Patch, Scenario }
import ./units { Millimeters, meters_text }

// The patches and defects are all within this length, and any more track is ordinary.
pub const shortest_kilometers = 3

pub fn scenario(seed: Int, length: Millimeters, drift: PartsPerMillion) -> Scenario {
  Scenario {
    seed,
    length,
    drift,
    patches: [
      Patch { from: 600_000, to: 800_000, kind: :flat },
      Patch { from: 1_200_000, to: 1_500_000, kind: :repetitive },
      Patch { from: 2_200_000, to: 2_300_000, kind: :missing },
    ],
    defects: [
      Defect { at: 250_000, width: 4000, earlier_depth: 6.0, new_depth: 11.0 },
      Defect { at: 450_000, width: 3000, earlier_depth: 12.0, new_depth: 12.0 },
      Defect { at: 700_000, width: 4000, earlier_depth: 0.0, new_depth: 6.0 },
      Defect { at: 1_750_000, width: 2500, earlier_depth: 0.0, new_depth: 9.0 },
      Defect { at: 2_600_000, width: 6000, earlier_depth: 12.0, new_depth: 3.0 },
    ],
  }
}

pub fn truth(scenario: Scenario, alignment: Alignment) -> Text {
  var text = "\nThe truth about these made-up runs:\n"
  for patch in scenario.patches {
    text.add("  {meters_text(patch.from)} to {meters_text(patch.to)} m is {patch.kind}\n")
  }

  for defect in scenario.defects {
    depths = "{defect.earlier_depth} mm deep and is now {defect.new_depth}"
    text.add("  the dip in level at {meters_text(defect.at)} m was {depths}\n")
  }

  errors = errors_in_matched_track(scenario, alignment)
  if errors.max() is some(worst) {
    text.add(
      "  in matched track, the mapping is off by {errors.sum() / errors.size} mm on average, and {worst} at most\n"
    )
  }

  text
}

fn errors_in_matched_track(scenario: Scenario, alignment: Alignment) -> List<Millimeters> {
  var errors = List<Millimeters>()
  for span in alignment.coverage.matched {
    for at in span.from..=span.to by 1000 {
      errors.push((alignment.mapping.to_new(at) - scenario.true_new(at)).abs())
    }
  }

  errors
}
