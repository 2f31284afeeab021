import ./made_up { Patch, Scenario }

test "a run is read with its missing readings, in any common style" {
  run = read_run(
    each(
      "m,level,gauge\n0,1.5,1435\n0.25,,NaN\n0.5,-1e-3,NA\n",
      "\u{feff}m; level; gauge\r\n0; 1.5; 1435\r\n\r\n0.2501; ; nan\r\n0.5; -0.001;\r\n",
    )
  )

  expect run.positions == [0, 250, 500]
  expect run.channels == [
    Channel { name: "level", readings: [1.5, none, -0.001] },
    Channel { name: "gauge", readings: [1435.0, none, none] },
  ]
}

fn run_problem(text: Str) -> Text {
  _ = read_run(text) catch e { return "{e}" }
  "no problem"
}

test run_problem {
  ""                       => "line 1: expected a header, such as distance_m,level,gauge"
  "0,1\n0.25,2\n0.5,3\n"   => "line 1: expected a header, such as distance_m,level,gauge"
  "m,level\n0,1\n"         => "a run needs at least two rows"
  "m,level\n0,1\n1,high\n" => `line 3: level "high" is not a number`
  "m,level\n0,1\n,2\n"     => `line 3: m "" is not a number`
  "m,level\n0,1\n1,1e10\n" => `line 3: level "1e10" is not within a billion of 0`
  "m,level\n0,1\n1e10,1\n" => `line 3: m "1e10" is not within a million kilometers of 0`
  "m,level\n5,1\n4,1\n"    => "line 3: the distance has to rise by at least a millimeter, but 4.000 follows 5.000"
}

test "a row of the wrong length, or a repeated column, is refused" {
  expect read_run("m,level\n0,1\n1\n") fails InvalidInput { line: 3, .. }
  expect read_run("m,level, level\n0,1,1\n1,1,1\n") fails InvalidInput { line: 1, .. }
}

test "anchors are read by their columns' names" {
  expect read_anchors("new_m,earlier_m\n12.5,10\n")
    == [Anchor { name: "line 2", earlier: 10_000, new: 12_500 }]
  expect read_anchors("name,from,to\nbridge,1,2\n") fails InvalidInput { line: 1, .. }
}

test "what's written reads back the same" (seed: Int) {
  patches: List<Patch> = [Patch { from: 5000, to: 6000, kind: :missing }]
  survey = Scenario { seed, length: 20_000, anchor_spacing: 7000, patches }.survey()
  expect read_run(run_text(survey.new)) == survey.new
  expect read_anchors(anchors_text(survey.anchors)) == survey.anchors
}
