import ./made_up { Patch, Scenario }
import ./outputs { anchors_text, run_text }

test "a run is read with its missing readings, in any common style" {
  run = read_run(
    each(
      "m,level,gauge\n0,1.5,1435\n0.25,,NaN\n0.5,-1e-3,NA\n",
      "\u{feff}m; level; gauge\r\n0; 1.5; 1435\r\n\r\n0.2501; ; nan\r\n0.5; -0.001;\r\n",
    )
  )

  expect run.positions == [0, 250, 500]
  expect run.channels == [
    Channel { name: "level", readings: [1.5, none, -0.001] },
    Channel { name: "gauge", readings: [1435.0, none, none] },
  ]
}

fn run_problem(text: Str) -> Text {
  _ = read_run(text) catch e { return "{e}" }
  "no problem"
}

test run_problem {
  ""                       => "line 1: expected a header, such as distance_m,level,gauge"
  "0,1\n0.25,2\n0.5,3\n"   => "line 1: expected a header, such as distance_m,level,gauge"
  "m,level\n0,1\n"         => "a run needs at least two rows"
  "m,level\n0,1\n1,high\n" => `line 3: level "high" is not a number`
  "m,level\n0,1\n,2\n"     => `line 3: m "" is not a number`
  "m,level\n0,1\n1,1e10\n" => `line 3: level "1e10" is not within a billion of 0`
  "m,level\n0,1\n1e10,1\n" => `line 3: m "1e10" is not within a million kilometers of 0`
  "m,level\n5,1\n4,1\n"    => "line 3: the distance has to rise by at least a millimeter, but 4.000 follows 5.000"
}

test "a row of the wrong length, or a repeated column, is refused" {
  expect read_run("m,level\n0,1\n1\n") fails InvalidInput { line: 3, .. }
  expect read_run("m,level, level\n0,1,1\n1,1,1\n") fails InvalidInput { line: 1, .. }
}

test "anchors are read by their columns' names" {
  expect read_anchors("new_m,earlier_m\n12.5,10\n")
    == [Anchor { name: "line 2", earlier: 10_000, new: 12_500 }]
  expect read_anchors("name,from,to\nbridge,1,2\n") fails InvalidInput { line: 1, .. }
}

test "what's written reads back the same" (seed: Int) {
  patches: List<Patch> = [Patch { from: 5000, to: 6000, kind: :missing }]
  survey = Scenario { seed, length: 20_000, anchor_spacing: 7000, patches }.survey()
  expect read_run(run_text(survey.new)) == survey.new
  expect read_anchors(anchors_text(survey.anchors)) == survey.anchors
}

// The earlier run has level, cant and twist, and the new one has level, cant and gauge.
fn design_of(text: Str) -> Map<Text, Profile> {
  earlier = read_run("m,level,cant,twist\n0,0,0,0\n1,0,0,0\n")
  read_design(text, earlier, read_run("m,level,cant,gauge\n0,0,0,0\n1,0,0,0\n"))
}

test "a design is read by its columns' names, in any common style and order" {
  design = design_of(
    each(
      "channel,from_m,to_m,start,end,limit\ncant,5,9.5,1,2,\nlevel,-1,7,0,0,3\ncant,0,5,0,1,0.5\n",
      "\u{feff}limit; note; end; start; to_m; from_m; channel\r\n3;;0;0;7;-1; level\r\n\r\n0.5;;1;0;5;0;cant\r\n ;a;2;1;9.5;5;cant",
    )
  )

  expect design.size == 2
  expect design.get("level")?.sections
    == [Section { from: -1000, to: 7000, start: 0.0, end: 0.0, limit: 3.0 }]
  expect design.get("cant")?.sections == [
    Section { from: 0, to: 5000, start: 0.0, end: 1.0, limit: 0.5 },
    Section { from: 5000, to: 9500, start: 1.0, end: 2.0 },
  ]
}

test "a design needs every column" {
  expect design_of(
    each("", "channel,from_m,to_m,start,end\n", "level,0,100,1,2,5\n")
  ) fails InvalidInput {
    line: 1,
    message: "expected the header channel,from_m,to_m,start,end,limit",
  }
}

test "a design with no header may be refused for its repeated names" {
  expect design_of("level,0,100,0,0,5\n") fails InvalidInput {
    line: 1,
    message: "two columns have the same name",
  }
}

fn design_problem(rows: Text) -> Text {
  _ = design_of("channel,from_m,to_m,start,end,limit\n{rows}") catch e { return "{e}" }
  "no problem"
}

test design_problem {
  ""                     => "no problem"
  "level,x,1,0,0,5"      => `line 2: from_m "x" is not a number`
  "level,0,1,,0,5"       => `line 2: start "" is not a number`
  "level,0,1,0,1e10,5"   => `line 2: end "1e10" is not within a billion of 0`
  "level,0,1,0,0,NA"     => `line 2: limit "NA" is not a number`
  "level,0,1,0,0,-1"     => `line 2: limit "-1" is not above 0`
  "level,0,1,0,0,1e-7"   => `line 2: limit "1e-7" is not above 0`
  "level,2,1,0,0,5"      => `line 2: from_m "2" is not below to_m`
  "level,1,1.0004,0,0,5" => `line 2: from_m "1" is not below to_m`
  "twist,0,1,0,0,5"      => `line 2: channel "twist" is not in both runs`
  "gauge,0,1,0,0,5"      => `line 2: channel "gauge" is not in both runs`
}

test "an overlap names both its lines" {
  expect design_problem("cant,4,5,0,0,\nlevel,0,9,0,0,\n\ncant,20,30,0,0,\ncant,0,9,0,0,\n")
    == "line 6: this section of cant overlaps the one on line 2"
}
