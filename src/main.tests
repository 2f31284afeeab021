// Runs the real main on a simulated machine. These tests are about its arguments, files and exit
// codes. Those in test/ are about what it reports, and share the helpers that come first here.
import server/scenarios { CommandResult, read_file, run_command, write_file }
import ./helpers { Plateau, demo_survey }
import ./made_up { Defect, Patch, Scenario }

pub fn with_machine(scene: fn()) { scenarios.run(main, autostart: false, () => scene()) }

// The machine has the survey's two runs in a.csv and b.csv, and its anchors in posts.csv.
pub fn with_files(survey: Survey, scene: fn()) {
  with_machine(() => {
    write_file("a.csv", outputs.run_text(survey.earlier))
    write_file("b.csv", outputs.run_text(survey.new))
    write_file("posts.csv", outputs.anchors_text(survey.anchors))
    scene()
  })
}

// Aligns those files, which has to succeed, and returns the report. The tables go in out/.
pub fn report_with(options: Str = "") -> Text {
  result = run_command("align a.csv b.csv posts.csv --out out {options}".trim())
  expect result.exit_code == 0
  result.stdout
}

// The options for the runs of `twist_survey`, whose odometers agree.
pub const no_drift = "--drift 0 --anchor-tolerance 0"

pub fn write_design(path: Str, sections: [Str]) {
  write_file(
    path,
    "channel,from_m,to_m,start,end,limit\n" + sections.map(row => "{row}\n").join(""),
  )
}

// The report, by a design with these sections.
pub fn report_by(sections: [Str], options: Str = "") -> Text {
  write_design("design.csv", sections)
  report_with("--design design.csv {options}")
}

// The report's lines from the one that begins so, as far as the end of any work list.
pub fn lines_from(heading: Str, report: Str) -> List<Text> {
  lines = report.cut_text("\nNo limit is set for:\n").0.lines().map(line => "{line}")
  first = lines.find_where(line => line.starts_with(heading)) else panic("there's no {heading}")
  expect lines[first - 1] == ""
  copy lines[first..]
}

fn text_of(path: Str) -> Text { read_file(path) else panic("{path} is missing") }

pub fn lines_of(path: Str) -> List<Text> { text_of(path).lines().map(line => "{line}") }

pub fn refusal(message: Str) -> CommandResult {
  CommandResult { exit_code: 2, stderr: "railalign: {message}\n" }
}

// 300 m of track with a grown dip and a hole.
pub fn short_survey() -> Survey {
  Scenario {
    length: 300_000,
    anchor_spacing: 300_000,
    patches: [Patch { from: 150_000, to: 200_000, kind: :missing }],
    defects: [Defect { at: 80_000, width: 4000, earlier_depth: 6.0, new_depth: 11.0 }],
  }.survey()
}

// A steep old defect in twist.
pub const bump: List<Plateau> = [
  (100_000, 101_500, 3.0),
  (100_250, 101_250, 6.0),
  (100_500, 101_000, 9.0),
  (100_750, 100_750, 12.0),
]

pub const possible_header = "channel,kind,from_m,to_m,peak_m,peak_new_m,earlier,new,change,doubt"

pub const work_header = "channel,state,from_m,to_m,peak_m,peak_new_m,new,nominal,limit,days,match"

// Aligns the files from `demo --out made`.
pub const align_made =
  "align made/made_up_earlier.csv made/made_up_new.csv made/made_up_anchors.csv"

// The report and the options

test "align reports the offset, the ambiguous stretches and the changes" with scenarios {
  with_files(short_survey(), () => {
    expect run_command("align a.csv b.csv posts.csv") == CommandResult {
      stdout: """
        Matched 230.000 m of the earlier run's 300.000 m.
        The new odometer's offset goes from 12.352 m to 13.075 m.

        Ambiguous, so no change is claimed:
          140.000 to 210.000 m: readings are missing

        level: 1 change of 2 or more (nominal 0.02)
          79.534 to 80.782 m: deterioration from -5.298 to -10.412 at 80.033 m

        gauge: 0 changes of 2 or more (nominal 1435.163)

        """,
    }
  })
}

test "a channel that only one run has is named" with scenarios {
  with_files(short_survey(), () => {
    write_file("c.csv", "m,level,twist\n0,1,1\n0.25,2,2\n")
    expect run_command("align a.csv c.csv posts.csv").stdout.ends_with(
      "\ngauge: not compared, since only one run has it\n\ntwist: not compared, since only one run has it\n"
    )
  })
}

test "the options reach the library" with scenarios {
  with_files(short_survey(), () => {
    expect run_command(
      "align a.csv b.csv posts.csv --threshold 9 --threshold-for gauge=3 --nominal level=0"
    ).stdout.contains("level: 0 changes of 9 or more (nominal 0)\n\ngauge: 0 changes of 3 or more")
    expect run_command("align a.csv b.csv posts.csv --max-uncertainty 0.01").stdout
      .starts_with("Matched 0.000 m")
    expect run_command("align a.csv b.csv posts.csv --drift 0.01 --anchor-tolerance 0").exit_code
      == 1
  })
}

test "the limits are converted exactly" {
  settings = Settings {
    out: none,
    drift: 1.2345,
    anchor_tolerance: 2.501,
    max_uncertainty: 0.753,
    threshold_for: [],
    nominal: [],
    design: none,
    days: none,
    ahead: none,
    margin: 999.999,
  }

  expect settings.options() == aligner.Options {
    limits: Limits { drift: 12_345, anchor_tolerance: 2501 },
    max_uncertainty: 753,
    margin: 999_999,
  }
}

test "each file may have its own separator" with scenarios {
  with_machine(() => {
    expect run_command("demo --out made").exit_code == 0
    with_commas = run_command(align_made)
    for (name, separator) in [("earlier", "\t"), ("new", "|"), ("anchors", ";")] {
      path = "made/made_up_{name}.csv"
      write_file(path, text_of(path).replace(",", separator))
    }

    expect with_commas.exit_code == 0 and run_command(align_made) == with_commas
  })
}

// The demo

test "the demo's report has no possible changes" with scenarios {
  with_machine(() => {
    expect run_command("demo") == CommandResult {
      stdout: """
        Matched 2380.000 m of the earlier run's 3000.000 m.
        The new odometer's offset goes from 12.358 m to 15.907 m.

        Ambiguous, so no change is claimed:
          610.000 to 790.000 m: the signals are too flat to match
          1190.000 to 1510.000 m: the signals repeat
          2190.000 to 2310.000 m: readings are missing

        level: 3 changes of 2 or more (nominal 0.002)
          249.274 to 250.523 m: deterioration from -5.599 to -10.563 at 249.773 m
          1749.265 to 1750.762 m: deterioration from -0.339 to -9.153 at 1750.013 m
          2598.284 to 2601.282 m: improvement from -11.505 to -3.323 at 2599.783 m

        gauge: 0 changes of 2 or more (nominal 1435.019)

        The truth about these made-up runs:
          600.000 to 800.000 m is flat
          1200.000 to 1500.000 m is repetitive
          2200.000 to 2300.000 m is missing
          the dip in level at 250.000 m was 6 mm deep and is now 11
          the dip in level at 450.000 m was 12 mm deep and is now 12
          the dip in level at 700.000 m was 0 mm deep and is now 6
          the dip in level at 1750.000 m was 0 mm deep and is now 9
          the dip in level at 2600.000 m was 12 mm deep and is now 3
          in matched track, the mapping is off by 12 mm on average, and 61 at most

        """,
    }
  })
}

test "the demo finds what it planted, and its files give the same answer again" with scenarios {
  with_files(short_survey(), () => {
    shown = run_command("demo --out made")
    expect lines_of("made/ambiguous.csv")[1..].filter_map(line => line.cut_last(',').1)
      == ["flat", "repetitive", "missing"]
    expect lines_of("made/changes.csv")[1..].map(line => "{line.cut('.').0}")
      == ["level,deterioration,249", "level,deterioration,1749", "level,improvement,2598"]

    again = run_command(align_made)
    expect shown.stdout.starts_with(again.stdout + "\nThe truth about these made-up runs:\n")
  })
}

test "the demo's possible.csv is empty, even if a reading in an ambiguous stretch moves"
    with scenarios {
  with_files(short_survey(), () => {
    shown = run_command("demo --out made")
    expect lines_of("made/possible.csv") == [possible_header]

    new = text_of("made/made_up_new.csv")
    expect new.count("\n713.090,-6.051,") == 1
    write_file("c.csv", new.replace("\n713.090,-6.051,", "\n713.090,-9.051,"))
    edited = run_command("align made/made_up_earlier.csv c.csv made/made_up_anchors.csv --out out")
    expect shown.stdout.starts_with(edited.stdout + "\nThe truth about these made-up runs:\n")
    expect lines_of("out/possible.csv") == [possible_header]
  })
}

// The files in --out

test "--out gets the mapping, the resampled run, the changes and the ambiguous stretches"
    with scenarios {
  with_files(short_survey(), () => {
    expect run_command("align a.csv b.csv posts.csv --out results").exit_code == 0
    expect lines_of("results/ambiguous.csv") == ["from_m,to_m,cause", "140.000,210.000,missing"]
    expect lines_of("results/changes.csv") == [
      "channel,kind,from_m,to_m,peak_m,peak_new_m,earlier,new,change",
      "level,deterioration,79.534,80.782,80.033,92.590,-5.298,-10.412,-5.114",
    ]

    mapping = lines_of("results/mapping.csv")
    expect mapping[..2] == ["earlier_m,new_m", "0.000,12.352"]
      and mapping.last() == "300.000,313.075"

    resampled = lines_of("results/resampled.csv")
    expect resampled.size == 1202
    expect resampled[0]
      == "earlier_m,new_m,match,uncertainty_m,level_earlier,level_new,level_change,gauge_earlier,gauge_new,gauge_change"
    expect resampled[321]
      == "80.000,92.556,matched,0.259,-5.298,-10.380992,-5.082992,1435.07,1435.025064,-0.044936"
    expect resampled[581] == "145.000,157.798,ambiguous,,-0.088,,,1435.709,,"
  })
}

test "a defect in a later channel reaches the report and the tables" with scenarios {
  with_files(short_survey(), () => {
    earlier = inputs.read_run(text_of("a.csv"))
    write_file("c.csv", outputs.run_text(helpers.with_columns(earlier, [
      "twist", "gauge", "level",
    ])))
    expect run_command("align c.csv b.csv posts.csv --out results").stdout
      .contains("level: 1 change of 2 or more (nominal 0.02)\n  79.534 to 80.782 m: deterioration")
    expect lines_of("results/changes.csv")[1..]
      == ["level,deterioration,79.534,80.782,80.033,92.590,-5.298,-10.412,-5.114"]
    expect lines_of("results/resampled.csv")[321]
      == "80.000,92.556,matched,0.259,1435.07,1435.025064,-0.044936,-5.298,-10.380992,-5.082992"
  })
}

test "--out never overwrites an input, and says so if it can't be written" with scenarios {
  with_files(short_survey(), () => {
    name = each("mapping.csv", "possible.csv")
    write_file(name, "earlier_m,new_m\n0,12\n")
    expect run_command("align a.csv b.csv {name} --out .")
      == refusal("--out would overwrite {name}")
    expect read_file(name) == "earlier_m,new_m\n0,12\n"
    expect run_command("align a.csv b.csv posts.csv --out a.csv").exit_code == 3
  })
}

test "--out never overwrites the design" with scenarios {
  (command, name) = each(
    ("align a.csv b.csv posts.csv", "changes.csv"),
    ("align a.csv b.csv posts.csv", "work.csv"),
    ("demo", "work.csv"),
    ("demo", "made_up_anchors.csv"),
  )

  with_files(short_survey(), () => {
    write_design(name, ["level,0,100,0,0,5"])
    before = read_file(name)
    expect run_command("{command} --design {name} --out .")
      == refusal("--out would overwrite {name}")
    expect read_file(name) == before and read_file("mapping.csv") is none
  })
}

test "an input named work.csv is only in the way if there's a design" with scenarios {
  with_files(short_survey(), () => {
    write_file("work.csv", "earlier_m,new_m\n0,12\n")
    write_design("design.csv", [])
    expect run_command("align a.csv b.csv work.csv --out . --design design.csv")
      == refusal("--out would overwrite work.csv")
    expect run_command("align a.csv b.csv work.csv --out .").exit_code == 0
    expect read_file("work.csv") == "earlier_m,new_m\n0,12\n"
  })
}

// Anchors that contradict each other

test "anchors that contradict each other are reported" with scenarios {
  with_files(short_survey(), () => {
    write_file("bad.csv", "name,earlier_m,new_m\nbridge,0,12\nswitch,100,125\nsignal,110,122\n")
    expect run_command("align a.csv b.csv bad.csv") == CommandResult {
      exit_code: 1,
      stdout: """
        These anchors contradict each other, so nothing was aligned:
          bridge (0.000 m) and switch (100.000 m) are 100.000 m apart in the earlier run, but 113.000 m in the new
          switch (100.000 m) and signal (110.000 m) are in opposite orders in the two runs

        """,
      stderr: "railalign: mend or remove the wrong anchors, or raise --drift or --anchor-tolerance\n",
    }
  })
}

fn write_anchors(rows: [Str]) {
  write_file("other.csv", "name,earlier_m,new_m\n" + rows.map(row => "{row}\n").join(""))
}

test "anchors may swap places by what the tolerance and the drift explain" with scenarios {
  with_files(demo_survey(), () => {
    write_anchors(["a,0,13", "b,1,11.995"])
    expect run_command("align a.csv b.csv other.csv").exit_code == 0

    write_anchors(["a,0,13", "b,1,11.994"])
    result = run_command("align a.csv b.csv other.csv")
    expect result.exit_code == 1
    expect result.stdout.contains(
      "a (0.000 m) and b (1.000 m) are in opposite orders in the two runs"
    )
  })
}

fn tables_in_out() -> List<Text> { Output.all.map(output => text_of("out/{output.name}.csv")) }

test "a contradiction leaves the old files in --out, and no design leaves the old work.csv"
    with scenarios {
  with_files(demo_survey(), () => {
    _ = report_by(["level,0,3000,0,0,8"])
    (before, work_before) = (tables_in_out(), lines_of("out/work.csv"))
    expect lines_of("out/changes.csv").size == 4 and work_before.size == 4

    write_anchors(["post,0,12", "post,100,125"])
    result = run_command("align a.csv b.csv other.csv --out out")
    expect result.exit_code == 1 and tables_in_out() == before
    expect result.stdout.contains(
      "post (0.000 m) and post (100.000 m) are 100.000 m apart in the earlier run, but 113.000 m in the new"
    )

    _ = report_with("--threshold 50")
    expect lines_of("out/changes.csv")
      == ["channel,kind,from_m,to_m,peak_m,peak_new_m,earlier,new,change"]
    expect lines_of("out/work.csv") == work_before
  })
}

// Bad input

test "bad input is refused, with its file and line" with scenarios {
  with_files(short_survey(), () => {
    write_file("twist.csv", "m,twist\n0,1\n1,2\n")
    write_file("typo.csv", "m,level\n0,1\n1,x\n")
    write_file("none.csv", "name,earlier_m,new_m\n")
    expect run_command("align x b.csv posts.csv") == refusal(`"x": no such file or folder`)
    expect run_command("align a.csv typo.csv posts.csv")
      == refusal(`typo.csv: line 3: level "x" is not a number`)
    expect run_command("align a.csv twist.csv posts.csv")
      == refusal("the runs have no channel of the same name")
    expect run_command("align a.csv b.csv none.csv") == refusal("at least one anchor is needed")
    expect run_command("align a.csv b.csv posts.csv --nominal cant=0")
      == refusal("the runs don't both have a channel named cant")
    for option in ["--drift 101", "--drift -1", "--threshold 0", "--anchor-tolerance -1"] {
      expect run_command("align a.csv b.csv posts.csv {option}").exit_code == 2
    }
  })
}

test "a bad design is refused by its line, and nothing is written" with scenarios {
  (sections, problem) = each(
    (
      "level,0,100,0,0,5\nlevel,99.999,200,0,0,5",
      "line 3: this section of level overlaps the one on line 2",
    ),
    ("level,100,100,0,0,5", `line 2: from_m "100" is not below to_m`),
    ("level,0,100,0,0,0", `line 2: limit "0" is not above 0`),
    ("cant,0,100,0,0,5", `line 2: channel "cant" is not in both runs`),
  )

  with_files(short_survey(), () => {
    write_design("design.csv", [sections])
    for command in ["demo", "align a.csv b.csv posts.csv"] {
      expect run_command("{command} --design design.csv --out out")
        == refusal("design.csv: {problem}")
      expect read_file("out/mapping.csv") is none
    }
  })
}

test "only a design's first fault is reported, and before any contradiction" with scenarios {
  with_files(demo_survey(), () => {
    write_anchors(["post,0,12", "post,100,125"])
    write_design("design.csv", ["level,0,100,0,0,0", "level,200,100,0,0,5"])
    expect run_command("align a.csv b.csv other.csv --design design.csv")
      == refusal(`design.csv: line 2: limit "0" is not above 0`)
  })
}

test "days that are out of range, or have nothing to go with, are refused" with scenarios {
  (options, problem) = each(
    ("--days 60", "--days needs --design"),
    ("--design design.csv --ahead 30", "--ahead needs --days"),
    ("--design design.csv --days 0", "--days"),
    ("--design design.csv --days 100001", "--days"),
    ("--design design.csv --days 1.5", "--days"),
    ("--design design.csv --days 60 --ahead 0", "--ahead"),
    ("--design design.csv --days 60 --ahead 100001", "--ahead"),
  )

  with_machine(() => {
    write_design("design.csv", ["level,0,100,0,0,5"])
    result = run_command("demo {options} --out out")
    expect result.exit_code == 2 and result.stdout == "" and read_file("out/mapping.csv") is none
    expect result.stderr.lines()[0].contains(problem)
  })
}

test "a margin that's out of range, too fine or not a number is refused" with scenarios {
  margin = each("-1", "1000.001", "0.0005", "wide")
  with_files(short_survey(), () => {
    for command in ["demo", "align a.csv b.csv posts.csv"] {
      result = run_command("{command} --margin {margin} --out out")
      expect result.exit_code == 2 and result.stdout == "" and read_file("out/mapping.csv") is none
      expect result.stderr.lines()[0].contains("--margin")
    }
  })
}
