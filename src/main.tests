// These tests run the real main on a simulated machine.
import server/scenarios { CommandResult, read_file, run_command, write_file }
import ./helpers { Dropout, Piece, demo_survey, twist_survey, with_dropout }
import ./made_up { Defect, Patch, Scenario }
import ./units { Amount, meters_text }

fn with_machine(scene: fn()) { scenarios.run(main, autostart: false, () => scene()) }

// The machine has the survey's two runs in a.csv and b.csv, and its anchors in posts.csv.
fn with_files(survey: Survey, scene: fn()) {
  with_machine(() => {
    write_file("a.csv", inputs.run_text(survey.earlier))
    write_file("b.csv", inputs.run_text(survey.new))
    write_file("posts.csv", inputs.anchors_text(survey.anchors))
    scene()
  })
}

// Aligns those files, which has to succeed, and returns the report. The tables go in out/.
fn report_with(options: Str = "") -> Text {
  result = run_command("align a.csv b.csv posts.csv --out out {options}".trim())
  expect result.exit_code == 0
  result.stdout
}

// The options for the runs of `twist_survey`, whose odometers agree.
const no_drift = "--drift 0 --anchor-tolerance 0"

// 300 m of track with a grown dip and a hole.
fn short_survey() -> Survey {
  Scenario {
    length: 300_000,
    anchor_spacing: 300_000,
    patches: [Patch { from: 150_000, to: 200_000, kind: :missing }],
    defects: [Defect { at: 80_000, width: 4000, earlier_depth: 6.0, new_depth: 11.0 }],
  }.survey()
}

fn refusal(message: Str) -> CommandResult {
  CommandResult { exit_code: 2, stderr: "railalign: {message}\n" }
}

test "align reports the offset, the ambiguous stretches and the changes" with scenarios {
  with_files(short_survey(), () => {
    expect run_command("align a.csv b.csv posts.csv") == CommandResult {
      stdout: """
        Matched 230.000 m of the earlier run's 300.000 m.
        The new odometer's offset goes from 12.352 m to 13.075 m.

        Ambiguous, so no change is claimed:
          140.000 to 210.000 m: readings are missing

        level: 1 change of 2 or more (nominal 0.02)
          79.534 to 80.782 m: deterioration from -5.298 to -10.412 at 80.033 m

        gauge: 0 changes of 2 or more (nominal 1435.163)

        """,
    }
  })
}

test "the options reach the library" with scenarios {
  with_files(short_survey(), () => {
    expect run_command(
      "align a.csv b.csv posts.csv --threshold 9 --threshold-for gauge=3 --nominal level=0"
    ).stdout.contains("level: 0 changes of 9 or more (nominal 0)\n\ngauge: 0 changes of 3 or more")
    expect run_command("align a.csv b.csv posts.csv --max-uncertainty 0.01").stdout
      .starts_with("Matched 0.000 m")
    expect run_command("align a.csv b.csv posts.csv --drift 0.01 --anchor-tolerance 0").exit_code
      == 1
  })
}

test "the limits are converted exactly" {
  settings = Settings {
    out: none,
    drift: 1.2345,
    anchor_tolerance: 2.501,
    max_uncertainty: 0.753,
    threshold_for: [],
    nominal: [],
    design: none,
    days: none,
    ahead: none,
    margin: 999.999,
  }

  expect settings.options() == aligner.Options {
    limits: Limits { drift: 12_345, anchor_tolerance: 2501 },
    max_uncertainty: 753,
    margin: 999_999,
  }
}

test "anchors that contradict each other are reported" with scenarios {
  with_files(short_survey(), () => {
    write_file("bad.csv", "name,earlier_m,new_m\nbridge,0,12\nswitch,100,125\nsignal,110,122\n")
    expect run_command("align a.csv b.csv bad.csv") == CommandResult {
      exit_code: 1,
      stdout: """
        These anchors contradict each other, so nothing was aligned:
          bridge (0.000 m) and switch (100.000 m) are 100.000 m apart in the earlier run, but 113.000 m in the new
          switch (100.000 m) and signal (110.000 m) are in opposite orders in the two runs

        """,
      stderr: "railalign: mend or remove the wrong anchors, or raise --drift or --anchor-tolerance\n",
    }
  })
}

test "a channel that only one run has is named" with scenarios {
  with_files(short_survey(), () => {
    write_file("c.csv", "m,level,twist\n0,1,1\n0.25,2,2\n")
    expect run_command("align a.csv c.csv posts.csv").stdout.ends_with(
      "\ngauge: not compared, since only one run has it\n\ntwist: not compared, since only one run has it\n"
    )
  })
}

test "bad input is refused, with its file and line" with scenarios {
  with_files(short_survey(), () => {
    write_file("twist.csv", "m,twist\n0,1\n1,2\n")
    write_file("typo.csv", "m,level\n0,1\n1,x\n")
    write_file("none.csv", "name,earlier_m,new_m\n")
    expect run_command("align x b.csv posts.csv") == refusal(`"x": no such file or folder`)
    expect run_command("align a.csv typo.csv posts.csv")
      == refusal(`typo.csv: line 3: level "x" is not a number`)
    expect run_command("align a.csv twist.csv posts.csv")
      == refusal("the runs have no channel of the same name")
    expect run_command("align a.csv b.csv none.csv") == refusal("at least one anchor is needed")
    expect run_command("align a.csv b.csv posts.csv --nominal cant=0")
      == refusal("the runs don't both have a channel named cant")
    for option in ["--drift 101", "--drift -1", "--threshold 0", "--anchor-tolerance -1"] {
      expect run_command("align a.csv b.csv posts.csv {option}").exit_code == 2
    }
  })
}

fn lines_of(path: Str) -> List<Text> {
  text = read_file(path) else panic("{path} is missing")
  text.lines().map(line => "{line}")
}

test "--out gets the mapping, the resampled run, the changes and the ambiguous stretches"
    with scenarios {
  with_files(short_survey(), () => {
    expect run_command("align a.csv b.csv posts.csv --out results").exit_code == 0
    expect lines_of("results/ambiguous.csv") == ["from_m,to_m,cause", "140.000,210.000,missing"]
    expect lines_of("results/changes.csv") == [
      "channel,kind,from_m,to_m,peak_m,peak_new_m,earlier,new,change",
      "level,deterioration,79.534,80.782,80.033,92.590,-5.298,-10.412,-5.114",
    ]

    mapping = lines_of("results/mapping.csv")
    expect mapping[..2] == ["earlier_m,new_m", "0.000,12.352"]
      and mapping.last() == "300.000,313.075"

    resampled = lines_of("results/resampled.csv")
    expect resampled.size == 1202
    expect resampled[0]
      == "earlier_m,new_m,match,uncertainty_m,level_earlier,level_new,level_change,gauge_earlier,gauge_new,gauge_change"
    expect resampled[321]
      == "80.000,92.556,matched,0.259,-5.298,-10.380992,-5.082992,1435.07,1435.025064,-0.044936"
    expect resampled[581] == "145.000,157.798,ambiguous,,-0.088,,,1435.709,,"
  })
}

test "a defect in a later channel reaches the report and the tables" with scenarios {
  with_files(short_survey(), () => {
    earlier = inputs.read_run(read_file("a.csv") else panic("a.csv is missing"))
    write_file("c.csv", inputs.run_text(helpers.with_columns(earlier, ["twist", "gauge", "level"])))
    expect run_command("align c.csv b.csv posts.csv --out results").stdout
      .contains("level: 1 change of 2 or more (nominal 0.02)\n  79.534 to 80.782 m: deterioration")
    expect lines_of("results/changes.csv")[1..]
      == ["level,deterioration,79.534,80.782,80.033,92.590,-5.298,-10.412,-5.114"]
    expect lines_of("results/resampled.csv")[321]
      == "80.000,92.556,matched,0.259,1435.07,1435.025064,-0.044936,-5.298,-10.380992,-5.082992"
  })
}

test "--out never overwrites an input, and says so if it can't be written" with scenarios {
  with_files(short_survey(), () => {
    name = each("mapping.csv", "possible.csv")
    write_file(name, "earlier_m,new_m\n0,12\n")
    expect run_command("align a.csv b.csv {name} --out .")
      == refusal("--out would overwrite {name}")
    expect read_file(name) == "earlier_m,new_m\n0,12\n"
    expect run_command("align a.csv b.csv posts.csv --out a.csv").exit_code == 3
  })
}

test "the demo finds what it planted, and its files give the same answer again" with scenarios {
  with_files(short_survey(), () => {
    shown = run_command("demo --out made")
    expect lines_of("made/ambiguous.csv")[1..].filter_map(line => line.cut_last(',').1)
      == ["flat", "repetitive", "missing"]
    expect lines_of("made/changes.csv")[1..].map(line => "{line.cut('.').0}")
      == ["level,deterioration,249", "level,deterioration,1749", "level,improvement,2598"]

    again =
      run_command("align made/made_up_earlier.csv made/made_up_new.csv made/made_up_anchors.csv")
    expect shown.stdout.starts_with(again.stdout + "\nThe truth about these made-up runs:\n")
  })
}

test "rows that the new run lacks are counted, just as empty ones are" with scenarios {
  recording = each(helpers.Recording.all)
  dropout = Dropout { pass: :new, recording, from: 1_763_000, to: 1_767_000 }
  with_files(with_dropout(demo_survey(), dropout), () => {
    report = report_with()
    expect report == """
      Matched 2380.000 m of the earlier run's 3000.000 m.
      The new odometer's offset goes from 12.358 m to 15.907 m.

      Ambiguous, so no change is claimed:
        610.000 to 790.000 m: the signals are too flat to match
        1190.000 to 1510.000 m: the signals repeat
        2190.000 to 2310.000 m: readings are missing

      level: 2 changes of 2 or more (nominal 0.002)
        249.274 to 250.523 m: deterioration from -5.599 to -10.563 at 249.773 m
        2598.284 to 2601.282 m: improvement from -11.505 to -3.323 at 2599.783 m
        16 rows of matched track not compared, for lack of readings

      gauge: 0 changes of 2 or more (nominal 1435.019)
        16 rows of matched track not compared, for lack of readings

      """
  })
}

test "two lost rows are counted but one isn't, and the dip beside them still shows" with scenarios {
  (from, to, mentions) = each((1_763_000, 1_763_500, 2), (1_763_090, 1_763_090, 0))
  dropout = Dropout { pass: :new, recording: :no_rows, from, to }
  with_files(with_dropout(demo_survey(), dropout), () => {
    report = report_with()
    expect report.count("not compared") == mentions
    expect report.count("  2 rows of matched track not compared, for lack of readings\n")
      == mentions
    expect report.contains("deterioration from -0.339 to -9.153 at 1750.0")
  })
}

test "a single row of empty cells is mentioned" with scenarios {
  dropout = Dropout { pass: :new, recording: :empty_cells, from: 1_763_090, to: 1_763_090 }
  with_files(with_dropout(demo_survey(), dropout), () => {
    report = report_with()
    expect report.count("  1 row of matched track not compared, for lack of readings\n") == 2
  })
}

test "a short dropout is reported as missing readings, and not as flat track" with scenarios {
  (dropout, from, to) = each(
    (Dropout { pass: :new, recording: :empty_cells, from: 1_760_000, to: 1_772_000 }, 1740, 1770),
    (Dropout { pass: :new, recording: :no_rows, from: 1_760_000, to: 1_772_000 }, 1740, 1770),
    (Dropout { pass: :earlier, recording: :no_rows, from: 1_744_000, to: 1_756_000 }, 1730, 1770),
    (Dropout { pass: :new, recording: :empty_cells, from: 1_755_000, to: 1_775_000 }, 1730, 1770),
  )

  with_files(with_dropout(demo_survey(), dropout), () => {
    report = report_with()
    expect report.contains("\n  {from}.000 to {to}.000 m: readings are missing\n")
    expect not report.contains("not compared")
    expect lines_of("out/ambiguous.csv")[1..] == [
      "610.000,790.000,flat",
      "1190.000,1510.000,repetitive",
      "{from}.000,{to}.000,missing",
      "2190.000,2310.000,missing",
    ]
  })
}

test "a flat patch with a dropout in it is still reported as flat" with scenarios {
  dropout = Dropout { pass: :new, recording: :empty_cells, from: 660_000, to: 672_000 }
  with_files(with_dropout(demo_survey(), dropout), () => {
    report = report_with()
    expect report.contains("\n  610.000 to 790.000 m: the signals are too flat to match\n")
    expect not report.contains("not compared")
  })
}

test "matched track that the new run stopped short of is mentioned" with scenarios {
  dropout = Dropout { pass: :new, recording: :no_rows, from: 3_012_000, to: 3_020_000 }
  with_files(with_dropout(demo_survey(), dropout), () => {
    report = report_with()
    expect report.count("  15 rows of matched track not compared, for lack of readings\n") == 2
  })
}

// The end of the report, from twist's heading on, for two runs that differ only in twist.
fn twist_lines() -> List<Text> {
  lines = report_with(no_drift).lines().map(line => "{line}")
  expect lines[0] == "Matched 600.000 m of the earlier run's 600.000 m."
  expect lines[1] == "The new odometer's offset goes from 0.000 m to 0.000 m."
  expect lines[3].starts_with("level: 0 changes") and lines[4] == ""
  copy lines[5..]
}

const bump: List<Piece> = [
  (100_000, 101_500, 3.0),
  (100_250, 101_250, 6.0),
  (100_500, 101_000, 9.0),
  (100_750, 100_750, 12.0),
]

const possible_header = "channel,kind,from_m,to_m,peak_m,peak_new_m,earlier,new,change,doubt"

test "growth on the side of a bump is a possible change" with scenarios {
  with_files(twist_survey(bump, bump + [(100_250, 100_250, 10.0)]), () => {
    expect twist_lines() == [
      "twist: 0 changes of 2 or more (nominal 0)",
      "  100.250 to 100.250 m: possible deterioration from 6 to 10 at 100.250 m (could be misalignment)",
    ]

    expect lines_of("out/changes.csv").size == 1
    expect lines_of("out/possible.csv") == [
      possible_header,
      "twist,deterioration,100.250,100.250,100.250,100.250,6,10,4,misalignment",
    ]
  })
}

test "a possible change is at least the threshold" with scenarios {
  with_files(twist_survey(bump, bump + [(100_250, 100_250, 8.0)]), () => {
    expect twist_lines()[1..] == [
      "  100.250 to 100.250 m: possible deterioration from 6 to 8 at 100.250 m (could be misalignment)",
    ]
  })
}

test "a little less than the threshold is in neither list" with scenarios {
  with_files(twist_survey(bump, bump + [(100_250, 100_250, 7.999)]), () => {
    expect twist_lines() == ["twist: 0 changes of 2 or more (nominal 0)"]
    expect lines_of("out/possible.csv") == [possible_header]
  })
}

test "a reading within a meter of a change that moved the same way isn't listed again"
    with scenarios {
  with_files(
    twist_survey(bump, bump + [(100_250, 100_250, 10.0), (101_250, 101_250, 20.0)]),
    () => {
      expect twist_lines() == [
        "twist: 1 change of 2 or more (nominal 0)",
        "  101.250 to 101.250 m: deterioration from 9 to 20 at 101.250 m",
      ]
    },
  )
}

test "possible changes come after the changes, and before the rows not compared" with scenarios {
  new = bump + [(100_250, 100_250, 10.0), (101_500, 101_500, 20.0), (50_000, 50_000, none)]
  with_files(twist_survey(bump, new), () => {
    expect twist_lines() == [
      "twist: 1 change of 2 or more (nominal 0)",
      "  101.500 to 101.500 m: deterioration from 6 to 20 at 101.500 m",
      "  100.250 to 100.250 m: possible deterioration from 6 to 10 at 100.250 m (could be misalignment)",
      "  1 row of matched track not compared, for lack of readings",
    ]
  })
}

test "the demo's report has no possible changes" with scenarios {
  with_machine(() => {
    expect run_command("demo") == CommandResult {
      stdout: """
        Matched 2380.000 m of the earlier run's 3000.000 m.
        The new odometer's offset goes from 12.358 m to 15.907 m.

        Ambiguous, so no change is claimed:
          610.000 to 790.000 m: the signals are too flat to match
          1190.000 to 1510.000 m: the signals repeat
          2190.000 to 2310.000 m: readings are missing

        level: 3 changes of 2 or more (nominal 0.002)
          249.274 to 250.523 m: deterioration from -5.599 to -10.563 at 249.773 m
          1749.265 to 1750.762 m: deterioration from -0.339 to -9.153 at 1750.013 m
          2598.284 to 2601.282 m: improvement from -11.505 to -3.323 at 2599.783 m

        gauge: 0 changes of 2 or more (nominal 1435.019)

        The truth about these made-up runs:
          600.000 to 800.000 m is flat
          1200.000 to 1500.000 m is repetitive
          2200.000 to 2300.000 m is missing
          the dip in level at 250.000 m was 6 mm deep and is now 11
          the dip in level at 450.000 m was 12 mm deep and is now 12
          the dip in level at 700.000 m was 0 mm deep and is now 6
          the dip in level at 1750.000 m was 0 mm deep and is now 9
          the dip in level at 2600.000 m was 12 mm deep and is now 3
          in matched track, the mapping is off by 12 mm on average, and 61 at most

        """,
    }
  })
}

test "the demo's possible.csv is empty, even if a reading in an ambiguous stretch moves"
    with scenarios {
  with_files(short_survey(), () => {
    shown = run_command("demo --out made")
    expect lines_of("made/possible.csv") == [possible_header]

    new = read_file("made/made_up_new.csv") else panic("the new run is missing")
    expect new.count("\n713.090,-6.051,") == 1
    write_file("c.csv", new.replace("\n713.090,-6.051,", "\n713.090,-9.051,"))
    edited = run_command("align made/made_up_earlier.csv c.csv made/made_up_anchors.csv --out out")
    expect shown.stdout.starts_with(edited.stdout + "\nThe truth about these made-up runs:\n")
    expect lines_of("out/possible.csv") == [possible_header]
  })
}

const spread: List<Piece> = [(300_000, 500_000, 4.0), (350_000, 350_000, 16.0)]

test "each of two defects in a long change is named" with scenarios {
  with_files(twist_survey([], spread + [(450_000, 450_000, 13.0)]), () => {
    expect twist_lines() == [
      "twist: 2 changes of 2 or more (nominal 0)",
      "  300.000 to 350.250 m: deterioration from 0 to 16 at 350.000 m",
      "  350.500 to 500.000 m: deterioration from 0 to 13 at 450.000 m",
    ]
  })
}

test "a second defect is named if it stands out by the threshold" with scenarios {
  with_files(twist_survey([], spread + [(450_000, 450_000, 6.0)]), () => {
    expect twist_lines() == [
      "twist: 2 changes of 2 or more (nominal 0)",
      "  300.000 to 350.250 m: deterioration from 0 to 16 at 350.000 m",
      "  350.500 to 500.000 m: deterioration from 0 to 6 at 450.000 m",
    ]
  })
}

test "a long change isn't split for less than the threshold" with scenarios {
  with_files(twist_survey([], spread + [(450_000, 450_000, 5.999)]), () => {
    expect twist_lines() == [
      "twist: 1 change of 2 or more (nominal 0)",
      "  300.000 to 500.000 m: deterioration from 0 to 16 at 350.000 m",
    ]
  })
}

test "a possible change is split in the same way" with scenarios {
  earlier: List<Piece> = [(100_000, 100_000, 9.0), (100_500, 100_500, 9.0), (101_000, 101_000, 9.0)]
  new = earlier + [(99_750, 99_750, 6.0), (100_250, 100_250, 3.0), (100_750, 100_750, 5.0)]
  with_files(twist_survey(earlier, new), () => {
    expect twist_lines()[1..] == [
      "  99.750 to 100.250 m: possible deterioration from 0 to 6 at 99.750 m (could be misalignment)",
      "  100.750 to 100.750 m: possible deterioration from 0 to 5 at 100.750 m (could be misalignment)",
    ]
  })
}

const old_dip: List<Piece> = [(200_000, 202_000, 8.0)]

test "an improvement is only possible where the sensor reads one value for 10 m" with scenarios {
  with_files(twist_survey(old_dip, [(194_750, 194_750, 0.1), (205_250, 205_250, 0.1)]), () => {
    expect twist_lines() == [
      "twist: 0 changes of 2 or more (nominal 0)",
      "  200.250 to 201.750 m: possible improvement from 8 to 0 at 200.250 m (the sensor may be stuck)",
    ]

    expect lines_of("out/changes.csv").size == 1
    expect lines_of("out/possible.csv")
      == [possible_header, "twist,improvement,200.250,201.750,200.250,200.250,8,0,-8,stuck"]
  })
}

test "an improvement is believed where the sensor reads one value for less" with scenarios {
  with_files(twist_survey(old_dip, [(194_750, 194_750, 0.1), (205_000, 205_000, 0.1)]), () => {
    expect twist_lines() == [
      "twist: 1 change of 2 or more (nominal 0)",
      "  200.250 to 201.750 m: improvement from 8 to 0 at 200.250 m",
    ]
  })
}

test "a deterioration is a change, though the sensor reads one value" with scenarios {
  with_files(twist_survey([], [(300_000, 320_000, 5.0)]), () => {
    expect twist_lines() == [
      "twist: 1 change of 2 or more (nominal 0)",
      "  300.000 to 320.000 m: deterioration from 0 to 5 at 300.000 m",
    ]
  })
}

test "possible changes are in order along the track, whichever list they came from" with scenarios {
  earlier = bump + old_dip + [(50_000, 50_000, 7.0), (400_000, 400_000, 7.0)]
  new = bump + [(100_250, 100_250, 10.0), (400_000, 400_000, 1.0)]
  with_files(twist_survey(earlier, new), () => {
    expect twist_lines() == [
      "twist: 0 changes of 2 or more (nominal 0)",
      "  50.000 to 50.000 m: possible improvement from 7 to 0 at 50.000 m (the sensor may be stuck)",
      "  100.250 to 100.250 m: possible deterioration from 6 to 10 at 100.250 m (could be misalignment)",
      "  200.250 to 201.750 m: possible improvement from 8 to 0 at 200.250 m (the sensor may be stuck)",
      "  400.000 to 400.000 m: possible improvement from 7 to 1 at 400.000 m (could be misalignment)",
    ]
  })
}

fn write_design(path: Str, sections: [Str]) {
  write_file(
    path,
    "channel,from_m,to_m,start,end,limit\n" + sections.map(row => "{row}\n").join(""),
  )
}

// The report, by a design with these sections.
fn report_by(sections: [Str], options: Str = "") -> Text {
  write_design("design.csv", sections)
  report_with("--design design.csv {options}")
}

// What the two channels after level read in one run.
data Shape { twist: List<Piece> = [], cant: List<Piece> = [] }

// Two runs with these shapes, which match exactly.
fn shaped(earlier: Shape, new: Shape) -> Survey {
  survey = twist_survey(earlier.twist, new.twist)
  Survey {
    ..survey,
    earlier: helpers.with_channel(survey.earlier, "cant", earlier.cant),
    new: helpers.with_channel(survey.new, "cant", new.cant),
  }
}

// The report's lines from the one that begins so, as far as the end of any work list.
fn lines_from(heading: Str, report: Str) -> List<Text> {
  lines = report.cut_text("\nNo limit is set for:\n").0.lines().map(line => "{line}")
  first = lines.find_where(line => line.starts_with(heading)) else panic("there's no {heading}")
  expect lines[first - 1] == ""
  copy lines[first..]
}

// Cant rises evenly from 0 at 400 m to 100 at 500 m, but the new run has a sag at 450 m.
fn sagging_curve() -> Survey {
  var cant: List<Piece> = [(500_000, 600_000, 100.0)]
  for row in 0..400 {
    cant.push((400_000 + row * 250, 400_000 + row * 250, Amount.units(row * 250_000)))
  }

  shaped(Shape { cant }, Shape { cant: cant + [(450_000, 450_000, 42.0)] })
}

test "a sag in a curve's cant is a deterioration, by the design" with scenarios {
  with_files(sagging_curve(), () => {
    expect report_with(no_drift).contains("improvement from 49.75 to 42 at 450.000 m")
    for limit in ["5", "8", ""] {
      expect report_by(["cant,400,500,0,100,{limit}"], no_drift).lines()[5..9] == [
        "twist: 0 changes of 2 or more (nominal 0)",
        "",
        "cant: 1 change of 2 or more (nominal by design, else 0)",
        "  450.000 to 450.000 m: deterioration from 49.75 to 42 at 450.000 m",
      ]
    }
  })
}

test "a bad design is refused by its line, and nothing is written" with scenarios {
  (sections, problem) = each(
    (
      "level,0,100,0,0,5\nlevel,99.999,200,0,0,5",
      "line 3: this section of level overlaps the one on line 2",
    ),
    ("level,100,100,0,0,5", `line 2: from_m "100" is not below to_m`),
    ("level,0,100,0,0,0", `line 2: limit "0" is not above 0`),
    ("cant,0,100,0,0,5", `line 2: channel "cant" is not in both runs`),
  )

  with_files(short_survey(), () => {
    write_design("design.csv", [sections])
    for command in ["demo", "align a.csv b.csv posts.csv"] {
      expect run_command("{command} --design design.csv --out out")
        == refusal("design.csv: {problem}")
      expect read_file("out/mapping.csv") is none
    }
  })
}

test "--out never overwrites the design" with scenarios {
  (command, name) = each(
    ("align a.csv b.csv posts.csv", "changes.csv"),
    ("align a.csv b.csv posts.csv", "work.csv"),
    ("demo", "work.csv"),
    ("demo", "made_up_anchors.csv"),
  )

  with_files(short_survey(), () => {
    write_design(name, ["level,0,100,0,0,5"])
    before = read_file(name)
    expect run_command("{command} --design {name} --out .")
      == refusal("--out would overwrite {name}")
    expect read_file(name) == before and read_file("mapping.csv") is none
  })
}

// The work list's heading and sites, for runs that match exactly.
fn work_list(sections: [Str], options: Str = "") -> List<Text> {
  lines_from("Work list", report_by(sections, "{no_drift} {options}"))
}

test "a sag is listed if it's further from the design than its limit" with scenarios {
  with_files(sagging_curve(), () => {
    expect lines_from("cant: ", report_by(["cant,400,500,0,100,5"], no_drift))[2..] == [
      "",
      "Work list: 1 site",
      "  cant 450.000 to 450.000 m: 42 at 450.000 m (nominal 50) is over the limit of 5",
    ]

    expect work_list(["cant,400,500,0,100,8"]) == ["Work list: 0 sites"]
    expect work_list(["cant,400,500,0,100,"]) == ["Work list: 0 sites"]
  })
}

test "a bump that hasn't changed is listed, by the section that has each place" with scenarios {
  with_files(shaped(Shape { twist: bump }, Shape { twist: bump }), () => {
    expect work_list(["twist,0,600,0,0,8"], "--days 60")[1..]
      == ["  twist 100.500 to 101.000 m: 12 at 100.750 m (nominal 0) is over the limit of 8"]
    expect work_list(["twist,0,600,0,0,12"], "--days 60") == ["Work list: 0 sites"]
    expect work_list(["twist,100.75,600,0,0,20", "twist,0,100.75,0,0,8"], "--days 60")[1..]
      == ["  twist 100.500 to 100.500 m: 9 at 100.500 m (nominal 0) is over the limit of 8"]
  })
}

test "growth that's too little for a change is still forecast" with scenarios {
  with_files(
    shaped(Shape { twist: bump }, Shape { twist: bump + [(100_750, 100_750, 13.0)] }),
    () => {
      expect work_list(["twist,0,600,0,0,14.51"], "--days 60 --ahead 90")[1..] == [
        "  twist 100.750 to 100.750 m: 13 at 100.750 m (nominal 0) reaches the limit of 14.51 in 90 days",
      ]

      expect work_list(["twist,0,600,0,0,14.51"], "--days 60 --ahead 89") == ["Work list: 0 sites"]
      expect work_list(["twist,0,600,0,0,14.51"], "--days 60") == ["Work list: 0 sites"]
      expect work_list(["twist,0,600,0,0,14.51"], "--days 1")[1].ends_with(" of 14.51 in 1 day")
    },
  )
}

test "a bump that's a row out of line isn't forecast" with scenarios {
  later: List<Piece> = bump.map(((from, to, reading)) => (from + 250, to + 250, reading))
  with_files(shaped(Shape { twist: bump }, Shape { twist: later }), () => {
    expect work_list(["twist,0,600,0,0,14.51"], "--days 60 --ahead 90") == ["Work list: 0 sites"]
  })
}

const work_header = "channel,state,from_m,to_m,peak_m,peak_new_m,new,nominal,limit,days,match"

const six_sites = Shape {
  twist: [
    (200_000, 200_000, 8.0),
    (300_000, 300_000, 15.0),
    (301_000, 301_000, 9.0),
    (301_250, 301_250, -11.0),
    (400_000, 400_000, 11.0),
    (401_250, 401_250, 11.0),
  ],
  cant: [(500_000, 500_000, 8.0)],
}

test "all the channels' sites make one list, most urgent first" with scenarios {
  with_files(shaped(Shape {}, six_sites), () => {
    sites = work_list(["twist,0,600,0,0,10", "cant,0,600,0,0,4"], "--days 60")
    expect sites == [
      "Work list: 6 sites",
      "  cant 500.000 to 500.000 m: 8 at 500.000 m (nominal 0) is over the limit of 4",
      "  twist 300.000 to 301.000 m: 15 at 300.000 m (nominal 0) is over the limit of 10",
      "  twist 301.250 to 301.250 m: -11 at 301.250 m (nominal 0) is over the limit of 10",
      "  twist 400.000 to 400.000 m: 11 at 400.000 m (nominal 0) is over the limit of 10",
      "  twist 401.250 to 401.250 m: 11 at 401.250 m (nominal 0) is over the limit of 10",
      "  twist 200.000 to 200.000 m: 8 at 200.000 m (nominal 0) reaches the limit of 10 in 15 days",
    ]

    expect lines_of("out/work.csv") == [
      work_header,
      "cant,over,500.000,500.000,500.000,500.000,8,0,4,,matched",
      "twist,over,300.000,301.000,300.000,300.000,15,0,10,,matched",
      "twist,over,301.250,301.250,301.250,301.250,-11,0,10,,matched",
      "twist,over,400.000,400.000,400.000,400.000,11,0,10,,matched",
      "twist,over,401.250,401.250,401.250,401.250,11,0,10,,matched",
      "twist,due,200.000,200.000,200.000,200.000,8,0,10,15,matched",
    ]

    expect work_list(["twist,0,600,0,0,10", "cant,0,600,0,0,4"])
      == ["Work list: 5 sites"] + sites[1..6].map(line => line.replace("to 301.000", "to 300.000"))
  })
}

test "a reading that wasn't compared can be over, but not due" with scenarios {
  earlier = Shape { twist: [(200_000, 200_000, none), (300_000, 300_000, none)] }
  with_files(
    shaped(earlier, Shape { twist: [(200_000, 200_000, 8.0), (300_000, 300_000, 15.0)] }),
    () => {
      expect work_list(["twist,0,600,0,0,10"], "--days 60")[1..]
        == ["  twist 300.000 to 300.000 m: 15 at 300.000 m (nominal 0) is over the limit of 10"]
    },
  )
}

const align_made = "align made/made_up_earlier.csv made/made_up_new.csv made/made_up_anchors.csv"

test "a dip in an ambiguous stretch is listed, with its place uncertain" with scenarios {
  with_machine(() => {
    expect run_command("demo --out made").exit_code == 0
    changes =
      run_command(align_made).stdout.replace("nominal 0.002", "nominal by design, else 0.002")
    lacking = "\nNo limit is set for:\n  level: 2900.000 m of 3000.000 m\n  gauge: 3000.000 m of 3000.000 m\n"
    write_design("five.csv", ["level,650,750,0,0,5"])
    expect run_command("{align_made} --design five.csv --days 60 --out out").stdout
      == changes
        + """

          Work list: 1 site
            level 699.578 to 700.329 m: -6.075 at 700.079 m (nominal 0) is over the limit of 5 (place uncertain)

          """
        + lacking

    expect lines_of("out/work.csv")[1..]
      == ["level,over,699.578,700.329,700.079,713.340,-6.075,0,5,,uncertain"]

    write_design("seven.csv", ["level,650,750,0,0,7"])
    expect run_command("{align_made} --design seven.csv --days 60").stdout
      == changes + "\nWork list: 0 sites\n" + lacking
  })
}

test "an empty design only adds an empty list and its lack of limits, before the demo's truth"
    with scenarios {
  with_machine(() => {
    write_design("design.csv", [])
    plain = run_command("demo --out out")
    expect read_file("out/work.csv") is none
    expect run_command("demo --design design.csv --out out").stdout == plain.stdout.replace(
      "1435.019)\n\nThe truth",
      """
        1435.019)

        Work list: 0 sites

        No limit is set for:
          level: 3000.000 m of 3000.000 m
          gauge: 3000.000 m of 3000.000 m

        The truth
        """,
    )

    expect lines_of("out/work.csv") == [work_header]
  })
}

test "days that are out of range, or have nothing to go with, are refused" with scenarios {
  (options, problem) = each(
    ("--days 60", "--days needs --design"),
    ("--design design.csv --ahead 30", "--ahead needs --days"),
    ("--design design.csv --days 0", "--days"),
    ("--design design.csv --days 100001", "--days"),
    ("--design design.csv --days 1.5", "--days"),
    ("--design design.csv --days 60 --ahead 0", "--ahead"),
    ("--design design.csv --days 60 --ahead 100001", "--ahead"),
  )

  with_machine(() => {
    write_design("design.csv", ["level,0,100,0,0,5"])
    result = run_command("demo {options} --out out")
    expect result.exit_code == 2 and result.stdout == "" and read_file("out/mapping.csv") is none
    expect result.stderr.lines()[0].contains(problem)
  })
}

test "an input named work.csv is only in the way if there's a design" with scenarios {
  with_files(short_survey(), () => {
    write_file("work.csv", "earlier_m,new_m\n0,12\n")
    write_design("design.csv", [])
    expect run_command("align a.csv b.csv work.csv --out . --design design.csv")
      == refusal("--out would overwrite work.csv")
    expect run_command("align a.csv b.csv work.csv --out .").exit_code == 0
    expect read_file("work.csv") == "earlier_m,new_m\n0,12\n"
  })
}

const margin_of_ten = "Changes and sites include a margin of up to 10.000 m at each end."

const files_without_ranges: List<Text> = [
  "mapping", "resampled", "ambiguous", "made_up_earlier", "made_up_new", "made_up_anchors",
]

test "a margin widens the demo's changes, says so, and alters nothing else" with scenarios {
  with_machine(() => {
    plain = run_command("demo --out plain").stdout
    expect run_command("demo --margin 10 --out wide") == CommandResult {
      stdout: plain
        .replace("to 15.907 m.\n", "to 15.907 m.\n{margin_of_ten}\n")
        .replace("249.274 to 250.523", "239.274 to 260.523")
        .replace("1749.265 to 1750.762", "1739.265 to 1760.762")
        .replace("2598.284 to 2601.282", "2588.284 to 2611.282"),
    }

    expect lines_of("wide/changes.csv")[1]
      == "level,deterioration,239.274,260.523,249.773,262.840,-5.599,-10.563,-4.964"
    for name in files_without_ranges + ["possible"] {
      expect lines_of("wide/{name}.csv") == lines_of("plain/{name}.csv")
    }
  })
}

test "a margin of 0 is the same as none" with scenarios {
  with_machine(() => {
    expect run_command("demo --margin 0 --out zero") == run_command("demo --out plain")
    for name in files_without_ranges + ["changes", "possible"] {
      expect lines_of("zero/{name}.csv") == lines_of("plain/{name}.csv")
    }
  })
}

test "the report gives the margin even if it lists nothing" with scenarios {
  with_machine(() => {
    report = run_command("demo --margin 10 --threshold 50").stdout
    expect report.lines()[2] == margin_of_ten and report.count(": 0 changes") == 2
  })
}

test "a margin widens the demo's sites" with scenarios {
  with_machine(() => {
    write_design("design.csv", ["level,0,3000,0,0,8"])
    expect run_command("demo --design design.csv --margin 2.5 --out out").stdout.contains("""
      Work list: 3 sites
        level 447.044 to 453.044 m: -11.486 at 450.044 m (nominal 0) is over the limit of 8
        level 246.774 to 252.773 m: -10.563 at 249.773 m (nominal 0) is over the limit of 8
        level 1747.264 to 1752.763 m: -9.153 at 1750.013 m (nominal 0) is over the limit of 8
      """)

    expect lines_of("out/work.csv")[..2]
      == [work_header, "level,over,447.044,453.044,450.044,463.340,-11.486,0,8,,matched"]
  })
}

// The new run's twist has these readings, each on one row, and the earlier run's is 0.
fn spiked(spikes: [(Int, Reading)]) -> Survey {
  twist_survey([], spikes.map(((at, reading)) => (at, at, reading)))
}

test "ranges that overlap with their margins stay separate, and in their order" with scenarios {
  survey = spiked([(200_000, 8.0), (300_000, 15.0), (301_250, -11.0)])
  with_files(survey, () => {
    report = report_by(["twist,0,600,0,0,10"], "{no_drift} --days 60 --margin 5")
    expect lines_from("twist: ", report) == [
      "twist: 3 changes of 2 or more (nominal by design, else 0)",
      "  195.000 to 205.000 m: deterioration from 0 to 8 at 200.000 m",
      "  295.000 to 305.000 m: deterioration from 0 to 15 at 300.000 m",
      "  296.250 to 306.250 m: deterioration from 0 to -11 at 301.250 m",
      "",
      "Work list: 3 sites",
      "  twist 295.000 to 305.000 m: 15 at 300.000 m (nominal 0) is over the limit of 10",
      "  twist 296.250 to 306.250 m: -11 at 301.250 m (nominal 0) is over the limit of 10",
      "  twist 195.000 to 205.000 m: 8 at 200.000 m (nominal 0) reaches the limit of 10 in 15 days",
    ]
  })
}

test "a possible change gains the margin too" with scenarios {
  survey = twist_survey(bump, bump + [(100_250, 100_250, 10.0)])
  with_files(survey, () => {
    expect lines_from("twist: ", report_with("{no_drift} --margin 0.5")) == [
      "twist: 0 changes of 2 or more (nominal 0)",
      "  99.750 to 100.750 m: possible deterioration from 6 to 10 at 100.250 m (could be misalignment)",
    ]

    expect lines_of("out/possible.csv")
      == [possible_header, "twist,deterioration,99.750,100.750,100.250,100.250,6,10,4,misalignment"]
  })
}

test "a margin stops at the earlier run's ends" with scenarios {
  (margin, first, second) = each(
    (5, "0.000 to 7.000 m", "594.000 to 600.000 m"),
    (1000, "0.000 to 600.000 m", "0.000 to 600.000 m"),
  )

  survey = spiked([(2000, 15.0), (599_000, 12.0)])
  with_files(survey, () => {
    report = report_by(["twist,0,600,0,0,10"], "{no_drift} --margin {margin}")
    expect lines_from("twist: ", report) == [
      "twist: 2 changes of 2 or more (nominal by design, else 0)",
      "  {first}: deterioration from 0 to 15 at 2.000 m",
      "  {second}: deterioration from 0 to 12 at 599.000 m",
      "",
      "Work list: 2 sites",
      "  twist {first}: 15 at 2.000 m (nominal 0) is over the limit of 10",
      "  twist {second}: 12 at 599.000 m (nominal 0) is over the limit of 10",
    ]
  })
}

test "a site beyond the earlier run's end only gains the margin on its near side" with scenarios {
  var survey = spiked([(598_000, 15.0)])
  survey.earlier = helpers.only_rows(survey.earlier, row => row * 250 <= 590_000)
  with_files(survey, () => {
    report = report_by(["twist,0,600,0,0,10"], "{no_drift} --margin 10")
    expect lines_from("twist: ", report) == [
      "twist: 0 changes of 2 or more (nominal by design, else 0)",
      "",
      "Work list: 1 site",
      "  twist 588.000 to 598.000 m: 15 at 598.000 m (nominal 0) is over the limit of 10 (place uncertain)",
    ]
  })
}

// The demo is ambiguous from 610 to 790 m, from 1190 to 1510 m and from 2190 to 2310 m.
test "only an uncertain site's margin touches an ambiguous stretch" with scenarios {
  with_machine(() => {
    write_design("design.csv", [
      "level,200,300,0,0,12", "level,650,750,0,0,5", "level,1700,1800,0,0,8",
    ])
    expect run_command("demo --design design.csv --days 60 --margin 1000 --out out").exit_code == 0
    expect ranges_in("out/changes.csv") == [
      "deterioration,0.000,609.999",
      "deterioration,1510.001,2189.999",
      "improvement,2310.001,3000.000",
    ]

    expect ranges_in("out/work.csv")
      == ["over,0.000,1700.329", "over,1510.001,2189.999", "due,0.000,609.999"]
  })
}

// Each row's kind or state, with its range.
fn ranges_in(path: Str) -> List<Text> {
  lines_of(path)[1..].map(line => line.split(',').list()[1..4].join(","))
}

test "a margin that's out of range, too fine or not a number is refused" with scenarios {
  margin = each("-1", "1000.001", "0.0005", "wide")
  with_files(short_survey(), () => {
    for command in ["demo", "align a.csv b.csv posts.csv"] {
      result = run_command("{command} --margin {margin} --out out")
      expect result.exit_code == 2 and result.stdout == "" and read_file("out/mapping.csv") is none
      expect result.stderr.lines()[0].contains("--margin")
    }
  })
}

test "track that has slipped is reported as no match" with scenarios {
  var survey = demo_survey()
  survey.new = helpers.with_slip(survey.new, 455_000, 475_000, each(8, 4))
  with_files(survey, () => {
    expect report_with().count("no match within the allowed drift") == 1
  })
}

test "a design in kilometers by mistake doesn't give an all-clear" with scenarios {
  with_files(demo_survey(), () => {
    report = report_by(["level,0,3,0,0,8"])
    expect report.ends_with("""

      Work list: 0 sites

      No limit is set for:
        level: 2997.000 m of 3000.000 m
        gauge: 3000.000 m of 3000.000 m

      """)
  })
}

const whole_gauge = "gauge,0,3000,1435,1435,10"

test "a gap and a section with no limit both count, but not track past the ends" with scenarios {
  sections: List<Str> = [
    "level,-50,1000,0,0,8",
    "level,1000,1500,0,0,",
    "level,2000,4000,0,0,8",
    whole_gauge,
  ]
  with_files(demo_survey(), () => {
    report = report_by(sections)
    expect report.contains("\nWork list: 2 sites\n")
    expect report.ends_with("\n\nNo limit is set for:\n  level: 1000.000 m of 3000.000 m\n")
  })
}

test "limits aren't mentioned if all the track has them, or there's no design" with scenarios {
  with_files(demo_survey(), () => {
    report = report_by(["level,0,3000,0,0,8", whole_gauge])
    expect not report.contains("No limit") and not report_with().contains("No limit")
    expect report.lines().last_items(4)[0] == "Work list: 3 sites"
  })
}

// Two rows of each of these channels, which is too little to match.
fn two_rows(from: Int, to: Int, names: [Str]) -> Run {
  Run([from, to], names.map(name => runs.Channel { name, readings: [0.0, 0.0] }))
}

type FewMillimeters = Int where 0 <= it <= 6

// A section, by the gap before it and its length less one.
data Stride { gap: FewMillimeters, length: FewMillimeters, has_limit: Bool }
type Strides = List<Stride> where it.size <= 5

test "the report gives every millimeter that has no limit, in each compared channel" (
  start: FewMillimeters,
  length: FewMillimeters,
  strides: (Strides, Strides),
) with scenarios {
  (from, to) = (start, start + 2 * length + 1)
  var sections: List<Text> = ["cant,-1,-0.5,0,0,1"], expected = ""
  for (name, own) in [("twist", strides.0), ("cant", strides.1)] {
    var limited = Set<Int>(), at = 0
    for stride in own {
      (first, end) = (at + stride.gap / 3, at + stride.gap / 3 + stride.length + 1)
      limit = if stride.has_limit { "5" } else { "" }
      sections.insert(0, "{name},{meters_text(first)},{meters_text(end)},0,0,{limit}")
      if stride.has_limit { limited.extend(List.filled_by(end - first, i => first + i)) }
      at = end
    }

    lacking = List.filled_by(to - from, i => from + i).count(place => not limited.has(place))
    if lacking > 0 {
      expected.add("  {name}: {meters_text(lacking)} m of {meters_text(to - from)} m\n")
    }
  }

  survey = Survey {
    earlier: two_rows(from, to, ["twist", "wear", "cant"]),
    new: two_rows(from, to + 9, ["cant", "speed", "twist"]),
    anchors: [Anchor { name: "start", earlier: 0, new: 0 }],
  }

  ending = if expected.is_empty() { "" } else { "\nNo limit is set for:\n{expected}" }
  with_files(survey, () => {
    report = report_by(sections.map(section => section[..]))
    expect report.ends_with("Work list: 0 sites\n{ending}")
  })
}

// Both runs are cut from the demo's earlier run, and the new one is from 0 to 550 m.
fn cut_short(from: Int, to: Int) -> Survey {
  track = demo_survey().earlier
  Survey {
    earlier: helpers.only_rows(track, row => from <= row * 250 <= to),
    new: helpers.only_rows(track, row => row * 250 <= 550_000),
    anchors: [Anchor { name: "post", earlier: 300_000, new: 300_000 }],
  }
}

test "track that only the new run covers is mentioned, after the margin" with scenarios {
  with_files(cut_short(100_000, 500_000), () => {
    expect report_with("{no_drift} --margin 5").starts_with("""
      Matched 400.000 m of the earlier run's 400.000 m.
      The new odometer's offset goes from 0.000 m to 0.000 m.
      Changes and sites include a margin of up to 5.000 m at each end.
      The new run begins 100.000 m before the earlier run, and that track isn't compared.
      The new run ends 50.000 m past the earlier run, and that track isn't compared.

      """)
  })
}

test "a meter of it isn't mentioned, but any more is" with scenarios {
  with_files(cut_short(1000, 548_750), () => {
    expect report_with(no_drift).lines()[2..4]
      == ["The new run ends 1.250 m past the earlier run, and that track isn't compared.", ""]
  })
}

// How far the new run goes beyond an end of the earlier one. It's negative if it falls short.
type Overrun = Int where -2000 <= it <= 2000

// The odometers drift between the anchors, so each end has its own offset.
test "the report gives any more than a meter that the new run has at either end" (
  before: Overrun,
  past: Overrun,
  start_offset: i32,
  drift: i8,
) with scenarios {
  (start, end) = (Int(start_offset), Int(start_offset) + 100_000 + drift)
  survey = Survey {
    earlier: two_rows(0, 100_000, ["level"]),
    new: two_rows(start - before, end + past, ["level"]),
    anchors: [
      Anchor { name: "start", earlier: 0, new: start },
      Anchor { name: "end", earlier: 100_000, new: end },
    ],
  }

  var expected = ""
  for (verb, length, side) in [("begins", before, "before"), ("ends", past, "past")] {
    if length <= 1000 { continue }
    expected.add("The new run {verb} {meters_text(length)} m {side} the earlier run, ")
    expected.add("and that track isn't compared.\n")
  }

  with_files(survey, () => {
    expect report_with().contains("to {meters_text(end - 100_000)} m.\n{expected}\nAmbiguous")
  })
}
