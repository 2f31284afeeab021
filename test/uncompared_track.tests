// What the command says of track that it couldn't compare: dropouts, slips and the runs' ends.
import server/scenarios
import /src/anchors { Anchor }
import /src/helpers { Dropout, demo_survey, two_rows, with_dropout }
import /src/made_up { Survey }
import /src/main { lines_of, no_drift, report_with, with_files }
import /src/units { meters_text }

test "rows that the new run lacks are counted, just as empty ones are" with scenarios {
  recording = each(helpers.Recording.all)
  dropout = Dropout { pass: :new, recording, from: 1_763_000, to: 1_767_000 }
  with_files(with_dropout(demo_survey(), dropout), () => {
    report = report_with()
    expect report == """
      Matched 2380.000 m of the earlier run's 3000.000 m.
      The new odometer's offset goes from 12.358 m to 15.907 m.

      Ambiguous, so no change is claimed:
        610.000 to 790.000 m: the signals are too flat to match
        1190.000 to 1510.000 m: the signals repeat
        2190.000 to 2310.000 m: readings are missing

      level: 2 changes of 2 or more (nominal 0.002)
        249.274 to 250.523 m: deterioration from -5.599 to -10.563 at 249.773 m
        2598.284 to 2601.282 m: improvement from -11.505 to -3.323 at 2599.783 m
        16 rows of matched track not compared, for lack of readings

      gauge: 0 changes of 2 or more (nominal 1435.019)
        16 rows of matched track not compared, for lack of readings

      """
  })
}

test "two lost rows are counted but one isn't, and the dip beside them still shows" with scenarios {
  (from, to, mentions) = each((1_763_000, 1_763_500, 2), (1_763_090, 1_763_090, 0))
  dropout = Dropout { pass: :new, recording: :no_rows, from, to }
  with_files(with_dropout(demo_survey(), dropout), () => {
    report = report_with()
    expect report.count("not compared") == mentions
    expect report.count("  2 rows of matched track not compared, for lack of readings\n")
      == mentions
    expect report.contains("deterioration from -0.339 to -9.153 at 1750.0")
  })
}

test "a single row of empty cells is mentioned" with scenarios {
  dropout = Dropout { pass: :new, recording: :empty_cells, from: 1_763_090, to: 1_763_090 }
  with_files(with_dropout(demo_survey(), dropout), () => {
    report = report_with()
    expect report.count("  1 row of matched track not compared, for lack of readings\n") == 2
  })
}

test "a short dropout is reported as missing readings, and not as flat track" with scenarios {
  (dropout, from, to) = each(
    (Dropout { pass: :new, recording: :empty_cells, from: 1_760_000, to: 1_772_000 }, 1740, 1770),
    (Dropout { pass: :new, recording: :no_rows, from: 1_760_000, to: 1_772_000 }, 1740, 1770),
    (Dropout { pass: :earlier, recording: :no_rows, from: 1_744_000, to: 1_756_000 }, 1730, 1770),
    (Dropout { pass: :new, recording: :empty_cells, from: 1_755_000, to: 1_775_000 }, 1730, 1770),
  )

  with_files(with_dropout(demo_survey(), dropout), () => {
    report = report_with()
    expect report.contains("\n  {from}.000 to {to}.000 m: readings are missing\n")
    expect not report.contains("not compared")
    expect lines_of("out/ambiguous.csv")[1..] == [
      "610.000,790.000,flat",
      "1190.000,1510.000,repetitive",
      "{from}.000,{to}.000,missing",
      "2190.000,2310.000,missing",
    ]
  })
}

test "a flat patch with a dropout in it is still reported as flat" with scenarios {
  dropout = Dropout { pass: :new, recording: :empty_cells, from: 660_000, to: 672_000 }
  with_files(with_dropout(demo_survey(), dropout), () => {
    report = report_with()
    expect report.contains("\n  610.000 to 790.000 m: the signals are too flat to match\n")
    expect not report.contains("not compared")
  })
}

test "track that has slipped is reported as no match" with scenarios {
  var survey = demo_survey()
  survey.new = helpers.with_slip(survey.new, 455_000, 475_000, each(8, 4))
  with_files(survey, () => {
    expect report_with().count("no match within the allowed drift") == 1
  })
}

test "matched track that the new run stopped short of is mentioned" with scenarios {
  dropout = Dropout { pass: :new, recording: :no_rows, from: 3_012_000, to: 3_020_000 }
  with_files(with_dropout(demo_survey(), dropout), () => {
    report = report_with()
    expect report.count("  15 rows of matched track not compared, for lack of readings\n") == 2
  })
}

// Both runs are cut from the demo's earlier run, and the new one is from 0 to 550 m.
fn cut_short(from: Int, to: Int) -> Survey {
  track = demo_survey().earlier
  Survey {
    earlier: helpers.only_rows(track, row => from <= row * 250 <= to),
    new: helpers.only_rows(track, row => row * 250 <= 550_000),
    anchors: [Anchor { name: "post", earlier: 300_000, new: 300_000 }],
  }
}

test "track that only the new run covers is mentioned, after the margin" with scenarios {
  with_files(cut_short(100_000, 500_000), () => {
    expect report_with("{no_drift} --margin 5").starts_with("""
      Matched 400.000 m of the earlier run's 400.000 m.
      The new odometer's offset goes from 0.000 m to 0.000 m.
      Changes and sites include a margin of up to 5.000 m at each end.
      The new run begins 100.000 m before the earlier run, and that track isn't compared.
      The new run ends 50.000 m past the earlier run, and that track isn't compared.

      """)
  })
}

test "a meter of it isn't mentioned, but any more is" with scenarios {
  with_files(cut_short(1000, 548_750), () => {
    expect report_with(no_drift).lines()[2..4]
      == ["The new run ends 1.250 m past the earlier run, and that track isn't compared.", ""]
  })
}

// How far the new run goes beyond an end of the earlier one. It's negative if it falls short.
type Overrun = Int where -2000 <= it <= 2000

// The odometers drift between the anchors, so each end has its own offset.
test "the report gives any more than a meter that the new run has at either end" (
  before: Overrun,
  past: Overrun,
  start_offset: i32,
  drift: i8,
) with scenarios {
  (start, end) = (Int(start_offset), Int(start_offset) + 100_000 + drift)
  survey = Survey {
    earlier: two_rows(0, 100_000, ["level"]),
    new: two_rows(start - before, end + past, ["level"]),
    anchors: [
      Anchor { name: "start", earlier: 0, new: start },
      Anchor { name: "end", earlier: 100_000, new: end },
    ],
  }

  var expected = ""
  for (verb, length, side) in [("begins", before, "before"), ("ends", past, "past")] {
    if length <= 1000 { continue }
    expected.add("The new run {verb} {meters_text(length)} m {side} the earlier run, ")
    expected.add("and that track isn't compared.\n")
  }

  with_files(survey, () => {
    expect report_with().contains("to {meters_text(end - 100_000)} m.\n{expected}\nAmbiguous")
  })
}
