// What a design adds to the command's answer: its nominals, the work list and the track with no
// limit.
import server/scenarios { read_file, run_command }
import /src/anchors { Anchor }
import /src/helpers { Plateau, demo_survey, twist_survey, two_rows }
import /src/made_up { Survey }
import /src/main {
  align_made, bump, lines_from, lines_of, no_drift, report_by, report_with, with_files,
  with_machine, work_header, write_design,
}
import /src/units { Amount, Reading, amount_text, meters_text }

// What the two channels after level read in one run.
data Shape { twist: List<Plateau> = [], cant: List<Plateau> = [] }

// Two runs with these shapes, which match exactly.
fn shaped(earlier: Shape, new: Shape) -> Survey {
  survey = twist_survey(earlier.twist, new.twist)
  Survey {
    ..survey,
    earlier: helpers.with_channel(survey.earlier, "cant", earlier.cant),
    new: helpers.with_channel(survey.new, "cant", new.cant),
  }
}

// The work list's heading and sites, for runs that match exactly.
fn work_list(sections: [Str], options: Str = "") -> List<Text> {
  lines_from("Work list", report_by(sections, "{no_drift} {options}"))
}

// Cant rises evenly from 0 at 400 m to 100 at 500 m, but the new run has a sag at 450 m.
fn sagging_curve() -> Survey {
  var cant: List<Plateau> = [(500_000, 600_000, 100.0)]
  for row in 0..400 {
    cant.push((400_000 + row * 250, 400_000 + row * 250, Amount.units(row * 250_000)))
  }

  shaped(Shape { cant }, Shape { cant: cant + [(450_000, 450_000, 42.0)] })
}

test "a sag in a curve's cant is a deterioration, by the design" with scenarios {
  with_files(sagging_curve(), () => {
    expect report_with(no_drift).contains("improvement from 49.75 to 42 at 450.000 m")
    for limit in ["5", "8", ""] {
      expect report_by(["cant,400,500,0,100,{limit}"], no_drift).lines()[5..9] == [
        "twist: 0 changes of 2 or more (nominal 0)",
        "",
        "cant: 1 change of 2 or more (nominal by design, else 0)",
        "  450.000 to 450.000 m: deterioration from 49.75 to 42 at 450.000 m",
      ]
    }
  })
}

test "a sag is listed if it's further from the design than its limit" with scenarios {
  with_files(sagging_curve(), () => {
    expect lines_from("cant: ", report_by(["cant,400,500,0,100,5"], no_drift))[2..] == [
      "",
      "Work list: 1 site",
      "  cant 450.000 to 450.000 m: 42 at 450.000 m (nominal 50) is over the limit of 5",
    ]

    expect work_list(["cant,400,500,0,100,8"]) == ["Work list: 0 sites"]
    expect work_list(["cant,400,500,0,100,"]) == ["Work list: 0 sites"]
  })
}

test "a bump that hasn't changed is listed, by the section that has each place" with scenarios {
  with_files(shaped(Shape { twist: bump }, Shape { twist: bump }), () => {
    expect work_list(["twist,0,600,0,0,8"], "--days 60")[1..]
      == ["  twist 100.500 to 101.000 m: 12 at 100.750 m (nominal 0) is over the limit of 8"]
    expect work_list(["twist,0,600,0,0,12"], "--days 60") == ["Work list: 0 sites"]
    expect work_list(["twist,100.75,600,0,0,20", "twist,0,100.75,0,0,8"], "--days 60")[1..]
      == ["  twist 100.500 to 100.500 m: 9 at 100.500 m (nominal 0) is over the limit of 8"]
  })
}

test "growth that's too little for a change is still forecast" with scenarios {
  with_files(
    shaped(Shape { twist: bump }, Shape { twist: bump + [(100_750, 100_750, 13.0)] }),
    () => {
      expect work_list(["twist,0,600,0,0,14.51"], "--days 60 --ahead 90")[1..] == [
        "  twist 100.750 to 100.750 m: 13 at 100.750 m (nominal 0) reaches the limit of 14.51 in 90 days",
      ]

      expect work_list(["twist,0,600,0,0,14.51"], "--days 60 --ahead 89") == ["Work list: 0 sites"]
      expect work_list(["twist,0,600,0,0,14.51"], "--days 60") == ["Work list: 0 sites"]
      expect work_list(["twist,0,600,0,0,14.51"], "--days 1")[1].ends_with(" of 14.51 in 1 day")
    },
  )
}

test "a bump that's a row out of line isn't forecast" with scenarios {
  later: List<Plateau> = bump.map(((from, to, reading)) => (from + 250, to + 250, reading))
  with_files(shaped(Shape { twist: bump }, Shape { twist: later }), () => {
    expect work_list(["twist,0,600,0,0,14.51"], "--days 60 --ahead 90") == ["Work list: 0 sites"]
  })
}

const six_sites = Shape {
  twist: [
    (200_000, 200_000, 8.0),
    (300_000, 300_000, 15.0),
    (301_000, 301_000, 9.0),
    (301_250, 301_250, -11.0),
    (400_000, 400_000, 11.0),
    (401_250, 401_250, 11.0),
  ],
  cant: [(500_000, 500_000, 8.0)],
}

test "all the channels' sites make one list, most urgent first" with scenarios {
  with_files(shaped(Shape {}, six_sites), () => {
    sites = work_list(["twist,0,600,0,0,10", "cant,0,600,0,0,4"], "--days 60")
    expect sites == [
      "Work list: 6 sites",
      "  cant 500.000 to 500.000 m: 8 at 500.000 m (nominal 0) is over the limit of 4",
      "  twist 300.000 to 301.000 m: 15 at 300.000 m (nominal 0) is over the limit of 10",
      "  twist 301.250 to 301.250 m: -11 at 301.250 m (nominal 0) is over the limit of 10",
      "  twist 400.000 to 400.000 m: 11 at 400.000 m (nominal 0) is over the limit of 10",
      "  twist 401.250 to 401.250 m: 11 at 401.250 m (nominal 0) is over the limit of 10",
      "  twist 200.000 to 200.000 m: 8 at 200.000 m (nominal 0) reaches the limit of 10 in 15 days",
    ]

    expect lines_of("out/work.csv") == [
      work_header,
      "cant,over,500.000,500.000,500.000,500.000,8,0,4,,matched",
      "twist,over,300.000,301.000,300.000,300.000,15,0,10,,matched",
      "twist,over,301.250,301.250,301.250,301.250,-11,0,10,,matched",
      "twist,over,400.000,400.000,400.000,400.000,11,0,10,,matched",
      "twist,over,401.250,401.250,401.250,401.250,11,0,10,,matched",
      "twist,due,200.000,200.000,200.000,200.000,8,0,10,15,matched",
    ]

    expect work_list(["twist,0,600,0,0,10", "cant,0,600,0,0,4"])
      == ["Work list: 5 sites"] + sites[1..6].map(line => line.replace("to 301.000", "to 300.000"))
  })
}

test "a reading that wasn't compared can be over, but not due" with scenarios {
  earlier = Shape { twist: [(200_000, 200_000, none), (300_000, 300_000, none)] }
  with_files(
    shaped(earlier, Shape { twist: [(200_000, 200_000, 8.0), (300_000, 300_000, 15.0)] }),
    () => {
      expect work_list(["twist,0,600,0,0,10"], "--days 60")[1..]
        == ["  twist 300.000 to 300.000 m: 15 at 300.000 m (nominal 0) is over the limit of 10"]
    },
  )
}

// The report from twist's heading on, if twist is limited to 10 and the runs are 60 days apart.
fn twist_and_sites() -> List<Text> {
  lines_from("twist: ", report_by(["twist,0,600,0,0,10"], "{no_drift} --days 60"))
}

test "a reading that swings through the nominal can be an improvement, and isn't due"
    with scenarios {
  earlier: List<Plateau> = [(198_000, 202_000, -8.0)]
  with_files(twist_survey(earlier, earlier + [(200_000, 200_000, 7.0)]), () => {
    expect twist_and_sites()[1..]
      == ["  200.000 to 200.000 m: improvement from -8 to 7 at 200.000 m", "", "Work list: 0 sites"]
  })
}

test "a logger's -9999 is believed" with scenarios {
  with_files(twist_survey([], [(200_000, 200_000, -9999.0)]), () => {
    expect twist_and_sites()[1..] == [
      "  200.000 to 200.000 m: deterioration from 0 to -9999 at 200.000 m",
      "",
      "Work list: 1 site",
      "  twist 200.000 to 200.000 m: -9999 at 200.000 m (nominal 0) is over the limit of 10",
    ]
  })
}

test "a held reading can be over or due, like any other" with scenarios {
  (reading, state): (Reading, Str) =
    each((12.0, "is over the limit of 10"), (8.0, "reaches the limit of 10 in 15 days"))
  with_files(twist_survey([], [(300_000, 320_000, reading)]), () => {
    expect twist_and_sites().last_items(2) == [
      "Work list: 1 site",
      "  twist 300.000 to 320.000 m: {amount_text(reading)} at 300.000 m (nominal 0) {state}",
    ]
  })
}

test "a dip in an ambiguous stretch is listed, with its place uncertain" with scenarios {
  with_machine(() => {
    expect run_command("demo --out made").exit_code == 0
    changes =
      run_command(align_made).stdout.replace("nominal 0.002", "nominal by design, else 0.002")
    lacking = "\nNo limit is set for:\n  level: 2900.000 m of 3000.000 m\n  gauge: 3000.000 m of 3000.000 m\n"
    write_design("five.csv", ["level,650,750,0,0,5"])
    expect run_command("{align_made} --design five.csv --days 60 --out out").stdout
      == changes
        + """

          Work list: 1 site
            level 699.578 to 700.329 m: -6.075 at 700.079 m (nominal 0) is over the limit of 5 (place uncertain)

          """
        + lacking

    expect lines_of("out/work.csv")[1..]
      == ["level,over,699.578,700.329,700.079,713.340,-6.075,0,5,,uncertain"]

    write_design("seven.csv", ["level,650,750,0,0,7"])
    expect run_command("{align_made} --design seven.csv --days 60").stdout
      == changes + "\nWork list: 0 sites\n" + lacking
  })
}

test "an empty design only adds an empty list and its lack of limits, before the demo's truth"
    with scenarios {
  with_machine(() => {
    write_design("design.csv", [])
    plain = run_command("demo --out out")
    expect read_file("out/work.csv") is none
    expect run_command("demo --design design.csv --out out").stdout == plain.stdout.replace(
      "1435.019)\n\nThe truth",
      """
        1435.019)

        Work list: 0 sites

        No limit is set for:
          level: 3000.000 m of 3000.000 m
          gauge: 3000.000 m of 3000.000 m

        The truth
        """,
    )

    expect lines_of("out/work.csv") == [work_header]
  })
}

test "a design in kilometers by mistake doesn't give an all-clear" with scenarios {
  with_files(demo_survey(), () => {
    report = report_by(["level,0,3,0,0,8"])
    expect report.ends_with("""

      Work list: 0 sites

      No limit is set for:
        level: 2997.000 m of 3000.000 m
        gauge: 3000.000 m of 3000.000 m

      """)
  })
}

const whole_gauge = "gauge,0,3000,1435,1435,10"

test "a gap and a section with no limit both count, but not track past the ends" with scenarios {
  sections: List<Str> = [
    "level,-50,1000,0,0,8",
    "level,1000,1500,0,0,",
    "level,2000,4000,0,0,8",
    whole_gauge,
  ]
  with_files(demo_survey(), () => {
    report = report_by(sections)
    expect report.contains("\nWork list: 2 sites\n")
    expect report.ends_with("\n\nNo limit is set for:\n  level: 1000.000 m of 3000.000 m\n")
  })
}

test "limits aren't mentioned if all the track has them, or there's no design" with scenarios {
  with_files(demo_survey(), () => {
    report = report_by(["level,0,3000,0,0,8", whole_gauge])
    expect not report.contains("No limit") and not report_with().contains("No limit")
    expect report.lines().last_items(4)[0] == "Work list: 3 sites"
  })
}

type FewMillimeters = Int where 0 <= it <= 6

// A section, by the gap before it and its length less one.
data Stride { gap: FewMillimeters, length: FewMillimeters, has_limit: Bool }
type Strides = List<Stride> where it.size <= 5

test "the report gives every millimeter that has no limit, in each compared channel" (
  start: FewMillimeters,
  length: FewMillimeters,
  strides: (Strides, Strides),
) with scenarios {
  (from, to) = (start, start + 2 * length + 1)
  var sections: List<Text> = ["cant,-1,-0.5,0,0,1"], expected = ""
  for (name, own) in [("twist", strides.0), ("cant", strides.1)] {
    var limited = Set<Int>(), at = 0
    for stride in own {
      (first, end) = (at + stride.gap / 3, at + stride.gap / 3 + stride.length + 1)
      limit = if stride.has_limit { "5" } else { "" }
      sections.insert(0, "{name},{meters_text(first)},{meters_text(end)},0,0,{limit}")
      if stride.has_limit { limited.extend(List.filled_by(end - first, i => first + i)) }
      at = end
    }

    lacking = List.filled_by(to - from, i => from + i).count(place => not limited.has(place))
    if lacking > 0 {
      expected.add("  {name}: {meters_text(lacking)} m of {meters_text(to - from)} m\n")
    }
  }

  survey = Survey {
    earlier: two_rows(from, to, ["twist", "wear", "cant"]),
    new: two_rows(from, to + 9, ["cant", "speed", "twist"]),
    anchors: [Anchor { name: "start", earlier: 0, new: 0 }],
  }

  ending = if expected.is_empty() { "" } else { "\nNo limit is set for:\n{expected}" }
  with_files(survey, () => {
    report = report_by(sections.map(section => section[..]))
    expect report.ends_with("Work list: 0 sites\n{ending}")
  })
}
