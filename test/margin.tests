// The ranges that the command gives with --margin.
import server/scenarios { CommandResult, run_command }
import /src/helpers { twist_survey }
import /src/made_up { Survey }
import /src/main {
  bump, lines_from, lines_of, no_drift, possible_header, report_by, report_with, with_files,
  with_machine, work_header, write_design,
}
import /src/units { Reading }

const margin_of_ten = "Changes and sites include a margin of up to 10.000 m at each end."

const files_without_ranges: List<Text> = [
  "mapping", "resampled", "ambiguous", "made_up_earlier", "made_up_new", "made_up_anchors",
]

test "a margin widens the demo's changes, says so, and alters nothing else" with scenarios {
  with_machine(() => {
    plain = run_command("demo --out plain").stdout
    expect run_command("demo --margin 10 --out wide") == CommandResult {
      stdout: plain
        .replace("to 15.907 m.\n", "to 15.907 m.\n{margin_of_ten}\n")
        .replace("249.274 to 250.523", "239.274 to 260.523")
        .replace("1749.265 to 1750.762", "1739.265 to 1760.762")
        .replace("2598.284 to 2601.282", "2588.284 to 2611.282"),
    }

    expect lines_of("wide/changes.csv")[1]
      == "level,deterioration,239.274,260.523,249.773,262.840,-5.599,-10.563,-4.964"
    for name in files_without_ranges + ["possible"] {
      expect lines_of("wide/{name}.csv") == lines_of("plain/{name}.csv")
    }
  })
}

test "a margin of 0 is the same as none" with scenarios {
  with_machine(() => {
    expect run_command("demo --margin 0 --out zero") == run_command("demo --out plain")
    for name in files_without_ranges + ["changes", "possible"] {
      expect lines_of("zero/{name}.csv") == lines_of("plain/{name}.csv")
    }
  })
}

test "a margin is judged by its value, and not by its digits" with scenarios {
  with_machine(() => {
    result = run_command("demo --margin 1.5000")
    expect result == run_command("demo --margin 1.5")
    expect result.stdout.lines()[2]
      == "Changes and sites include a margin of up to 1.500 m at each end."
  })
}

test "the report gives the margin even if it lists nothing" with scenarios {
  with_machine(() => {
    report = run_command("demo --margin 10 --threshold 50").stdout
    expect report.lines()[2] == margin_of_ten and report.count(": 0 changes") == 2
  })
}

test "a margin widens the demo's sites" with scenarios {
  with_machine(() => {
    write_design("design.csv", ["level,0,3000,0,0,8"])
    expect run_command("demo --design design.csv --margin 2.5 --out out").stdout.contains("""
      Work list: 3 sites
        level 447.044 to 453.044 m: -11.486 at 450.044 m (nominal 0) is over the limit of 8
        level 246.774 to 252.773 m: -10.563 at 249.773 m (nominal 0) is over the limit of 8
        level 1747.264 to 1752.763 m: -9.153 at 1750.013 m (nominal 0) is over the limit of 8
      """)

    expect lines_of("out/work.csv")[..2]
      == [work_header, "level,over,447.044,453.044,450.044,463.340,-11.486,0,8,,matched"]
  })
}

// The new run's twist has these readings, each on one row, and the earlier run's is 0.
fn spiked(spikes: [(Int, Reading)]) -> Survey {
  twist_survey([], spikes.map(((at, reading)) => (at, at, reading)))
}

test "ranges that overlap with their margins stay separate, and in their order" with scenarios {
  survey = spiked([(200_000, 8.0), (300_000, 15.0), (301_250, -11.0)])
  with_files(survey, () => {
    report = report_by(["twist,0,600,0,0,10"], "{no_drift} --days 60 --margin 5")
    expect lines_from("twist: ", report) == [
      "twist: 3 changes of 2 or more (nominal by design, else 0)",
      "  195.000 to 205.000 m: deterioration from 0 to 8 at 200.000 m",
      "  295.000 to 305.000 m: deterioration from 0 to 15 at 300.000 m",
      "  296.250 to 306.250 m: deterioration from 0 to -11 at 301.250 m",
      "",
      "Work list: 3 sites",
      "  twist 295.000 to 305.000 m: 15 at 300.000 m (nominal 0) is over the limit of 10",
      "  twist 296.250 to 306.250 m: -11 at 301.250 m (nominal 0) is over the limit of 10",
      "  twist 195.000 to 205.000 m: 8 at 200.000 m (nominal 0) reaches the limit of 10 in 15 days",
    ]
  })
}

test "a possible change gains the margin too" with scenarios {
  survey = twist_survey(bump, bump + [(100_250, 100_250, 10.0)])
  with_files(survey, () => {
    expect lines_from("twist: ", report_with("{no_drift} --margin 0.5")) == [
      "twist: 0 changes of 2 or more (nominal 0)",
      "  99.750 to 100.750 m: possible deterioration from 6 to 10 at 100.250 m (could be misalignment)",
    ]

    expect lines_of("out/possible.csv")
      == [possible_header, "twist,deterioration,99.750,100.750,100.250,100.250,6,10,4,misalignment"]
  })
}

test "a margin stops at the earlier run's ends" with scenarios {
  (margin, first, second) = each(
    (5, "0.000 to 7.000 m", "594.000 to 600.000 m"),
    (1000, "0.000 to 600.000 m", "0.000 to 600.000 m"),
  )

  survey = spiked([(2000, 15.0), (599_000, 12.0)])
  with_files(survey, () => {
    report = report_by(["twist,0,600,0,0,10"], "{no_drift} --margin {margin}")
    expect lines_from("twist: ", report) == [
      "twist: 2 changes of 2 or more (nominal by design, else 0)",
      "  {first}: deterioration from 0 to 15 at 2.000 m",
      "  {second}: deterioration from 0 to 12 at 599.000 m",
      "",
      "Work list: 2 sites",
      "  twist {first}: 15 at 2.000 m (nominal 0) is over the limit of 10",
      "  twist {second}: 12 at 599.000 m (nominal 0) is over the limit of 10",
    ]
  })
}

test "a site beyond the earlier run's end only gains the margin on its near side" with scenarios {
  var survey = spiked([(598_000, 15.0)])
  survey.earlier = helpers.only_rows(survey.earlier, row => row * 250 <= 590_000)
  with_files(survey, () => {
    report = report_by(["twist,0,600,0,0,10"], "{no_drift} --margin 10")
    expect lines_from("twist: ", report) == [
      "twist: 0 changes of 2 or more (nominal by design, else 0)",
      "",
      "Work list: 1 site",
      "  twist 588.000 to 598.000 m: 15 at 598.000 m (nominal 0) is over the limit of 10 (place uncertain)",
    ]
  })
}

// Each row's kind or state, with its range.
fn ranges_in(path: Str) -> List<Text> {
  lines_of(path)[1..].map(line => line.split(',').list()[1..4].join(","))
}

// The demo is ambiguous from 610 to 790 m, from 1190 to 1510 m and from 2190 to 2310 m.
test "only an uncertain site's margin touches an ambiguous stretch" with scenarios {
  with_machine(() => {
    write_design("design.csv", [
      "level,200,300,0,0,12", "level,650,750,0,0,5", "level,1700,1800,0,0,8",
    ])
    expect run_command("demo --design design.csv --days 60 --margin 1000 --out out").exit_code == 0
    expect ranges_in("out/changes.csv") == [
      "deterioration,0.000,609.999",
      "deterioration,1510.001,2189.999",
      "improvement,2310.001,3000.000",
    ]

    expect ranges_in("out/work.csv")
      == ["over,0.000,1700.329", "over,1510.001,2189.999", "due,0.000,609.999"]
  })
}
