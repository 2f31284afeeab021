// The changes and possible changes that the command lists.
import server/scenarios
import /src/helpers { Plateau, twist_survey }
import /src/main { bump, lines_of, no_drift, possible_header, report_with, with_files }

// The end of the report, from twist's heading on, for two runs that differ only in twist.
fn twist_lines() -> List<Text> {
  lines = report_with(no_drift).lines().map(line => "{line}")
  expect lines[0] == "Matched 600.000 m of the earlier run's 600.000 m."
  expect lines[1] == "The new odometer's offset goes from 0.000 m to 0.000 m."
  expect lines[3].starts_with("level: 0 changes") and lines[4] == ""
  copy lines[5..]
}

test "growth on the side of a bump is a possible change" with scenarios {
  with_files(twist_survey(bump, bump + [(100_250, 100_250, 10.0)]), () => {
    expect twist_lines() == [
      "twist: 0 changes of 2 or more (nominal 0)",
      "  100.250 to 100.250 m: possible deterioration from 6 to 10 at 100.250 m (could be misalignment)",
    ]

    expect lines_of("out/changes.csv").size == 1
    expect lines_of("out/possible.csv") == [
      possible_header,
      "twist,deterioration,100.250,100.250,100.250,100.250,6,10,4,misalignment",
    ]
  })
}

test "a possible change is at least the threshold" with scenarios {
  with_files(twist_survey(bump, bump + [(100_250, 100_250, 8.0)]), () => {
    expect twist_lines()[1..] == [
      "  100.250 to 100.250 m: possible deterioration from 6 to 8 at 100.250 m (could be misalignment)",
    ]
  })
}

test "a little less than the threshold is in neither list" with scenarios {
  with_files(twist_survey(bump, bump + [(100_250, 100_250, 7.999)]), () => {
    expect twist_lines() == ["twist: 0 changes of 2 or more (nominal 0)"]
    expect lines_of("out/possible.csv") == [possible_header]
  })
}

test "a reading within a meter of a change that moved the same way isn't listed again"
    with scenarios {
  with_files(
    twist_survey(bump, bump + [(100_250, 100_250, 10.0), (101_250, 101_250, 20.0)]),
    () => {
      expect twist_lines() == [
        "twist: 1 change of 2 or more (nominal 0)",
        "  101.250 to 101.250 m: deterioration from 9 to 20 at 101.250 m",
      ]
    },
  )
}

test "possible changes come after the changes, and before the rows not compared" with scenarios {
  new = bump + [(100_250, 100_250, 10.0), (101_500, 101_500, 20.0), (50_000, 50_000, none)]
  with_files(twist_survey(bump, new), () => {
    expect twist_lines() == [
      "twist: 1 change of 2 or more (nominal 0)",
      "  101.500 to 101.500 m: deterioration from 6 to 20 at 101.500 m",
      "  100.250 to 100.250 m: possible deterioration from 6 to 10 at 100.250 m (could be misalignment)",
      "  1 row of matched track not compared, for lack of readings",
    ]
  })
}

const spread: List<Plateau> = [(300_000, 500_000, 4.0), (350_000, 350_000, 16.0)]

test "each of two defects in a long change is named" with scenarios {
  with_files(twist_survey([], spread + [(450_000, 450_000, 13.0)]), () => {
    expect twist_lines() == [
      "twist: 2 changes of 2 or more (nominal 0)",
      "  300.000 to 350.250 m: deterioration from 0 to 16 at 350.000 m",
      "  350.500 to 500.000 m: deterioration from 0 to 13 at 450.000 m",
    ]
  })
}

test "a second defect is named if it stands out by the threshold" with scenarios {
  with_files(twist_survey([], spread + [(450_000, 450_000, 6.0)]), () => {
    expect twist_lines() == [
      "twist: 2 changes of 2 or more (nominal 0)",
      "  300.000 to 350.250 m: deterioration from 0 to 16 at 350.000 m",
      "  350.500 to 500.000 m: deterioration from 0 to 6 at 450.000 m",
    ]
  })
}

test "a long change isn't split for less than the threshold" with scenarios {
  with_files(twist_survey([], spread + [(450_000, 450_000, 5.999)]), () => {
    expect twist_lines() == [
      "twist: 1 change of 2 or more (nominal 0)",
      "  300.000 to 500.000 m: deterioration from 0 to 16 at 350.000 m",
    ]
  })
}

test "a possible change is split in the same way" with scenarios {
  earlier: List<Plateau> = [
    (100_000, 100_000, 9.0),
    (100_500, 100_500, 9.0),
    (101_000, 101_000, 9.0),
  ]
  new = earlier + [(99_750, 99_750, 6.0), (100_250, 100_250, 3.0), (100_750, 100_750, 5.0)]
  with_files(twist_survey(earlier, new), () => {
    expect twist_lines()[1..] == [
      "  99.750 to 100.250 m: possible deterioration from 0 to 6 at 99.750 m (could be misalignment)",
      "  100.750 to 100.750 m: possible deterioration from 0 to 5 at 100.750 m (could be misalignment)",
    ]
  })
}

const old_dip: List<Plateau> = [(200_000, 202_000, 8.0)]

test "an improvement is only possible where the sensor reads one value for 10 m" with scenarios {
  with_files(twist_survey(old_dip, [(194_750, 194_750, 0.1), (205_250, 205_250, 0.1)]), () => {
    expect twist_lines() == [
      "twist: 0 changes of 2 or more (nominal 0)",
      "  200.250 to 201.750 m: possible improvement from 8 to 0 at 200.250 m (the sensor may be stuck)",
    ]

    expect lines_of("out/changes.csv").size == 1
    expect lines_of("out/possible.csv")
      == [possible_header, "twist,improvement,200.250,201.750,200.250,200.250,8,0,-8,stuck"]
  })
}

test "an improvement is believed where the sensor reads one value for less" with scenarios {
  with_files(twist_survey(old_dip, [(194_750, 194_750, 0.1), (205_000, 205_000, 0.1)]), () => {
    expect twist_lines() == [
      "twist: 1 change of 2 or more (nominal 0)",
      "  200.250 to 201.750 m: improvement from 8 to 0 at 200.250 m",
    ]
  })
}

test "a deterioration is a change, though the sensor reads one value" with scenarios {
  with_files(twist_survey([], [(300_000, 320_000, 5.0)]), () => {
    expect twist_lines() == [
      "twist: 1 change of 2 or more (nominal 0)",
      "  300.000 to 320.000 m: deterioration from 0 to 5 at 300.000 m",
    ]
  })
}

test "possible changes are in order along the track, whichever list they came from" with scenarios {
  earlier = bump + old_dip + [(50_000, 50_000, 7.0), (400_000, 400_000, 7.0)]
  new = bump + [(100_250, 100_250, 10.0), (400_000, 400_000, 1.0)]
  with_files(twist_survey(earlier, new), () => {
    expect twist_lines() == [
      "twist: 0 changes of 2 or more (nominal 0)",
      "  50.000 to 50.000 m: possible improvement from 7 to 0 at 50.000 m (the sensor may be stuck)",
      "  100.250 to 100.250 m: possible deterioration from 6 to 10 at 100.250 m (could be misalignment)",
      "  200.250 to 201.750 m: possible improvement from 8 to 0 at 200.250 m (the sensor may be stuck)",
      "  400.000 to 400.000 m: possible improvement from 7 to 1 at 400.000 m (could be misalignment)",
    ]
  })
}
