import ./helpers

fn level(take readings: List<Reading?>) -> Channel { Channel { name: "level", readings } }

test "a run that makes no sense is refused" {
  expect Run([0], []) fails :too_short
  expect Run([0, 250, 250], []) fails :not_increasing(2)
  expect Run([500, 250, 0], []) fails :not_increasing(1)
  expect Run([0, 250], [level([1.0])]) fails :wrong_size("level")
  expect Run([0, 250], [level([1.0, 2.0]), level([1.0, 2.0])]) fails :repeated_channel("level")
}

test "a reading between two rows is on the line between them" {
  run = Run([0, 250, 500], [level([1.0, 2.0, -3.0])])
  expect run.reading_at(0, 0) == 1.0
  expect run.reading_at(0, 50) == 1.2
  expect run.reading_at(0, 400) == -1.0
  expect run.reading_at(0, 500) == -3.0
}

test "nothing is made up outside the run, beside a missing reading or across lost rows" {
  run = Run([0, 250, 500, 750, 2000], [level([1.0, none, 3.0, 4.0, 5.0])])
  expect run.spacing == 250
  expect run.reading_at(0, each(-1, 1, 250, 499, 751, 1999, 2001)) is none
  expect run.reading_at(0, 750) == 4.0
}

test "a hole has the rows that would fill it at the usual spacing, with a half going up" {
  (length, rows) = each((500, none), (501, 1), (624, 1), (625, 2), (750, 2), (4250, 16))
  run = Run([0, 250, 500, 750, 750 + length], [])
  expect run.holes().first()?.rows == rows
}

test "empty cells in a row are one blank, which reaches the rows on either side" {
  run = Run([0, 250, 500, 750, 1000, 1250], [level([none, 1.0, none, none, 2.0, none])])
  expect run.blanks(0).map(blank => (blank.from, blank.to, blank.rows))
    == [(0, 250, 1), (250, 1000, 2), (1000, 1250, 1)]
}

test "the measured length leaves out holes, missing readings and track outside the run" {
  run = Run([0, 250, 500, 750, 1000, 3000, 3250], [level([1.0, 2.0, none, 4.0, 5.0, 6.0, 7.0])])
  expect run.measured_length(0, -100, 4000) == 750
  expect run.measured_length(0, 100, 800) == 200
  expect run.measured_length(0, 1000, 3000) == 0
  expect run.measured_length(0, -900, -100) == 0 and run.measured_length(0, 4000, 5000) == 0
}

test "the median leaves out missing readings" {
  run = Run([0, 1, 2, 3], [level([9.0, none, 1.0, 2.0])])
  expect run.median_reading(0) == 2.0
  expect Run([0, 1], [level([none, none])]).median_reading(0) is none
}

test "the readings around a place reach a row on each side, unless one is missing" {
  run = Run([0, 250, 500, 750, 1000, 3000], [level([1.0, 2.0, 3.0, none, 5.0, 6.0])])
  expect run.readings_around(0, 240, 260) == [1.0, 2.0, 3.0]
  expect run.readings_around(0, 250, 500) == [2.0, 3.0]
  expect run.readings_around(0, -100, 0) == [1.0]
  expect run.readings_around(0, 3000, 3100) == [6.0]
  expect run.readings_around(0, 400, 501) is none
  expect run.readings_around(0, 1000, 1001) is none
}

test "a channel's resolution is its least step from one row to the next" {
  expect Run([0, 1, 2, 3, 4, 5], [level([1.0, 1.0, 0.75, none, 0.7, 2.0])]).resolutions == [0.25]
  expect Run([0, 1], [level([3.0, 3.0])]).resolutions == [0.0]
}

// Rows 250 mm apart, whose readings are 1 from row 5 to `last`, and 0 elsewhere.
fn held_until(last: Int) -> Run {
  readings: List<Reading?> = List.filled_by(60, row => if 5 <= row <= last { 1.0 } else { 0.0 })
  Run(List.filled_by(60, row => row * 250), [level(readings)])
}

test "a channel is held where it reads one value for 10 m, from the first row to the last" {
  row = each(0..60)
  expect held_until(45).is_held_at(0, row * 250) == (5 <= row <= 45)
  expect not held_until(44).is_held_at(0, row * 250)
}

test "a hole or an empty cell ends what's held, but one lost row doesn't" {
  run = held_until(45)
  expect helpers.only_rows(run, row => row != 20).is_held_at(0, 2000)
  expect not helpers.only_rows(run, row => row != 20 and row != 21).is_held_at(0, 2000)

  var channels = copy run.channels
  channels[0].readings[20] = none
  expect not Run(run.positions, channels).is_held_at(0, 2000)
  expect not Run(run.positions, [level(List.filled(60, none))]).is_held_at(0, 2000)
}
