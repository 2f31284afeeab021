// One pass of the measuring car: what each sensor read, against the odometer.
import sorted
import ./units { Amount, Millimeters, Position, Reading }

// Two rows that are more than this many usual spacings apart have lost the rows between them.
const hole_in_spacings = 2

// A channel that reads one value for this far may have a stuck sensor.
const held_length = 10_000

// One measured quantity, such as gauge. It has a reading for each position, or none where the
// sensor gave nothing.
pub data Channel { name: Text, readings: List<Reading?> }

// The same channel in the earlier run and the new, by index.
pub data ChannelPair { earlier: Int, new: Int }

pub type Run {
  pub readonly positions: List<Position>,
  pub readonly channels: List<Channel>,
  pub readonly spacing: Millimeters,  // the usual distance between rows
  // For each channel, the least that its reading ever moves between rows, or 0 if it never does.
  pub readonly resolutions: List<Amount>,
}
  claim @positions.size >= 2 and @spacing >= 1
  claim every i in 1..@positions.size { @positions[i - 1] < @positions[i] }
  claim every channel in @channels { channel.readings.size == @positions.size }
  claim every j in 0..@channels.size {
    every i in 0..j { @channels[i].name != @channels[j].name }
  }

// Track between two rows, and how many more would fill it at the run's usual spacing.
pub data Hole { from: Position, to: Position, rows: Size } where from < to and rows >= 1

// Where one of the lost rows would be if they were spread evenly. The first is row 0.
pub fn Hole.position(self, row: Int) -> Millimeters {
  require 0 <= row < @rows

  claim @from <= result < @to
  claim result == @from + ((@to - @from) * (row + 1)).floor_div(@rows + 1)

  @from + ((@to - @from).mul_div(row + 1, @rows + 1, :floor) else panic("the row is in the hole"))
}

pub type InvalidRun =
  | too_short
  | not_increasing(index: Int)
  | wrong_size(channel: Text)
  | repeated_channel(channel: Text)

pub InvalidRun is Shown {
  fn text(self) -> Text {
    match self {
      :too_short => "a run needs at least two rows"
      :not_increasing(index) => "the distance at index {index} isn't above the one before it"
      :wrong_size(channel) => "channel {channel} doesn't have a reading for each distance"
      :repeated_channel(channel) => "two channels are named {channel}"
    }
  }
}

pub fn Run.new(take positions: List<Position>, take channels: List<Channel>) -> Run {
  if positions.size < 2 { fail InvalidRun.too_short }
  for i in 1..positions.size {
    if positions[i - 1] >= positions[i] { fail InvalidRun.not_increasing(i) }
  }

  var names = Set<Text>()
  for c, channel in channels {
    invariant every j in 0..c {
      names.has(channels[j].name) and every i in 0..j { channels[i].name != channels[j].name }
    }

    if channel.readings.size != positions.size { fail InvalidRun.wrong_size(channel.name) }
    if names.has(channel.name) { fail InvalidRun.repeated_channel(channel.name) }
    names.add(channel.name)
  }

  spacing = median(List.filled_by(positions.size - 1, i => positions[i + 1] - positions[i]))
  if spacing < 1 { panic("the positions increase") }
  resolutions = channels.map(channel => channel.resolution())
  Run { positions, channels, spacing, resolutions }
}

fn Channel.resolution(self) -> Amount {
  var least: Amount? = none
  for row in 1..@readings.size {
    if @readings[row - 1] is some(before) and @readings[row] is some(after) and before != after {
      step: Amount = (after - before).abs()
      least = min(least else step, step)
    }
  }

  least else 0.0
}

pub fn Run.start(self) -> Position { @positions[0] }

pub fn Run.end(self) -> Position { @positions[@positions.size - 1] }

pub fn Run.channel_names(self) -> List<Text> { @channels.map(channel => channel.name) }

pub fn Run.find_channel(self, name: Str) -> Int? {
  @channels.find_where(channel => channel.name == name)
}

pub spec fn Run.has_channel(self, name: Str) -> Bool {
  @channels.any(channel => channel.name == name)
}

pub spec fn Run.is_named(self, channel: Int, name: Str) -> Bool {
  0 <= channel < @channels.size and @channels[channel].name == name
}

pub fn Run.has_readings(self, channel: Int) -> Bool {
  @channels[channel].readings.any(reading => reading is not none)
}

// The middle one of a channel's readings, or none if it has none.
pub fn Run.median_reading(self, channel: Int) -> Reading? {
  present = @channels[channel].readings.filter_map(reading => reading?.units)
  if present.is_empty() { return none }
  Reading.of(Amount.units(median(present))) else panic("the median is one of the readings")
}

// What the channel read at this position, on a straight line between the rows on either side.
// Returns none outside the run and next to a missing reading: a hole is never filled in.
pub fn Run.reading_at(self, channel: Int, at: Millimeters) -> Reading? {
  claim (result is none) == (at < @start() or @end() < at or @lacks_readings(channel, at, at))
  claim if result is some(value) {
    every row in 0..@positions.size { @is_on_line(channel, row, at, value) }
  }

  claim if result is some(value) {
    (any row in 0..@positions.size {
      @is_around(row, at, at) and @reading(channel, row) is some(low) and low <= value
    })
      and any row in 0..@positions.size {
        @is_around(row, at, at) and @reading(channel, row) is some(high) and value <= high
      }
  }

  if not (@start() <= at <= @end()) { return none }
  readings = @channels[channel].readings
  row = @last_row_up_to(at)
  left = try readings[row]
  if @positions[row] == at { return left }
  if @is_before_hole(row) { return none }

  right = try readings[row + 1]
  prove not @lacks_readings(channel, at, at)
  width = @positions[row + 1] - @positions[row]
  rise = (right - left).mul_div(at - @positions[row], width, :half_even)
    else panic("a part of the rise is no larger than all of it")
  prove @is_on_line(channel, row, at, left + rise)
  left + rise
}

// If the place is at this row or before the next, the value is on the line between their readings,
// to the nearest millionth.
spec fn Run.is_on_line(self, channel: Int, row: Int, at: Int, value: Reading) -> Bool {
  from = @positions.get(row) else return true
  if at == from { return @reading(channel, row) == value }
  to = @positions.get(row + 1) else return true
  if not (from < at < to) { return true }
  left = @reading(channel, row) else return false
  right = @reading(channel, row + 1) else return false
  error = (value.units - left.units) * (to - from) - (right.units - left.units) * (at - from)
  2 * error.abs() <= to - from
}

// The readings from the last row at or before `from` to the first at or after `to`, or as far as
// the run goes. Returns none if any is missing, since that one might have been the highest.
pub fn Run.readings_around(
  self,
  channel: Int,
  from: Millimeters,
  to: Millimeters,
) -> List<Reading>? {
  require from <= to

  claim (result is none) == @lacks_readings(channel, from, to)
  claim if result is some(found) {
    every row in 0..@positions.size {
      if @is_around(row, from, to) {
        @reading(channel, row) is some(reading) and found.has(reading)
      }
    }
  }

  // A reading from further away could hide a defect's growth.
  claim if result is some(found) {
    found.size >= 1 and every reading in found {
      any row in 0..@positions.size {
        @is_around(row, from, to) and @reading(channel, row) == reading
      }
    }
  }

  (first, last) = @rows_around(from, to)
  var found = List<Reading>()
  for row in first..last + 1 {
    invariant every done in first..row {
      @channels[channel].readings[done] is some(reading) and found.has(reading)
    }

    if row < last and @is_before_hole(row) { return none }
    found.push(try @channels[channel].readings[row])
  }

  found
}

pub spec fn Run.reading(self, channel: Int, row: Int) -> Reading? {
  try (try @channels.get(channel)).readings.get(row)
}

// The row is from `from` to `to`, or else no other row is between it and that track.
pub spec fn Run.is_around(self, row: Int, from: Int, to: Int) -> Bool {
  0 <= row < @positions.size
    and (row == 0 or @positions[row - 1] < to)
    and (row == @positions.size - 1 or from < @positions[row + 1])
}

pub spec fn Run.has_hole_after(self, row: Int) -> Bool {
  0 <= row < @positions.size - 1 and @positions[row + 1] - @positions[row] > 2 * @spacing
}

// A row around this track has no reading, or a hole overlaps it.
pub spec fn Run.lacks_readings(self, channel: Int, from: Int, to: Int) -> Bool {
  any row in 0..@positions.size {
    (@is_around(row, from, to) and @reading(channel, row) is none)
      or (@has_hole_after(row) and @positions[row] < to and from < @positions[row + 1])
  }
}

// The rows around some of the run's track include all that are in it. Unless a hole overlaps it,
// none of them is as much as two spacings away.
pub proof fn rows_around_are_near(run: Run, channel: Int, row: Int, from: Int, to: Int) {
  require 0 <= row < run.positions.size, from <= to, from <= run.end(), run.start() <= to

  spec at = run.positions[row]
  claim if from <= at <= to { run.is_around(row, from, to) }
  claim if run.is_around(row, from, to) and not run.lacks_readings(channel, from, to) {
    from - 2 * run.spacing < at < to + 2 * run.spacing
  }
}

// The last row at or before `from` and the first at or after `to`, or as far as the run goes.
pub fn Run.rows_around(self, from: Millimeters, to: Millimeters) -> (Int, Int) {
  claim 0 <= result.0 < @positions.size and 0 <= result.1 < @positions.size
  claim if from <= to { result.0 <= result.1 }
  claim every row in 0..@positions.size {
    (result.0 <= row <= result.1) == @is_around(row, from, to)
  }

  (max(@last_row_up_to(from), 0), min(@last_row_up_to(to - 1) + 1, @positions.size - 1))
}

// How much of the track from `from` to `to` the channel has readings for.
pub fn Run.measured_length(self, channel: Int, from: Millimeters, to: Millimeters) -> Millimeters {
  readings = @channels[channel].readings
  (first, last) = @rows_around(from, to)
  var length = 0
  for row in first..last {
    if readings[row] is not none and readings[row + 1] is not none and not @is_before_hole(row) {
      length += min(@positions[row + 1], to) - max(@positions[row], from)
    }
  }

  length
}

pub fn Run.is_held_at(self, channel: Int, at: Millimeters) -> Bool {
  require @start() <= at <= @end()

  claim result == @holds_at(channel, at)

  var first = @last_row_up_to(at), last = first
  while @positions[last] - @positions[first] < held_length {
    invariant 0 <= first <= last < @positions.size and @positions[first] <= at
    invariant last + 1 == @positions.size or at < @positions[last + 1]
    invariant first == last or at <= @positions[last] or not @holds_after(channel, last)
    invariant every row in first..last { @holds_after(channel, row) }

    if @is_held_after(channel, last) {
      last += 1
    } else if @is_held_after(channel, first - 1) {
      first -= 1
    } else {
      return false
    }
  }

  at <= @positions[last]
}

fn Run.is_held_after(self, channel: Int, row: Int) -> Bool {
  claim result == @holds_after(channel, row)

  readings = @channels[channel].readings
  0 <= row < readings.size - 1
    and readings[row] is not none
    and readings[row] == readings[row + 1]
    and not @is_before_hole(row)
}

// The place is among consecutive rows, with no hole or empty cell, that read exactly one value over
// 10 m or more.
pub spec fn Run.holds_at(self, channel: Int, at: Int) -> Bool {
  any last in 0..@positions.size {
    any first in 0..last {
      @positions[first] <= at <= @positions[last]
        and @positions[last] - @positions[first] >= 10_000
        and every row in first..last { @holds_after(channel, row) }
    }
  }
}

spec fn Run.holds_after(self, channel: Int, row: Int) -> Bool {
  @reading(channel, row) is some(value)
    and @reading(channel, row + 1) == value
    and not @has_hole_after(row)
}

pub fn Run.holes(self) -> List<Hole> {
  claim are_in_order(result)
  claim every hole in result {
    any row in 0..@positions.size { @is_hole_after(row, hole) }
  }

  claim every row in 0..@positions.size {
    if @has_hole_after(row) { @hole_after(row) is some(hole) and result.has(hole) }
  }

  var holes = List<Hole>()
  for row in 0..@positions.size - 1 {
    if @hole_after(row) is some(hole) { holes.push(hole) }
  }

  holes
}

// Its rows and one more make up its length in spacings, rounded with a half going up.
pub spec fn Run.is_hole_after(self, row: Int, hole: Hole) -> Bool {
  @has_hole_after(row)
    and hole.from == @positions[row]
    and hole.to == @positions[row + 1]
    and (2 * hole.rows + 1) * @spacing <= 2 * (hole.to - hole.from) < (2 * hole.rows + 3) * @spacing
}

spec fn are_in_order(holes: [Hole]) -> Bool {
  every j in 0..holes.size {
    every i in 0..j { holes[i].to <= holes[j].from }
  }
}

// Each stretch of a channel's empty cells, as a hole from the row before it to the row after, or as
// far as the run goes.
pub fn Run.blanks(self, channel: Int) -> List<Hole> {
  claim are_in_order(result)
  claim every blank in result {
    any first in 0..@positions.size { @is_blank_from(channel, first, blank) }
  }

  claim every row in 0..@positions.size {
    if @reading(channel, row) is none {
      result.any(blank => blank.from <= @positions[row] <= blank.to)
    }
  }

  readings = @channels[channel].readings
  var blanks = List<Hole>(), first = 0
  for row in 0..readings.size {
    invariant first == 0 or @reading(channel, first - 1) is not none
    invariant every i in first..row { @reading(channel, i) is none }

    spec is_open = row < readings.size and @reading(channel, row) is none

    invariant every blank in blanks {
      if is_open {
        first > 0 and blank.to <= @positions[first - 1]
      } else {
        blank.to <= @positions[min(row, readings.size - 1)]
      }
    }

    invariant every i in 0..if is_open { first } else { row } {
      if @reading(channel, i) is none {
        blanks.any(blank => blank.from <= @positions[i] <= blank.to)
      }
    }

    if readings[row] is not none {
      first = row + 1
    } else if row + 1 == readings.size or readings[row + 1] is not none {
      (before, after) = (max(first - 1, 0), min(row + 1, readings.size - 1))
      blanks.push(Hole { from: @positions[before], to: @positions[after], rows: row + 1 - first })
    }
  }

  blanks
}

// The blank's rows begin at `first` and are all empty, and the rows on either side aren't.
pub spec fn Run.is_blank_from(self, channel: Int, first: Int, blank: Hole) -> Bool {
  end = first + blank.rows
  0 <= first < end <= @positions.size
    and blank.from == @positions[max(first - 1, 0)]
    and blank.to == @positions[min(end, @positions.size - 1)]
    and (first == 0 or @reading(channel, first - 1) is not none)
    and (end == @positions.size or @reading(channel, end) is not none)
    and every row in first..end { @reading(channel, row) is none }
}

pub fn Run.hole_after(self, row: Int) -> Hole? {
  claim (result is not none) == @has_hole_after(row)
  claim if result is some(hole) { @is_hole_after(row, hole) }

  if not @is_before_hole(row) { return none }
  (from, to) = (@positions[row], @positions[row + 1])

  // The number of spacings is rounded to the nearest, with a half going up.
  Hole { from, to, rows: (2 * (to - from) + @spacing) / (2 * @spacing) - 1 }
}

fn Run.last_row_up_to(self, at: Millimeters) -> Int {
  @positions.partition_point(position => position <= at) - 1
}

fn Run.is_before_hole(self, row: Int) -> Bool {
  @positions[row + 1] - @positions[row] > hole_in_spacings * @spacing
}

fn median(take numbers: List<Int>) -> Int {
  middle = (numbers.size - 1) / 2
  sorted.select_nth(edit numbers, middle, (a, b) => a < b)
  numbers[middle]
}
