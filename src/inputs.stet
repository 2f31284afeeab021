// Reads runs, anchors and designs from CSV text, with distances in meters.
import csv
import ./anchors { Anchor }
import ./design { Limit, Profile, Section }
import ./runs { Channel, Run }
import ./units { Position, Reading, meters_text }

// What's wrong with a file, and the line that it's on, if it's on one.
pub data InvalidInput { line: Int?, message: Text }

pub InvalidInput is Shown {
  fn text(self) -> Text {
    if @line is some(line) { "line {line}: {@message}" } else { @message }
  }
}

// The first column is the distance, whatever its name, and each other column is a channel.
pub fn read_run(text: Str) -> Run {
  var rows = open(text)
  if rows.names.size < 2 or rows.names[0].to_float() is not none {
    fail InvalidInput { line: 1, message: "expected a header, such as distance_m,level,gauge" }
  }

  var positions = List<Position>()
  var channels = rows.names[1..].map(name => Channel { name, readings: [] })
  while next(edit rows) {
    position = position_in(rows, 0)
    if positions.last() is some(previous) and position <= previous {
      fail InvalidInput {
        line: rows.line,
        message: "the distance has to rise by at least a millimeter, but {meters_text(position)} follows {meters_text(previous)}",
      }
    }

    positions.push(position)
    for i in 0..channels.size { channels[i].readings.push(reading_in(rows, i + 1)) }
  }

  Run(positions, channels) catch e { fail InvalidInput { line: none, message: "{e}" } }
}

// The columns are earlier_m, new_m and, if the anchors have names, name. They may be in any order.
pub fn read_anchors(text: Str) -> List<Anchor> {
  var rows = open(text)
  (some(earlier), some(new)) = (rows.names.find("earlier_m"), rows.names.find("new_m"))
    else fail InvalidInput { line: 1, message: "expected the header name,earlier_m,new_m" }

  var anchors = List<Anchor>()
  while next(edit rows) {
    given = rows.get("name")?.trim() else ""
    name: Text = if given.is_empty() { "line {rows.line}" } else { given }
    anchors.push(Anchor { name, earlier: position_in(rows, earlier), new: position_in(rows, new) })
  }

  anchors
}

const design_columns: List<Text> = ["channel", "from_m", "to_m", "start", "end", "limit"]

// Gives the sections of each channel, which both runs must have. The columns may be in any order.
pub fn read_design(text: Str, earlier: Run, new: Run) -> Map<Text, Profile> {
  var rows = open(text)
  [channel, from, to, start, end, limit] = design_columns.filter_map(name => rows.names.find(name))
    else fail InvalidInput { line: 1, message: "expected the header {design_columns.join(",")}" }

  var channels = Map<Text, List<NumberedSection>>()
  while next(edit rows) {
    name = rows.row[channel].trim()
    if earlier.find_channel(name) is none or new.find_channel(name) is none {
      fail invalid_cell(rows, channel, "is not in both runs")
    }

    (first, last) = (position_in(rows, from), position_in(rows, to))
    if first >= last { fail invalid_cell(rows, from, "is not below to_m") }
    section = Section {
      from: first,
      to: last,
      start: amount_in(rows, start),
      end: amount_in(rows, end),
      limit: limit_in(rows, limit),
    }

    channels.get_or_insert(name, []).push(NumberedSection { line: rows.line, section })
  }

  Map.of_pairs(channels.map((name, sections) => (name, profile_of(name, sections))))
}

data NumberedSection { line: Int, section: Section }

fn profile_of(channel: Str, rows: [NumberedSection]) -> Profile {
  Profile(rows.map(row => row.section)) catch overlap {
    fail InvalidInput {
      line: rows[overlap.second].line,
      message: "this section of {channel} overlaps the one on line {rows[overlap.first].line}",
    }
  }
}

fn open(text: Str) -> csv.Reader {
  var rows = csv.named_reader(text, csv.guess_separator(text)) catch e { fail invalid_csv(e) }
  rows.rename_columns(name => name.trim()) catch e { fail invalid_csv(e) }
  rows
}

fn next(edit rows: csv.Reader) -> Bool {
  rows.next() catch e { fail invalid_csv(e) }
}

fn invalid_csv(e: csv.ParseError) -> InvalidInput {
  InvalidInput { line: e.line, message: "{e.kind.message()}" }
}

fn position_in(rows: csv.Reader, column: Int) -> Position {
  units.position_from_meters(number_in(rows, column))
    else fail invalid_cell(rows, column, "is not within a million kilometers of 0")
}

fn reading_in(rows: csv.Reader, column: Int) -> Reading? {
  cell = rows.row[column].trim()
  if cell.is_empty() or cell.equals_no_case_ascii("nan") or cell == "NA" { return none }
  amount_in(rows, column)
}

fn limit_in(rows: csv.Reader, column: Int) -> Limit? {
  if rows.row[column].is_blank() { return none }
  Limit.of(amount_in(rows, column)) else fail invalid_cell(rows, column, "is not above 0")
}

fn amount_in(rows: csv.Reader, column: Int) -> Reading {
  units.reading_from_float(number_in(rows, column))
    else fail invalid_cell(rows, column, "is not within a billion of 0")
}

fn number_in(rows: csv.Reader, column: Int) -> F64 {
  rows.row[column].trim().to_float() else fail invalid_cell(rows, column, "is not a number")
}

fn invalid_cell(rows: csv.Reader, column: Int, problem: Str) -> InvalidInput {
  InvalidInput { line: rows.line, message: "{rows.names[column]} \"{rows.row[column]}\" {problem}" }
}
