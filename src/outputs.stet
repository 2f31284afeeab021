// Writes an alignment, a run or anchors as CSV text, for programs to read. Distances are in meters.
import csv
import ./aligner { Alignment }
import ./anchors { Anchor }
import ./changes { Change }
import ./runs { Run }
import ./units { Amount, amount_text, meters_text }

// The knots of the mapping, with the run's two ends. It runs straight between them.
pub fn mapping_text(earlier: Run, alignment: Alignment) -> Text {
  var places = (alignment.mapping.earlier + [earlier.start(), earlier.end()]).sorted()
  places.dedup()
  var out = writer(["earlier_m", "new_m"])
  for at in places {
    out.write_row([meters_text(at), meters_text(alignment.mapping.to_new(at))])
  }

  out.take_text()
}

// A row for each of the earlier run's, with both runs' readings and their difference.
pub fn resampled_text(earlier: Run, alignment: Alignment) -> Text {
  var header: List<Text> = ["earlier_m", "new_m", "match", "uncertainty_m"]
  for channel in alignment.channels {
    for part in ["earlier", "new", "change"] { header.push("{channel.name}_{part}") }
  }

  columns = alignment.channels.map(channel => {
    earlier.find_channel(channel.name) else panic("both runs have each aligned channel")
  })

  var out = writer(header)
  for row, at in earlier.positions {
    uncertainty = alignment.coverage.uncertainty_at(at)
    out.write_cell(meters_text(at))
    out.write_cell(meters_text(alignment.mapping.to_new(at)))
    out.write_cell(if uncertainty is none { "ambiguous" } else { "matched" })
    out.write_cell(uncertainty.map(length => meters_text(length)) else "")
    for i, channel in alignment.channels {
      before = earlier.channels[columns[i]].readings[row]
      after = channel.resampled[row]
      out.write_cell(cell_text(before))
      out.write_cell(cell_text(after))
      out.write_cell(cell_text(difference(before, after)))
    }

    out.end_row()
  }

  out.take_text()
}

fn difference(before: Amount?, after: Amount?) -> Amount? { (try after) - (try before) }

const change_columns: List<Text> = [
  "channel", "kind", "from_m", "to_m", "peak_m", "peak_new_m", "earlier", "new", "change",
]

fn change_cells(channel: Str, change: Change) -> List<Text> {
  peak = change.peak
  var cells: List<Text> = [channel, peak.kind().name]
  for at in [change.from, change.to, peak.at, peak.new_at] { cells.push(meters_text(at)) }
  cells + [amount_text(peak.earlier), amount_text(peak.new), amount_text(peak.amount())]
}

pub fn changes_text(alignment: Alignment) -> Text {
  var out = writer(change_columns)
  for channel in alignment.channels {
    for change in channel.changes { out.write_row(change_cells(channel.name, change)) }
  }

  out.take_text()
}

pub fn possible_text(alignment: Alignment) -> Text {
  var out = writer(change_columns + ["doubt"])
  for channel in alignment.channels {
    for possible in channel.possible {
      out.write_row(change_cells(channel.name, possible.change) + [possible.doubt.name])
    }
  }

  out.take_text()
}

pub fn work_text(alignment: Alignment) -> Text {
  var out = writer([
    "channel", "state", "from_m", "to_m", "peak_m", "peak_new_m", "new", "nominal", "limit", "days",
    "match",
  ])

  for site in alignment.work {
    peak = site.peak
    (state, days): (Str, Text) = match peak.state {
      :over => ("over", "")
      :due(days_left) => ("due", "{days_left}")
    }

    out.write_cell(site.channel)
    out.write_cell(state)
    for at in [site.from, site.to, peak.at, peak.new_at] { out.write_cell(meters_text(at)) }
    for amount in [peak.new, peak.nominal, peak.limit] { out.write_cell(amount_text(amount)) }
    out.write_cell(days)
    out.write_cell(if peak.is_matched { "matched" } else { "uncertain" })
    out.end_row()
  }

  out.take_text()
}

pub fn ambiguous_text(alignment: Alignment) -> Text {
  var out = writer(["from_m", "to_m", "cause"])
  for stretch in alignment.coverage.ambiguous {
    out.write_row([meters_text(stretch.from), meters_text(stretch.to), stretch.cause.name])
  }

  out.take_text()
}

// A run and its anchors, as inputs.stet reads them.
pub fn run_text(run: Run) -> Text {
  var out = writer(["distance_m"] + run.channel_names())
  for row, position in run.positions {
    out.write_cell(meters_text(position))
    for channel in run.channels { out.write_cell(cell_text(channel.readings[row])) }
    out.end_row()
  }

  out.take_text()
}

pub fn anchors_text(anchors: [Anchor]) -> Text {
  var out = writer(["name", "earlier_m", "new_m"])
  for anchor in anchors {
    out.write_row([anchor.name, meters_text(anchor.earlier), meters_text(anchor.new)])
  }

  out.take_text()
}

fn writer(header: [Text]) -> csv.Writer {
  var out = csv.Writer.for_programs(',', line_ending: :lf)
  out.write_row(header)
  out
}

fn cell_text(amount: Amount?) -> Text {
  if amount is some(value) { amount_text(value) } else { "" }
}
