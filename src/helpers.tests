import ./aligner { Alignment }
import ./made_up { Survey }
import ./runs { Channel, Run }
import ./units { Millimeters }

pub fn only_rows(run: Run, keep: fn(Int) -> Bool) -> Run {
  rows = List.filled_by(run.positions.size, row => row).filter(row => keep(row))
  channels = run.channels.map(channel => Channel {
    ..channel,
    readings: rows.map(row => channel.readings[row]),
  })

  Run(rows.map(row => run.positions[row]), channels)
}

pub type Pass = earlier | new

// How a car records the track that it didn't measure.
pub type Recording = empty_cells | no_rows

// The range includes both its ends, and is on the odometer of the run that loses it.
pub data Dropout { pass: Pass, recording: Recording, from: Millimeters, to: Millimeters }

pub fn with_dropout(survey: Survey, dropout: Dropout) -> Survey {
  match dropout.pass {
    :earlier => Survey { ..survey, earlier: dropout.cut(survey.earlier) }
    :new => Survey { ..survey, new: dropout.cut(survey.new) }
  }
}

fn Dropout.cut(self, run: Run) -> Run {
  is_lost = run.positions.map(at => @from <= at <= @to)
  if @recording == :no_rows { return only_rows(run, row => not is_lost[row]) }

  Run(run.positions, run.channels.map(channel => Channel {
    ..channel,
    readings: List.filled_by(is_lost.size, row => if is_lost[row] {
      none
    } else {
      channel.readings[row]
    }),
  }))
}

// The run with these channels, in this order. One that it doesn't have is added with no readings.
pub fn with_columns(run: Run, names: [Str]) -> Run {
  Run(run.positions, names.map(name => if run.find_channel(name) is some(i) {
    run.channels[i]
  } else {
    Channel { name, readings: List.filled(run.positions.size, none) }
  }))
}

// Wherever the track counts as matched, the true place is within the stated uncertainty.
pub fn is_honest(alignment: Alignment, true_new: fn(Int) -> Int) -> Bool {
  for span in alignment.coverage.matched {
    for at in span.from..=span.to by 1000 {
      if (alignment.mapping.to_new(at) - true_new(at)).abs() > span.uncertainty { return false }
    }
  }

  true
}
