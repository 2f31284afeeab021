// The count of rows in matched track that couldn't be judged, for lack of readings.
import ./aligner { Alignment, Options }
import ./anchors { Limits }
import ./helpers { Dropout, Recording, aligned, altered, only_rows, with_dropout }
import ./made_up { Pass, Patch, Scenario, Survey }
import ./runs { Run }
import ./units { Position }

// Fills each of the run's holes with rows, one at a time, and counts those in matched track.
fn lost_rows_in_matched_track(new: Run, alignment: Alignment) -> Int {
  var count = 0
  for row in 1..new.positions.size {
    (from, length) = (new.positions[row - 1], new.positions[row] - new.positions[row - 1])
    if length <= 2 * new.spacing { continue }
    steps = (F64(length) / F64(new.spacing)).round().to_int() else panic("the hole is finite")
    for step in 1..steps {
      at = alignment.mapping.to_earlier(from + length * step / steps)
      if alignment.coverage.uncertainty_at(at) is not none { count += 1 }
    }
  }

  count
}

type Meter = Int where 0 <= it <= 200
type LostRows = Int where 1 <= it <= 60
type Holes = List<(Meter, LostRows)> where it.size <= 6

// The earlier run is the shorter and has a flat patch, so that holes cross the ends of matched
// track. After a hole, the new run's rows may be out of step with those before it.
test "the new run's holes count as the rows that would fill them" (
  seed: Int,
  holes: Holes,
  lag: u8,
) {
  patches: List<Patch> = [Patch { from: 60_000, to: 150_000, kind: :flat }]
  scenario = Scenario { seed, length: 220_000, patches }
  var survey = scenario.survey(), last = 0
  for (meter, rows) in holes {
    from = survey.new.start() + meter * 1000 + 250
    survey = with_dropout(survey, Dropout {
      pass: :new,
      recording: :no_rows,
      from,
      to: from + rows * 250 - 1,
    })

    last = max(last, from)
  }

  lagged: List<Position> = survey.new.positions.map(at => if at >= last { at + lag } else { at })
  new = Run(lagged, survey.new.channels)
  alignment = aligner.align(only_rows(survey.earlier, row => 10 <= row <= 790), new, survey.anchors)
  expected = lost_rows_in_matched_track(new, alignment)
  expect alignment.channels.map(channel => channel.unjudged) == [expected, expected]
}

test "a hole in the earlier run is counted once" {
  survey = Scenario { length: 100_000, drift: 0 }.survey()
  cut = with_dropout(survey, Dropout {
    pass: :earlier,
    recording: each(Recording.all),
    from: 98_000,
    to: 99_000,
  })

  // The new run has no rows there, since it has ended or has a hole of its own. If it has ended,
  // the hole's 5 rows are counted, and 6 more that it didn't reach.
  (from, to, rows) = each((97_000, 100_000, 5 + 6), (97_000, 99_500, 11))
  both = with_dropout(cut, Dropout {
    pass: :new,
    recording: :no_rows,
    from: from + 12_340,
    to: to + 12_340,
  })

  expect aligned(both).channels.map(channel => channel.unjudged) == [rows, rows]

  // Here it has, so those are counted, as they are if the earlier run's cells are empty.
  blank = with_dropout(survey, Dropout {
    pass: :earlier,
    recording: :empty_cells,
    from: 98_000,
    to: 99_000,
  })

  expect aligned(cut).channels[0].unjudged == aligned(blank).channels[0].unjudged
}

test "empty cells in the earlier run count in their own channel, though the new run has ended" {
  survey = Scenario { length: 100_000, drift: 0 }.survey()
  earlier =
    altered(survey.earlier, 1, (at, reading) => if 98_000 <= at <= 99_000 { none } else { reading })
  alignment = aligned(Survey { ..survey, earlier, new: only_rows(survey.new, row => row < 388) })
  expect alignment.coverage.ambiguous == []

  // The new run didn't reach the last 11 rows, of which 5 are the empty ones.
  expect alignment.channels.map(channel => channel.unjudged) == [11, 6 + 5]
}

fn is_mentioned(alignment: Alignment, from: Int, to: Int) -> Bool {
  alignment.coverage.ambiguity_between(from, to) is not none
    or alignment.channels.all(channel => channel.unjudged > 0)
}

table Density | skip: Int {
  fine        | 1
  usual       | 5
  coarse      | 10
}

// The new run stops short, so that the earlier one has track that's matched but has no new rows.
test "no hole in either run is passed over in silence" (
  seed: Int,
  pass: Pass,
  recording: Recording,
  densities: (Density, Density),
  place: u8,
  rows: LostRows,
) {
  scenario = Scenario { seed, length: 80_000, spacing: 50, drift: 0 }
  whole = scenario.survey()
  survey = Survey {
    ..whole,
    earlier: only_rows(whole.earlier, row => row % densities.0.skip == 0),
    new: only_rows(whole.new, row => row % densities.1.skip == 0 and row <= 1540),
  }

  // The hole is counted back from the run's end, and leaves its last row.
  run = if pass == :new { survey.new } else { survey.earlier }
  end = run.positions.size - 1 - place % 80
  (from, to) = (run.positions[end - rows - 2], run.positions[end])
  cut = with_dropout(survey, Dropout { pass, recording, from: from + 1, to: to - 1 })
  alignment = aligned(cut, Options { limits: Limits { drift: 100 } })
  offset = if pass == :new { scenario.start_offset } else { 0 }
  expect is_mentioned(alignment, from - offset, to - offset)
}

test "a new run that starts late or stops short is mentioned, unless it's by two rows or less" {
  whole = Scenario { length: each(100_000, 104_750), drift: 0, start_offset: 0 }.survey()
  (lost, is_late) = (each(0, 1, 3, 10, 19, 30, 39, 60), each(false, true))
  size = whole.new.positions.size
  new = only_rows(whole.new, row => if is_late { row >= lost } else { row < size - lost })
  end = if is_late { whole.earlier.start() } else { whole.earlier.end() }
  expect is_mentioned(aligner.align(whole.earlier, new, whole.anchors), end, end) == (lost > 2)
}
