// Decides where the mapping can be trusted: between pins that it passes close to, as long as the
// allowed drift leaves it no room to stray between them.
import ./anchors { Limits }
import ./causes { Clues }
import ./cells { Cell, Pin, cells_per_window, indexes_between }
import ./coverage { Cause, Coverage, Span }
import ./dropouts
import ./mapping { Mapping }
import ./search { Search }
import ./slips
import ./units { Millimeters, Position }

// A pin near the end of a run vouches for this many cells beyond it, as its own window does.
const cells_beyond_last_pin = 2

data Evidence { search: read Search, cells: [Cell], mapping: read Mapping }

// A place where the mapping is known to be off by no more than `uncertainty`.
data Fix { at: Position, uncertainty: Millimeters }

pub fn assess(search: Search, cells: [Cell], pins: [Pin], mapping: Mapping) -> Coverage {
  claim result.from == search.earlier.start() and result.to == search.earlier.end()
  claim result.matched.all(span => span.uncertainty <= search.max_uncertainty)

  // Track is only matched where a pin vouches for it.
  claim every span in result.matched {
    Grounds { pins, mapping, limits: search.corridor.limits }.support_span(span)
  }

  evidence = Evidence { search, cells, mapping }
  fixes = pins.filter_map(pin => evidence.fix_at(pin))
  measured = evidence.trusted_spans(fixes).filter(span => evidence.has_readings(span))
  (in_place, slipped) = evidence.split_by_slips(measured)
  matched = evidence.without_loose_ends(in_place)

  hidden = causes.hidden_by_dropouts(search, cells, mapping, matched)
  matchable = evidence.spans_but_for_dropouts(fixes, hidden)
  clues = Clues { search, cells, mapping, slipped, matchable, hidden }
  Coverage(
    search.earlier.start(),
    search.earlier.end(),
    matched,
    (from, to) => clues.cause_between(from, to),
  )
}

// Leaves out a pin that's too loose even for the span to the next cell. Its neighbors may do
// better.
fn Evidence.fix_at(self, pin: Pin) -> Fix? {
  uncertainty = pin.uncertainty(@mapping.to_new(pin.at) - pin.at)
  to_next_cell = @allowance(pin.at - @search.grid.cell() / 2, pin.at) * 2
  if uncertainty + to_next_cell <= @search.max_uncertainty {
    Fix { at: pin.at, uncertainty }
  } else {
    none
  }
}

fn Evidence.trusted_spans(self, fixes: [Fix]) -> List<Span> {
  claim result.all(span => span.uncertainty <= @search.max_uncertainty)
  claim every span in result { @span_follows(fixes, span) }

  @spans_between(@with_flat_neighbors(fixes)).filter(span => @is_trusted(span))
}

// Adds a looser fix in each flat cell beside one. Nothing there speaks against the match, and
// without it a lone defect on smooth track would be pinned, but have no matched track around it.
fn Evidence.with_flat_neighbors(self, fixes: [Fix]) -> List<Fix> {
  claim every found in result { @follows(fixes, found.at, found.uncertainty) }

  var all = copy fixes
  for fix in fixes {
    invariant every found in all { @follows(fixes, found.at, found.uncertainty) }

    for cell in @cells_between(fix.at - 2 * @search.grid.cell(), fix.at + 2 * @search.grid.cell()) {
      if cell.finding is :flat and not dropouts.lacks_readings(@search, @mapping, cell) {
        all.push(Fix {
          at: cell.at,
          uncertainty: fix.uncertainty + 2 * @allowance(fix.at, cell.at),
        })
      }
    }
  }

  all.sort_by(fix => (fix.at, fix.uncertainty))
  all.dedup_by(fix => fix.at)
  all
}

// Away from a fix, the true offset and the mapping's can each use the whole allowance, in opposite
// directions. Between two fixes, the error is at most the mean of what each of them leaves room
// for.
fn Evidence.spans_between(self, fixes: [Fix]) -> List<Span> {
  claim every span in result { @span_follows(fixes, span) }

  first = fixes.first() else return []
  last = fixes[fixes.size - 1]
  var spans = List<Span>()
  if @span_beyond(first, @search.earlier.start()) is some(span) { spans.push(span) }
  for i in 1..fixes.size {
    invariant every span in spans { @span_follows(fixes, span) }

    (left, right) = (fixes[i - 1], fixes[i])
    uncertainty = (left.uncertainty + right.uncertainty).ceil_div(2) + @allowance(left.at, right.at)
    spans.push(Span { from: left.at, to: right.at, uncertainty })
  }

  if @span_beyond(last, @search.earlier.end()) is some(span) { spans.push(span) }
  spans
}

fn Evidence.span_beyond(self, fix: Fix, end: Position) -> Span? {
  if not (0 < (end - fix.at).abs() <= cells_beyond_last_pin * @search.grid.cell()) { return none }
  uncertainty = fix.uncertainty + 2 * @allowance(fix.at, end)
  Span { from: min(fix.at, end), to: max(fix.at, end), uncertainty }
}

// A new defect can spoil a few cells. More than that suggests that the odometer has drifted further
// than it's allowed to, and then the span's uncertainty means nothing.
fn Evidence.is_trusted(self, span: Span) -> Bool {
  if span.uncertainty > @search.max_uncertainty { return false }
  mismatches = @cells_between(span.from, span.to)
    .count(cell => causes.apparent(@search, @mapping, cell) == :mismatch)
  mismatches <= cells_per_window
}

fn Evidence.has_readings(self, span: Span) -> Bool {
  cells = @cells_between(span.from, span.to)

  // A long hole in the earlier run has no cells at all.
  has_every_cell = span.to - span.from <= (cells.size + 1) * @search.grid.cell()
  has_every_cell and not cells.any(cell => dropouts.lacks_readings(@search, @mapping, cell))
}

// The spans whose track is where the mapping puts it, and those that have slipped.
fn Evidence.split_by_slips(self, spans: [Span]) -> (List<Span>, List<Span>) {
  claim result.0.all(span => spans.has(span))

  misplaced = slips.find(@search, @cells, @mapping, spans)
  var in_place = List<Span>(), slipped = List<Span>()
  for span in spans {
    if @has_slipped(span, misplaced) { slipped.push(span) } else { in_place.push(span) }
  }

  (in_place, slipped)
}

// Whether the span overlaps a cell's length of track that fits somewhere else. Then the odometer
// has broken the allowed drift, and the span's uncertainty means nothing.
fn Evidence.has_slipped(self, span: Span, misplaced: [Millimeters]) -> Bool {
  half = @search.grid.cell() / 2
  misplaced.get(misplaced.partition_point(at => at + half <= span.from)) is some(at)
    and at - half < span.to
}

// A cell can be pinned though a wheel slipped partway through it. So where matched track meets an
// ambiguous stretch, the whole of the last pin's cell is given up.
fn Evidence.without_loose_ends(self, spans: [Span]) -> List<Span> {
  claim result.all(
    part => spans.any(
      span => span.from <= part.from and part.to <= span.to and span.uncertainty == part.uncertainty
    )
  )

  var kept = List<Span>()
  for i, span in spans {
    var from = span.from, to = span.to
    if from != (spans.get(i - 1)?.to else @search.earlier.start()) {
      from += @search.grid.cell() / 2
    }

    if to != (spans.get(i + 1)?.from else @search.earlier.end()) { to -= @search.grid.cell() / 2 }
    if from < to { kept.push(Span { ..span, from, to }) }
  }

  kept
}

// A dropout costs more track than its own cells. So this works out the spans again, with a good fix
// for each pin that it spoiled.
fn Evidence.spans_but_for_dropouts(self, fixes: [Fix], hidden: [Cause?]) -> List<Span> {
  var hoped_for = copy fixes
  for i, cell in @cells {
    if hidden[i] == :missing {
      hoped_for.push(Fix { at: cell.at, uncertainty: @search.grid.step() / 2 })
    }
  }

  @without_loose_ends(@trusted_spans(hoped_for))
}

fn Evidence.cells_between(self, from: Millimeters, to: Millimeters) -> [Cell] {
  (first, end) = indexes_between(@cells, from, to)
  @cells[first..end]
}

fn Evidence.allowance(self, from: Position, to: Position) -> Millimeters {
  @search.corridor.limits.allowance(from, to)
}

// What follows says what an uncertainty has to allow for, for claims.

data Grounds { pins: [Pin], mapping: read Mapping, limits: Limits }

// For some pin, the uncertainty takes in all of its plausible offsets, and the drift from there of
// both the true offset and the mapping's.
spec fn Grounds.support(self, at: Position, uncertainty: Int) -> Bool {
  any pin in @pins {
    offset = @mapping.to_new(pin.at) - pin.at
    spare = uncertainty - 2 * @limits.allowance(pin.at, at)
    offset - spare <= pin.plausible.low and pin.plausible.high <= offset + spare
  }
}

spec fn Grounds.support_span(self, span: Span) -> Bool {
  every at: Position {
    if span.from <= at <= span.to { @support(at, span.uncertainty) }
  }
}

spec fn Evidence.follows(self, fixes: [Fix], at: Position, uncertainty: Int) -> Bool {
  any fix in fixes { fix.uncertainty + 2 * @allowance(fix.at, at) <= uncertainty }
}

spec fn Evidence.span_follows(self, fixes: [Fix], span: Span) -> Bool {
  every at: Position {
    if span.from <= at <= span.to { @follows(fixes, at, span.uncertainty) }
  }
}
