// Which parts of the earlier run are matched, and how closely, and which are ambiguous.
import ./units { Millimeters }

pub table Cause | description: Str {
  flat          | "the signals are too flat to match"
  repetitive    | "the signals repeat"
  missing       | "readings are missing"
  mismatch      | "no match within the allowed drift"
}

// An ambiguous stretch, which includes both its ends. It has the commonest of its cells' causes.
pub data Stretch { from: Millimeters, to: Millimeters, cause: Cause }

// A matched piece of track, where the mapping is off by no more than `uncertainty`.
pub data Span { from: Millimeters, to: Millimeters, uncertainty: Millimeters }

// Both lists are in order along the track.
pub type Coverage { pub readonly matched: List<Span>, pub readonly ambiguous: List<Stretch> }
  claim are_apart(@ambiguous)

spec fn are_apart(stretches: [Stretch]) -> Bool {
  every j in 0..stretches.size {
    stretches[j].from <= stretches[j].to and every i in 0..j { stretches[i].to < stretches[j].from }
  }
}

// Whether one of the spans, which are in order, includes this place.
pub fn covers(spans: [Span], at: Millimeters) -> Bool {
  spans.get(spans.partition_point(span => span.to < at)) is some(span) and span.from <= at
}

// Whatever the spans leave uncovered between `from` and `to` is ambiguous.
pub fn Coverage.new(
  from: Millimeters,
  to: Millimeters,
  take matched: List<Span>,
  cause_of: fn(Millimeters, Millimeters) -> Cause,
) -> Coverage {
  require matched.all(span => from <= span.from < span.to <= to)

  var ambiguous = List<Stretch>(), done = from
  for span in matched {
    if span.from < done { panic("the spans are in order") }
    if done < span.from {
      ambiguous.push(Stretch { from: done, to: span.from, cause: cause_of(done, span.from) })
    }

    done = span.to
  }

  if done < to {
    ambiguous.push(Stretch { from: done, to, cause: cause_of(done, to) })
  }

  Coverage { matched, ambiguous }
}

// No ambiguous stretch touches the track from `from` to `to`.
pub spec fn Coverage.is_clear(self, from: Int, to: Int) -> Bool {
  every stretch in @ambiguous { stretch.to < from or to < stretch.from }
}

// The first ambiguous stretch that touches the track from `from` to `to`.
pub fn Coverage.ambiguity_between(self, from: Millimeters, to: Millimeters) -> Stretch? {
  claim (result is none) == @is_clear(from, to)

  stretch = try @ambiguous.get(@ambiguous.partition_point(stretch => stretch.to < from))
  if stretch.from <= to { stretch } else { none }
}

// All the ambiguous stretches that touch the track from `from` to `to`.
pub fn Coverage.stretches_between(self, from: Millimeters, to: Millimeters) -> [Stretch] {
  rest = @ambiguous[@ambiguous.partition_point(stretch => stretch.to < from)..]
  rest[..rest.partition_point(stretch => stretch.from <= to)]
}

// How far off the mapping may be here. Returns none in an ambiguous stretch, or outside the run.
pub fn Coverage.uncertainty_at(self, at: Millimeters) -> Millimeters? {
  claim if result is not none { @is_clear(at, at) }

  if @ambiguity_between(at, at) is not none { return none }
  span = try @matched.get(@matched.partition_point(span => span.to < at))
  if span.from <= at { span.uncertainty } else { none }
}
