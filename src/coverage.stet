// Which parts of the earlier run are matched, and how closely, and which are ambiguous.
import ./units { Millimeters }

pub table Cause | description: Str {
  flat          | "the signals are too flat to match"
  repetitive    | "the signals repeat"
  missing       | "readings are missing"
  mismatch      | "no match within the allowed drift"
}

// An ambiguous stretch, which includes both its ends. It has the commonest of its cells' causes.
pub data Stretch { from: Millimeters, to: Millimeters, cause: Cause }

// A matched piece of track, where the mapping is off by no more than `uncertainty`.
pub data Span { from: Millimeters, to: Millimeters, uncertainty: Millimeters }
  where uncertainty >= 0

// The track from `from` to `to`. Both lists are in order along it.
pub type Coverage {
  pub readonly from: Millimeters,
  pub readonly to: Millimeters,
  pub readonly matched: List<Span>,
  pub readonly ambiguous: List<Stretch>,
}
  claim @from < @to and are_apart(@ambiguous) and are_in_order(@matched)
  claim @matched.all(span => @from <= span.from and span.to <= @to)
  claim @ambiguous.all(stretch => @from <= stretch.from and stretch.to <= @to)

  // Every place is matched or ambiguous, and it's only both where one ends and the other begins.
  claim account_for(@matched, @ambiguous, @from, @to)
  claim only_touch(@matched, @ambiguous)

spec fn account_for(spans: [Span], stretches: [Stretch], from: Int, to: Int) -> Bool {
  every at in from..=to { is_in_either(spans, stretches, at) }
}

spec fn is_in_either(spans: [Span], stretches: [Stretch], at: Int) -> Bool {
  spans.any(span => span.from <= at <= span.to)
    or stretches.any(stretch => stretch.from <= at <= stretch.to)
}

spec fn only_touch(spans: [Span], stretches: [Stretch]) -> Bool {
  every span in spans {
    every stretch in stretches { stretch.to <= span.from or span.to <= stretch.from }
  }
}

spec fn are_in_order(spans: [Span]) -> Bool {
  every j in 0..spans.size {
    spans[j].from < spans[j].to and every i in 0..j { spans[i].to <= spans[j].from }
  }
}

pub spec fn are_apart(stretches: [Stretch]) -> Bool {
  every j in 0..stretches.size {
    stretches[j].from <= stretches[j].to and every i in 0..j { stretches[i].to < stretches[j].from }
  }
}

// The first of the spans, which are in order, that includes this place.
pub fn span_at(spans: [Span], at: Millimeters) -> Span? {
  span = try spans.get(spans.partition_point(span => span.to < at))
  if span.from <= at { span } else { none }
}

pub fn covers(spans: [Span], at: Millimeters) -> Bool { span_at(spans, at) is not none }

// Whatever the spans leave uncovered between `from` and `to` is ambiguous.
pub fn Coverage.new(
  from: Millimeters,
  to: Millimeters,
  take matched: List<Span>,
  cause_of: fn(Millimeters, Millimeters) -> Cause,
) -> Coverage {
  require from < to, matched.all(span => from <= span.from < span.to <= to)

  claim result.from == from and result.to == to and result.matched == old matched

  var ambiguous = List<Stretch>(), done = from
  for i, span in matched {
    invariant done == if i == 0 { from } else { matched[i - 1].to }

    if span.from < done { panic("the spans are in order") }
    if done < span.from {
      ambiguous.push(Stretch { from: done, to: span.from, cause: cause_of(done, span.from) })
    }

    done = span.to
  }

  if done < to {
    ambiguous.push(Stretch { from: done, to, cause: cause_of(done, to) })
  }

  Coverage { from, to, matched, ambiguous }
}

// No ambiguous stretch touches the track from `from` to `to`.
pub spec fn Coverage.is_clear(self, from: Int, to: Int) -> Bool {
  every stretch in @ambiguous { stretch.to < from or to < stretch.from }
}

// The place is on the track, and in no ambiguous stretch.
pub spec fn Coverage.is_matched(self, at: Int) -> Bool { @from <= at <= @to and @is_clear(at, at) }

// The first ambiguous stretch that touches the track from `from` to `to`.
pub fn Coverage.ambiguity_between(self, from: Millimeters, to: Millimeters) -> Stretch? {
  claim (result is none) == @is_clear(from, to)

  stretch = try @ambiguous.get(@ambiguous.partition_point(stretch => stretch.to < from))
  if stretch.from <= to { stretch } else { none }
}

// All the ambiguous stretches that touch the track from `from` to `to`.
pub fn Coverage.stretches_between(self, from: Millimeters, to: Millimeters) -> [Stretch] {
  claim are_apart(result) and result.all(stretch => @ambiguous.has(stretch))
  claim every stretch in @ambiguous {
    if from <= stretch.to and stretch.from <= to { result.has(stretch) }
  }

  rest = @ambiguous[@ambiguous.partition_point(stretch => stretch.to < from)..]
  rest[..rest.partition_point(stretch => stretch.from <= to)]
}

// The first and last places of the unbroken matched track that has this place in it.
pub fn Coverage.room_around(self, at: Millimeters) -> (Millimeters, Millimeters) {
  next = @ambiguous.partition_point(stretch => stretch.to < at)
  first = if @ambiguous.get(next - 1) is some(before) { before.to + 1 } else { @from }
  last = if @ambiguous.get(next) is some(after) { after.from - 1 } else { @to }
  (first, last)
}

// How far off the mapping may be here. Returns none in an ambiguous stretch, or outside the run.
pub fn Coverage.uncertainty_at(self, at: Millimeters) -> Millimeters? {
  claim (result is not none) == @is_matched(at)
  claim if result is some(uncertainty) {
    @matched.any(span => span.from <= at <= span.to and span.uncertainty == uncertainty)
  }

  if @ambiguity_between(at, at) is not none { return none }
  span = try @matched.get(@matched.partition_point(span => span.to < at))
  if span.from <= at { span.uncertainty } else { none }
}
