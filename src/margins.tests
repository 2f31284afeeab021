import random
import ./aligner { AlignedChannel, Options }
import ./changes { Difference }
import ./coverage { Span }
import ./design { Profile }
import ./doubts { PossibleChange }
import ./helpers { aligned, drawn_sections, drawn_survey }
import ./work { Fault, Forecast }

// The track runs from 0 to 100 m, and is ambiguous from 40 to 50 m and from 70 to 80 m.
fn track() -> Coverage {
  spans = [(0, 40_000), (50_000, 70_000), (80_000, 100_000)].map(((from, to)) => Span {
    from,
    to,
    uncertainty: 0,
  })

  Coverage(0, 100_000, spans, (_, _) => :flat)
}

fn site_over(from: Int, to: Int, is_matched: Bool) -> Site {
  peak = Fault {
    at: from,
    new_at: from,
    new: 9.0,
    nominal: 0.0,
    limit: 5.0,
    state: :over,
    is_matched,
  }

  Site { channel: "twist", from, to, peak }
}

test "a range in matched track stops at the run's ends, and short of an ambiguous stretch" {
  ((from, to), margin, wide) = each(
    ((20_000, 21_000), 0, (20_000, 21_000)),
    ((20_000, 21_000), 5000, (15_000, 26_000)),
    ((2000, 2000), 5000, (0, 7000)),
    ((99_000, 100_000), 5000, (94_000, 100_000)),
    ((34_999, 34_999), 5000, (29_999, 39_999)),
    ((35_000, 35_000), 5000, (30_000, 39_999)),
    ((50_001, 51_000), 5000, (50_001, 56_000)),
    ((60_000, 60_000), 1_000_000, (50_001, 69_999)),
  )

  peak = Difference { at: from, new_at: from, earlier: 0.0, new: 9.0, growth: 9.0 }
  expect widen_change(Change { from, to, peak }, margin, track())
    == Change { from: wide.0, to: wide.1, peak }

  site = site_over(from, to, is_matched: true)
  expect widen_site(site, margin, track()) == Site { ..site, from: wide.0, to: wide.1 }
}

test "an uncertain site only stops at the run's ends, and never shrinks" {
  ((from, to), margin, wide) = each(
    ((45_000, 45_000), 10_000, (35_000, 55_000)),
    ((45_000, 45_000), 1_000_000, (0, 100_000)),
    ((-3000, -2000), 5000, (-3000, 3000)),
    ((108_000, 109_000), 10_000, (98_000, 109_000)),
    ((108_000, 109_000), 1000, (107_000, 109_000)),
  )

  site = site_over(from, to, is_matched: false)
  expect widen_site(site, margin, track()) == Site { ..site, from: wide.0, to: wide.1 }
}

// A plain model of README.md's rules: each end goes out by the margin, and is then pulled back by
// whatever is in its way.
fn modeled(from: Int, to: Int, is_matched: Bool, margin: Int, coverage: Coverage) -> (Int, Int) {
  var first = from - margin, last = to + margin
  if first < coverage.from { first = min(coverage.from, from) }
  if last > coverage.to { last = max(coverage.to, to) }
  for stretch in coverage.ambiguous {
    if is_matched and first <= stretch.to < from { first = stretch.to + 1 }
    if is_matched and to < stretch.from <= last { last = stretch.from - 1 }
  }

  (first, last)
}

fn modeled_change(change: Change, margin: Int, coverage: Coverage) -> Change {
  (from, to) = modeled(change.from, change.to, true, margin, coverage)
  Change { ..change, from, to }
}

test "a margin widens the ranges as a plain model does, and alters nothing else" (
  seed: Int,
  margin: Margin,
  forecast: Forecast?,
  is_in_step: Bool,
) {
  var rng = random.new(seed)
  survey = drawn_survey(edit rng, is_in_step)
  var options = Options { forecast }
  for name in ["twist", "cant"] { options.design[name] = Profile(drawn_sections(edit rng)) }

  tight = aligned(survey, options)
  wide = aligned(survey, Options { ..options, margin })
  expect wide.mapping == tight.mapping and wide.coverage == tight.coverage and wide.margin == margin
  expect wide.channels == tight.channels.map(channel => AlignedChannel {
    ..channel,
    changes: channel.changes.map(change => modeled_change(change, margin, tight.coverage)),
    possible: channel.possible.map(possible => PossibleChange {
      ..possible,
      change: modeled_change(possible.change, margin, tight.coverage),
    }),
  })

  expect wide.work == tight.work.map(site => {
    (from, to) = modeled(site.from, site.to, site.peak.is_matched, margin, tight.coverage)
    Site { ..site, from, to }
  })
}
