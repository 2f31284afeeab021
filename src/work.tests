import random
import ./aligner { Alignment, Options }
import ./anchors { Limits }
import ./changes { Rule }
import ./coverage { Span }
import ./design { Profile, Section }
import ./helpers {
  Plateau, aligned, designed_at, drawn_sections, drawn_survey, exactly, twist_survey, with_channel,
}
import ./made_up { Survey }
import ./mapping
import ./matched { MatchedRuns }
import ./runs { Channel, ChannelPair, Run }

fn limited_to(limit: Limit, from: Position = -10_000, to: Position = 600_000) -> Section {
  Section { from, to, start: 0.0, end: 0.0, limit }
}

// The sites of one channel, whose rows are 250 mm apart from 0 in both runs. The track is matched
// up to 2.1 m, and from 2.4 m to 4 m.
fn sites_of(
  earlier: [Reading?],
  new: [Reading?],
  sections: [Section],
  forecast: Forecast? = none,
) -> List<Site> {
  runs = [earlier, new].map(readings => Run(List.filled_by(readings.size, row => row * 250), [
    Channel { name: "twist", readings },
  ]))

  anchor = anchors.Anchor { name: "start", earlier: 0, new: 0 }
  fitted = mapping.fit(anchors.Corridor([anchor], Limits {}), [mapping.Wish { at: 0, offset: 0 }])
  spans = [(0, 2100), (2400, 4000)].map(((from, to)) => Span { from, to, uncertainty: 0 })
  coverage = Coverage(0, 6000, spans, (_, _) => :flat)
  sites(
    "twist",
    Comparison {
      runs: MatchedRuns { earlier: runs[0], new: runs[1], mapping: fitted, coverage },
      channel: ChannelPair { earlier: 0, new: 0 },
      rule: Rule { threshold: 2.0, nominal: 0.0, profile: Profile(sections) },
    },
    forecast,
  )
}

// The first row, peak and last row of each site, if these rows read so and the limit is 5.
fn rows_of(readings: [(Int, Reading)]) -> List<(Int, Int, Int)> {
  var new: List<Reading?> = List.filled(30, none)
  for (row, reading) in readings { new[row] = reading }
  sites_of(List.filled(25, none), new, [limited_to(5.0)])
    .map(site => (site.from / 250, site.peak.at / 250, site.to / 250))
}

test rows_of {
  [(0, 5.0), (1, -5.0)]           => []
  [(0, 5.000001)]                 => [(0, 0, 0)]
  [(0, 6.0), (4, 7.0), (8, 7.0)]  => [(0, 4, 8)]
  [(0, 6.0), (5, 7.0)]            => [(0, 0, 0), (5, 5, 5)]
  [(0, 6.0), (1, -5.0), (2, 6.0)] => [(0, 0, 2)]
  [(0, 6.0), (1, -6.0), (2, 6.0)] => [(0, 0, 0), (1, 1, 1), (2, 2, 2)]
}

test "a site is in one stretch of matched track, or else outside it" {
  expect rows_of([(8, 6.0), (10, 6.0)]) == [(8, 8, 8), (10, 10, 10)]
  expect rows_of([(15, 6.0), (16, 6.0), (17, 6.0)]) == [(15, 15, 15), (16, 16, 17)]

  // The earlier run ends at row 24.
  expect rows_of([(23, 6.0), (26, 7.0)]) == [(23, 26, 26)]
}

test "a site's peak is furthest past its own limit, compared exactly" {
  sections: List<Section> = [
    limited_to(999_999_999.999998, to: 250),
    limited_to(499_999_999.999999, from: 250),
  ]
  (second, peak): (Reading, Int) = each((500_000_000.0, 0), (500_000_000.000001, 250))
  new: List<Reading?> = [1_000_000_000.0, second]
  expect sites_of(new, new, sections).map(site => (site.from, site.peak.at, site.to))
    == [(0, peak, 250)]
}

fn days_until(headroom: Amount, growth: Amount, days: Days, ahead: Days) -> Int? {
  Forecast { days, ahead }.days_if_due(headroom, growth)
}

test days_until {
  1.51, 1.0, 60, 90                              => 90
  1.51, 1.0, 60, 89                              => none
  0.0, 0.000001, 60, 1                           => 0
  0.0, 0.0, 60, 60                               => none
  1.0, -1.0, 60, 60                              => none
  500_000_000.0, 500_000_000.0, 100_000, 100_000 => 100_000
  999_999_999.0, 0.000001, 100_000, 100_000      => none
}

const two_months = Forecast { days: 60, ahead: 60 }

test "only matched track is forecast" {
  expect sites_of(List.filled(25, 0.0), List.filled(30, 4.0), [limited_to(5.0)], two_months)
      .map(site => (site.from, site.to, site.peak.state))
    == [(0, 2000, :due(15)), (2500, 3750, :due(15))]
}

test "a due reading has grown from the earlier one's distance, on either side of the nominal" {
  expect sites_of([-3.0, 4.0, -4.5], [4.0, 3.0, 4.0], [limited_to(5.0)], two_months)
      .map(site => (site.from, site.to, site.peak.state))
    == [(0, 0, :due(60))]
}

test "over is more urgent than due, and due readings go by their whole days" {
  earlier: List<Reading?> = [0.0, 0.0, 0.0, 0.0, 6.0]
  (last, peak): (Reading, Int) = each((5.0, 250), (5.000001, 1000))
  expect sites_of(earlier, [4.0, 4.99, 5.0, 4.0, last], [limited_to(5.0)], two_months)
      .map(site => site.peak.at)
    == [peak]
}

test "ties go to the first along the track, and then to the channel that's reported first" {
  twist: List<Plateau> = [
    (200_000, 200_000, 12.0),
    (300_000, 300_000, 12.0),
    (400_000, 400_000, 13.0),
  ]
  cant: List<Plateau> = [(100_000, 100_000, -6.0), (199_750, 199_750, 5.5), (200_000, 200_000, 6.0)]
  survey = twist_survey(twist, twist)
  run = with_channel(survey.new, "cant", cant)
  design: Map<Text, Profile> =
    Map.of_pairs([("cant", Profile([limited_to(5.0)])), ("twist", Profile([limited_to(10.0)]))])
  expect aligner.align(run, run, survey.anchors, Options { ..exactly, design }).work
      .map(site => "{site.channel} {site.peak.at / 1000}")
    == ["twist 400", "cant 100", "twist 200", "cant 200", "twist 300"]
}

// A slow, plain model of README.md's rules for one channel. It takes the match and the lookups in
// the earlier run as given, since those have their own claims.
data Model {
  survey: read Survey,
  alignment: read Alignment,
  channel: Int,
  sections: [Section],
  forecast: Forecast?,
}

fn Model.fault(self, row: Int) -> Fault? {
  new_at = @survey.new.positions[row]
  at = @alignment.mapping.to_earlier(new_at)
  new = try @survey.new.channels[@channel].readings[row]
  (nominal, some(limit)) = try designed_at(@sections, at) else return none
  distance = (new - nominal).abs()
  fault = Fault {
    at,
    new_at,
    new,
    nominal,
    limit,
    state: :over,
    is_matched: @stretch_at(at) is not none,
  }

  if distance > limit { return fault }

  reach = try @alignment.coverage.uncertainty_at(at)
  nearby = try @survey.earlier.readings_around(@channel, at - reach, at + reach)
  growth = try nearby.map(other => distance - (other - nominal).abs()).min()
  if growth <= 0 { return none }
  days_left = (limit - distance).units * (try @forecast).days / growth.units
  if days_left > (try @forecast).ahead { none } else { Fault { ..fault, state: :due(days_left) } }
}

// Numbers the stretches of matched track.
fn Model.stretch_at(self, at: Int) -> Int? {
  ambiguous = @alignment.coverage.ambiguous
  if at < @survey.earlier.start() or at > @survey.earlier.end() { return none }
  if ambiguous.any(stretch => stretch.from <= at <= stretch.to) { return none }
  ambiguous.count(stretch => stretch.to < at)
}

// The least is the most urgent. The drawn numbers are small enough for floats to order them.
fn rank(fault: Fault) -> (F64, Int) {
  match fault.state {
    :over => (-F64((fault.new - fault.nominal).abs().units) / F64(fault.limit.units), fault.at)
    :due(days_left) => (F64(days_left), fault.at)
  }
}

fn Model.sites(self) -> List<Site> {
  var groups = List<List<Fault>>()
  for row in 0..@survey.new.positions.size {
    fault = @fault(row) else continue
    is_joined = groups.last()?.last() is some(last)
      and fault.at - last.at <= 1000
      and (fault.new > fault.nominal) == (last.new > last.nominal)
      and @stretch_at(fault.at) == @stretch_at(last.at)
    if not is_joined { groups.push([]) }
    groups[groups.size - 1].push(fault)
  }

  groups.map(group => Site {
    channel: @survey.new.channels[@channel].name,
    from: group[0].at,
    to: group[group.size - 1].at,
    peak: group.min_by(fault => rank(fault)) else panic("there's a reading"),
  })
}

test "the work list agrees with a plain model" (seed: Int, forecast: Forecast?, is_in_step: Bool) {
  var rng = random.new(seed)
  survey = drawn_survey(edit rng, is_in_step)
  (twist, cant) = (drawn_sections(edit rng), drawn_sections(edit rng))
  options = Options {
    design: Map.of_pairs([("cant", Profile(cant)), ("twist", Profile(twist))]),
    forecast,
  }

  alignment = aligned(survey, options)
  sites = Model { survey, alignment, channel: 2, sections: twist, forecast }.sites()
    + Model { survey, alignment, channel: 3, sections: cant, forecast }.sites()
  expect alignment.work == sites.sorted_by(site => rank(site.peak))
}

// Where a channel's changes and possible changes lie, whichever list they're in.
fn extents(channel: aligner.AlignedChannel) -> List<(Int, Int)> {
  (channel.changes + channel.possible.map(possible => possible.change))
    .map(change => (change.from, change.to))
    .sorted()
}

test "a design alters neither the match nor what has changed" (seed: Int, is_in_step: Bool) {
  var rng = random.new(seed)
  survey = drawn_survey(edit rng, is_in_step)
  var options = Options { forecast: two_months }
  for name in survey.new.channel_names() {
    options.design[name] = Profile(drawn_sections(edit rng))
  }

  plain = aligned(survey)
  designed = aligned(survey, options)
  expect designed.mapping == plain.mapping and designed.coverage == plain.coverage
  expect designed.channels.map(channel => (extents(channel), channel.unjudged))
    == plain.channels.map(channel => (extents(channel), channel.unjudged))
}
