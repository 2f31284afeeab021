// The library's entry: aligns a new run of a measuring car with an earlier one. It uses no ports.
// Every place in an answer is on the earlier run's odometer, unless its name says otherwise.
import ./anchors {
  Anchor, Contradictions, Corridor, Limits, Tolerance, are_the_contradictions, can_all_hold,
}
import ./cells { cells_per_window }
import ./chain
import ./changes { Change, Comparison, Rule, Threshold }
import ./confidence
import ./coverage { Coverage }
import ./design { Profile }
import ./doubts { PossibleChange }
import ./holes
import ./mapping { Mapping }
import ./margins { Margin }
import ./matched { MatchedRuns }
import ./matching
import ./resampling
import ./runs { ChannelPair, Run }
import ./search { Search }
import ./shapes { Grid }
import ./units { Millimeters, Reading }
import ./unjudged
import ./work { Forecast, Site }

pub data Options {
  limits: Limits = Limits {},
  // A stretch is ambiguous if the mapping could be off by more than this. The default suits the
  // runs' spacing and the allowed drift, and is 500 mm for rows 250 mm apart and 0.5%.
  max_uncertainty: Tolerance? = none,
  // The least change that counts, in a channel's own unit, and other values for named channels.
  threshold: Threshold = 2.0,
  thresholds: Map<Text, Threshold> = Map(),
  // What perfect track reads, by channel. The default is the median of the earlier run.
  nominals: Map<Text, Reading> = Map(),
  // Sections with their own nominal and limit, by channel.
  design: Map<Text, Profile> = Map(),
  // Without this, the work list only has what's already over its limit.
  forecast: Forecast? = none,
  // What every change, possible change and site gains at each end, where there's room.
  margin: Margin = 0,
}

pub data AlignedChannel {
  name: Text,
  rule: Rule,
  resampled: List<Reading?>,  // the new run's readings, at the earlier run's rows
  changes: List<Change>,
  possible: List<PossibleChange>,  // changes that may not be real, each with the reason
  unjudged: Int,  // rows of matched track, present or lost, that lacked a reading to judge by
}

pub type Alignment {
  pub readonly mapping: Mapping,
  pub readonly coverage: Coverage,
  pub readonly channels: List<AlignedChannel>,  // one for each channel that both runs have
  pub readonly work: List<Site>,                // all the channels' sites, most urgent first
  pub readonly margin: Margin,                  // the most that a range has gained at each end
}
  // No change or possible change touches an ambiguous stretch.
  claim every channel in @channels { changes.are_clear(channel.changes, @coverage) }
  claim every channel in @channels { doubts.are_clear(channel.possible, @coverage) }

  // Nor does a forecast.
  claim work.are_honest(@work, @coverage)

pub data NoCommonChannel {}

// An option names a channel that the runs don't both have.
pub data UnknownChannel { name: Text }

// Fails with anchors.Contradictions, anchors.NoAnchors, NoCommonChannel or UnknownChannel.
pub fn align(
  earlier: Run,
  new: Run,
  anchors: [Anchor],
  options: Options = Options {},
) -> Alignment {
  // Anchors that can't both be right are named, and nothing but bad input is ever refused.
  claim if not can_all_hold(anchors, options.limits) {
    fails Contradictions(found) and are_the_contradictions(found.pairs, anchors, options.limits)
  }

  claim succeeds
    == (anchors.size >= 1
      and can_all_hold(anchors, options.limits)
      and earlier.channels.any(channel => new.has_channel(channel.name))
      and (options.thresholds.keys() + options.nominals.keys() + options.design.keys()).all(
        name => earlier.has_channel(name) and new.has_channel(name)
      ))

  claim if succeeds {
    mapping.keeps_to_drift(result.mapping.earlier, result.mapping.new, options.limits)
  }

  claim if succeeds {
    every anchor in anchors {
      if result.mapping.to_new(anchor.earlier) returns mapped {
        (mapped - anchor.new).abs() <= options.limits.anchor_tolerance
      }
    }
  }

  claim if succeeds {
    every channel in result.channels {
      resampling.is_empty_where_ambiguous(channel.resampled, earlier.positions, result.coverage)
    }
  }

  // Every place in the earlier run is ambiguous, or else has an uncertainty within the limit.
  claim if succeeds {
    result.coverage.from == earlier.start() and result.coverage.to == earlier.end()
  }

  claim if succeeds {
    every at in earlier.start()..=earlier.end() {
      if result.coverage.is_clear(at, at) {
        result.coverage.uncertainty_at(at) is some(uncertainty)
          and is_within_limit(uncertainty, earlier, new, options)
      }
    }
  }

  // The match is made without the design. This is for `design_is_ignored`.
  claim if succeeds {
    Corridor(anchors, options.limits) returns allowed
      and (result.mapping, result.coverage)
        == match_runs(earlier, new, allowed, options.max_uncertainty)
  }

  // Every channel that both runs have is compared, and no other.
  claim if succeeds {
    every channel in earlier.channels {
      if new.has_channel(channel.name) { result.channels.any(found => found.name == channel.name) }
    }
  }

  claim if succeeds {
    every channel in result.channels {
      earlier.has_channel(channel.name) and new.has_channel(channel.name)
    }
  }

  // Each is judged by the user's threshold, nominal and design.
  claim if succeeds {
    every channel in result.channels { options.asks_for(channel.rule, channel.name) }
  }

  // The answer is the one without a margin, but for its wider ranges. In that one, every reading
  // that has changed, or is doubtful, over or due, shows, and every entry is made of such readings.
  // The unjudged rows are counted exactly, and no hole is passed over in silence.
  claim if succeeds {
    tight = compare(earlier, new, result.mapping, result.coverage, options)
    result.is_wider_than(tight, options.margin) and tight.is_true_to(earlier, new, options.forecast)
  }

  // The most urgent site comes first, and each is in a channel that was compared.
  claim if succeeds { work.is_ranked(result.work) }
  claim if succeeds {
    every site in result.work { result.channels.any(channel => channel.name == site.channel) }
  }

  corridor = Corridor(anchors, options.limits)
  if common_channels(earlier, new).is_empty() { fail NoCommonChannel {} }
  for name in options.thresholds.keys() + options.nominals.keys() + options.design.keys() {
    if earlier.find_channel(name) is none or new.find_channel(name) is none {
      fail UnknownChannel { name }
    }
  }

  (fitted, coverage) = match_runs(earlier, new, corridor, options.max_uncertainty)
  compare(earlier, new, fitted, coverage, options).with_margin(options.margin)
}

// Compares the matched runs, channel by channel. The ranges have no margin yet.
fn compare(
  earlier: Run,
  new: Run,
  take fitted: Mapping,
  take coverage: Coverage,
  options: Options,
) -> Alignment {
  claim result.mapping == old fitted and result.coverage == old coverage
  claim every channel in earlier.channels {
    if new.has_channel(channel.name) { result.channels.any(found => found.name == channel.name) }
  }

  claim every channel in result.channels {
    earlier.has_channel(channel.name)
      and new.has_channel(channel.name)
      and options.asks_for(channel.rule, channel.name)
      and resampling.is_empty_where_ambiguous(channel.resampled, earlier.positions, result.coverage)
  }

  claim result.is_true_to(earlier, new, options.forecast) and work.is_ranked(result.work)
  claim every site in result.work { result.channels.any(channel => channel.name == site.channel) }

  channels = common_channels(earlier, new)
  runs = MatchedRuns { earlier, new, mapping: fitted, coverage }
  lost_rows = holes.lost_rows(runs)
  var found = List<AlignedChannel>(), sites = List<Site>()
  for c, channel in channels {
    invariant found.size == c
    invariant every i in 0..c { found[i].name == earlier.channels[channels[i].earlier].name }
    invariant every done in found { options.asks_for(done.rule, done.name) }
    invariant every done in found { is_faithful(done, runs) }
    invariant every done in found { has_its_work(done, sites, runs, options.forecast) }

    invariant every site in sites {
      any i in 0..c { found[i].name == site.channel }
    }

    invariant work.are_honest(sites, coverage)

    rule = options.rule_for(earlier, channel.earlier)
    comparison = Comparison { runs, channel, rule }
    findings = comparison.changes()
    name = earlier.channels[channel.earlier].name
    sites.append(work.sites(name, comparison, options.forecast))
    found.push(AlignedChannel {
      name,
      rule,
      resampled: resampling.resample(new, channel.new, earlier.positions, fitted, coverage),
      changes: findings.changes,
      possible: findings.possible,
      unjudged: unjudged.count(comparison, findings.missing, lost_rows),
    })
  }

  ranked = work.ranked(sites)
  prove every done in found { has_its_work(done, ranked, runs, options.forecast) }

  Alignment { mapping: fitted, coverage, channels: found, work: ranked, margin: 0 }
}

// This comes last, so that it plays no part in finding, joining, splitting or ranking.
fn Alignment.with_margin(take self, margin: Margin) -> Alignment {
  claim result.is_wider_than(old self, margin)

  for edit channel in @channels { channel.add_margin(margin, @coverage) }
  for edit site in @work { site = margins.widen_site(site, margin, @coverage) }
  @margin = margin
  self
}

fn AlignedChannel.add_margin(edit self, margin: Margin, coverage: Coverage) {
  claim if changes.are_clear(old @changes, coverage) and doubts.are_clear(old @possible, coverage) {
    @is_wider_than(old self, margin, coverage)
  }

  for edit change in @changes { change = margins.widen_change(change, margin, coverage) }
  for edit possible in @possible {
    possible.change = margins.widen_change(possible.change, margin, coverage)
  }
}

// Fits the mapping, and flags where it could be off by more than the limit, or the default one.
fn match_runs(
  earlier: Run,
  new: Run,
  corridor: Corridor,
  limit: Tolerance?,
) -> (Mapping, Coverage) {
  grid = Grid.of(earlier, new)
  max_uncertainty = limit else default_max_uncertainty(grid, corridor.limits)
  channels = common_channels(earlier, new)
  search = Search { earlier, new, channels, corridor, grid, max_uncertainty }
  cells = matching.find_cells(search)
  pins = chain.sure_pins(cells.filter_map(cell => cell.pin()), corridor.limits)
    .filter(pin => not pin.is_stray_repeat(cells))
  fitted = chain.mapping_through(pins, corridor, pin_reach: 2 * grid.cell())
  (fitted, confidence.assess(search, cells, pins, fitted))
}

// Only the limits decide the match, so a design can't alter it.
pub proof fn design_is_ignored(
  earlier: Run,
  new: Run,
  anchors: [Anchor],
  one: Options,
  other: Options,
) {
  require one.limits == other.limits, one.max_uncertainty == other.max_uncertainty

  claim if align(earlier, new, anchors, one) returns a
      and align(earlier, new, anchors, other) returns b {
    a.mapping == b.mapping and a.coverage == b.coverage
  }
}

// A margin only widens the ranges that the same call would give without one.
pub proof fn margin_only_widens(earlier: Run, new: Run, anchors: [Anchor], options: Options) {
  claim if align(earlier, new, anchors, options) returns wide
      and align(earlier, new, anchors, Options { ..options, margin: 0 }) returns tight {
    wide.is_wider_than(tight, options.margin)
  }
}

// It's the same answer, entry for entry, but that each range has gained the margin.
spec fn Alignment.is_wider_than(self, tight: Alignment, margin: Int) -> Bool {
  @mapping == tight.mapping
    and @coverage == tight.coverage
    and @margin == margin
    and margins.are_wider_sites(@work, tight.work, margin, tight.coverage)
    and @channels.size == tight.channels.size
    and every c in 0..@channels.size {
      @channels[c].is_wider_than(tight.channels[c], margin, tight.coverage)
    }
}

spec fn AlignedChannel.is_wider_than(
  self,
  tight: AlignedChannel,
  margin: Int,
  coverage: Coverage,
) -> Bool {
  @name == tight.name
    and @rule == tight.rule
    and @resampled == tight.resampled
    and @unjudged == tight.unjudged
    and margins.are_wider_changes(@changes, tight.changes, margin, coverage)
    and margins.are_wider_possible(@possible, tight.possible, margin, coverage)
}

spec fn Options.asks_for(self, rule: Rule, name: Text) -> Bool {
  rule.threshold == (@thresholds.get(name) else @threshold)
    and rule.nominal == (@nominals.get(name) else rule.nominal)
    and rule.profile.sections == (@design.get(name)?.sections else [])
}

spec fn Alignment.is_true_to(self, earlier: Run, new: Run, forecast: Forecast?) -> Bool {
  runs = MatchedRuns { earlier, new, mapping: @mapping, coverage: @coverage }
  every channel in @channels {
    is_faithful(channel, runs) and has_its_work(channel, @work, runs, forecast)
  }
}

// The answer is true to the two runs' channels that have its name.
spec fn is_faithful(found: AlignedChannel, runs: MatchedRuns) -> Bool {
  every channel: ChannelPair {
    if runs.earlier.is_named(channel.earlier, found.name)
        and runs.new.is_named(channel.new, found.name) {
      comparison = Comparison { runs, channel, rule: found.rule }
      comparison.all_show_in(found.changes, found.possible)
        and comparison.are_real(found.changes)
        and comparison.all_doubts_show_in(found.possible)
        and comparison.all_are_near(found.changes, found.possible)
        and comparison.doubts_held_readings(found.changes, found.possible)
        and found.unjudged == unjudged.true_count(comparison)
        and (found.unjudged > 0 or unjudged.is_nothing_passed_over(comparison))
    }
  }
}

// The work list is true to the two runs' channels that have this one's name.
spec fn has_its_work(
  found: AlignedChannel,
  sites: [Site],
  runs: MatchedRuns,
  forecast: Forecast?,
) -> Bool {
  every channel: ChannelPair {
    if runs.earlier.is_named(channel.earlier, found.name)
        and runs.new.is_named(channel.new, found.name) {
      comparison = Comparison { runs, channel, rule: found.rule }
      work.is_faithful(sites, found.name, comparison, forecast)
    }
  }
}

// The default limit is only promised for the usual spacing and drift, or less.
spec fn is_within_limit(uncertainty: Int, earlier: Run, new: Run, options: Options) -> Bool {
  if options.max_uncertainty is some(limit) { return uncertainty <= limit }
  uncertainty <= 500 or max(earlier.spacing, new.spacing) > 250 or options.limits.drift > 5000
}

fn Options.rule_for(self, earlier: Run, channel: Int) -> Rule {
  name = earlier.channels[channel].name

  // With no earlier readings there's no change to judge, so this nominal is never used.
  nominal = @nominals.get(name) else earlier.median_reading(channel) else 0.0
  profile = @design.get(name) else Profile.empty()
  Rule { threshold: @thresholds.get(name) else @threshold, nominal, profile }
}

fn common_channels(earlier: Run, new: Run) -> List<ChannelPair> {
  claim result.is_empty() == not earlier.channels.any(channel => new.has_channel(channel.name))
  claim every pair in result {
    0 <= pair.earlier < earlier.channels.size
      and new.is_named(pair.new, earlier.channels[pair.earlier].name)
  }

  claim every i, channel in earlier.channels {
    if new.has_channel(channel.name) { result.any(pair => pair.earlier == i) }
  }

  claim every j in 0..result.size {
    every i in 0..j { result[i].earlier < result[j].earlier }
  }

  var pairs = List<ChannelPair>()
  for i, channel in earlier.channels {
    if new.find_channel(channel.name) is some(k) { pairs.push(ChannelPair { earlier: i, new: k }) }
  }

  pairs
}

// This leaves room to bridge a whole window that has no pins, as where a new defect has changed
// the track's shape.
fn default_max_uncertainty(grid: Grid, limits: Limits) -> Millimeters {
  window = cells_per_window * grid.cell()
  grid.step() + max(
    grid.step(),
    window.mul_div(limits.drift, 1_000_000, :ceiling) else panic("the drift is at most 100%"),
  )
}
