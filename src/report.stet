// Words an alignment, or the anchors that prevent one, for a person.
import printf { replace_control_chars }
import ./aligner { AlignedChannel, Alignment }
import ./anchors { Anchor, Contradiction }
import ./changes { Difference }
import ./runs { Run }
import ./units { amount_text, meters_text }
import ./work { Fault, Site }

// Two runs never start or stop at quite the same place, so this many millimeters aren't mentioned.
const usual_overrun = 1000

pub fn summary(earlier: Run, new: Run, alignment: Alignment) -> Text {
  length = earlier.end() - earlier.start()
  matched = alignment.coverage.matched.sum(span => span.to - span.from)
  offsets =
    [earlier.start(), earlier.end()].map(at => meters_text(alignment.mapping.to_new(at) - at))
  var text = """
    Matched {meters_text(matched)} m of the earlier run's {meters_text(length)} m.
    The new odometer's offset goes from {offsets[0]} m to {offsets[1]} m.

    """

  if alignment.margin > 0 {
    margin = meters_text(alignment.margin)
    text.add("Changes and sites include a margin of up to {margin} m at each end.\n")
  }

  before = earlier.start() - alignment.mapping.to_earlier(new.start())
  past = alignment.mapping.to_earlier(new.end()) - earlier.end()
  text.add(overrun_line("begins", before, "before") + overrun_line("ends", past, "past"))

  ambiguous = alignment.coverage.ambiguous
  if not ambiguous.is_empty() { text.add("\nAmbiguous, so no change is claimed:\n") }
  for stretch in ambiguous {
    text.add("  {range_text(stretch.from, stretch.to)}: {stretch.cause.description}\n")
  }

  for channel in alignment.channels { text.add("\n" + channel_summary(channel)) }
  for name in earlier.channel_names() + new.channel_names() {
    if not alignment.channels.any(aligned => aligned.name == name) {
      text.add("\n{replace_control_chars(name)}: not compared, since only one run has it\n")
    }
  }

  text
}

fn overrun_line(verb: Str, length: Int, side: Str) -> Text {
  if length <= usual_overrun { return "" }
  "The new run {verb} {meters_text(length)} m {side} the earlier run, and that track isn't compared.\n"
}

fn channel_summary(channel: AlignedChannel) -> Text {
  count = channel.changes.size.with_noun("change", "changes")
  by_design = if channel.rule.profile.sections.is_empty() { "" } else { "by design, else " }
  nominal = "nominal {by_design}{amount_text(channel.rule.nominal)}"
  rule = "{amount_text(channel.rule.threshold)} or more ({nominal})"
  var text = "{replace_control_chars(channel.name)}: {count} of {rule}\n"
  for change in channel.changes {
    text.add("  {range_text(change.from, change.to)}: {peak_text(change.peak)}\n")
  }

  for possible in channel.possible {
    (change, doubt) = (possible.change, possible.doubt.description)
    text.add(
      "  {range_text(change.from, change.to)}: possible {peak_text(change.peak)} ({doubt})\n"
    )
  }

  if channel.unjudged > 0 {
    count_text = channel.unjudged.with_noun("row", "rows")
    text.add("  {count_text} of matched track not compared, for lack of readings\n")
  }

  text
}

fn peak_text(peak: Difference) -> Text {
  readings = "from {amount_text(peak.earlier)} to {amount_text(peak.new)}"
  "{peak.kind()} {readings} at {meters_text(peak.at)} m"
}

pub fn work_list(sites: [Site]) -> Text {
  var text = "\nWork list: {sites.size.with_noun("site", "sites")}\n"
  for site in sites {
    channel = replace_control_chars(site.channel)
    text.add("  {channel} {range_text(site.from, site.to)}: {fault_text(site.peak)}\n")
  }

  text
}

// The track that the work list can't speak for. It's empty if there's none.
pub fn missing_limits(earlier: Run, channels: [AlignedChannel]) -> Text {
  whole = meters_text(earlier.end() - earlier.start())
  var lines = ""
  for channel in channels {
    length = channel.rule.profile.length_without_limit(earlier.start(), earlier.end())
    if length > 0 {
      lines.add("  {replace_control_chars(channel.name)}: {meters_text(length)} m of {whole} m\n")
    }
  }

  if lines.is_empty() { "" } else { "\nNo limit is set for:\n{lines}" }
}

fn fault_text(fault: Fault) -> Text {
  limit = "the limit of {amount_text(fault.limit)}"
  state = match fault.state {
    :over => "is over {limit}"
    :due(days_left) => "reaches {limit} in {days_left.with_noun("day", "days")}"
  }

  reading = "{amount_text(fault.new)} at {meters_text(fault.at)} m"
  doubt = if fault.is_matched { "" } else { " (place uncertain)" }
  "{reading} (nominal {amount_text(fault.nominal)}) {state}{doubt}"
}

fn range_text(from: Int, to: Int) -> Text { "{meters_text(from)} to {meters_text(to)} m" }

pub fn contradictions(anchors: [Anchor], pairs: [Contradiction]) -> Text {
  var text = "These anchors contradict each other, so nothing was aligned:\n"
  for pair in pairs {
    (a, b) = (anchors[pair.first], anchors[pair.second])
    problem = match pair.reason {
      :reversed => "are in opposite orders in the two runs"
      :too_much_drift => {
        (before, after) = ((b.earlier - a.earlier).abs(), (b.new - a.new).abs())
        "are {meters_text(before)} m apart in the earlier run, but {meters_text(after)} m in the new"
      }
    }

    text.add("  {anchor_text(a)} and {anchor_text(b)} {problem}\n")
  }

  text
}

// Several anchors may have one name, so this gives its place too.
fn anchor_text(anchor: Anchor) -> Text {
  "{replace_control_chars(anchor.name)} ({meters_text(anchor.earlier)} m)"
}
