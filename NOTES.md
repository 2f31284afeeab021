# Notes

## Open questions about the spec
None.

## Rules that must always hold
1. Two points never swap places: what comes first along the track in one run never comes second in
   the other.
2. The mapping never uses more drift than I allowed, and it passes through my anchors, to within
   their tolerance.
3. If two of my anchors can't both be right, I'm told which two. Anchors that can all be right are
   never refused.
4. Where flat, repetitive or missing signals leave several plausible matches, the stretch is
   flagged as ambiguous. Where one channel leaves just one, a channel that repeats doesn't spoil it
   or move it.
5. No change, possible change or forecast ever touches an ambiguous stretch.
6. A defect that has really grown still shows after alignment, however narrow it is, and also with a
   few others near it or a repeating column beside it. If the track around it still fits at its
   mapped place, it isn't taken for a slip, within README.md's limits. A compared reading that
   differs by the threshold from the earlier run at its mapped place is in, or within 1 m of, a
   change or a possible change. One that has clearly grown by the threshold is in a deterioration,
   never merely a possible one.
7. A defect that hasn't changed isn't reported as a change just because the two runs are slightly
   out of line, within README.md's limits. It may be a possible change. Track that plainly fits
   somewhere else than where the mapping puts it is ambiguous.
8. Track that couldn't be checked is never passed over in silence. A hole in either run, in track
   that the earlier run spans, is in an ambiguous stretch or is counted as not compared. So is track
   that the new run stopped short of. The report also gives any more than 1 m that only the new run
   covers, at either end, and with a design, any track that has no limit.
9. Track that would match but for lost readings is matched or called missing, and not flat or a
   failure to match, as far as that can be told.
10. Every due reading is in a site. Every new reading that's over its limit is in a site that's
    over, wherever it lies.
11. A design never alters the mapping, the ambiguous stretches or which readings have changed.
12. A margin only widens ranges, by no more than itself at either end. It never adds, drops or
    reorders an entry, or alters anything else in it.

## Other rules that a user would notice

### Files
- Cells may be separated by commas, semicolons, tabs or bars. Numbers use a decimal point.
- Distances are rounded to the millimeter, and must be within a million kilometers of 0. Readings
  and a design's values are rounded to six places, and must be within a billion. They're checked
  after rounding, so a limit of 0.0000001 isn't above 0.
- A run in the opposite direction is refused, so it has to be turned around first.
- A channel that only one run has is named in the report and not compared.
- Only an empty limit is none: `NA` is a bad number there.
- Only a design's first fault is reported, and before any anchors that contradict each other.
- `--out` replaces its files one at a time, and refuses to replace an input.

### Anchors and the match
- Anchors may be in any order, and names may repeat. Two that swap places by no more than the
  tolerance and the drift explain don't contradict each other. If any do, every such pair is
  printed, however many, and nothing is aligned.
- Beyond its outermost knots the mapping keeps its offset.
- Matching uses waves shorter than about a cell, so a signal with only long waves counts as flat.
- A flat, repetitive or reshaped stretch that's short enough for the drift to leave one match (about
  50 m by default) isn't ambiguous. A longer repetitive stretch is flagged, unless README.md's rule
  on anchors matches it: its repeats aren't counted through. So is one where more than five cells
  don't match, however little drift is allowed.
- Up to five cells that fit in one place aren't trusted if they're beside repeats, or if another
  cell's match contradicts them.
- A slip, a repetitive stretch and a hole that takes most of a cell from every channel are each
  flagged with about a cell on each side.

### A stretch's cause
- An ambiguous stretch with several causes is given the commonest.
- A slip that lasts over 25 m may be called flat or repetitive.
- Track that repeats in one channel and is flat in the others is called repetitive. If the others
  have lost their readings, it's called missing.
- All the track that would match but for a dropout counts as missing, even if it's a flat patch
  short enough to bridge, and even if only the channels that have shape were lost.
- Lost track counts as flat if the other run shows no waves there and it's beside flat track. It
  counts as repetitive or mismatched if the track on both sides is. Track that the new run never
  reached is missing.
- In a close call, such as a flat patch of 50 to 130 m with a dropout in it, the cause leans toward
  missing. If a dropout takes a flat stretch's one landmark, the stretch is missing if most of it
  would have matched, and otherwise flat.

### Rows not compared
- A new row in matched track counts in a channel if its own reading there is missing, or one of the
  earlier readings that could be the same place.
- A hole in the new run counts as the rows that would fill it: its length over the run's median
  spacing, rounded with a half going up, less one. They're spread evenly, and those in matched track
  are counted in every compared channel.
- A hole in the earlier run counts as the new run's rows, present or lost, that it leaves nothing to
  compare with. If there are none, as where the new run is coarser or has ended, and it touches no
  ambiguous stretch, it counts as its own lost rows. So do its empty cells, in their own channel.
- Where the new run starts late or stops short, the earlier run's readings in matched track count,
  if they're more than two of the new run's spacings beyond it.

### Changes and sites
- A constant difference between the runs is reported as a change. It isn't taken for a sensor's
  bias, since gauge can really spread over a long stretch.
- Changed readings within 1 m of each other that moved the same way are one change, until it's
  split. Readings in its range that haven't changed play no part in splitting it. Doubtful readings
  are joined among themselves, in the same way.
- The meter that joins readings into a change or a site is measured on the earlier run's odometer.
- A changed reading's size is measured from the most alike of the nearby earlier readings, so it's
  the least that it can be. So the repair of a defect narrower than about a meter may only be
  possible.
- A change's peak is the reading that has grown most, if any has grown by the threshold, and
  otherwise the one that has moved most. In a tie, it's the first.
- A held stretch is measured on the new run's odometer, and may run on into an ambiguous stretch.
  It's judged after splitting, part by part. A changed reading that's put down to a stuck sensor
  still keeps those beside it from being doubtful.
- A value between the earlier run's rows is rounded to six places. So is a section's rise from
  `start`, with a half going to the even digit.
- A reading that's over or due on the other side of the nominal ends a site, but a sound or missing
  one doesn't, and nor does a section's end.
- Sites' days are compared once they're rounded down, and a growing reading that's just at its limit
  is due in 0 days.
