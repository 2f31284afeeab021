# Notes

## Open questions about the spec
None.

## Rules that must always hold
1. Two points never swap places: what comes first along the track in one run never comes second in
   the other.
2. The mapping never uses more drift than I allowed, and it passes through my anchors, to within
   their tolerance.
3. If two of my anchors can't both be right, I'm told which two. Anchors that can all be right are
   never refused.
4. Where flat, repetitive or missing signals leave several plausible matches, the stretch is
   flagged as ambiguous. Where one channel leaves just one, a channel that repeats doesn't spoil it
   or move it.
5. No change, or possible change, ever touches an ambiguous stretch.
6. A defect that has really grown still shows after alignment, however narrow it is, and also with a
   few others near it or a repeating column beside it. If the track around it still fits at its
   mapped place, it isn't taken for a slip, within README.md's limits. A compared reading that
   differs by the threshold from the earlier run at its mapped place is in, or within 1 m of, a
   change or a possible change. One that has clearly grown by the threshold is in a deterioration,
   never merely a possible one.
7. A defect that hasn't changed isn't reported as a change just because the two runs are slightly
   out of line. It may be a possible change. Track that plainly fits somewhere else than where the
   mapping puts it is ambiguous. But a slip that's too short to show that, or in a run's first or
   last 20 m, can give false changes. So can waves shorter than about three rows, and an old defect
   narrower than the spacing.
8. A hole in either run, in track that the earlier run spans, is never passed over in silence: it's
   in an ambiguous stretch, or it's counted as not compared. Nor is track that the new run stopped
   short of.
9. Track that would match but for lost readings is matched or called missing, and not flat or a
   failure to match, as far as that can be told. The readings are gone, so a stretch's cause is an
   estimate.
10. Every new reading that's over its limit is in a site that's over, wherever it lies.
11. Every due reading is in a site, and nothing is forecast in an ambiguous stretch.
12. A design never alters the mapping, the ambiguous stretches or which readings have changed.
13. A range with a margin takes in all of the range without one, and gains no more than the margin
    at either end.
14. A margin never adds, drops or reorders an entry, or alters anything in it but its range.
15. With a design, the report never passes over track that has no limit.
16. The report never passes over more than 1 m that only the new run covers, at either end.

## Other rules that a user would notice
- Distances are rounded to the millimeter and readings to six places. Distances must be within a
  million kilometers of 0, and readings within a billion.
- A run whose distance falls or stands still is refused, so a run in the opposite direction has to
  be turned around first.
- Cells may be separated by commas, semicolons, tabs or bars. Numbers use a decimal point.
- Two rows more than twice the run's median spacing apart have a hole between them. Holes are never
  filled in.
- Anchors may be in any order, and names may repeat. Two anchors that swap places by no more than
  their tolerances explain don't contradict each other.
- If anchors contradict each other, every such pair is printed, however many, and nothing is
  aligned.
- Beyond its outermost knots the mapping keeps its offset. In an ambiguous stretch it's a guess.
- A flat, repetitive or reshaped stretch that's short enough for the drift to leave one match (about
  50 m by default) isn't ambiguous. A longer repetitive stretch is flagged, unless README.md's rule
  on anchors matches it: its repeats aren't counted through. So is one where more than five cells
  don't match, however little drift is allowed.
- Track that fits somewhere else is flagged with about a cell on each side, as no match. A slip that
  lasts over 25 m may be called flat or repetitive instead.
- A hole that takes most of a cell from every channel is flagged as missing, with about a cell on
  each side. Rows that are lost to a smaller hole, or in one channel, are counted as not compared.
- A hole in the new run counts as the rows that would fill it: its length over the run's median
  spacing, rounded with a half going up, less one. They're spread evenly, and those in matched track
  are counted in every compared channel.
- A hole in the earlier run counts as the new run's rows, present or lost, that it leaves nothing to
  compare with. If there are none, as where the new run is coarser or has ended, and it touches no
  ambiguous stretch, it counts as its own lost rows. So do its empty cells, in their own channel.
- Where the new run starts late or stops short, the earlier run's readings in matched track count as
  not compared, if they're more than two of the new run's spacings beyond it.
- A repetitive stretch is flagged with about a cell on each side. Up to five cells that fit in one
  place aren't trusted if they're beside repeats, or if another cell's match contradicts them.
- Track that repeats in one channel and is flat in the others is called repetitive. If the others
  have lost their readings, it's called missing.
- A signal that only flickers by its least step, as a rounded reading does, counts as flat.
- A held stretch is measured on the new run's odometer, and may run on into an ambiguous stretch.
  It's judged after splitting, part by part. A changed reading that's put down to a stuck sensor
  still keeps those beside it from being doubtful.
- Possible changes are in order of where they begin, whatever their doubt.
- An ambiguous stretch with several causes is given the commonest. All the track that would match
  but for a dropout counts as missing, even if it's a flat patch short enough to bridge, and even if
  only the channels that have shape were lost.
- Lost track counts as flat if the other run shows no waves there and it's beside flat track. It
  counts as repetitive or mismatched if the track on both sides is. Track that the new run never
  reached is missing.
- In a close call, such as a flat patch of 50 to 130 m with a dropout in it, the cause leans toward
  missing. If a dropout takes a flat stretch's one landmark, the stretch is missing if most of it
  would have matched, and otherwise flat.
- Matching uses waves shorter than about a cell, so a signal with only long waves counts as flat.
- A deterioration has moved by the threshold, and ends up no nearer the nominal at its mapped place.
  Outside a design's sections that's one number, so there a dip in a curve's cant is called an
  improvement.
- A constant difference between the runs is reported as a change. It isn't taken for a sensor's
  bias, since gauge can really spread over a long stretch.
- Changed readings within 1 m of each other that moved the same way are one change, until it's
  split. Its size is measured from the most alike of the nearby earlier readings, so it's the least
  that it can be. Readings in its range that haven't changed play no part in splitting it.
- A change's peak is the reading that has grown most, if any has grown by the threshold, and
  otherwise the one that has moved most. In a tie, it's the first.
- For the same reason, the repair of a defect narrower than about a meter may only be possible.
- Doubtful readings are joined among themselves, in the same way. The meter between two readings is
  measured on the earlier run's odometer, and the value between its rows is rounded to six places.
- A channel that only one run has is named in the report and not compared.
- A design's distances and values have the range and rounding of a run's, and are checked after
  rounding. So a limit of 0.0000001 isn't above 0. Only an empty limit is none: `NA` is a bad number.
- A section's rise from `start` is rounded to six places, with a half going to the even digit.
- Only a design's first fault is reported, and before any anchors that contradict each other.
- A site's meter is measured on the earlier run's odometer. A reading that's over or due on the other
  side of the nominal ends a site, but a sound or missing one doesn't, and nor does a section's end.
- Sites that are equally urgent are in the order of their peaks. Days are compared once they're
  rounded down, and a growing reading that's just at its limit is due in 0 days.
- Track beyond the earlier run's ends is outside matched track, so a site there is uncertain.
- A held reading can be over or due, like any other.
- The margin of a change, a possible change or a site in matched track stops 1 mm short of an
  ambiguous stretch, since a stretch includes its ends. It doesn't go on beyond the stretch, and what
  it loses at one end isn't added at the other. That holds for a site that's over, too, so a site
  that touches a stretch is always marked uncertain.
- An uncertain site's margin only stops at the earlier run's ends. An end of a site that's already
  past one stays where it is, and its other end still gains the margin.
- A margin is judged by its value, like the other lengths, so `1.5000` is taken as 1.5.
- `--out` replaces its files one at a time, and refuses to replace an input. Without `--design`, it
  leaves an old work.csv as it is.
