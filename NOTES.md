# Notes

## Open questions about the spec
- **Should alignment go on when anchors contradict each other?** The spec only says that they're
  reported. Nothing tells which of two such anchors is wrong, so every contradicting pair is
  reported and nothing is aligned.
- **What is deterioration?** The spec doesn't say. Here it's a reading that has moved by at least
  a threshold, and ends up further from its channel's nominal value. The nominal is one number, so
  a channel whose design value varies along the line, such as cant, has to be given as its
  deviation from the design.

## Rules that must always hold
1. Two points never swap places: what comes first along the track in one run never comes second in
   the other.
2. The mapping never uses more drift than I allowed, and it passes through my anchors, to within
   their tolerance.
3. If two of my anchors can't both be right, I'm told which two. Anchors that can all be right are
   never refused.
4. Where flat, repetitive or missing signals leave several plausible matches, the stretch is
   flagged as ambiguous.
5. No change is ever claimed in an ambiguous stretch.
6. A defect that has really grown still shows after alignment, however narrow it is.
7. A defect that hasn't changed isn't reported just because the two runs are slightly out of line.
