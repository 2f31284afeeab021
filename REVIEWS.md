# Reviews

## 2027-01-07, of commit 87763c2

### Bug: two new defects close together hide each other

The input is the demo's level channel, with two new dips on ordinary track. Each is 2 m long and
6 mm deep, and they're 30 m apart:

    railalign demo --out d
    cut -d, -f1,2 d/made_up_earlier.csv > earlier.csv
    cut -d, -f1,2 d/made_up_new.csv |
      awk -F, -v OFS=, '($1>1904 && $1<1906) || ($1>1934 && $1<1936) { $2-=6 } 1' > new.csv
    printf 'channel,from_m,to_m,start,end,limit\nlevel,0,3000,0,0,10\n' > design.csv
    railalign align earlier.csv new.csv d/made_up_anchors.csv --design design.csv --days 60

**The right answer** has two more deteriorations, near 1890 and 1920 m, and two sites that are due in
about 25 and 30 days. Either dip alone gets just that, and `--drift 0.4` lists both deteriorations.
SPEC.md says that "a defect that has really grown must still show after alignment", as does rule 6.
It only excuses track where flat, repetitive or missing signals allow several matches. This track
is none of those, and 66 of its 70 m haven't changed.

**The program** lists neither dip as a change, a possible change or a site. It says "1870.000 to
1940.000 m: no match within the allowed drift". README.md says that this means a wrong anchor, a
wheel slip, too small a `--drift` or track that has wholly changed shape, and none is so.
`--drift 1` gives the same stretch.

It's common. With one channel, default options and smooth dips, 3 m long and 8 mm deep:

| New dips | Lines on which at least one wasn't listed |
|-|-|
| Two, 30 m apart | 29 of 100 |
| Three, 18 m apart, as at rail joints | 51 of 100 |
| Four, 18 m apart | 98 of 100 |
| One, 2 to 15 m from the run's start | 29 of 100 |

A second channel that hadn't changed saved all of them. One that has changed too doesn't: keep gauge
in the input above, add `$3+=4` at the same places, and both channels' defects go unlisted.

### For the owner to decide

I saw each of these, and each could hurt a user. They aren't counted as bugs, since they follow
from README.md or NOTES.md, or could fairly have been wanted.

Something real goes unlisted:
- In an ambiguous stretch, a reading can be held to the wrong section's limit. With limits of 5 up
  to 500 m and 10 after it, a 9 mm dip at 499.7 m on flat track was placed past 500 m, and the
  report said "Work list: 0 sites". Rule 10 holds only for the guessed place.
- A sensor that stuck at its nominal for 400 m gave "0 changes", "0 sites" and no warning.
- A new 15 mm dip on flat track is in an ambiguous stretch, and only a design's limit can list it.
- On flat track, a dip that was repaired and a like one 2 m on were matched, with no change.
- A new run that went 500 m past the earlier one, with a 15 mm dip there, gave a report that didn't
  mention that track.
- A run whose rows aren't evenly spaced can be lost whole. With 20 m at a crawl (rows 2 mm apart) in
  2 km of rows 250 mm apart, all 2 km was "readings are missing", though none was.

Something is called by the wrong name:
- Without a design, a 10 mm sag in a curve's cant is an "improvement".
- Twist that swung from -8 to 7 in 60 days is an "improvement", and isn't due at a limit of 10.

False changes, with no warning:
- A 1 m wheel slip 6 m into a run made an unchanged dip a deterioration and an improvement.
- An unchanged dip 0.2 m long was a deterioration, and an unchanged 0.52 m ripple gave 552 changes.
- One channel that was 5 m out of step with the others gave 62 changes in a kilometer.
- A sensor that stuck 5 from its nominal gave deteriorations, as did a bias of 3.
- A file that was cut inside its last number gave a "deterioration from 1434.855 to 14".

Other:
- A margin stops short of an ambiguous stretch, which the ticket doesn't ask for (the open question
  in NOTES.md). The CSV files don't say that they have a margin, or where it was cut short.
- A second run into the same `--out`, without `--design`, leaves the old work.csv among the new files.
- 1,000 km takes 235 s with one anchor, and 6 s with one every kilometer.

### Tried, with no bug found

- The margin against a separate model, on 300 drawn lines with 14,241 entries, and 21 odd values.
- About 2,700 lines with a known drift: ripples, joints, like panels, curves, ramps, filtered noise
  and unrelated track, with wide anchor tolerances. No match was off by more than its uncertainty.
- Lone new dips in mid-run, from 1 to 25 m long, wheel slips, rows from 10 mm to 2 m apart, runs
  from 1 m long, and extreme values of the drift, the tolerance and the uncertainty.
- Files that were empty, cut short, doubled, piped or linked, with a BOM, CRLF or decimal commas. Also
  `--out` onto an input, and standard output on a full disk.
- 1,000 km with the widest margin and `--out` (11 s), and with 20,000 anchors (12 s).
