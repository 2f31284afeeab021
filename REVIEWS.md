# Reviews

## 2027-01-07, of commit 954a1fb

This looked where the review below didn't, chiefly at channels that disagree and at an odometer that
errs and recovers. The folder `d` is from `railalign demo --out d`.

### Bug 1: a column that repeats overrules a good channel

**It hides a grown defect.** The input is the demo's level, with no drift, and a twist channel that
has the same 1.5 m ripple in both runs, from 150 to 350 m:

    railalign demo --true-drift 0 --out z
    ripple() {
      cut -d, -f1,2 z/made_up_$1.csv | awk -F, -v offset=$2 '{ x = $1 - offset
        print $0 "," (NR == 1 ? "twist" : x > 150 && x < 350 ? sin(x * 6.2832 / 1.5) : 0) }' > $1.csv
    }
    ripple earlier 0; ripple new 12.34
    railalign align earlier.csv new.csv z/made_up_anchors.csv

The right answer has level's deterioration from -5.599 to -10.767 at 250 m, as it does without the
twist column. Level leaves just one match there, and twist agrees with it. SPEC.md and rule 6 say
that a grown defect must still show, unless several matches are plausible.

The program says "140.000 to 370.000 m: the signals repeat", and doesn't list it. With the ripple all
along, 80 m is matched where 2,380 m was, and all three changes are lost. With gauge as a second
good channel, they're all found.

**It also gives a wrong match, with no warning,** if the repeats come from the car and not the track.
Here the logger adds a frame counter:

    for run in earlier new; do
      cut -d, -f1,2 d/made_up_$run.csv | awk '{ print $0 "," (NR == 1 ? "frame" : NR % 16) }' > $run.csv
    done
    railalign align earlier.csv new.csv d/made_up_anchors.csv --threshold-for frame=100 --out o

The right answer has no change at 450 m, where the dip is 12 mm deep in both runs (rule 7). That track
is either matched at its true place, or flagged.

The program lists an "improvement from -10.332 to -2.536" and a "deterioration from -2.704 to -10.421"
there. resampled.csv calls 450 m matched to within 0.177 m, but it's off by 0.95 m. The real changes
at 1750 and 2600 m are lost. With gauge too, only 280 m is matched, and no change is listed.

A channel with a 2.9 m wave from an out-of-round wheel, 0.8 mm high, does the same. On 21 of 24
made-up lines, matched track was off by more than its uncertainty, and 5 had false changes.

### Bug 2: a slip that's soon made up gives false changes in mid-run

The new run's odometer gains 2 m at 455 m, and loses it again 20 m later, as when a wheel spins and
then slides, or a fix corrects it. The track is the demo's, with both channels:

    awk -F, -v OFS=, '{ level[NR] = $2; gauge[NR] = $3 }
      $1 > 455 && $1 < 475 { $2 = level[NR - 8]; $3 = gauge[NR - 8] } 1' d/made_up_new.csv > new.csv
    printf 'channel,from_m,to_m,start,end,limit\nlevel,0,3000,0,0,15\n' > design.csv
    railalign align d/made_up_earlier.csv new.csv d/made_up_anchors.csv --design design.csv --days 60

**The right answer** has no change and no site near 450 m, since that dip hasn't changed. Rule 7 and
README.md only allow a slip to give false changes in a run's first or last 20 m. README.md says that
a wheel slip shows as "no match within the allowed drift".

**The program** flags nothing there. It lists an "improvement from -7.878 to 0.077" and a
"deterioration from 0.111 to -11.486". That dip then heads the work list, as due in 18 days, above
the two that have really grown. With `--out`, it's matched to within 0.446 m, though it's off by 2 m.

On made-up lines with a slip of 1 m and an old dip in the slipped track, there were false changes on
100 of 100 if it was made up after 10 or 20 m, on 91 after 30 m, and on none after 50 m.

### More on the bug in the review below

One new dip is enough, if it's near a stretch that's already ambiguous. In the demo's level alone, a
new dip of 8 mm at 2180 m moves the start of "readings are missing" from 2190 to 2160 m, and isn't
listed. A new dip 20 m before an 8 m dropout went unlisted on 24 of 40 one-channel lines.

### For the owner to decide

- A design that misses the track gives "Work list: 0 sites" and no warning. With `level,0,3,0,0,8`,
  in kilometers by mistake, the demo's three sites vanish. Nothing says how much track has no limit.
- Every column that both runs have steers the match, and no option leaves one out (see bug 1).
- One reading with an extra digit undoes the rule on flickers. Flat track that flickered by 0.1 was
  never matched. With one reading of 0.01 in each run, parts were matched on 53 of 100 lines, up to
  3 m off. No false change came of it.
- Where the design steps, matched track can be held to the wrong section too. A true step in gauge
  gave a false site that wasn't marked uncertain, on 1 of 40 lines.
- A logger's `-9999` for no reading is believed, as in "improvement from -9999 to 1.221".
- If anchors contradict each other, an earlier answer's files stay in `--out`. The exit code is 1.

### Tried, with no bug found

- Up to 20 more channels of noise or unrelated waves, a curve's cant, and columns of time or
  kilometers. Track with only waves of 3 to 25 m, both alike and unrelated.
- About 1,200 lines with one slip of 0.3 to 2 m beside an old dip. None had a false change, though
  up to 17 in 100 were off by more than the uncertainty.
- Runs with different spacings, rows 1 mm apart, and a true drift at or just over the limit.
- 1,500 drawn calls with extreme distances, readings, designs and options. None panicked or took 30 s.
- Headers with commas in files that use semicolons or tabs, trailing commas, stray quotes, repeated
  options, swapped runs, one run given twice, and two commands writing to one `--out` at once.
- README.md's steps for copying the library into another project, and its example.

## 2027-01-07, of commit 87763c2

### Bug: two new defects close together hide each other

The input is the demo's level channel, with two new dips on ordinary track. Each is 2 m long and
6 mm deep, and they're 30 m apart:

    railalign demo --out d
    cut -d, -f1,2 d/made_up_earlier.csv > earlier.csv
    cut -d, -f1,2 d/made_up_new.csv |
      awk -F, -v OFS=, '($1>1904 && $1<1906) || ($1>1934 && $1<1936) { $2-=6 } 1' > new.csv
    printf 'channel,from_m,to_m,start,end,limit\nlevel,0,3000,0,0,10\n' > design.csv
    railalign align earlier.csv new.csv d/made_up_anchors.csv --design design.csv --days 60

**The right answer** has two more deteriorations, near 1890 and 1920 m, and two sites that are due in
about 25 and 30 days. Either dip alone gets just that, and `--drift 0.4` lists both deteriorations.
SPEC.md says that "a defect that has really grown must still show after alignment", as does rule 6.
It only excuses track where flat, repetitive or missing signals allow several matches. This track
is none of those, and 66 of its 70 m haven't changed.

**The program** lists neither dip as a change, a possible change or a site. It says "1870.000 to
1940.000 m: no match within the allowed drift". README.md says that this means a wrong anchor, a
wheel slip, too small a `--drift` or track that has wholly changed shape, and none is so.
`--drift 1` gives the same stretch.

It's common. With one channel, default options and smooth dips, 3 m long and 8 mm deep:

| New dips | Lines on which at least one wasn't listed |
|-|-|
| Two, 30 m apart | 29 of 100 |
| Three, 18 m apart, as at rail joints | 51 of 100 |
| Four, 18 m apart | 98 of 100 |
| One, 2 to 15 m from the run's start | 29 of 100 |

A second channel that hadn't changed saved all of them. One that has changed too doesn't: keep gauge
in the input above, add `$3+=4` at the same places, and both channels' defects go unlisted.

### For the owner to decide

I saw each of these, and each could hurt a user. They aren't counted as bugs, since they follow
from README.md or NOTES.md, or could fairly have been wanted.

Something real goes unlisted:
- In an ambiguous stretch, a reading can be held to the wrong section's limit. With limits of 5 up
  to 500 m and 10 after it, a 9 mm dip at 499.7 m on flat track was placed past 500 m, and the
  report said "Work list: 0 sites". Rule 10 holds only for the guessed place.
- A sensor that stuck at its nominal for 400 m gave "0 changes", "0 sites" and no warning.
- A new 15 mm dip on flat track is in an ambiguous stretch, and only a design's limit can list it.
- On flat track, a dip that was repaired and a like one 2 m on were matched, with no change.
- A new run that went 500 m past the earlier one, with a 15 mm dip there, gave a report that didn't
  mention that track.
- A run whose rows aren't evenly spaced can be lost whole. With 20 m at a crawl (rows 2 mm apart) in
  2 km of rows 250 mm apart, all 2 km was "readings are missing", though none was.

Something is called by the wrong name:
- Without a design, a 10 mm sag in a curve's cant is an "improvement".
- Twist that swung from -8 to 7 in 60 days is an "improvement", and isn't due at a limit of 10.

False changes, with no warning:
- A 1 m wheel slip 6 m into a run made an unchanged dip a deterioration and an improvement.
- An unchanged dip 0.2 m long was a deterioration, and an unchanged 0.52 m ripple gave 552 changes.
- One channel that was 5 m out of step with the others gave 62 changes in a kilometer.
- A sensor that stuck 5 from its nominal gave deteriorations, as did a bias of 3.
- A file that was cut inside its last number gave a "deterioration from 1434.855 to 14".

Other:
- A margin stops short of an ambiguous stretch, which the ticket doesn't ask for (the open question
  in NOTES.md). The CSV files don't say that they have a margin, or where it was cut short.
- A second run into the same `--out`, without `--design`, leaves the old work.csv among the new files.
- 1,000 km takes 235 s with one anchor, and 6 s with one every kilometer.

### Tried, with no bug found

- The margin against a separate model, on 300 drawn lines with 14,241 entries, and 21 odd values.
- About 2,700 lines with a known drift: ripples, joints, like panels, curves, ramps, filtered noise
  and unrelated track, with wide anchor tolerances. No match was off by more than its uncertainty.
- Lone new dips in mid-run, from 1 to 25 m long, wheel slips, rows from 10 mm to 2 m apart, runs
  from 1 m long, and extreme values of the drift, the tolerance and the uncertainty.
- Files that were empty, cut short, doubled, piped or linked, with a BOM, CRLF or decimal commas. Also
  `--out` onto an input, and standard output on a full disk.
- 1,000 km with the widest margin and `--out` (11 s), and with 20,000 anchors (12 s).
