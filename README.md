# railalign

Railway engineers watch track deteriorate by comparing runs of a measuring car. The car's odometer
drifts, so the same dip shows at a different distance in each run. railalign lines a new run up with
an earlier one, and lists what has changed between them. Given the track's design and limits, it
also makes a work list, of the places that are past a limit or soon will be. Where it can't tell how
the runs line up, it calls that stretch *ambiguous*, and claims no change there.

It's a library with a small command. The first two sections are enough to start with. After them
come [the exact rules](#the-exact-rules), [the limits](#limits), [the library](#the-library) and
[the full list of what's proved](#what-is-proved-in-full).

## Align two runs and get a work list

The command takes three CSV files: the earlier run, the new run, and the *anchors*, which are
landmarks that both runs recorded. A work list also needs a design, which says what each channel
should read and how far from that it may be. Run these lines from the project's top folder. They
build the command, make up two runs and their anchors with `demo`, write a design, and align the
runs:

    stet build -o tmp/railalign
    tmp/railalign demo --out tmp/demo > /dev/null
    printf '%s\n' channel,from_m,to_m,start,end,limit \
      level,0,3000,0,0,10 gauge,0,3000,1435,1435,5 > tmp/design.csv
    tmp/railalign align tmp/demo/made_up_earlier.csv tmp/demo/made_up_new.csv \
      tmp/demo/made_up_anchors.csv --design tmp/design.csv --days 60 --out tmp/results

That design lets level be 10 from 0, and gauge 5 from 1435. `--days 60` says that the runs were 60
days apart. The last command prints this report, and writes the answer as CSV files in tmp/results:

    Matched 2380.000 m of the earlier run's 3000.000 m.
    The new odometer's offset goes from 12.358 m to 15.907 m.

    Ambiguous, so no change is claimed:
      610.000 to 790.000 m: the signals are too flat to match
      1190.000 to 1510.000 m: the signals repeat
      2190.000 to 2310.000 m: readings are missing

    level: 3 changes of 2 or more (nominal by design, else 0.002)
      249.274 to 250.523 m: deterioration from -5.599 to -10.563 at 249.773 m
      1749.265 to 1750.762 m: deterioration from -0.339 to -9.153 at 1750.013 m
      2598.284 to 2601.282 m: improvement from -11.505 to -3.323 at 2599.783 m

    gauge: 0 changes of 2 or more (nominal by design, else 1435.019)

    Work list: 3 sites
      level 449.794 to 450.294 m: -11.486 at 450.044 m (nominal 0) is over the limit of 10
      level 249.274 to 250.523 m: -10.563 at 249.773 m (nominal 0) is over the limit of 10
      level 1749.514 to 1750.513 m: -9.153 at 1750.013 m (nominal 0) reaches the limit of 10 in 5 days

Every place is on the earlier run's odometer, and the most urgent site comes first. The dip at 450 m
hasn't changed, but it's over its limit. An ambiguous stretch is unknown, so don't take it for sound
track. To see how close the match is, run `tmp/railalign demo`, which prints the truth about its
made-up runs below its answer.

## What's proved, and what's only tested

The library's `align` is proved to keep these promises, on every call that doesn't panic:
- Its mapping between the runs never reverses two points. It passes within the tolerance of every
  anchor, and keeps to the drift that you allow, but for less than 2 mm of rounding.
- If two anchors can't both be right, it names them.
- It lists no change, and forecasts nothing, in an ambiguous stretch.
- In matched track, every reading that has changed is in a change or a possible change. The rows
  that couldn't be compared are counted.
- Every reading that's over its limit, or is due to reach it, is in a site on the work list.

The proofs leave two gaps:
- That the match is right is only tested. Each rule goes by where the mapping puts a reading. In an
  ambiguous stretch that's a guess, so a reading may be held to the wrong section's limit, or to
  none, and be left off the work list.
- Readings are only compared in matched track, and how much is matched is only tested. So it isn't
  proved that every defect that has grown is listed. New defects that leave too little track
  unchanged can themselves make it ambiguous.

Matching is statistical. It was tuned and tested on made-up track, and never on a real car's data.
[The table of failure rates](#how-often-matching-fails) says how it did. Reading and writing the
files, the report and the command are only tested too.

## The exact rules

These are the rules that most users need. NOTES.md has the finer ones.

### Files and options

A run is a CSV file. Its first column is the distance in meters, which has to rise, and each other
column is a channel. Channels are paired by name. An empty cell, `NaN` or `NA` is a missing reading.
The anchors file has a row for each landmark that both runs recorded, and needs at least one.

    distance_m,level,gauge        name,earlier_m,new_m
    0.00,0.41,1435.2              bridge,120.5,132.9
    0.25,0.38,                    km post 1,1000,1013.1

| Option | Default | Meaning |
|-|-|-|
| `--drift PERCENT` | 0.5 | How far the odometers may drift apart, as a share of the distance |
| `--anchor-tolerance METERS` | 1 | How far an anchor may be off |
| `--max-uncertainty METERS` | 0.5, or more for coarse rows or more drift | A stretch is ambiguous if its match could be off by more |
| `--threshold AMOUNT` | 2 | The least change that counts, in a channel's own unit |
| `--threshold-for CHANNEL=AMOUNT` | | The same, for one channel |
| `--nominal CHANNEL=AMOUNT` | the earlier run's median | What perfect track reads. Moving away from it is deterioration |
| `--design FILE` | | Sections with their own nominal and limit. It adds the work list |
| `--days N` | | The days between the runs, from 1 to 100,000, to forecast by. It needs `--design` |
| `--ahead DAYS` | N | How far to forecast, from 1 to 100,000. It needs `--days` |
| `--margin METERS` | 0 | What each listed range gains at each end, from 0 to 1,000. It has to come to whole millimeters, as `1.5000` does |
| `--out FOLDER` | | Also write mapping.csv, resampled.csv, changes.csv, possible.csv, ambiguous.csv and, with a design, work.csv |

The exit code is 0 if the runs were compared, whatever was found. It's 1 if anchors contradict each
other, 2 for bad input and 3 if output couldn't be written.

### Track that isn't compared

The report gives each ambiguous stretch a cause. "No match within the allowed drift" deserves a
look: it means a wrong anchor, a wheel slip, too small a `--drift`, or track that has wholly changed
shape.

A *hole* is the track between two rows that are more than twice the run's median spacing apart. It's
never filled in. A *dropout* is a hole, or some meters of empty cells, in either run. If it's too
short to make a stretch ambiguous, each channel says how many "rows of matched track" were "not
compared". That includes the last few meters of a line, if the new run stopped short of them. A
stretch that's ambiguous only because of a dropout says "readings are missing", so measure it again.
One that's mostly flat, repetitive or mismatched anyway keeps that cause.

Track that only the new run covers has nothing to be compared with. If there's more than 1 m of it
at either end, the report says so, after the offset and any margin. A design's limits still apply.

    The new run ends 50.000 m past the earlier run, and that track isn't compared.

### Channels that repeat

A channel *repeats* where it has much the same shape every 6 m or less, or the very same shape every
64 m or less. That may come from the car and not the track, as a frame counter does. So the channel
is left out of the match there, though it's still compared. If the other channels are flat or
missing there, the track is ambiguous, even beside an anchor.

Where every channel repeats, or the only one does, the track is matched only if the anchors leave
room for just one repeat in each channel, and the channels agree on it.

### Wheel slips

If a wheel slips and the odometer soon makes that up, a short stretch of the new run is out of
place. It's flagged as "no match" if both of these are true:
1. Some 10 m of the earlier run plainly fits the new run at another place, up to 10 m from where
   it's mapped. The ordinary bumps have to fit there, and not just the defects.
2. At that other place, the new run no longer fits the mapping. It differs from the earlier track
   that's mapped to it at least 1.5 times as much as it differs from those 10 m.

The second test keeps a new dip or a dropout from being taken for a slip, when there happens to be
similar track nearby. Lost readings don't count in it either way.

### Changes and possible changes

Each channel has two lists: its changes, and then its possible changes. Each is in order of where
its entries begin. The channel's heading only counts the first.

A reading has *changed* if it's the threshold above all the earlier readings that could be the same
place, or below them all. It's an *improvement* if it's now nearer the nominal at its mapped place,
and otherwise a *deterioration*.

A reading is *doubtful* if it hasn't changed, but is the threshold from the earlier run's value at
its mapped place, and no changed reading within 1 m moved the same way. Doubtful readings make the
possible changes. That's where growth on the side of an old dip shows, or a dip that has widened,
but a steep defect that hasn't changed can be there too:

    twist: 0 changes of 2 or more (nominal 0)
      100.250 to 100.250 m: possible deterioration from 6 to 10 at 100.250 m (could be misalignment)

Each entry in either list names one peak, and has that reading's kind. So where its readings' size,
which is how far they moved, falls by the threshold from its highest and then rises by the threshold
again, it ends at the lowest reading (the first, in a tie). Another begins at the next, with its own
peak and kind.

A channel of the new run is *held* where consecutive rows, with no hole or empty cell, read exactly
one value over 10 m or more. An improvement whose peak is a held reading is only a possible change,
marked "(the sensor may be stuck)". A deterioration stays where it is.

possible.csv has the columns of changes.csv, and then `doubt`, which is `misalignment` or `stuck`.

### The design and the work list

Both `align` and `demo` take a design, which is a CSV file with these columns, in any order:

    channel,from_m,to_m,start,end,limit
    cant,400,500,0,100,5
    twist,0,600,0,0,10

Each row is a section of the earlier run's odometer, ends included. Along it the channel's nominal
runs straight from `start` to `end`, rounded to six places. `limit` is how far a reading may be from
that, or is empty for none. Sections may be in any order, and pass the run's ends. Two of a channel
can't overlap, and where they touch, the one that begins there has the place. Outside its sections
a channel has its usual nominal and no limit, so its heading says "(nominal by design, else 0)".

A new reading, and the earlier values that it's compared with, are measured from the nominal at its
mapped place. So a sag in a curve's cant is a deterioration.

- A new reading is *over* if it's further than its limit from the nominal. It needn't have changed,
  been compared, or lie in matched track, and it may be held.
- A compared reading's *growth* is its distance from the nominal, less the greatest such distance
  among the earlier readings that could be the same place. If it has a limit, isn't over, and has
  grown at all, its days left are (limit − distance) × N / growth, rounded down. It's *due* if
  that's at most `--ahead`. A held reading can be due too. Without `--days`, nothing is due.
- A channel's over and due readings make one *site* while each is within 1 m of the last, on the
  same side of the nominal, and all are in one stretch of matched track, or all outside matched
  track.

Over is more urgent than due. Among over, it's the greater distance divided by the limit, and among
due, the fewer days. Ties go to the first along the track, then to the channel reported first. A
site's most urgent reading is its peak, and all the channels' sites are ranked by their peaks:

    Work list: 3 sites
      twist 300.000 to 301.000 m: 15 at 300.000 m (nominal 0) is over the limit of 10
      level 699.578 to 700.329 m: -6.075 at 700.079 m (nominal 0) is over the limit of 5 (place uncertain)
      twist 200.000 to 200.000 m: 8 at 200.000 m (nominal 0) reaches the limit of 10 in 15 days

A site is marked "(place uncertain)" if it's outside matched track: in an ambiguous stretch, or
beyond an end of the earlier run. Find it by `peak_new_m` in work.csv, which is on the new run's
odometer.

The list says nothing of track that has no limit. So the report ends with each compared channel that
has some, and how much of the earlier run that is. If there's none, this is left out.

    No limit is set for:
      level: 1000.000 m of 3000.000 m

work.csv has the list's order, and the columns
`channel,state,from_m,to_m,peak_m,peak_new_m,new,nominal,limit,days,match`. `state` is `over` or
`due`, `days` is empty if it's over, and `match` is `matched` or `uncertain`.

### The margin

A crew only finds a place to within some meters, and a tamper needs track to run in and out on.
`--margin` widens every change, possible change and site at each end, in the report and in `from_m`
and `to_m` of changes.csv, possible.csv and work.csv. A wider range isn't the defect's own length,
so the report then has a third line. The CSV files don't say that they have a margin.

    Changes and sites include a margin of up to 10.000 m at each end.
    ...
      239.274 to 260.523 m: deterioration from -5.599 to -10.563 at 249.773 m

Entries are found, joined, split and ranked before the margin is added. Their ranges may then
overlap, and they stay separate, each with its own peak. A range never shrinks, but an end gains
less than the margin where there's no room:
- It isn't taken back past the earlier run's start, or on past its end. If a site's end is already
  out there, it stays where it is.
- It stops 1 mm short of an ambiguous stretch, since nothing is claimed or forecast there, even at
  the stretch's very ends. So a crew may need more run-in on that side. Only a site that's marked
  "(place uncertain)" doesn't stop.

## Limits

### Track that's left ambiguous

- Track keeps its match if the ordinary bumps between its defects still fit. That takes about half
  of it, which leaves room for a dip of 2 to 3 m in every 10 m. Longer or closer defects can make it
  ambiguous, and then they aren't listed. So can a few on track that's hardly rougher than the
  sensor's noise.
- Anchors alone never match flat track, even exact ones, so a new defect there is in an ambiguous
  stretch.
- Rows should be evenly spaced. If most of them are much closer than the rest, as where the car
  crawled, all the rest count as holes. Nearly a whole run can then be "readings are missing".
- A stretch's cause is an estimate.

### Wrong matches

- A lone landmark is taken for the same one in both runs. If a dip on smooth track is repaired and a
  like one forms within the anchors' reach, they're matched, and no change is listed.
- Where every channel repeats, the match is wrong if all the repeats come from the car.
- A strong ripple with waves shorter than about three rows can be matched at the wrong repeat, or be
  off by more than the uncertainty. Such waves can also give false changes.
- A signal that only flickers by its least step, as a rounded reading does, counts as flat. But one
  reading with an extra digit makes that step smaller, and then the flickers can be matched by
  chance.

### False or missed changes

- A wheel slip has to last for 10 to 15 m to be flagged. A shorter one, or one on smooth track,
  can't be told from a defect that has moved, and is listed as changes. A slip in a run's first or
  last 20 m can give false changes too.
- An old defect that's narrower than the spacing of the rows can seem new.
- All the channels share one mapping. So one that's out of step with the others gives false changes.
- Every number is believed. That includes a logger's -9999 for no reading, and a file's last number
  if it was cut short.
- A sensor that sticks for less than 10 m, or still flickers, is believed. So is the earlier run's.
- A real repair that reads exactly one value for 10 m, as coarse rounding can, is put down to a
  stuck sensor.
- Held track still counts as compared. A new defect there goes unseen, and a sensor that sticks away
  from the nominal gives false deteriorations.
- Outside a design's sections the nominal is one number, so there a sag in a curve's cant is called
  an improvement.
- Only the distance from the nominal counts, and not the side. So a reading that swings through the
  nominal, as from -8 to 7, can be an improvement, and isn't due.

### The work list and the files

- A forecast is a straight line through two noisy runs. Noise near a limit can be due, and a defect
  that's speeding up will get there sooner. Growth is the least that it can be, so on a steep ramp
  or the side of an old dip it may not be forecast at all.
- An uncertain site's place is a guess, so it may have the wrong nominal and limit.
- Near a step in the design, even matched track can be held to the wrong section, since its place is
  only known to within its uncertainty. A false site there isn't marked as uncertain.
- An empty list doesn't clear missing or held readings. What the new run didn't measure, or measured
  with a stuck sensor, may be over its limit.
- `--out` can be left with an earlier answer's files. If anchors contradict each other, they all
  stay, so check the exit code. Without `--design`, an old work.csv stays among the new files.

### How often matching fails

All of these were measured on made-up track. On 100,000 ordinary lines, the mapping's error was
always within its uncertainty. It was at most 158 mm at a run's ends, and 103 mm from 25 m in.

Made-up gauge is smoother than made-up level, so it's harder to match by itself.

| The track has | What goes wrong | How often |
|-|-|-|
| Four new dips 18 m apart, in level alone | One isn't listed | 0 in 1,000 |
| The same in gauge alone | One isn't listed | 6 in 100 |
| A lone new dip, 6 m long and 4 mm deep, in level alone | It's taken for a slip | 2 in 100,000 |
| The same in gauge alone | It's taken for a slip | 5 in 100,000 |
| The same in gauge alone | It isn't listed, since the track only just matched anyway | 1 in 100 |
| A new dip within 9 m of an old one that's just like it | It's taken for a slip | 8 in 10,000 |
| A dip of 3 m that's repaired as a like one forms within 9 m | It's taken for a slip | 4 in 1,000 |
| The same with dips of 3 to 6 m | It's taken for a slip | 386 in 1,000 |
| A dropout of 4 m | It's taken for a slip | 0 in 180,000 |
| A dropout of up to 10 m, beside track that's nearly the same | It's called no match | 1 in 2,000 |
| A short flat patch that would just have matched, but for a dropout | It's called flat | About 1 in 100 |
| Only flickers, and a reading with an extra digit in each run | Some of it is matched | About half |
| A true step in a channel, just where the design steps | There's a false site | 1 in 40 |

A slip of 2 m that has an old dip in it gives false changes this often:

| The old dip is | The slip lasts 10 m | 15 m | 20 m |
|-|-|-|-|
| In the slip's middle | 88 in 1,000 | 1 in 10,000 | None |
| Anywhere in the slip | 234 in 1,000 | 10 in 1,000 | 3 in 1,000 |
| Anywhere, and the slip also has a dropout of 4 m | Not measured | Not measured | 124 in 1,000 |

### Time and memory

On four cores, 1,000 km of two channels (4 million rows a run) takes about 8 s and 450 MB with an
anchor every kilometer. Time grows with the square of the distance from an anchor: with only one,
100 km takes 3 s and 1,000 km takes 4 minutes and 1.6 GB. A design with a forecast adds about 2 s.

## The library

src/aligner.stet is the entry, and only src/main.stet touches files. Distances are whole
millimeters, and drift is in parts per million. Build a run with `Run(positions, channels)` or
`inputs.read_run`.

The library is modules and not a package, so `stet add` refuses it, and an import can't reach into
another project. To use it in yours, copy the modules in, without the command:

    cp -r railalign/src yours/src/railalign
    rm yours/src/railalign/main.*

They need no files or other access. This is then yours/src/main.stet:

```stet
import ./railalign/aligner
import ./railalign/anchors { Limits }
import ./railalign/made_up { Defect, Scenario }

fn main() {
  dip = Defect { at: 400_000, width: 4000, earlier_depth: 6.0, new_depth: 11.0 }
  survey = Scenario { defects: [dip] }.survey()
  options = aligner.Options { limits: Limits { drift: 4000 }, threshold: 1.5 }
  alignment = aligner.align(survey.earlier, survey.new, survey.anchors, options)

  Console.print("400 m is now at {alignment.mapping.to_new(400_000)} mm")
  for stretch in alignment.coverage.ambiguous { Console.print("{stretch}") }
  for channel in alignment.channels {
    for change in channel.changes {
      Console.print("{channel.name}: {change.peak.kind()} at {change.peak.at} mm")
    }

    for possible in channel.possible {
      Console.print("{channel.name}: {possible.doubt.description} at {possible.change.peak.at} mm")
    }
  }
}
```

For a work list, give `Options` a `design`, which maps a channel's name to its `Profile(sections)`
(design.stet) or comes from `inputs.read_design`, and perhaps a `Forecast { days, ahead }`
(work.stet). The sites are then in `alignment.work`. For a margin, give `Options` a `margin`, in
millimeters. The ranges in the answer then include it, and `alignment.margin` says what it was.

## How it works

1. The anchors and the allowed drift give a corridor of possible offsets (anchors.stet).
2. The earlier run is cut into cells of 10 m, or longer ones if rows are over 250 mm apart. Each
   cell is *pinned* if it fits the new run in just one place (cells.stet). matching.stet runs these
   steps on a block of cells at a time (blocks.stet):
   - A cell's short waves are correlated with the new run at every offset in the corridor
     (search.stet, shapes.stet, scores.stet). A channel is left out where it repeats (repeats.stet).
   - Its scores are added to those of two cells on each side. One offset has to fit far better than
     chance, and no separate one may come close, even in a part of that window (peaks.stet).
   - A cell that doesn't fit is tried again, by the bumps between its defects (retries.stet,
     background.stet).
3. The mapping is fitted through the longest chain of pins that agree, less any few that another pin
   disputes (chain.stet, mapping.stet).
4. The confidence measure is an uncertainty in meters: how far the plausible offsets reach from the
   mapping, plus what the drift allows between pins. Too much is ambiguous (confidence.stet).
   So is track that has slipped (slips.stet, misfits.stet). A stretch's cause allows for what a
   dropout has hidden (causes.stet, dropouts.stet).
5. Each of the new run's own readings is compared with all the earlier ones that could be the same
   place. So slight misalignment isn't a change, and resampling can't blunt a spike (changes.stet).
   The rows that can't be compared are counted, including lost ones (unjudged.stet, holes.stet).
6. Readings that have moved are joined into changes (joining.stet). Those that may not be real are
   listed apart (doubts.stet).
7. Each new reading is held against the section that has its place (design.stet). Those that are
   over or due are joined into sites and ranked (work.stet).
8. Last, each listed range gains the margin, where there's room (margins.stet).

src/proofs/ has definitions and lemmas for the claims. A module's tests are beside it in src/, and
test/ has the tests of the command's report and the scripts that try the built command.

## What is proved, in full

These are about the library's `align`, and have the [two gaps](#whats-proved-and-whats-only-tested)
that are given above.

Proved of the match:
- The mapping never reverses two points, in either direction, and its two directions agree.
- It passes within the tolerance of every anchor, and never drifts more than you allow, but for less
  than 2 mm of rounding.
- If the drift and tolerance can't explain some pairs of anchors, `align` fails with exactly those
  pairs. Otherwise it only fails for having no anchor or no shared channel, or for an option or a
  design that names a channel that isn't shared.
- Every place in the earlier run is in an ambiguous stretch, or else has an uncertainty within your
  limit. If you set none, that's 0.5 m for rows up to 250 mm apart and up to 0.5% of drift.
- No change or possible change touches an ambiguous stretch, and the resampled run is empty there.

Proved of the changes:
- Every channel that both runs have is compared, by your threshold, and by your nominal and sections
  if you gave any.
- A new reading in matched track is compared with just the earlier ones that could be the same
  place: those within its uncertainty, and the next on each side. It has changed if none of those is
  missing, and it's the threshold above them all or below them all.
- Every reading that has changed is inside a change, or a possible one that's put down to a stuck
  sensor. If it's also the threshold further from the nominal than all those earlier readings, it's
  inside a deterioration, and never merely a possible one.
- An improvement whose peak is a held reading is only ever a possible change. Those are put down to
  a stuck sensor, and nothing else is.
- Without its margin, every change begins, peaks and ends at a reading that has changed.
- Every doubtful reading is inside a possible change. So a compared reading that's the threshold
  from the earlier run at its mapped place is in, or within 1 m of, something in one of the lists.

Proved of missing readings:
- A channel's count of rows that weren't compared is exact, by the rules in NOTES.md.
- If that count is 0, each hole or stretch of its empty cells, in either run, touches an ambiguous
  stretch. Or else it goes past an end of the earlier run, and has cost no row of matched track.
- If it's 0, the new run also didn't start late or stop short of any earlier reading in matched
  track by more than two of its own rows.

Proved of the design and the work list:
- A design never alters the mapping, the ambiguous stretches or which readings have changed.
- Every new reading that's over the limit at its mapped place is in a site of its channel that's
  over, even outside matched track. Every due reading is in a site of its channel.
- Without its margin, every site begins, peaks and ends at a reading that's over or due.
- A site gives its peak's own reading and mapped place, the nominal and limit there, and the right
  days left. It's uncertain just if that place is outside matched track.
- A site that touches an ambiguous stretch is over, and is uncertain. So nothing is forecast there.
- The sites are in order of their peaks' urgency, and then of their peaks' places.

Proved of the margin:
- A range with a margin takes in all of the range without one, and gains no more than the margin at
  either end.
- Each end gains the whole margin, unless it first meets an end of the earlier run or an ambiguous
  stretch, where it stops. An uncertain site only stops at the run's ends.
- A margin never adds, drops or reorders an entry, or alters anything in it but its range. Nor does
  it alter the mapping, the ambiguous stretches, the resampled run or the counts.

These are proved of one step each. That the rest of the program keeps to them is only tested.
- A channel's sections are refused just if two overlap, and then two that do are named. A place goes
  to the section that takes it in, or that begins there if two do. Its nominal is on that section's
  line, to the nearest millionth (design.stet).
- A channel's length with no limit is 0 just if sections with limits cover all of the earlier run.
  That it's otherwise exact is only tested (design.stet).
- Track is only matched on the strength of a pin. Its uncertainty covers all of that pin's plausible
  offsets, plus twice the drift that's allowed from there (confidence.stet).
- Without its margin, every possible change begins, peaks and ends at doubtful readings, or else at
  changed ones that are put down to a stuck sensor (changes.stet).
- No change or possible change has two peaks: among the readings that it's made of, no two have
  moved the threshold further than one between them (joining.stet).

Every call checks that its matched spans are in order and inside the earlier run, and that no
uncertainty is negative. It panics otherwise.

These are only tested:
- That the match is right, that the true offset is within the uncertainty, and that flat, repetitive
  and missing stretches are flagged while ordinary track isn't. Flagging everything would keep every
  proof.
- That a few defects, a channel that repeats and a brief slip are told apart.
- The cause that's given for a stretch.
- That `align` doesn't panic.
- A run's median spacing, which decides what a hole is, a channel's resolution, the default nominal,
  and the default limit on the uncertainty for coarser rows or more drift.
- Which readings are joined into one change, just where it's split, and which of them is its peak.
- The reason that's given for a contradiction.
- Which readings are joined into one site, that its peak is the most urgent of them, and the order
  of channels in a tie.
- The order of the changes and the possible changes.
- The resampled values, reading and writing CSV, the report and the command.
