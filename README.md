# railalign

A library, with a small command, that aligns two runs of a track measuring car despite odometer
drift. It gives a distance mapping, the new run resampled onto the earlier one, and the changes
and possible changes between them. Where more than one match is plausible, it flags the stretch and
claims no change there. Given the track's design and limits, it also lists the work to be done.

## Try it

    stet build -o tmp/railalign
    tmp/railalign demo --out tmp/demo
    tmp/railalign align tmp/demo/made_up_earlier.csv tmp/demo/made_up_new.csv \
      tmp/demo/made_up_anchors.csv --drift 0.4 --threshold-for gauge=3 --nominal gauge=1435

`demo` makes up two runs with a known drift, aligns them, and prints the truth below the answer:

    Matched 2380.000 m of the earlier run's 3000.000 m.
    The new odometer's offset goes from 12.358 m to 15.907 m.

    Ambiguous, so no change is claimed:
      610.000 to 790.000 m: the signals are too flat to match
      1190.000 to 1510.000 m: the signals repeat
      2190.000 to 2310.000 m: readings are missing

    level: 3 changes of 2 or more (nominal 0.002)
      249.274 to 250.523 m: deterioration from -5.599 to -10.563 at 249.773 m
      1749.265 to 1750.762 m: deterioration from -0.339 to -9.153 at 1750.013 m
      2598.284 to 2601.282 m: improvement from -11.505 to -3.323 at 2599.783 m
    ...

## Your own files

A run is a CSV file. Its first column is the distance in meters, which has to rise, and each other
column is a channel. Channels are paired by name. An empty cell, `NaN` or `NA` is a missing reading.
The anchors file has a row for each landmark that both runs recorded, and needs at least one.

    distance_m,level,gauge        name,earlier_m,new_m
    0.00,0.41,1435.2              bridge,120.5,132.9
    0.25,0.38,                    km post 1,1000,1013.1

| Option | Default | Meaning |
|-|-|-|
| `--drift PERCENT` | 0.5 | How far the odometers may drift apart, as a share of the distance |
| `--anchor-tolerance METERS` | 1 | How far an anchor may be off |
| `--max-uncertainty METERS` | 0.5, or more for coarse rows or more drift | A stretch is ambiguous if its match could be off by more |
| `--threshold AMOUNT` | 2 | The least change that counts, in a channel's own unit |
| `--threshold-for CHANNEL=AMOUNT` | | The same, for one channel |
| `--nominal CHANNEL=AMOUNT` | the earlier run's median | What perfect track reads. Moving away from it is deterioration |
| `--design FILE` | | Sections with their own nominal and limit. It adds the work list |
| `--days N` | | The days between the runs, from 1 to 100,000, to forecast by. It needs `--design` |
| `--ahead DAYS` | N | How far to forecast, from 1 to 100,000. It needs `--days` |
| `--margin METERS` | 0 | What each listed range gains at each end, from 0 to 1,000, with up to three decimals |
| `--out FOLDER` | | Also write mapping.csv, resampled.csv, changes.csv, possible.csv, ambiguous.csv and, with a design, work.csv |

Places are on the earlier run's odometer. The exit code is 0 if the runs were compared, whatever was
found, 1 if anchors contradict each other, 2 for bad input and 3 if output couldn't be written.

An ambiguous stretch is unknown, and not sound. "No match within the allowed drift" deserves a look:
it means a wrong anchor, a wheel slip, too small a `--drift`, or track that has wholly changed shape.

A dropout is a few meters of empty cells, or of no rows at all, in either run. If it's too short to
make a stretch ambiguous, each channel says how many "rows of matched track" were "not compared".
That includes the last few meters of a line, if the new run stopped short of them.
A stretch that's ambiguous only because of one says "readings are missing", so measure it again. One
that's mostly flat, repetitive or mismatched anyway keeps that cause.

Track that only the new run covers has nothing to be compared with. If there's more than 1 m of it
at either end, the report says so, after the offset and any margin. A design's limits still apply.

    The new run ends 50.000 m past the earlier run, and that track isn't compared.

## Changes and possible changes

Each channel has two lists, in order along the track. Its heading only counts the first.

A reading has *changed* if it's the threshold above all the earlier readings that could be the same
place, or below them all. It's *doubtful* if it hasn't, but is the threshold from the earlier run's
value at its mapped place, and no changed reading within 1 m moved the same way. Doubtful readings
make the possible changes. That's where growth on the side of an old dip shows, or a dip that has
widened, but a steep defect that hasn't changed can be there too:

    twist: 0 changes of 2 or more (nominal 0)
      100.250 to 100.250 m: possible deterioration from 6 to 10 at 100.250 m (could be misalignment)

Each entry in either list names one peak. So where its readings' size, which is how far they moved,
falls by the threshold from its highest and then rises by the threshold again, it ends at the lowest
reading (the first, in a tie). Another begins at the next, with its own peak and kind.

A channel of the new run is *held* where consecutive rows, with no hole or empty cell, read exactly
one value over 10 m or more. An improvement whose peak is a held reading is only a possible change,
marked "(the sensor may be stuck)". A deterioration stays where it is. That rule has limits:
- A sensor that sticks for less than 10 m, or still flickers, is believed. So is the earlier run's.
- A real repair that reads exactly one value for 10 m, as coarse rounding can, is doubted too.
- Held track still counts as compared. A new defect there goes unseen, and a sensor that sticks away
  from the nominal gives false deteriorations.

possible.csv has the columns of changes.csv, and then `doubt`, which is `misalignment` or `stuck`.

## The design and the work list

Both commands take a design, which is a CSV file with these columns, in any order:

    channel,from_m,to_m,start,end,limit
    cant,400,500,0,100,5
    twist,0,600,0,0,10

Each row is a section of the earlier run's odometer, ends included. Along it the channel's nominal
runs straight from `start` to `end`, rounded to six places. `limit` is how far a reading may be from
that, or is empty for none. Sections may be in any order, and pass the run's ends. Two of a channel
can't overlap, and where they touch, the one that begins there has the place. Outside its sections
a channel has its usual nominal and no limit, so its heading says "(nominal by design, else 0)".

A new reading, and the earlier values that it's compared with, are measured from the nominal at its
mapped place. So a sag in a curve's cant is a deterioration.

- A new reading is *over* if it's further than its limit from the nominal. It needn't have changed,
  been compared, or lie in matched track.
- A compared reading's *growth* is its distance from the nominal, less the greatest such distance
  among the earlier readings that could be the same place. If it has a limit, isn't over, and has
  grown at all, its days left are (limit − distance) × N / growth, rounded down. It's *due* if that's
  at most `--ahead`. Without `--days`, nothing is due.
- A channel's over and due readings make one *site* while each is within 1 m of the last, on the same
  side of the nominal, and all are in one stretch of matched track, or all outside matched track.

Over is more urgent than due. Among over, it's the greater distance divided by the limit, and among
due, the fewer days. Ties go to the first along the track, then to the channel reported first. A
site's most urgent reading is its peak, and all the channels' sites are ranked by their peaks:

    Work list: 3 sites
      twist 300.000 to 301.000 m: 15 at 300.000 m (nominal 0) is over the limit of 10
      level 699.578 to 700.329 m: -6.075 at 700.079 m (nominal 0) is over the limit of 5 (place uncertain)
      twist 200.000 to 200.000 m: 8 at 200.000 m (nominal 0) reaches the limit of 10 in 15 days

The list says nothing of track that has no limit. So the report ends with each compared channel that
has some, and how much of the earlier run that is. If there's none, this is left out.

    No limit is set for:
      level: 1000.000 m of 3000.000 m

work.csv has the list's order, and the columns
`channel,state,from_m,to_m,peak_m,peak_new_m,new,nominal,limit,days,match`. `state` is `over` or
`due`, `days` is empty if it's over, and `match` is `matched` or `uncertain`. The list has limits:
- A forecast is a straight line through two noisy runs. Noise near a limit can be due, and a defect
  that's speeding up will get there sooner. Growth is the least that it can be, so on a steep ramp or
  the side of an old dip it may not be forecast at all.
- A site outside matched track is marked "(place uncertain)". Its place is a guess, so it may have
  the wrong nominal and limit. Find it by `peak_new_m`, which is on the new run's odometer.
- An empty list doesn't clear missing or held readings. What the new run didn't measure, or measured
  with a stuck sensor, may be over its limit.

## The margin

A crew only finds a place to within some meters, and a tamper needs track to run in and out on.
`--margin` widens every change, possible change and site at each end, in the report and in `from_m`
and `to_m` of changes.csv, possible.csv and work.csv. A wider range isn't the defect's own length,
so the report then has a third line. The CSV files don't say that they have a margin.

    Changes and sites include a margin of up to 10.000 m at each end.
    ...
      239.274 to 260.523 m: deterioration from -5.599 to -10.563 at 249.773 m

Entries are found, joined, split and ranked before the margin is added. Their ranges may then
overlap, and they stay separate, each with its own peak. A range never shrinks, but an end gains
less than the margin where there's no room:
- It isn't taken back past the earlier run's start, or on past its end.
- It stops 1 mm short of an ambiguous stretch, since nothing is claimed or forecast there. So a crew
  may need more run-in on that side. Only a site that's marked "(place uncertain)" doesn't stop.

## Limits

- Track keeps its match if the ordinary bumps between its defects still fit. That takes about half of
  it: a dip of 2 to 3 m in every 10 m. Longer or closer defects, or a few on track that's hardly
  rougher than the sensor's noise, can still make it ambiguous, and then they aren't listed.
- A channel is left out of the match where it repeats, since that may come from the car, as a frame
  counter does. It's still compared. It repeats if it has much the same shape every 6 m or less, or
  the very same every 64 m or less. If the other channels are flat or missing there, the track is
  ambiguous, even beside an anchor.
- Where every channel repeats, or the only one does, the track is matched just if the anchors leave
  each channel one repeat, and they agree. That match is wrong if all the repeats come from the car.
- A lone landmark is taken for the same one in both runs. If a dip on smooth track is repaired and a
  like one forms within the anchors' reach, they're matched, and no change is listed.
- Anchors alone never match flat track, even exact ones, so a new defect there is in an ambiguous
  stretch.
- A wheel slip that's soon made up is flagged if 10 m of track, with the bumps between its defects,
  plainly fits up to 10 m from its mapped place. So it has to last for 10 to 15 m. A shorter one, or
  one on smooth track, can't be told from a defect that has moved, and is listed as changes.
- It's only a slip if the new run's track there has stopped fitting the mapping: it has to differ
  from the track that's mapped to it half as much again as from those 10 m. Lost readings don't count
  either way. So a lone new dip is taken for a slip 2 to 5 times in 100,000, or 8 in 10,000 if it's
  within 9 m of an old one that's just like it. No dropout of 4 m was, in 180,000. On track that's
  nearly the same as track beside it, 1 in 2,000 dropouts of up to 10 m was called no match.
- Three more things can give false changes: a wheel slip in a run's first or last 20 m, waves shorter
  than about three rows, and an old defect that's narrower than the spacing of the rows.
- A stretch's cause is an estimate. About 1 in 100 short flat patches with a dropout in them is
  called flat, though it would just have matched.

## The library

src/aligner.stet is the entry, and only src/main.stet touches files. Distances are whole millimeters,
and drift is in parts per million. Build a run with `Run(positions, channels)` or `inputs.read_run`.

The library is modules and not a package, so `stet add` refuses it, and an import can't reach into
another project. To use it in yours, copy the modules in, without the command:

    cp -r railalign/src yours/src/railalign
    rm yours/src/railalign/main.*

They need no files or other access. This is then yours/src/main.stet:

```stet
import ./railalign/aligner
import ./railalign/anchors { Limits }
import ./railalign/made_up { Defect, Scenario }

fn main() {
  dip = Defect { at: 400_000, width: 4000, earlier_depth: 6.0, new_depth: 11.0 }
  survey = Scenario { defects: [dip] }.survey()
  options = aligner.Options { limits: Limits { drift: 4000 }, threshold: 1.5 }
  alignment = aligner.align(survey.earlier, survey.new, survey.anchors, options)

  Console.print("400 m is now at {alignment.mapping.to_new(400_000)} mm")
  for stretch in alignment.coverage.ambiguous { Console.print("{stretch}") }
  for channel in alignment.channels {
    for change in channel.changes {
      Console.print("{channel.name}: {change.peak.kind()} at {change.peak.at} mm")
    }

    for possible in channel.possible {
      Console.print("{channel.name}: {possible.doubt.description} at {possible.change.peak.at} mm")
    }
  }
}
```

For a work list, give `Options` a `design`, which maps a channel's name to its `Profile(sections)`
(design.stet) or comes from `inputs.read_design`, and perhaps a `Forecast { days, ahead }`
(work.stet). The sites are then in `alignment.work`. For a margin, give `Options` a `margin`, in
millimeters. The ranges in the answer then include it, and `alignment.margin` says what it was.

## How it works

1. The anchors and the allowed drift give a corridor of possible offsets (anchors.stet).
2. Each 10 m cell's short waves, with 20 m more on each side, are correlated with the new run at
   every offset in the corridor. A cell is pinned if one offset fits far better than chance and no
   separate one comes close, even in a part of that window (shapes.stet, matching.stet). Cells are
   longer if rows are over 250 mm apart. One that doesn't fit is tried again, by the bumps between
   its defects (background.stet). A channel is left out where it repeats (repeats.stet).
3. The mapping is fitted through the longest chain of pins that agree, less any few that another pin
   disputes (chain.stet, mapping.stet).
4. The confidence measure is an uncertainty in meters: how far the plausible offsets reach from the
   mapping, plus what the drift allows between pins. Too much is ambiguous (confidence.stet).
   So is track that plainly fits somewhere else, and no longer as mapped (slips.stet, misfits.stet).
   The cause allows for what the cells in and beside a dropout would have shown (dropouts.stet).
5. Each of the new run's own readings is compared with all the earlier ones that could be the same
   place. So slight misalignment isn't a change, and resampling can't blunt a spike (changes.stet).
   Lost rows that this would miss are counted with those that couldn't be compared (holes.stet).
6. Readings that have moved are joined into changes (joining.stet). Those that may not be real are
   listed apart (doubts.stet).
7. Each new reading is held against the section that has its place (design.stet). Those that are
   over or due are joined into sites and ranked (work.stet).
8. Last, each listed range gains the margin, where there's room (margins.stet).

On four cores, 1,000 km of two channels (4 million rows a run) takes about 8 s and 450 MB with an
anchor every kilometer. Time grows with the square of the distance from an anchor: with only one,
100 km takes 3 s and 1,000 km takes 4 minutes and 1.6 GB. A design with a forecast adds about 2 s.

## What's proved, and what's only tested

The proofs are about the library's `align`, and hold for every call that doesn't panic. They have
two gaps:
- That the match is right is only tested. Each rule goes by where the mapping puts a reading. In an
  ambiguous stretch that's a guess, so a reading may be held to the wrong section's limit, or to
  none, and be left off the work list.
- Readings are only compared in matched track, and how much is matched is only tested. So it isn't
  proved that every defect that has grown is listed. New defects that leave too little track
  unchanged can themselves make it ambiguous.

Proved of the match:
- The mapping never reverses two points, in either direction, and its two directions agree.
- It passes within the tolerance of every anchor, and never drifts more than you allow, but for less
  than 2 mm of rounding.
- If the drift and tolerance can't explain some pairs of anchors, `align` fails with exactly those
  pairs. Otherwise it only fails for having no anchor or no shared channel, or for an option or a
  design that names a channel that isn't shared.
- Every place in the earlier run is in an ambiguous stretch, or else has an uncertainty within your
  limit. If you set none, that's 0.5 m for rows up to 250 mm apart and up to 0.5% of drift.
- No change or possible change touches an ambiguous stretch, and the resampled run is empty there.

Proved of the changes:
- Every channel that both runs have is compared, by your threshold, and by your nominal and sections
  if you gave any.
- A new reading in matched track is compared with just the earlier ones that could be the same
  place: those within its uncertainty, and the next on each side. It has changed if none of those is
  missing, and it's the threshold above them all or below them all.
- Every reading that has changed is inside a change, or a possible one that's put down to a stuck
  sensor. If it's also the threshold further from the nominal than all those earlier readings, it's
  inside a deterioration, and never merely a possible one.
- An improvement whose peak is a held reading is only ever a possible change. Those are put down to
  a stuck sensor, and nothing else is.
- Without its margin, every change begins, peaks and ends at a reading that has changed.
- Every doubtful reading is inside a possible change. So a compared reading that's the threshold
  from the earlier run at its mapped place is in, or within 1 m of, something in one of the lists.

Proved of missing readings:
- A channel's count of rows that weren't compared is exact, by the rules in NOTES.md.
- If that count is 0, each hole or stretch of its empty cells, in either run, touches an ambiguous
  stretch. Or else it goes past an end of the earlier run, and has cost no row of matched track.
- If it's 0, the new run also didn't start late or stop short of any earlier reading in matched
  track by more than two of its own rows.

Proved of the design and the work list:
- A design never alters the mapping, the ambiguous stretches or which readings have changed.
- Every new reading that's over the limit at its mapped place is in a site of its channel that's
  over, even outside matched track. Every due reading is in a site of its channel.
- Without its margin, every site begins, peaks and ends at a reading that's over or due.
- A site gives its peak's own reading and mapped place, the nominal and limit there, and the right
  days left. It's uncertain just if that place is outside matched track.
- A site that touches an ambiguous stretch is over, and is uncertain. So nothing is forecast there.
- The sites are in order of their peaks' urgency, and then of their peaks' places.

Proved of the margin:
- A range with a margin takes in all of the range without one, and gains no more than the margin at
  either end.
- Each end gains the whole margin, unless it first meets an end of the earlier run or an ambiguous
  stretch, where it stops. An uncertain site only stops at the run's ends.
- A margin never adds, drops or reorders an entry, or alters anything in it but its range. Nor does
  it alter the mapping, the ambiguous stretches, the resampled run or the counts.

These are proved of one step each. That the rest of the program keeps to them is only tested.
- A channel's sections are refused just if two overlap, and then two that do are named. A place goes
  to the section that takes it in, or that begins there if two do. Its nominal is on that section's
  line, to the nearest millionth (design.stet).
- A channel's length with no limit is 0 just if sections with limits cover all of the earlier run.
  That it's otherwise exact is only tested (design.stet).
- Track is only matched on the strength of a pin. Its uncertainty covers all of that pin's plausible
  offsets, plus twice the drift that's allowed from there (confidence.stet).
- Without its margin, every possible change begins, peaks and ends at doubtful readings, or else at
  changed ones that are put down to a stuck sensor (changes.stet).
- No change or possible change has two peaks: among the readings that it's made of, no two have
  moved the threshold further than one between them (joining.stet).

Checked on every call, which panics otherwise: matched spans are in order and inside the earlier
run, and no uncertainty is negative.

Only tested:
- That the match is right, that the true offset is within the uncertainty, and that flat, repetitive
  and missing stretches are flagged while ordinary track isn't. Flagging everything would keep every
  proof. These are statistical. They were tuned and tested on made-up track, and never on a real
  car's data. On 100,000 ordinary made-up lines, the error was always within the uncertainty. It was
  at most 158 mm at a run's ends, and 103 mm from 25 m in. A strong ripple with waves shorter than
  about three rows can still be matched at the wrong repeat, or be off by more than the uncertainty.
- That a few defects, a channel that repeats and a brief slip are told apart. Of 1,000 made-up lines
  with one channel, none lost any of four new dips 18 m apart. With gauge's roughness, 6 in 100 did.
  A lone dip, 6 m long and 4 mm deep, was taken for a slip on 2 of 100,000. With gauge's roughness
  that was 5, but 1 in 100 went unlisted because such smooth track only just matches anyway.
  A 2 m slip with an old dip in its middle gave false changes on 88 of 1,000 if it lasted 10 m, on 1
  of 10,000 if it lasted 15 m, and on none at 20 m. With the dip anywhere in it, those were 234, 10
  and 3 of 1,000, and 124 at 20 m if the slip also had a dropout of 4 m. A dip of 3 m that was
  repaired as a like one formed within 9 m was flagged, as if it had slipped, on 4 of 1,000. With
  dips of 3 to 6 m, that was 386.
- The cause that's given for a stretch, which is statistical too.
- That `align` doesn't panic.
- A run's median spacing, which decides what a hole is, a channel's resolution, the default nominal,
  and the default limit on the uncertainty for coarser rows or more drift.
- Which readings are joined into one change, just where it's split, and which of them is its peak.
- The reason that's given for a contradiction.
- Which readings are joined into one site, that its peak is the most urgent of them, and the order
  of channels in a tie.
- The order of the changes and the possible changes.
- The resampled values, reading and writing CSV, the report and the command.
