#!/bin/sh
# Aligns 200 km of made-up track, 800,000 rows a run, from files: first with an anchor every
# kilometer, then with one at each end and one in the middle, then with thousands of holes, then
# with one sensor stuck and the other shifted all the way, and last with a design.
set -eu

expect_findings() {
  causes=$(tail -n +2 "$1/ambiguous.csv" | cut -d, -f3 | tr '\n' ' ')
  [ "$causes" = "flat repetitive missing " ] || { echo "$1: ambiguous: $causes"; exit 1; }

  # The kind of each change, and the nearest 10 m to its peak.
  changes=$(awk -F, 'NR > 1 { printf "%s %d ", $2, int($5 / 10 + 0.5) * 10 }' "$1/changes.csv")
  [ "$changes" = "deterioration 250 deterioration 1750 improvement 2600 " ] ||
    { echo "$1: changes: $changes"; exit 1; }

  [ "$(wc -l < "$1/possible.csv")" -eq 1 ] || { echo "$1: there are possible changes"; exit 1; }
  [ "$(wc -l < "$1/resampled.csv")" -eq 800002 ] || { echo "$1: rows are missing"; exit 1; }
  awk -F, 'NR > 2 && ($1 <= earlier || $2 < new) { print "out of order: " $0; exit 1 }
    { earlier = $1 + 0; new = $2 + 0 }' "$1/mapping.csv"
}

"$PROGRAM" demo --kilometers 200 --out made > /dev/null
expect_findings made

awk 'NR == 1 || NR % 100 == 2' made/made_up_anchors.csv > few.csv
"$PROGRAM" align made/made_up_earlier.csv made/made_up_new.csv few.csv --out sparse > /dev/null
expect_findings sparse

# Every 100 m, the new run loses 15 m and, 50 m on, another 1 m: as holes, and as empty cells.
lost='NR % 400 >= 100 && NR % 400 < 160 || NR % 400 >= 360 && NR % 400 < 364'
awk "!($lost)" made/made_up_new.csv > holes.csv
awk -F, "$lost"' { print $1 ",,"; next } { print }' made/made_up_new.csv > empty.csv
for run in holes empty; do
  "$PROGRAM" align made/made_up_earlier.csv $run.csv made/made_up_anchors.csv > $run.txt
done

cmp holes.txt empty.txt
[ "$(grep -c 'too flat' holes.txt)" -eq 1 ] || { echo "holes: only one patch is flat"; exit 1; }
[ "$(grep -c ' 8,764 rows of matched' holes.txt)" -eq 2 ] || { grep 'rows of' holes.txt; exit 1; }

# The level sticks at 0. Gauge spreads by 6 mm, with 9 mm more at one row a kilometer from 5.5 km.
awk -F, 'NR == 1 || $2 == "" { print; next }
  { printf "%s,0,%.3f\n", $1, $3 + (NR > 20000 && NR % 4000 == 2000 ? 15 : 6) }' \
  made/made_up_new.csv > faulty.csv
"$PROGRAM" align made/made_up_earlier.csv faulty.csv made/made_up_anchors.csv --out faulty > /dev/null
if grep -m 3 '^level,improvement' faulty/changes.csv; then echo "faulty: false repairs"; exit 1; fi
[ "$(grep -c '^level,improvement,.*,stuck$' faulty/possible.csv)" -gt 1000 ] ||
  { echo "faulty: the lost bumps aren't listed"; exit 1; }

# With only gauge to match by, all 195 defects are named. One smooth stretch is too flat for it.
named=$(awk -F, '$1 == "gauge" && $9 > 12' faulty/changes.csv | wc -l)
flagged=$(awk -F, 'NR > 1 && $1 > 5000' faulty/ambiguous.csv | wc -l)
[ "$named" -eq 195 ] && [ "$flagged" -eq 1 ] ||
  { echo "faulty: $named defects are named, and $flagged flagged"; exit 1; }

# A design of 200,000 sections, in reverse order. With limits of 5, the four dips are listed, and
# the one place where ordinary track is as rough: it reads -5.073.
design() {
  awk -v limit="$1" 'BEGIN { print "channel,from_m,to_m,start,end,limit"
    for (m = 199998; m >= 0; m -= 2) {
      print "level," m "," m + 2 ",0,0," limit; print "gauge," m "," m + 2 ",1435,1435," limit } }'
}

design 5 > design.csv
"$PROGRAM" demo --kilometers 200 --design design.csv --days 60 --out judged > /dev/null
for table in mapping ambiguous resampled; do cmp made/$table.csv judged/$table.csv; done
sites=$(awk -F, 'NR > 1 { printf "%s %d %s, ", $2, int($5 / 10 + 0.5) * 10, $11 }' judged/work.csv)
dips="over 450 matched, over 250 matched, over 1750 matched, over 700 uncertain"
[ "$sites" = "$dips, over 124640 matched, " ] || { echo "judged: sites: $sites"; exit 1; }

# With limits that most readings are past, the list is long, and still in order.
design 0.5 > design.csv
"$PROGRAM" align made/made_up_earlier.csv made/made_up_new.csv made/made_up_anchors.csv \
  --design design.csv --days 60 --ahead 100000 --out strict > /dev/null
awk -F, 'NR > 1 { rank = $2 == "due" ? $10 : -sqrt(($7 - $8) ^ 2); count[$2]++ }
  NR > 2 && rank < last - 1e-7 { print "strict: out of order: " $0; exit 1 }
  { last = rank }
  END { if (count["over"] < 50000 || count["due"] < 100) { print "strict: too few sites"; exit 1 } }' \
  strict/work.csv

# The widest margin leaves that long list as it is but for its ranges, and none of its sites in
# matched track then touches an ambiguous stretch.
"$PROGRAM" align made/made_up_earlier.csv made/made_up_new.csv made/made_up_anchors.csv \
  --design design.csv --days 60 --ahead 100000 --margin 1000 --out wide > /dev/null
for table in mapping ambiguous resampled; do cmp strict/$table.csv wide/$table.csv; done
for table in changes possible work; do
  cut -d, -f1,2,5- strict/$table.csv > unranged.csv
  cut -d, -f1,2,5- wide/$table.csv | cmp unranged.csv -
done

awk -F, 'FNR == 1 { next }
  NR == FNR { from[NR] = $1; to[NR] = $2; next }
  $11 == "matched" { for (i in from) if ($3 <= to[i] && from[i] <= $4) { print "wide: " $0; exit 1 } }
  $5 > 4000 && $5 < 199000 && $4 - $3 < 1999.999 { print "wide: too short: " $0; exit 1 }' \
  wide/ambiguous.csv wide/work.csv
