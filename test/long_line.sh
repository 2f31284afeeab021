#!/bin/sh
# Aligns 200 km of made-up track, 800,000 rows a run, from files: first with an anchor every
# kilometer, then with one at each end and one in the middle, and then with thousands of holes.
set -eu

expect_findings() {
  causes=$(tail -n +2 "$1/ambiguous.csv" | cut -d, -f3 | tr '\n' ' ')
  [ "$causes" = "flat repetitive missing " ] || { echo "$1: ambiguous: $causes"; exit 1; }

  # The kind of each change, and the nearest 10 m to its peak.
  changes=$(awk -F, 'NR > 1 { printf "%s %d ", $2, int($5 / 10 + 0.5) * 10 }' "$1/changes.csv")
  [ "$changes" = "deterioration 250 deterioration 1750 improvement 2600 " ] ||
    { echo "$1: changes: $changes"; exit 1; }

  [ "$(wc -l < "$1/resampled.csv")" -eq 800002 ] || { echo "$1: rows are missing"; exit 1; }
  awk -F, 'NR > 2 && ($1 <= earlier || $2 < new) { print "out of order: " $0; exit 1 }
    { earlier = $1 + 0; new = $2 + 0 }' "$1/mapping.csv"
}

"$PROGRAM" demo --kilometers 200 --out made > /dev/null
expect_findings made

awk 'NR == 1 || NR % 100 == 2' made/made_up_anchors.csv > few.csv
"$PROGRAM" align made/made_up_earlier.csv made/made_up_new.csv few.csv --out sparse > /dev/null
expect_findings sparse

# Every 100 m, the new run loses 15 m and, 50 m on, another 1 m: as holes, and as empty cells.
lost='NR % 400 >= 100 && NR % 400 < 160 || NR % 400 >= 360 && NR % 400 < 364'
awk "!($lost)" made/made_up_new.csv > holes.csv
awk -F, "$lost"' { print $1 ",,"; next } { print }' made/made_up_new.csv > empty.csv
for run in holes empty; do
  "$PROGRAM" align made/made_up_earlier.csv $run.csv made/made_up_anchors.csv > $run.txt
done

cmp holes.txt empty.txt
[ "$(grep -c 'too flat' holes.txt)" -eq 1 ] || { echo "holes: only one patch is flat"; exit 1; }
[ "$(grep -c ' 8,764 rows of matched' holes.txt)" -eq 2 ] || { grep 'rows of' holes.txt; exit 1; }
