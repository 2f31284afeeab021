#!/bin/sh
# A fault that's rare at any one place is common on a long line. So this gives 200 km of made-up
# track a new dip every 50 m, and then a short dropout every 50 m. Neither may cost any track.
set -eu

"$PROGRAM" demo --kilometers 200 --out made > /dev/null

# The demo's own patches and defects end by 3 km. From there, x is the distance from a fault.
along='NR == 1 || $1 < 3000 || $1 > 199000 { print; next } { x = $1 % 50 - 25 }'

expect_no_more_stretches() {
  more=$(awk -F, 'NR > 1 && $2 > 3000' "$1/ambiguous.csv")
  [ -z "$more" ] || { echo "$1: ambiguous: $more"; exit 1; }
}

cut -d, -f1,2 made/made_up_new.csv | awk -F, "$along"' x <= -3 || x >= 3 { print; next }
  { printf "%s,%.3f\n", $1, $2 - 2 * (1 + cos(x * 6.283185 / 6)) }' > dips.csv
"$PROGRAM" align made/made_up_earlier.csv dips.csv made/made_up_anchors.csv --out dips > /dev/null
expect_no_more_stretches dips
listed=$(awk -F, 'NR > 1 && $6 > 3000 { print int($6 / 50) }' dips/changes.csv | uniq | wc -l)
[ "$listed" -eq 3920 ] || { echo "dips: $listed are listed"; exit 1; }

awk -F, "$along"' x <= -2 || x >= 2' made/made_up_new.csv > holes.csv
"$PROGRAM" align made/made_up_earlier.csv holes.csv made/made_up_anchors.csv --out holes > /dev/null
expect_no_more_stretches holes
