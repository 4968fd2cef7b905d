#!/bin/sh
# Reviews a made-up year, sampled each second, and checks it against what its maker counted.
set -eu

python3 "$(dirname "$0")/../examples/make_season.py" log 52 > expected

"$PROGRAM" log --show weeks | tr -d , > weeks
awk '/^20/ { n += $2; pushes += $5 } END { print n " sessions, " pushes " pushes" }' weeks > found
diff expected found
test "$(grep SUDDEN weeks | cut -c 1-10)" = 2026-05-18

"$PROGRAM" log --show sessions | tr -d , > sessions
awk '/^20/ { n++; pushes += $9 } END { print n " sessions, " pushes " pushes" }' sessions > found
diff expected found

# She can hold 26 km/h on a level road, and passes 40 km/h downhill.
"$PROGRAM" log --show best > best
awk '$2 == "m" && $11 == "road" {
  if ($3 == "downhill") { fast += $5 > 40 } else { ranked++; unfair += $5 > 27 }
} END { exit !(ranked == 18 && fast > 0 && unfair == 0) }' best

# With every recording struck out, nothing is ranked, and no session or week changes.
"$PROGRAM" log --show sessions --show weeks > totals
for file in $(grep -o 'log/[^ ]*' totals); do set -- "$@" --strike "$file"; done
"$PROGRAM" log --show sessions --show weeks "$@" | diff totals -
"$PROGRAM" log --show best "$@" > struck
test "$(tail -n 1 struck)" = "Struck out: $(($# / 2)) recordings."
test "$(grep -c ' 20[0-9][0-9]-' struck)" = 0
