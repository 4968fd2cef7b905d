#!/bin/sh
# Reviews a year's 200 exports, of an hour each and sampled each second, with one diary.
set -eu

mkdir log
python3 - <<'END'
from datetime import datetime, timedelta

for day in range(200):
    start = datetime(2026, 3, 1, 9) + timedelta(days=day)
    with open(f"log/{start.date()}.tcx", "w") as file:
        file.write("<TrainingCenterDatabase><Activities><Activity><Lap><Track>\n")
        for second in range(3601):
            file.write(
                f"<Trackpoint><Time>{(start + timedelta(seconds=second)).isoformat()}Z</Time>"
                f"<AltitudeMeters>500.{second % 3}</AltitudeMeters>"
                f"<DistanceMeters>{6 * second}</DistanceMeters>"
                f"<HeartRateBpm><Value>140</Value></HeartRateBpm>"
                f"<Cadence>{70 + second % 2}</Cadence></Trackpoint>\n"
            )
        file.write("</Track></Lap></Activity></Activities></TrainingCenterDatabase>\n")
END
printf 'from,to,surface,chair\n2026-01-01,2026-12-31,road,carbon\n' > log/diary.csv
ln -s diary.csv log/alias.csv

# An hour at 70.5 a minute is 4,230 pushes.
"$PROGRAM" log --diary log/diary.csv --show sessions > out 2> err
test "$(grep -c ' road  *carbon  *21.6  *1:00:00 .* 4,230  140 ' out)" = 200
test ! -s err

# The diary may be outside the folders that are named, and linked into one.
mv log/diary.csv diary.csv
"$PROGRAM" log/2026-03-01.tcx --diary diary.csv | grep -q ' 4,230 '
mkdir march
mv log/2026-03-01.tcx march/
ln -s ../diary.csv march/diary.csv
"$PROGRAM" march --diary march/diary.csv | grep -q ' 4,230 '
