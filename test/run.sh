#!/bin/sh
# Tests the output and exit codes of the built program, $PROGRAM. It runs in an empty folder.
set -eu

cat > a.csv <<END
# surface: track
# chair: carbon
time,distance,pushes
2026-04-06T09:00:00+02:00,0,0
2026-04-06T09:00:08+02:00,50,12
2026-04-06T09:00:16+02:00,100,25
END
"$PROGRAM" a.csv > out
grep -q '^2026-04-06  track  *carbon  *0.1  *0:16 .* 25 ' out

code=0
"$PROGRAM" a.csv missing > out 2> err || code=$?
test "$code" = 1
test ! -s out
grep -q 'no such file or folder' err

"$PROGRAM" --help > out
grep -q usage out

# A link to a folder is skipped with a warning, though it leads outside what the program may read.
mkdir log elsewhere
cp a.csv log/
sed s/04-06/04-07/ a.csv > elsewhere/b.csv
"$PROGRAM" log > expected
ln -s ../elsewhere log/may
"$PROGRAM" log > out 2> err
diff expected out
grep -q '^season: log/may: .*skipped' err

# Each link that may hide recordings is named, and no other.
mkdir log/2026 log/.old
touch log/plan.txt
ln -s .. log/2026/up
ln -s 2026 log/folder.csv
ln -s loop log/loop
ln -s 2026 log/.hidden
ln -s ../../elsewhere log/2026/.hidden
ln -s .. log/.old/up
ln -s plan.txt log/plan
ln -s nowhere log/broken
"$PROGRAM" log/ > out 2> err
diff expected out
diff - err <<END
season: log/2026/up: this link to a folder was skipped
season: log/folder.csv: this link to a folder was skipped
season: log/loop: this link was skipped, and may lead to a folder
season: log/may: this link was skipped, and may lead to a folder
END

# A link to a recording is read, and so is a linked folder that the command line names.
ln -s a.csv log/same.csv
"$PROGRAM" log 2> err | grep -q 'log/a.csv + log/same.csv'
"$PROGRAM" log/may > out 2> err
grep -q log/may/b.csv out
test ! -s err
