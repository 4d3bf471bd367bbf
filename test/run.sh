#!/bin/sh
# Runs the built program, $PROGRAM, on the examples. It starts in an empty folder.
set -eu
cp -R "$(dirname "$0")/../examples" .

"$PROGRAM" guide examples/antennas.py > out
diff examples/guide.txt out

code=0
"$PROGRAM" check --classes examples/antennas.py examples/morning_pass.py > out || code=$?
test "$code" = 1
diff examples/report.txt out

# The files are only read.
echo 'class Runs: open("ran", "w")' > runs.py
"$PROGRAM" guide runs.py > out
"$PROGRAM" check runs.py > out
test ! -e ran
