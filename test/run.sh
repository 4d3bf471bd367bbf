#!/bin/sh
# Runs the built program, $PROGRAM, on the examples. It starts in an empty folder.
set -eu
cp -R "$(dirname "$0")/../examples" .

"$PROGRAM" guide examples/antennas.py > out
diff examples/guide.txt out

# The files are only read.
echo 'open("ran", "w")' > runs.py
"$PROGRAM" guide runs.py > out
test ! -e ran
