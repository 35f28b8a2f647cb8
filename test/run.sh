#!/bin/sh
# Runs the built program, $PROGRAM, on the example village. It starts in an empty folder.
set -eu
example=$(dirname "$0")/../example

mkdir village
cp "$example"/village/*.csv village
awk -f "$example/year.awk" > village/hours.csv
"$PROGRAM" village > report
diff "$example/report.txt" report

code=0
"$PROGRAM" village > /dev/full 2> errors || code=$?
[ "$code" = 3 ] || { echo "expected exit code 3 for lost output, but got $code"; exit 1; }

# A named pipe can be read only once, and goes to the plain reader.
rm village/hours.csv
mkfifo village/hours.csv
timeout 30 sh -c 'awk -f "$0" > village/hours.csv' "$example/year.awk" &
timeout 30 "$PROGRAM" village > report
wait
diff "$example/report.txt" report
