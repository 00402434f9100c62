#!/bin/sh
# Runs the README's examples through the built program, $PROGRAM, in an empty folder.
set -e
cp "$(dirname "$0")"/../example/* .

code=0
"$PROGRAM" tickets.json --from old-desk.json --to new-desk.json \
  --at 2027-01-08T18:00:00Z --out moved.json > printed || code=$?
test "$code" = 1
diff report.txt printed
test "$(grep -c '"original"' moved.json)" = 5

code=0
"$PROGRAM" tickets.json --from old-desk.json --to new-desk.json \
  --at 2027-01-08T18:00:00Z --out moved.json --plan plan.json > printed || code=$?
test "$code" = 1
diff planned-report.txt printed
