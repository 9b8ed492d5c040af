#!/bin/sh
# Tests the output and exit codes of the built program, $PROGRAM. It runs in an empty folder.
set -e
example="$(dirname "$0")/../examples/company.json"

"$PROGRAM" "$example" > report
grep -q '10,000 positions' report

code=0
echo '{' | "$PROGRAM" - 2> err || code=$?
test "$code" = 1
