#!/bin/sh
# Tests the built program, $PROGRAM, at real size. It runs in an empty folder.
set -e
example="$(dirname "$0")/../examples/company.json"

# Two runs give the same report, however their trials fall across threads.
"$PROGRAM" "$example" --trials 20 > first
"$PROGRAM" - --trials 20 < "$example" > second
cmp first second
grep -q '^10,000 positions' first
grep -Eq '^Executive +[0-9.]+ +[0-9.]+ +5 ' first  # An executive's departure opened five jobs.

sed -E 's/("positions": [0-9]+)/\100/' "$example" > million.json
"$PROGRAM" million.json --trials 1 > large
grep -q '^1,000,000 positions' large

code=0
echo '{' | "$PROGRAM" - 2> err || code=$?
test "$code" = 1
test "$(cat err)" = 'payroll: must be JSON, but ends too soon'
