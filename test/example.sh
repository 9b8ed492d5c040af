#!/bin/sh
# Tests the example's figures in the built program, $PROGRAM, at real size. It runs in an empty folder.
set -e
example="$(dirname "$0")/../examples/company.json"

# Two runs give the same report, however their trials fall across threads.
"$PROGRAM" "$example" --trials 20 > first
"$PROGRAM" - --trials 20 < "$example" > second
cmp first second
grep -q '^10,000 positions' first
grep -Eq '^Executive +[0-9.]+ +[0-9.]+ +5 ' first  # An executive's departure opened five jobs.

# In the long run, the example's Managers wait about 112 months for a promotion, and its Directors
# about 109. There are few Directors, so their figure is the less steady.
"$PROGRAM" "$example" | sed -n '/^Time to promotion/,/^$/p' > waits
grep -Eq '^Manager +36 +11[0-3]\.' waits
grep -Eq '^Director +36 +1(0[4-9]|1[0-3])\.' waits

# A freeze from month 4 to the end of the year. By hand, three months' chains take 2 months and nine
# months' take 7, which is 5.75. It's a little more, as fewer are left to leave late in the freeze.
sed -e 's/"months": 36/"months": 12/' -e 's/"first_month": 7/"first_month": 4/' "$example" > year.json
"$PROGRAM" year.json --trials 20 > year
grep -Eq '^Associate .* 2\.0 +5\.8$' year

# That freeze turns no outside job into a promotion, so 60% of Specialists still come from within.
grep -Eq '^Specialist +60\.0 +(59|60)\.[0-9] +(59|60)\.[0-9]$' year
