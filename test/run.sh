#!/bin/sh
# Tests the built program, $PROGRAM, at real size. It runs in an empty folder.
set -e
example="$(dirname "$0")/../examples/company.json"

# Two runs give the same report, however their trials fall across threads.
"$PROGRAM" "$example" --trials 20 > first
"$PROGRAM" - --trials 20 < "$example" > second
cmp first second
grep -q '^10,000 positions' first
grep -Eq '^Executive +[0-9.]+ +[0-9.]+ +5 ' first  # An executive's departure opened five jobs.

# In the long run, the example's Managers wait about 112 months for a promotion, and its Directors
# about 109. There are few Directors, so their figure is the less steady.
"$PROGRAM" "$example" | sed -n '/^Time to promotion/,/^$/p' > waits
grep -Eq '^Manager +36 +11[0-3]\.' waits
grep -Eq '^Director +36 +1(0[4-9]|1[0-3])\.' waits

# A freeze from month 4 to the end of the year. By hand, three months' chains take 2 months and nine
# months' take 7, which is 5.75. It's a little more, as fewer are left to leave late in the freeze.
sed -e 's/"months": 36/"months": 12/' -e 's/"first_month": 7/"first_month": 4/' "$example" > year.json
"$PROGRAM" year.json --trials 20 > year
grep -Eq '^Associate .* 2\.0 +5\.8$' year

# That freeze turns no outside job into a promotion, so 60% of Specialists still come from within.
grep -Eq '^Specialist +60\.0 +(59|60)\.[0-9] +(59|60)\.[0-9]$' year

sed -E 's/("positions": [0-9]+)/\100/' "$example" > million.json
"$PROGRAM" million.json --trials 1 > large
grep -q '^1,000,000 positions' large

# A million people on 50,000 a year cost a twelfth of that a month, to the cent.
cat > flat.json << 'END'
{"months": 1, "freeze": {"first_month": 1, "months": 1}, "leaving": [{"from_year": 0, "percent": 0}],
 "grades": [{"name": "Clerk", "positions": 1000000, "pay_steps": [50000],
             "months_to_offer": {"min": 0, "max": 0}, "months_to_start": {"min": 0, "max": 0}}]}
END
"$PROGRAM" flat.json --trials 1 --monthly > flat
grep -q '^1,no_freeze,wage_cost,4166666666.67,' flat

code=0
echo '{' | "$PROGRAM" - 2> err || code=$?
test "$code" = 1
test "$(cat err)" = 'payroll: must be JSON, but ends too soon'

# Output that couldn't be written is never reported as a success.
if [ -c /dev/full ]; then
  code=0
  "$PROGRAM" "$example" --trials 1 > /dev/full 2> err || code=$?
  test "$code" = 3
  grep -q '^payroll: the output is incomplete' err
fi
