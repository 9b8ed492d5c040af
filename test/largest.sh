#!/bin/sh
# Tests that the built program, $PROGRAM, runs ten million positions, and refuses one more.
set -e

cat > most.json << 'END'
{"months": 1, "settling_years": 0, "freeze": {"first_month": 1, "months": 1},
 "leaving": [{"from_year": 0, "percent": 10}],
 "grades": [{"name": "Clerk", "positions": 9999999, "pay_steps": [50000],
             "months_to_offer": {"min": 1, "max": 2}, "months_to_start": {"min": 0, "max": 1}},
            {"name": "Head", "positions": 1, "pay_steps": [90000],
             "months_to_offer": {"min": 1, "max": 2}, "months_to_start": {"min": 0, "max": 1}}]}
END
"$PROGRAM" most.json --trials 1 > most
grep -q '^10,000,000 positions' most

code=0
sed 's/9999999/10000000/' most.json | "$PROGRAM" - > out 2> err || code=$?
test "$code" = 1
test ! -s out
grep -q 'positions .* 10,000,000$' err
