#!/bin/sh
# Tests plans of a million positions in the built program, $PROGRAM.
set -e
example="$(dirname "$0")/../examples/company.json"

sed -E 's/("positions": [0-9]+)/\100/' "$example" > million.json
"$PROGRAM" million.json --trials 1 > large
grep -q '^1,000,000 positions' large

# A million people on 50,000 a year cost a twelfth of that a month, to the cent.
cat > flat.json << 'END'
{"months": 1, "freeze": {"first_month": 1, "months": 1}, "leaving": [{"from_year": 0, "percent": 0}],
 "grades": [{"name": "Clerk", "positions": 1000000, "pay_steps": [50000],
             "months_to_offer": {"min": 0, "max": 0}, "months_to_start": {"min": 0, "max": 0}}]}
END
"$PROGRAM" flat.json --trials 1 --monthly > flat
grep -q '^1,no_freeze,wage_cost,4166666666.67,' flat
