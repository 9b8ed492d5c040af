#!/bin/sh
# Tests plans with pay rises in the built program, $PROGRAM, at real size.
set -e
example="$(dirname "$0")/../examples/company.json"

# Every grade gets 3% in months 13 and 25.
rises='"pay_rises": [{"from_month": 13, "percent": 3}, {"from_month": 25, "percent": 3}],'
sed "s/\"pay_steps\"/$rises &/" "$example" > rising.json

# Only the wage costs from month 13 on are different.
later_wages='^(1[3-9]|[23][0-9]),[a-z_]+,wage_cost,'
"$PROGRAM" "$example" --trials 20 --monthly | grep -Ev "$later_wages" > flat
"$PROGRAM" rising.json --trials 20 --monthly | grep -Ev "$later_wages" | cmp - flat

# Year 3's budget of 648.46 million goes up by 6.09%, and its wages of about 640 by 39 million.
"$PROGRAM" rising.json --trials 20 > report
grep -Eq '^Year 3 +687\.95 +67[89]\.' report

# A rise in each of 100,000 months. On 1.20 a year each rounds to nothing, but the last doubles it.
{
  echo '{"months": 100000, "freeze": {"first_month": 1, "months": 1},
    "leaving": [{"from_year": 0, "percent": 0}],
    "grades": [{"name": "Clerk", "positions": 10, "pay_steps": [1.20],
      "months_to_offer": {"min": 0, "max": 0}, "months_to_start": {"min": 0, "max": 0},
      "pay_rises": ['
  seq 99999 | sed 's/.*/{"from_month": &, "percent": 0.01},/'
  echo '{"from_month": 100000, "percent": 100}]}]}'
} > long.json
"$PROGRAM" long.json --trials 1 > long
grep -Eq '^Total +100,001 +100,001 ' long
