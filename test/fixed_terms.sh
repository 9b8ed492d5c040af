#!/bin/sh
# Tests a plan with a fixed term in the built program, $PROGRAM, at real size.
set -e

# These fellows all leave after three years. A post turns over every 40 months, so 25 offers are due
# in each month, and 75 posts are empty.
cat > fellows.json << 'END'
{"months": 12, "freeze": {"first_month": 1, "months": 3},
 "leaving": [{"from_year": 0, "percent": 0}, {"from_year": 3, "percent": 100}],
 "grades": [{"name": "Fellow", "positions": 1000, "pay_steps": [60000],
             "months_to_offer": {"min": 2, "max": 2}, "months_to_start": {"min": 1, "max": 1}}]}
END

# The freeze holds up three months' offers by 3, 2 and 1 months, which saves about 750 thousand.
for years in 1 39 40 41 200; do
  sed "s/\"months\": 12,/& \"settling_years\": $years,/" fellows.json | "$PROGRAM" - > report
  grep -Eq '^Year 1 .* 7[0-9]{2} \([0-9]+ to [0-9]+\)$' report
done

sed 's/"months": 12,/"months": 72,/' fellows.json | "$PROGRAM" - --monthly > monthly
test "$(grep -Ec ',no_freeze,empty_posts,[0-9.]+,7[2-8]\.' monthly)" = 72
