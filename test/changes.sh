#!/bin/sh
# Tests plans that add and cut positions in the built program, $PROGRAM, at real size.
set -e
examples="$(dirname "$0")/../examples"

# Until month 4, the reorganization goes just as the example does.
"$PROGRAM" "$examples/company.json" --trials 20 --monthly | grep '^[123],' > fixed
"$PROGRAM" "$examples/reorganization.json" --trials 20 --monthly > changing
grep '^[123],' changing | grep -v awaiting_closure | cmp - fixed

# Cutting 200 Managers takes 20 million off the first year's budget of 648.46, but saves under 4
# million of the 640.3 that's spent. The last of them go at about month 19.
sed 's/"positions": 950,/& "position_changes": [{"from_month": 1, "positions": 750}],/' \
  "$examples/company.json" > cut.json
"$PROGRAM" cut.json --trials 40 | grep -E '^Year 1 +628\.06 +(636\.[4-9]|637\.)' > /dev/null
"$PROGRAM" cut.json --trials 40 --monthly > cut
grep -Eq '^16,no_freeze,awaiting_closure,[0-9.]+,[1-9]' cut
grep -Eq '^22,no_freeze,awaiting_closure,[0-9.]+,0\.00,' cut

# A million posts are added, and half are cut again while they're still open.
cat > large.json << 'END'
{"months": 3, "settling_years": 0, "freeze": {"first_month": 3, "months": 1},
 "leaving": [{"from_year": 0, "percent": 0}],
 "grades": [{"name": "Clerk", "positions": 1, "pay_steps": [12000],
             "months_to_offer": {"min": 2, "max": 2}, "months_to_start": {"min": 0, "max": 0},
             "position_changes": [{"from_month": 1, "positions": 1000001},
                                  {"from_month": 2, "positions": 500001}]}]}
END
"$PROGRAM" large.json --trials 1 --monthly > large
grep -q '^3,no_freeze,hires,500000.00,' large
grep -q '^3,freeze,empty_posts,500000.00,' large
