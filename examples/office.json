{"months": 12, "freeze": {"first_month": 4, "months": 3},
 "leaving": [{"from_year": 0, "percent": 15}],
 "grades": [
   {"name": "Clerk", "positions": 400, "pay_steps": [30000, 33000, 36000],
    "min_months_in_grade": 12,
    "months_to_offer": {"min": 1, "max": 2}, "months_to_start": {"min": 1, "max": 1}},
   {"name": "Lead", "positions": 100, "pay_steps": [48000],
    "percent_from_within": 75, "months_to_promote": {"min": 1, "max": 2},
    "months_to_offer": {"min": 2, "max": 4}, "months_to_start": {"min": 1, "max": 3}}]}
