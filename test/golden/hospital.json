{
  "months": 24,
  "settling_years": 2,
  "freeze": {"first_month": 5, "months": 6},
  "leaving": [{"from_year": 0, "percent": 25}, {"from_year": 2, "percent": 8}],
  "grades": [
    {"name": "Porter", "positions": 60, "pay_steps": [24000, 25200],
     "months_to_offer": {"min": 1, "max": 2}, "months_to_start": {"min": 0, "max": 1},
     "position_changes": [{"from_month": 6, "positions": 50}, {"from_month": 15, "positions": 70}]},
    {"name": "Resident", "positions": 90, "pay_steps": [48000, 50400, 52800],
     "min_months_in_grade": 12,
     "months_to_offer": {"min": 1, "max": 3}, "months_to_start": {"min": 1, "max": 2},
     "leaving": [{"from_year": 0, "percent": 5}, {"from_year": 3, "percent": 100}]},
    {"name": "Fellow", "positions": 30, "pay_steps": [51000, 60000, 66000],
     "percent_from_within": 70, "months_to_promote": {"min": 0, "max": 2},
     "months_to_offer": {"min": 2, "max": 4}, "months_to_start": {"min": 1, "max": 3},
     "leaving": [{"from_year": 0, "percent": 5}, {"from_year": 6, "percent": 100}],
     "pay_rises": [{"from_month": 13, "percent": 2.75}],
     "position_changes": [{"from_month": 3, "positions": 36}]}
  ]
}
