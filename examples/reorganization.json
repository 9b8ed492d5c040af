{
  "months": 36,
  "freeze": {"first_month": 7, "months": 9},
  "leaving": [
    {"from_year": 0, "percent": 22},
    {"from_year": 2, "percent": 13},
    {"from_year": 5, "percent": 7},
    {"from_year": 25, "percent": 15},
    {"from_year": 35, "percent": 50}
  ],
  "grades": [
    {
      "name": "Associate",
      "positions": 6000,
      "pay_steps": [48000, 50000, 52000, 54000, 56000],
      "min_months_in_grade": 18,
      "months_to_offer": {"min": 1, "max": 2},
      "months_to_start": {"min": 0, "max": 1}
    },
    {
      "name": "Specialist",
      "positions": 2800,
      "position_changes": [{"from_month": 4, "positions": 3000}, {"from_month": 16, "positions": 3100}],
      "pay_steps": [62000, 65000, 68000, 71000, 74000],
      "budget_pay": 70000,
      "min_months_in_grade": 24,
      "percent_from_within": 60,
      "months_to_promote": {"min": 1, "max": 2},
      "months_to_offer": {"min": 1, "max": 3},
      "months_to_start": {"min": 1, "max": 2}
    },
    {
      "name": "Manager",
      "positions": 950,
      "position_changes": [{"from_month": 4, "positions": 750}],
      "pay_steps": [88000, 93000, 98000, 103000, 108000],
      "budget_pay": 102000,
      "min_months_in_grade": 36,
      "percent_from_within": 70,
      "months_to_promote": {"min": 1, "max": 2},
      "months_to_offer": {"min": 2, "max": 4},
      "months_to_start": {"min": 1, "max": 3}
    },
    {
      "name": "Director",
      "positions": 210,
      "pay_steps": [140000, 152000, 164000],
      "months_per_step": 24,
      "budget_pay": 156000,
      "min_months_in_grade": 36,
      "percent_from_within": 75,
      "months_to_promote": {"min": 1, "max": 3},
      "months_to_offer": {"min": 3, "max": 6},
      "months_to_start": {"min": 2, "max": 3}
    },
    {
      "name": "Executive",
      "positions": 40,
      "pay_steps": [240000, 270000, 300000],
      "months_per_step": 24,
      "percent_from_within": 65,
      "months_to_promote": {"min": 2, "max": 4},
      "months_to_offer": {"min": 4, "max": 8},
      "months_to_start": {"min": 3, "max": 6},
      "leaving": [{"from_year": 0, "percent": 14}, {"from_year": 35, "percent": 50}]
    }
  ]
}
