// Plans that several modules' tests share.
import ./plan { Plan }

pub const small_json = `
  {
    "months": 18,
    "freeze": {"first_month": 4, "months": 6},
    "leaving": [{"from_year": 0, "percent": 30}, {"from_year": 2, "percent": 12.5}],
    "grades": [
      {"name": "Clerk", "positions": 30, "pay_steps": [24000, 30000, 36000],
       "min_months_in_grade": 12,
       "months_to_offer": {"min": 1, "max": 2}, "months_to_start": {"min": 0, "max": 2}},
      {"name": "Lead", "positions": 8, "pay_steps": [33000, 48000], "percent_from_within": 75,
       "months_to_promote": {"min": 0, "max": 1},
       "months_to_offer": {"min": 2, "max": 3}, "months_to_start": {"min": 1, "max": 3}}
    ]
  }
  `

pub fn small() -> Plan {
  plan.parse(small_json) catch e { panic("the sample is valid") }
}
