import ./samples {
  PlanShape, changes_of, could_cut_pay, rises_of, small, small_changing, small_json, small_rising,
  small_settling,
}

const company: [u8] = embed "../examples/company.json"
const reorganization: [u8] = embed "../examples/reorganization.json"

pub fn refusal(source: Str) -> Text {
  _ = parse(source) catch e { return e.message }
  "accepted"
}

fn refusal_with(original: Str, changed: Str) -> Text {
  refusal(small_json.replace(original, changed))
}

test "the example plan is valid" { expect parse(company).positions() == 10_000 }

test "the example with changes is valid" { expect parse(reorganization).planned(36) == 10_100 }

test "the budget is the middle step unless the plan gives one" {
  grades = small().grades
  expect grades[0].budgeted_pay() == 30_000 and grades[1].budgeted_pay() == 33_000
  expect Grade { ..grades[0], budget_pay: 31_000.50 }.budgeted_pay() == 31_000.50
}

test "a freeze covers its first and last months" {
  freeze = Freeze { first_month: 4, months: 2 }
  expect [3, 4, 5, 6].map(month => freeze.covers(month)) == [false, true, true, false]
}

test "a bad value is refused with its place" {
  expect refusal_with(`"positions": 8`, `"positions": 0`)
    == `"grades[1].positions": must be 1 to 10000000`
  expect refusal_with(`"percent": 30`, `"percent": 101`) == `"leaving[0].percent": must be 0 to 100`
  expect refusal_with(`"percent": 30`, `"percent": "NaN"`)
    == `"leaving[0].percent": must be 0 to 100`
  expect refusal_with(`"from_year": 0`, `"from_year": 1`)
    == `"leaving": must begin at from_year 0, and go up from there`
  expect refusal_with(`"from_year": 2`, `"from_year": 0`)
    == `"leaving": must begin at from_year 0, and go up from there`
  expect refusal_with("[33000, 48000]", "[]")
    == `"grades[1].pay_steps": must have at least one step, and go from low to high`
  expect refusal_with("[33000, 48000]", "[48000, 33000]")
    == `"grades[1].pay_steps": must have at least one step, and go from low to high`
  expect refusal_with("33000", "-5")
    == `"grades[1].pay_steps[0]": must be more than 0 and at most 1000000000000`
  expect refusal_with(`"min": 2`, `"min": 4`) == `"grades[1].months_to_offer": min is above max`
  expect refusal_with("min_months_in_grade", "min_months")
    == `"grades[0]": line 7: the name at column 6 isn't allowed here. Did you mean min_months_in_grade?`
}

test "settling is for 40 years unless the plan gives a whole number from 0 to 1,000" {
  expect small().settling_years == 40
  for years in [0, 20, 1000] {
    expect parse(small_settling("{years}")).settling_years == years
  }

  for years in ["-1", "1001", "2.5", "1e30", "null", "true", `"40"`, "[40]"] {
    expect refusal(small_settling(years)).starts_with(`"settling_years": `)
  }
}

test "a grade's planned number is its positions until its first change, and then the latest" {
  lead = Grade { ..small().grades[1], position_changes: changes_of([(1, 9), (4, 0), (5, 3)]) }
  expect [-479, 0, 1, 3, 4, 5, 18].map(month => Int(lead.planned(month))) == [8, 8, 9, 9, 0, 3, 3]
  expect small().grades[1].planned(18) == 8
}

test "the room for added posts goes by a grade's changes, and not by its first positions" {
  lead = Grade {
    ..small().grades[1],
    position_changes: changes_of([(1, 0), (2, 3), (3, 0), (4, 3)]),
  }

  expect lead.most_planned() == 8 and lead.most_added() == 3
}

test "position changes can be in any month of the projection, and from 0 to the limit" {
  changes = `[{"from_month": 1, "positions": 0}, {"from_month": 18, "positions": 9999970}]`
  expect parse(small_changing(changes)).grades[1].position_changes
    == changes_of([(1, 0), (18, 9_999_970)])
  expect parse(small_changing("[]")) == small()
}

test "any other position changes are refused by name" {
  expect refusal(small_changing(`[{"from_month": 19, "positions": 1}]`))
    == "Lead's position_changes go past the last month"

  for changes in [
    `[{"from_month": 0, "positions": 1}]`,
    `[{"from_month": 1.5, "positions": 1}]`,
    `[{"from_month": 1e30, "positions": 1}]`,
    `[{"from_month": 4, "positions": 1}, {"from_month": 4, "positions": 2}]`,
    `[{"from_month": 4, "positions": 1}, {"from_month": 3, "positions": 2}]`,
    `[{"from_month": 4, "positions": -1}]`,
    `[{"from_month": 4, "positions": 2.5}]`,
    `[{"from_month": 4, "positions": "2"}]`,
    `[{"from_month": 4, "positions": 1000000001}]`,
    `[{"from_month": 4, "positions": 1, "until": 6}]`,
    `[{"from_month": 4, "positions": 1, "positions": 2}]`,
    `[{"from_month": 4}]`,
    `[{"positions": 1}]`,
    `{"from_month": 4, "positions": 1}`,
    "[null]",
    "[4]",
    "null",
  ] {
    expect refusal(small_changing(changes)).starts_with(`"grades[1].position_changes`)
  }
}

test "a grade of a billion positions is refused, with the limit" {
  expect refusal_with(`"positions": 8`, `"positions": 1000000000`)
    == `"grades[1].positions": must be 1 to 10000000`
  expect refusal(small_changing(`[{"from_month": 4, "positions": 1000000000}]`))
    == `"grades[1].position_changes[0].positions": must be 0 to 10000000`
}

// The clerks are cut before the leads are added, so no one month has too many.
test "the grades' largest numbers may add up to ten million, and no more" {
  source = small_changing(
    `[{"from_month": 3, "positions": LEADS}, {"from_month": 4, "positions": 1}]`
  )
    .replace(
      `"positions": 30,`,
      `"positions": 6000000, "position_changes": [{"from_month": 2, "positions": 1}],`,
    )

  expect refusal(source.replace("LEADS", "4000000")) == "accepted"
  expect refusal(source.replace("LEADS", "4000001"))
    == "the grades' largest numbers of positions add up to 10,000,001, and the limit is 10,000,000"
}

test "pay rises can be in any month of the projection, and from 0.01 to 100 percent" {
  rises = `[{"from_month": 1, "percent": 0.01}, {"from_month": 2, "percent": 2.750}, `
    + `{"from_month": 18, "percent": 100}]`
  expect parse(small_rising("[]", rises)).grades[1].pay_rises
    == rises_of([(1, 0.01), (2, 2.75), (18, 100)])
  expect parse(small_rising("[]", "[]")) == small()

  // As with pay, the number can be in quotes.
  expect refusal(small_rising("[]", `[{"from_month": 4, "percent": "3"}]`)) == "accepted"
}

test "any other pay rises are refused by name" {
  expect refusal(small_rising("[]", `[{"from_month": 19, "percent": 3}]`))
    == "Lead's pay_rises go past the last month"

  for rises in [
    `[{"from_month": 0, "percent": 3}]`,
    `[{"from_month": 1.5, "percent": 3}]`,
    `[{"from_month": 1e30, "percent": 3}]`,
    `[{"from_month": 4, "percent": 3}, {"from_month": 4, "percent": 2}]`,
    `[{"from_month": 4, "percent": 3}, {"from_month": 3, "percent": 2}]`,
    `[{"from_month": 4, "percent": 0}]`,
    `[{"from_month": 4, "percent": -3}]`,
    `[{"from_month": 4, "percent": 100.01}]`,
    `[{"from_month": 4, "percent": 2.125}]`,
    `[{"from_month": 4, "percent": 2.0000000000000000001}]`,
    `[{"from_month": 4, "percent": 1e-3}]`,
    `[{"from_month": 4, "percent": 1e30}]`,
    `[{"from_month": 4, "percent": "3%"}]`,
    `[{"from_month": 4, "percent": 3, "until": 6}]`,
    `[{"from_month": 4, "percent": 3, "percent": 2}]`,
    `[{"from_month": 4}]`,
    `[{"percent": 3}]`,
    `{"from_month": 4, "percent": 3}`,
    "[null]",
    "[4]",
    "null",
  ] {
    expect refusal(small_rising("[]", rises)).starts_with(`"grades[1].pay_rises`)
  }
}

test "a step or a budget may rise to a trillion, and no further" {
  source =
    small_rising("[]", `[{"from_month": 4, "percent": 25}, {"from_month": 8, "percent": 60}]`)
  field = each("AMOUNT]", `48000], "budget_pay": AMOUNT`)
  expect refusal(source.replace("48000]", field.replace("AMOUNT", "500000000000"))) == "accepted"
  expect refusal(source.replace("48000]", field.replace("AMOUNT", "500000000000.01")))
    == "Lead's pay_rises take pay above a trillion"
}

fn rise(month: Int, percent: Str) -> Text {
  `[{"from_month": ` + "{month}, \"percent\": {percent}}]"
}

// The clerks' top step is 36,000, and the leads' is 48,000.
test "rises are refused if a promotion could cut pay, even for a month" {
  overtaken =
    "Clerk's pay_rises take its top step above Lead's in month 7, " + "so a promotion could cut pay"
  expect refusal(small_rising(rise(7, "33.33"), "[]")) == "accepted"
  expect refusal(small_rising(rise(7, "33.34"), "[]")) == overtaken

  // They're level.
  expect refusal(small_rising(rise(7, "60"), rise(each(1, 7), "20"))) == "accepted"
  expect refusal(small_rising(rise(7, "60"), rise(7, "19.99"))) == overtaken
  expect refusal(small_rising(rise(7, "60"), rise(8, "100"))) == overtaken
}

test "a grade that takes nobody by promotion can be overtaken" {
  source = small_rising(rise(7, "100"), "[]")
  expect refusal(source.replace(`"percent_from_within": 75`, `"percent_from_within": 0`))
    == "accepted"
}

test "rises are refused just if a look at every month shows a possible cut" (shape: PlanShape) {
  var plan = shape.plan()
  for at, rises in shape.pay_rises() { plan.grades[at].pay_rises = rises }
  expect refusal(json.encode(plan)).contains("pay_rises") == could_cut_pay(plan)
  if not could_cut_pay(plan) { expect parse(json.encode(plan)) == plan }
}

test "fields that contradict each other are refused" {
  expect refusal_with("Lead", "Clerk") == "two grades are named Clerk"
  expect refusal_with("48000", "36000") == "accepted"
  expect refusal_with("48000", "35000")
    == "Lead's top step pays less than Clerk's: list the grades from lowest to highest"
  expect refusal_with("min_months_in_grade", "percent_from_within")
    == "Clerk is the lowest grade, so it can't be filled from within"
  expect refusal_with(`"first_month": 4`, `"first_month": 18`) == "accepted"
  expect refusal_with(`"first_month": 4`, `"first_month": 19`)
    == "the freeze begins after the last month"
  expect refusal(json.encode(Plan { ..small(), grades: [] })) == "the plan has no grades"
}

// Each mistake is mended once it's been named, which uncovers the next.
test "of several mistakes, the plan's come first, then each grade's, and then the rises'" {
  var plan = Plan { ..small(), freeze: Freeze { first_month: 19, months: 1 } }
  plan.grades[0].percent_from_within = 50.0
  plan.grades[0].position_changes = changes_of([(19, 1)])
  plan.grades[0].budget_pay = 1_000_000_000_000
  plan.grades[0].pay_rises = rises_of([(2, 100), (19, 1)])
  plan.grades[1] = Grade { ..plan.grades[0], name: "CLERK", positions: 10_000_000, pay_steps: [1] }

  expect_named(plan, "Clerk is the lowest grade")
  plan.grades[0].percent_from_within = 0.0
  expect_named(plan, "the freeze begins after")
  plan.freeze.first_month = 1
  expect_named(plan, "the grades' largest numbers")
  plan.grades[1].positions = 1

  expect_named(plan, "Clerk's position_changes")
  plan.grades[0].position_changes = []
  expect_named(plan, "two grades are named CLERK")
  plan.grades[1].name = "Lead"
  expect_named(plan, "Lead's position_changes")
  plan.grades[1].position_changes = []
  expect_named(plan, "Lead's top step pays less")
  plan.grades[1].pay_steps = [48_000]

  expect_named(plan, "Clerk's pay_rises go past")
  plan.grades[0].pay_rises = rises_of([(2, 100)])
  expect_named(plan, "Clerk's pay_rises take pay above a trillion")
  plan.grades[0].budget_pay = none
  expect_named(plan, "Lead's pay_rises go past")
  plan.grades[1].pay_rises = rises_of([(2, 1)])
  expect_named(plan, "Lead's pay_rises take pay above a trillion")
  plan.grades[1].budget_pay = none
  expect_named(plan, "Clerk's pay_rises take its top step above Lead's")
}

fn expect_named(plan: Plan, mistake: Str) { expect refusal(json.encode(plan)).starts_with(mistake) }

test "two grades can't share a name by spelling it differently" {
  again = each("Employ\u{e9} ", " Employ\u{e9}", "Employe\u{301}", "EMPLOY\u{c9}")
  source = small_json.replace("Clerk", "Employ\u{e9}")
  expect refusal(source.replace("Lead", again)) == "two grades are named {again}"
  expect refusal(source.replace("Lead", "Employe")) == "accepted"
}

test "a damaged plan is read or refused, with no panic" (position: u16, new_byte: u8?) {
  var source = copy small_json.bytes
  at = Int(position) % source.size
  if new_byte is some(byte) { source[at] = byte } else { source.truncate(at) }
  _ = parse(source) catch e {
    expect not e.message.is_empty()
    return
  }
}
