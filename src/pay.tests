import ./samples { small }

test "pay goes up a step on each anniversary in the grade, and stops at the top" {
  clerk = small().grades[0]
  person = Person { id: 0, hired: -90, entered_grade: 5, first_step: 0 }
  expect [5, 16, 17, 29, 500].map(month => current(clerk, person, month))
    == [24_000, 24_000, 30_000, 36_000, 36_000]
  expect current(clerk, Person { ..person, first_step: 1 }, 17) == 36_000
}

test "a promotion is to the lowest step that is a raise" {
  lead = small().grades[1]
  expect step_on_promotion(lead, 30_000) == 0
  expect step_on_promotion(lead, 33_000) == 1
  expect step_on_promotion(lead, 48_000) == 1
}
