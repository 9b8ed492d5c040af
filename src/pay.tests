import ./samples { rises_of, small }
import ./scales { PayScales }

fn pay_in(grade: Grade, person: Person, month: Int) -> Pay {
  current(grade, PayScales.new(grade).in_month(month), person, month)
}

test "pay goes up a step on each anniversary in the grade, and stops at the top" {
  clerk = small().grades[0]
  person = Person { id: 0, hired: -90, entered_grade: 5, first_step: 0 }
  expect [5, 16, 17, 29, 500].map(month => pay_in(clerk, person, month))
    == [24_000, 24_000, 30_000, 36_000, 36_000]
  expect pay_in(clerk, Person { ..person, first_step: 1 }, 17) == 36_000
}

test "a rise comes at once, and leaves the step and the date of the next one" {
  clerk = Grade { ..small().grades[0], pay_rises: rises_of([(10, 10)]) }
  person = Person { id: 0, hired: -90, entered_grade: 5, first_step: 0 }
  expect [9, 10, 16, 17, 29].map(month => pay_in(clerk, person, month))
    == [24_000, 26_400, 26_400, 33_000, 39_600]
}

test "a promotion is to the lowest step that is a raise" {
  lead = PayScales.new(small().grades[1]).in_month(1)
  expect step_on_promotion(lead, 30_000) == 0
  expect step_on_promotion(lead, 33_000) == 1
  expect step_on_promotion(lead, 48_000) == 1
}
