// What people are paid, and how they move along their grade's steps.
import ./plan { Grade, Pay }
import ./roster { Person }

// Yearly pay in this month. People go up a step for each `months_per_step` in the grade.
pub fn current(grade: Grade, person: Person, month: Int) -> Pay {
  claim result <= grade.top_pay()
  claim every step, pay in grade.pay_steps {
    served = month - person.entered_grade
    reached_after = (step - person.first_step) * grade.months_per_step
    is_top = step == grade.pay_steps.size - 1
    if served >= 0
        and served >= reached_after
        and (is_top or served < reached_after + grade.months_per_step) {
      result == pay
    }
  }

  steps_gained = (month - person.entered_grade) / grade.months_per_step
  grade.pay_steps[min(person.first_step + steps_gained, grade.pay_steps.size - 1)]
}

pub spec fn is_lowest_raise_or_top(new_grade: Grade, step: Int, pay: Pay) -> Bool {
  new_grade.pay_steps.get(step) is some(new_pay)
    and (new_pay > pay or step == new_grade.pay_steps.size - 1)
    and every lower in 0..step { new_grade.pay_steps[lower] <= pay }
}

// Returns the lowest step that is a raise, or the top step if none is.
pub fn step_on_promotion(new_grade: Grade, pay: Pay) -> Size {
  // A promotion doesn't cut anyone's pay. A plan's top steps never fall from grade to grade.
  claim if pay <= new_grade.top_pay() { new_grade.pay_steps[result] >= pay }
  claim is_lowest_raise_or_top(new_grade, result, pay)

  new_grade.pay_steps.find_where(step => step > pay) else (new_grade.pay_steps.size - 1)
}
