// What people are paid, and how they move along their grade's steps.
import ./plan { Grade, Pay }
import ./roster { Person }
import ./scales { PayScale, cents_in }

// People go up a step for each `months_per_step` in the grade. No pay rise comes into it.
pub fn current_step(grade: Grade, person: Person, month: Int) -> Size {
  claim result < grade.pay_steps.size
  claim every step in 0..grade.pay_steps.size {
    served = month - person.entered_grade
    reached_after = (step - person.first_step) * grade.months_per_step
    is_top = step == grade.pay_steps.size - 1
    if served >= 0
        and served >= reached_after
        and (is_top or served < reached_after + grade.months_per_step) {
      result == step
    }
  }

  steps_gained = (month - person.entered_grade) / grade.months_per_step
  min(person.first_step + steps_gained, grade.pay_steps.size - 1)
}

// Yearly pay in this month, given the month's scale.
pub fn current(grade: Grade, scale: PayScale, person: Person, month: Int) -> Pay {
  claim result <= scale.top()
  claim scale.steps.get(current_step(grade, person, month)) == result

  scale.steps[current_step(grade, person, month)]
}

pub spec fn is_lowest_raise_or_top(new_scale: PayScale, step: Int, pay: Pay) -> Bool {
  new_scale.steps.get(step) is some(new_pay)
    and (new_pay > pay or step == new_scale.steps.size - 1)
    and every lower in 0..step { new_scale.steps[lower] <= pay }
}

// Says whether someone who moves up to this step is paid at least as much, with each grade's rises
// up to this month.
pub spec fn is_no_cut(below: Grade, above: Grade, person: Person, step: Int, month: Int) -> Bool {
  below.pay_steps.get(current_step(below, person, month)) is some(old_pay)
    and above.pay_steps.get(step) is some(new_pay)
    and cents_in(above, new_pay, month) >= cents_in(below, old_pay, month)
}

// Returns the lowest step that is a raise, or the top step if none is.
pub fn step_on_promotion(new_scale: PayScale, pay: Pay) -> Size {
  // A promotion doesn't cut anyone's pay. A plan's promotions never lead to a lower top step.
  claim if pay <= new_scale.top() { new_scale.steps[result] >= pay }
  claim is_lowest_raise_or_top(new_scale, result, pay)

  new_scale.steps.find_where(step => step > pay) else (new_scale.steps.size - 1)
}
