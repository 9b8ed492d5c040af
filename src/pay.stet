// What people are paid, and how they move along their grade's steps.
import ./plan { Grade, Pay }
import ./roster { Person }

// Yearly pay in this month. People go up a step for each `months_per_step` in the grade.
pub fn current(grade: Grade, person: Person, month: Int) -> Pay {
  steps_gained = (month - person.entered_grade) / grade.months_per_step
  grade.pay_steps[min(person.first_step + steps_gained, grade.pay_steps.size - 1)]
}

// Returns the lowest step that is a raise, or the top step if none is.
pub fn step_on_promotion(new_grade: Grade, pay: Pay) -> Size {
  // A promotion doesn't cut anyone's pay. A plan's top steps never fall from grade to grade.
  claim if pay <= new_grade.top_pay() { new_grade.pay_steps[result] >= pay }
  claim every step in 0..result { new_grade.pay_steps[step] <= pay }

  new_grade.pay_steps.find_where(step => step > pay) else (new_grade.pay_steps.size - 1)
}
