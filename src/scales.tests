import ./plan { Money }
import ./samples { Hundredths, pay_by_hand, plain_grade, rises_of }

test "a rise applies to each step and the budget from its month on, and rises compound" {
  scales = PayScales.new(Grade {
    ..plain_grade("A", 1, 1000),
    pay_steps: [40_000, 48_000],
    budget_pay: 49_200,
    pay_rises: rises_of([(1, 10), (13, 2.5)]),
  })

  expect scales.in_month(each(-479, 0)) == PayScale { steps: [40_000, 48_000], budget: 49_200 }
  expect scales.in_month(each(1, 12)) == PayScale { steps: [44_000, 52_800], budget: 54_120 }
  expect scales.in_month(each(13, 999)) == PayScale { steps: [45_100, 54_120], budget: 55_473 }
}

// Rounding just once would give 18,900.16 in month 3.
test "each rise is rounded to the nearest cent, with a half going up" {
  grade = Grade {
    ..plain_grade("A", 1, 1000),
    pay_steps: [0.01, 0.09, 12_000.10],
    pay_rises: rises_of([(2, 5), (3, 50)]),
  }

  expect PayScales.new(grade).in_month(2)
    == PayScale { steps: [0.01, 0.09, 12_600.11], budget: 0.09 }
  expect PayScales.new(grade).in_month(3)
    == PayScale { steps: [0.02, 0.14, 18_900.17], budget: 0.14 }
}

type Cents = Int where 1 <= it <= 100_000_000_000_000

test "scales agree with raising one amount at a time" (
  low: Cents,
  high: Cents,
  budget: Cents,
  rises: [Hundredths?; 6],
) {
  var pairs = List<(Int, RisePercent)>()
  for at, rise in rises {
    if rise is some(hundredths) { pairs.push((at + 1, RisePercent.units(hundredths))) }
  }

  grade = Grade {
    ..plain_grade("A", 1, 1000),
    pay_steps: [Money.units(min(low, high)), Money.units(max(low, high))],
    budget_pay: Money.units(budget),
    pay_rises: rises_of(pairs),
  }

  highest = pay_by_hand(grade, Money.units(max(max(low, high), budget)), 6)
  expect (PayScales.of(grade) is none) == (highest > 1_000_000_000_000)
  scales = PayScales.of(grade) else return
  for month in 0..=7 {
    scale = scales.in_month(month)
    expect scale.budget == pay_by_hand(grade, Money.units(budget), month)
    for step, pay in grade.pay_steps { expect scale.steps[step] == pay_by_hand(grade, pay, month) }
  }
}
