// Summarizes numbers across trials, and writes them for people.
import sorted

// The 10th, 50th and 90th percentiles.
pub data Range { low: F64, median: F64, high: F64 }

// Returns none if there are no values.
pub fn Range.of(values: [F64]) -> Range? {
  if values.is_empty() { return none }
  some([low, median, high]) =
    sorted.quantiles(values, [0.1, 0.5, 0.9]) else panic("no measure is NaN")
  Range { low, median, high }
}

// Numbers are shown in multiples of `unit`, to this many decimal places.
pub table Scale | unit: F64 | places: Int | suffix: Str {
  whole         | 1.0       | 0           | ""
  tenths        | 1.0       | 1           | ""
  thousands     | 1e3       | 0           | ", in thousands"
  millions      | 1e6       | 2           | ", in millions"
}

// Picks a scale that shows a year's budget to at least four digits.
pub fn Scale.for_money(yearly_budget: F64) -> Scale {
  if yearly_budget >= 1e8 { :millions } else if yearly_budget >= 1e6 { :thousands } else { :whole }
}

// Rounds to the last digit that is shown.
pub fn Scale.round(self, value: F64) -> F64 {
  step = @unit / 10.0.powi(@places)
  (value / step).round() * step + 0.0  // Adding zero turns -0 into 0.
}

pub fn Scale.number(self, value: F64) -> Text {
  (@round(value) / @unit).to_fixed(@places).with_commas()
}

pub fn Scale.range(self, values: [F64]) -> Text {
  range = Range.of(values) else return "none"
  "{@number(range.median)} ({@number(range.low)} to {@number(range.high)})"
}

test "a range is the median and the middle 80%" {
  values = List.filled_by(101, i => F64(100 - i))
  expect Scale.whole.range(values) == "50 (10 to 90)"
  expect Scale.tenths.range([2.0]) == "2.0 (2.0 to 2.0)"
  expect Scale.whole.range([]) == "none"
}

test "numbers are scaled, and zero has no sign" {
  expect Scale.for_money(999_999.0).number(-123_456.7) == "-123,457"
  expect Scale.for_money(1e6).number(1_234_567.0) == "1,235"
  expect Scale.for_money(1e8).number(1_234_567_890.0) == "1,234.57"
  expect Scale.millions.number(-4000.0) == "0.00"
}
