// Summarizes numbers across trials, and writes them for people.
import sorted

// The 10th, 50th and 90th percentiles.
pub data Range { low: F64, median: F64, high: F64 }

// Returns none if there are no values.
pub fn Range.of(values: [F64]) -> Range? {
  if values.is_empty() { return none }
  some([low, median, high]) =
    sorted.quantiles(values, [0.1, 0.5, 0.9]) else panic("no measure is NaN")
  Range { low, median, high }
}

// Numbers are shown in multiples of `unit`, to this many decimal places.
pub table NumberFormat | unit: F64 | places: Int | suffix: Str {
  whole                | 1.0       | 0           | ""
  tenths               | 1.0       | 1           | ""
  thousands            | 1e3       | 0           | ", in thousands"
  millions             | 1e6       | 2           | ", in millions"
}

// Picks a format that shows a year's budget to at least four digits.
pub fn NumberFormat.for_money(yearly_budget: F64) -> NumberFormat {
  if yearly_budget >= 1e8 { :millions } else if yearly_budget >= 1e6 { :thousands } else { :whole }
}

// Rounds to the last digit that is shown, and counts in that digit. So 1.26 is 13 in tenths. These
// counts add up exactly, where large floats wouldn't.
pub fn NumberFormat.round(self, value: F64) -> i128 {
  step = @unit / 10.0.powi(@places)

  // It goes by way of text, since a float converts to nothing wider than an Int.
  i128.parse((value / step).round().to_fixed(0)) catch _ {
    panic("a plan's limits bound its figures")
  }
}

pub fn NumberFormat.show(self, rounded: i128) -> Text {
  sign = if rounded < 0 { "-" } else { "" }
  digits = "{rounded.abs()}".pad_start(@places + 1, '0')
  point = digits.size - @places
  fraction = if @places == 0 { "" } else { ".{digits[point..]}" }
  "{sign}{digits[..point].with_commas()}{fraction}"
}

pub fn NumberFormat.number(self, value: F64) -> Text { @show(@round(value)) }

pub fn NumberFormat.range(self, values: [F64]) -> Text {
  range = Range.of(values) else return "none"
  "{@number(range.median)} ({@number(range.low)} to {@number(range.high)})"
}

test "a range is the median and the middle 80%" {
  values = List.filled_by(101, i => F64(100 - i))
  expect NumberFormat.whole.range(values) == "50 (10 to 90)"
  expect NumberFormat.tenths.range([2.0]) == "2.0 (2.0 to 2.0)"
  expect NumberFormat.whole.range([]) == "none"
}

test "numbers are shown in their unit, and zero has no sign" {
  expect NumberFormat.for_money(999_999.0).number(-123_456.7) == "-123,457"
  expect NumberFormat.for_money(1e6).number(1_234_567.0) == "1,235"
  expect NumberFormat.for_money(1e8).number(1_234_567_890.0) == "1,234.57"
  expect NumberFormat.millions.number(-4000.0) == "0.00"
  expect NumberFormat.millions.number(-50_000.0) == "-0.05"
  expect NumberFormat.whole.number(1e20) == "100,000,000,000,000,000,000"
}
