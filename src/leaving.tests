import ./samples { leaving_at, rates_of, term_of }

test "each year of service loses the share that the plan gives" {
  leaving = Leaving.new(rates_of([(0, 30.0), (2, 10.0)]))
  for year, expected in [0.7, 0.7, 0.9, 0.9] {
    var staying = 1.0
    for month in 1..=12 { staying *= 1.0 - leaving.chance(year * 12 + month) }
    expect (staying - expected).abs() < 1e-12
  }
}

test "0 percent keeps everyone, and 100 percent keeps nobody past a month" {
  leaving = Leaving.new(term_of(3))
  expect not leaving.leaves(36, 0.0) and leaving.leaves(37, 0.999_999)
  expect not Leaving.new(leaving_at(100.0)).leaves(0, 0.0)
}

test "tenures are spread evenly up to the point where everyone leaves" {
  var rng = random.new(1)
  tenures = Leaving.new(term_of(3)).draw_tenures(10_000, edit rng)
  expect tenures.min() == 0 and tenures.max() == 36
  expect (F64(tenures.sum()) / 10_000.0 - 18.0).abs() < 0.5
}

test "where nobody leaves, founders have served up to 40 years" {
  var rng = random.new(1)
  expect Leaving.new(leaving_at(0.0)).draw_tenures(10_000, edit rng).max() == 480
}
