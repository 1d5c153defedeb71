fn rounds(value: Str, places: Places, allowance: Str, to: Str) -> Bool {
  round(Fraction.parse(value), places, Fraction.parse(allowance)).value == Fraction.parse(to)
}

test "a value goes to the nearest number, and a half goes up" {
  expect rounds("2/75", places: 3, allowance: "0.05", to: "0.027")
  expect rounds("2/75", places: 15, allowance: "0.05", to: "0.026666666666667")
  expect rounds("0.0125", places: 3, allowance: "0.05", to: "0.013")
  expect rounds("0.01249999999999999999999", places: 3, allowance: "0.05", to: "0.012")
  expect rounds("1e-5000", places: 15, allowance: "0.05", to: "0")
  expect rounds("0.9995", places: 3, allowance: "0.05", to: "1")
}

test "a value that's short enough stays as it is" {
  value = each("0", "0.1", "0.7", "1")
  expect rounds(value, places: each(1..=15), allowance: "0.1", to: value)
}

test "a value above the allowance stays above it" {
  expect rounds("0.0504", places: 3, allowance: "0.05", to: "0.051")
  expect rounds("0.05000000000000000001", places: 15, allowance: "0.05", to: "0.050000000000001")
  expect rounds("1e-7", places: 3, allowance: "5e-8", to: "0.001")
}

test "a value within the allowance stays within it" {
  expect rounds("0.0496", places: 3, allowance: "0.05", to: "0.05")
  expect rounds("0.025", places: 2, allowance: "0.025", to: "0.02")
  expect rounds("0.0166", places: 3, allowance: "1/60", to: "0.016")
  expect rounds("0.05", places: 1, allowance: "0.05", to: "0")
  expect rounds("0.96", places: 1, allowance: "0.99", to: "0.9")
}

// Tries every hundredth on the value's side of the allowance. All three numbers are in 600ths.
fn closest_hundredth(value: Int, allowance: Int) -> Int {
  hundredths = List.filled_by(101, at => 6 * at)
  same_side = hundredths.filter(number => (number <= allowance) == (value <= allowance))
  same_side.min_by(number => ((number - value).abs(), -number)) else panic("a side is empty")
}

test "rounding agrees with a search of the value's side of the allowance" {
  allowance = each(1, 29, 30, 31, 32, 33, 34, 599)
  for value in 0..=600 {
    closest = closest_hundredth(value, allowance)
    expect round(Fraction(value, 600), 2, Fraction(allowance, 600))
      == Rounded { value: Fraction(closest, 600), is_nearest: -3 < closest - value <= 3 }
  }
}
