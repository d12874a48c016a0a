test "thirds add up to exactly one" {
  total = sum([Fraction(1, 3), Fraction(2, 6), Fraction(1).divided_by(Fraction(3))])
  expect total.equals(Fraction(1))
  expect not total.is_at_most(Fraction(999_999_999_999_999_999, 1_000_000_000_000_000_000))
}

test "decimals are rounded to the nearest" {
  expect Fraction(0).to_fixed(2) == "0.00"
  expect Fraction(2, 3).to_fixed(2) == "0.67"
  expect Fraction(1, 8).to_fixed(2) == "0.13"
  expect Fraction(1999, 200).to_fixed(2) == "10.00"
}

test "a chance keeps three significant digits" {
  expect Fraction(1).to_significant().text() == "1.00"
  expect Fraction(9996, 10_000).to_significant().text() == "1.00"
  expect Fraction(996, 10_000).to_significant().text() == "0.0996"
  expect Fraction(1, 3).to_significant(:ceiling).text() == "0.334"
  expect Fraction(1, 10_000).to_significant().text() == "0.000100"
  expect Fraction(2, 30_000).to_significant().text() == "6.67e-5"
  expect Fraction.of(Integer.from_int(1), Integer.from_int(10).pow(400)).to_significant().text()
    == "1.00e-400"
}

test "three significant digits read back as the number that they stand for" {
  for places in 2..=12 {
    for digits in 100..=999 {
      expect Significant { digits, places }.text().to_float() == F64(digits) / F64(10.pow(places))
    }
  }
}

test "a fraction's lowest denominator" {
  expect Fraction(0, 7).lowest_denominator().to_int() == 1
  expect Fraction(each(-30, 30), 84).lowest_denominator().to_int() == 14
}
