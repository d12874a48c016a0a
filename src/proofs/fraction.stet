// Why Euclid's algorithm gives a fraction's lowest denominator.
part of fraction

spec fn euclid(a: Int, b: Int) -> Int {
  decreases max(b, 0)

  if b <= 0 { a } else { euclid(b, a.floor_mod(b)) }
}

proof fn euclid_divides(a: Int, b: Int) {
  require b > 0 or (b == 0 and a > 0)
  claim euclid(a, b) > 0 and a % euclid(a, b) == 0 and b % euclid(a, b) == 0
  decreases b

  if b > 0 { euclid_divides(b, a.floor_mod(b)) }
}

proof fn euclid_keeps_multiples(a: Int, b: Int, scale: Int, divisor: Int) {
  require b >= 0, divisor > 0, a * scale % divisor == 0, b * scale % divisor == 0
  claim euclid(a, b) * scale % divisor == 0
  decreases b

  if b > 0 { euclid_keeps_multiples(b, a.floor_mod(b), scale, divisor) }
}

proof fn lowest_divides(value: Ratio, lowest: Int, scale: Int) {
  require lowest >= 1,
    lowest * euclid(value.top, value.bottom) == value.bottom,
    value.is_whole_in(scale)
  claim scale % lowest == 0

  euclid_keeps_multiples(value.top, value.bottom, scale, value.bottom)
}
