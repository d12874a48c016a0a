// Exact fractions of any size.
import big { Integer }
import ./ratio { Ratio }

part proofs/fraction

// A Fraction isn't kept in lowest terms, so compare by `equals` and not by `==`.
pub type Fraction { pub readonly numerator: Integer, pub readonly denominator: Integer }
  claim @denominator.value() > 0

pub spec fn Fraction.top(self) -> Int { @numerator.value() }
pub spec fn Fraction.bottom(self) -> Int { @denominator.value() }
pub spec fn Fraction.ratio(self) -> Ratio { Ratio { top: @top(), bottom: @bottom() } }

pub spec fn ratios(fractions: [Fraction]) -> List<Ratio> {
  fractions.map(fraction => fraction.ratio())
}

pub spec fn total(fractions: [Fraction]) -> Ratio { ratio.total(ratios(fractions)) }

pub fn Fraction.new(numerator: Int, denominator: Int = 1) -> Fraction {
  require denominator > 0
  claim result.top() == numerator and result.bottom() == denominator

  Fraction { numerator: Integer.from_int(numerator), denominator: Integer.from_int(denominator) }
}

pub fn Fraction.of(take numerator: Integer, take denominator: Integer) -> Fraction {
  require denominator.sign() > 0
  claim result.top() == old numerator.value() and result.bottom() == old denominator.value()

  Fraction { numerator, denominator }
}

pub fn Fraction.add(self, other: Fraction) -> Fraction {
  claim result.top() == @top() * other.bottom() + other.top() * @bottom()
  claim result.bottom() == @bottom() * other.bottom()

  Fraction {
    numerator: @numerator.mul(other.denominator).add(other.numerator.mul(@denominator)),
    denominator: @denominator.mul(other.denominator),
  }
}

pub fn Fraction.subtract(self, other: Fraction) -> Fraction {
  claim result.ratio() == @ratio().minus(other.ratio())

  @add(other.times(-1))
}

pub fn Fraction.times(self, factor: Int) -> Fraction {
  claim result.top() == @top() * factor and result.bottom() == @bottom()

  Fraction { numerator: @numerator.mul_int(factor), denominator: copy @denominator }
}

pub fn Fraction.divided_by(self, divisor: Fraction) -> Fraction {
  require divisor.numerator.sign() > 0
  claim result.top() == @top() * divisor.bottom() and result.bottom() == @bottom() * divisor.top()

  Fraction {
    numerator: @numerator.mul(divisor.denominator),
    denominator: @denominator.mul(divisor.numerator),
  }
}

pub fn Fraction.is_at_most(self, other: Fraction) -> Bool {
  claim result == (@top() * other.bottom() <= other.top() * @bottom())

  @numerator.mul(other.denominator).compare(other.numerator.mul(@denominator)) <= 0
}

pub fn Fraction.equals(self, other: Fraction) -> Bool {
  claim result == @ratio().equals(other.ratio())

  @is_at_most(other) and other.is_at_most(self)
}

pub fn sum(fractions: [Fraction]) -> Fraction {
  var total = Fraction(0)
  for fraction in fractions { total = total.add(fraction) }
  total
}

pub fn mean(fractions: [Fraction]) -> Fraction {
  require fractions.size >= 1

  sum(fractions).divided_by(Fraction(fractions.size))
}

pub fn highest(fractions: [Fraction]) -> Fraction {
  require fractions.size >= 1
  claim ratios(fractions).has(result.ratio())
    and ratio.is_highest(result.ratio(), ratios(fractions))

  var best = 0
  for at, fraction in fractions {
    invariant every earlier in 0..at {
      fractions[earlier].ratio().is_at_most(fractions[best].ratio())
    }

    if fractions[best].is_at_most(fraction) { best = at }
  }

  fractions[best]
}

pub fn Fraction.is_whole(self) -> Bool {
  claim if result { @top().ceil_div(@bottom()) * @bottom() == @top() }
  claim result == @ratio().is_whole_in(1)

  division = @numerator.div_rem_floor(@denominator) else panic("a denominator isn't 0")
  division.remainder.is_zero()
}

// Returns the denominator that the fraction has in lowest terms.
pub fn Fraction.lowest_denominator(self) -> Integer {
  claim result.value() >= 1 and @ratio().is_whole_in(result.value())
  claim every scale: Int {
    if @ratio().is_whole_in(scale) { scale % result.value() == 0 }
  }

  common = greatest_common_divisor(@numerator, @denominator)
  proof euclid_divides(@top(), @bottom())
  division = @denominator.div_rem_floor(common) else panic("a denominator isn't 0")
  spec lowest = division.quotient.value()
  prove lowest * common.value() == @bottom()
  prove every scale: Int {
    if @ratio().is_whole_in(scale) { scale % lowest == 0 }
  } by {
    lowest_divides(@ratio(), lowest, scale)
  }

  division.quotient
}

// The library's gcd isn't proved, and whether a chance is counted exactly depends on this one.
fn greatest_common_divisor(first: Integer, second: Integer) -> Integer {
  claim result.value() == euclid(first.value(), second.value())

  var a = copy first, b = copy second
  while b.sign() > 0 {
    invariant euclid(a.value(), b.value()) == euclid(first.value(), second.value())

    division = a.div_rem_floor(b) else panic("the divisor is above 0")
    prove division.remainder.value() == a.value().floor_mod(b.value())
    (a, b) = (b, division.remainder)
  }

  a
}

// The fraction has to be within an Int's range.
pub fn Fraction.rounded(self, rounding: Round = :half_up) -> Int {
  claim if rounding is :ceiling { result == @top().ceil_div(@bottom()) }
  claim if rounding is :half_up and @top() >= 0 {
    -@bottom() < 2 * (result * @bottom() - @top()) <= @bottom()
  }

  whole = @numerator.div_rounded(@denominator, rounding) else panic("a denominator isn't 0")
  whole.to_int() else panic("only small fractions are rounded")
}

// Writes a fraction that isn't negative, with this many decimal places.
pub fn Fraction.to_fixed(self, places: Int) -> Text {
  require 1 <= places <= 9, not @numerator.negative

  scale = 10.pow(places)
  units = @times(scale).rounded()
  "{units / scale}.{(units % scale).zero_pad(places)}"
}

// A number with three significant digits, which is `digits` / 10^`places`.
pub data Significant { digits: Int, places: Int } where 100 <= digits <= 999 and places >= 2

// How far the number is above `exact`, in units of its last digit over `exact.bottom()`.
spec fn Significant.excess_over(self, exact: Fraction) -> Int {
  @digits * exact.bottom() - exact.top() * pow10(@places)
}

// How many of the steps down to the number before this one make a unit of its last digit. Before
// 1.00 comes 0.999, and not 0.99.
spec fn Significant.steps_below(self) -> Int {
  if @digits == 100 { 10 } else { 1 }
}

pub spec fn Significant.is_nearest_to(self, exact: Fraction) -> Bool {
  excess = @excess_over(exact)
  -exact.bottom() < 2 * excess and 2 * excess * @steps_below() <= exact.bottom()
}

pub spec fn Significant.is_ceiling_of(self, exact: Fraction) -> Bool {
  0 <= @excess_over(exact) * @steps_below() < exact.bottom()
}

// Rounds a fraction above 0 and up to 1 to three significant digits.
pub fn Fraction.to_significant(self, rounding: Round = :half_up) -> Significant {
  require @numerator.sign() > 0, @is_at_most(Fraction(1))
  claim if rounding is :ceiling { result.is_ceiling_of(self) }
  claim if rounding is :half_up { result.is_nearest_to(self) }

  var scaled = @times(100), places = 2
  while not Fraction(100).is_at_most(scaled) {
    invariant places >= 2 and scaled.top() == @top() * pow10(places)
    invariant scaled.bottom() == @bottom() and scaled.top() < 1000 * @bottom()

    scaled = scaled.times(10)
    places += 1
  }

  digits = scaled.rounded(rounding)
  if digits == 1000 { return Significant { digits: 100, places: places - 1 } }
  Significant { digits, places }
}

// Writes the number as 0.0123 or 1.23e-7.
pub fn Significant.text(self) -> Text {
  exponent = 2 - @places
  mantissa = "{@digits / 100}.{(@digits % 100).zero_pad(2)}"
  match exponent {
    0 => mantissa
    -4..=-1 => "0.{"0".repeat(-exponent - 1)}{@digits}"
    else => "{mantissa}e{exponent}"
  }
}
