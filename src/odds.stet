// Works out tail chances for draws whose gains are fractions.
import big { Integer }
import ./counting
import ./fraction { Fraction }

// The gains that one draw can give, which are equally likely. Each is between -1 and 1.
pub type Gains = List<Fraction> where it.size >= 1

// If `is_exact` is false, the exact chance is no greater than `value`.
pub data Chance { value: Fraction, is_exact: Bool }

// Gains that are too intricate to count exactly are rounded up to a multiple of 1 / this. Every
// number up to 10 divides it, so that the commonest shares don't change.
const coarse_scale = 2520

// An exact count may keep this many more totals than a coarse one could need.
const spare_totals = 100_000

// Returns the chance that one gain from each draw adds up to zero or more. It's a bound only if the
// gains have so many unlike denominators that the totals would multiply without end.
pub fn tail_chance(draws: [Gains]) -> Chance {
  if common_denominator(draws) is some(scale) {
    max_totals = spare_totals + draws.size * coarse_scale
    if chance_at_scale(draws, scale, max_totals) is some(chance) { return chance }
  }

  chance_at_scale(draws, coarse_scale) else panic("a count with no limit isn't given up")
}

// Returns the chance that every draw gives its highest gain, which is the least that a tail can be.
pub fn smallest_tail(draws: [Gains]) -> Fraction {
  var ways = Integer.from_int(1)
  for gains in draws {
    highest = fraction.highest(gains)
    ways = ways.mul_int(gains.count(gain => gain.equals(highest)))
  }

  Fraction.of(ways, count_all_ways(draws))
}

// Counts in units of 1 / `scale`. Rounding a gain up can only add to the ways.
fn chance_at_scale(draws: [Gains], scale: Int, max_totals: Int? = none) -> Chance? {
  scaled = draws.map(gains => gains.map(gain => gain.times(scale).rounded(:ceiling)))
  ways = try counting.count_ways(scaled, max_totals)
  Chance {
    value: Fraction.of(ways, count_all_ways(draws)),
    is_exact: draws.all(gains => gains.all(gain => gain.times(scale).is_whole())),
  }
}

fn count_all_ways(draws: [Gains]) -> Integer {
  var count = Integer.from_int(1)
  for gains in draws { count = count.mul_int(gains.size) }
  count
}

// Returns the least common denominator, or none if totals in that unit wouldn't fit in an Int.
fn common_denominator(draws: [Gains]) -> Int? {
  var common = 1
  for gains in draws {
    for gain in gains {
      common = try common.checked_mul(try gain.times(common).lowest_denominator().to_int())
    }
  }

  _ = try common.checked_mul(draws.size + 1)
  common
}
