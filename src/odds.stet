// Works out tail chances for draws whose gains are fractions.
import big { Integer }
import ./counting
import ./fraction { Fraction }
import ./ratio { Ratio }
import ./tails

part proofs/odds

// The gains that one draw can give, which are equally likely. Each is between -1 and 1.
pub type Gains = List<Fraction> where it.size >= 1

// If `is_exact` is false, the exact chance is no greater than `value`.
pub data Chance { value: Fraction, is_exact: Bool }

// The claims here and in faults.stet write out 2520 for `coarse_scale` and 5040 for `small_scale`.
// That's on purpose: README.md promises what those numbers give, and a coarser count would still
// meet a claim that took its limit from the code.

// Gains that are too intricate to count exactly are rounded up to a multiple of 1 / this. Every
// number up to 10 divides it, so that the commonest shares don't change.
const coarse_scale = 2520

// An exact count may keep this many more totals than a coarse one could need.
const spare_totals = 100_000

// A common denominator up to this makes no more totals than that, so its count needs no limit.
const small_scale = 2 * coarse_scale

// Counts at these scales are far quicker than a full one, and give looser bounds.
const rough_scales = [12, 120]

// The number of ways to pick one gain from each draw.
pub spec fn all_ways(draws: [Gains]) -> Int {
  claim result >= 1

  last = draws.last() else return 1
  all_ways(draws[..draws.size - 1]) * last.size
}

// How many of those take a total of `top` / `bottom` to zero or more.
pub spec fn tail_ways(draws: [Gains], top: Int, bottom: Int) -> Int {
  decreases draws.size

  if draws.size == 0 {
    return if top >= 0 { 1 } else { 0 }
  }

  draws[0].sum(gain => {
    tail_ways(draws[1..], top * gain.bottom() + gain.top() * bottom, bottom * gain.bottom())
  })
}

pub spec fn exact_tail(draws: [Gains]) -> Ratio {
  Ratio { top: tail_ways(draws, 0, 1), bottom: all_ways(draws) }
}

pub spec fn least_tail(draws: [Gains]) -> Ratio {
  Ratio {
    top: tails.best_ways(draws.map(gains => fraction.ratios(gains))),
    bottom: all_ways(draws),
  }
}

// A chance is never understated, and one that says it's exact is.
pub spec fn is_tail_of(chance: Chance, draws: [Gains]) -> Bool {
  chance.value.bottom() == all_ways(draws)
    and chance.value.top() >= tail_ways(draws, 0, 1)
    and (chance.value.top() == tail_ways(draws, 0, 1) or not chance.is_exact)
}

pub spec fn are_whole_in(draws: [Gains], scale: Int) -> Bool {
  every gains in draws {
    every gain in gains { gain.ratio().is_whole_in(scale) }
  }
}

// Returns the chance that one gain from each draw adds up to zero or more. It's a bound only if the
// gains have so many unlike denominators that the totals would multiply without end.
pub fn tail_chance(draws: [Gains]) -> Chance {
  claim is_tail_of(result, draws)
  claim every scale in 1..=5040 {
    if are_whole_in(draws, scale) { result.is_exact }
  }

  // A bound is at most what the chance would be if each gain were 1 / 2520 higher.
  claim result.is_exact or result.value.top() <= tail_ways(draws, draws.size, 2520)

  if common_denominator(draws) is some(scale) {
    max_totals: Int? = if scale <= small_scale {
      none
    } else {
      spare_totals + draws.size * coarse_scale
    }

    if chance_at_scale(draws, scale, max_totals) is some(chance) { return chance }
  }

  chance_at_scale(draws, coarse_scale) else panic("a count with no limit isn't given up")
}

// Says whether `tail_chance` is at most the threshold, and is quick if it's well below.
pub fn tail_passes(draws: [Gains], threshold: Fraction) -> Bool {
  claim if tail_chance(draws) returns chance {
    result == chance.value.ratio().is_at_most(threshold.ratio())
  }

  claim if result { exact_tail(draws).is_at_most(threshold.ratio()) }

  is_well_below(draws, threshold) or tail_chance(draws).value.is_at_most(threshold)
}

// Says whether a rough count is enough to show that `tail_chance` is below the limit.
pub fn is_well_below(draws: [Gains], limit: Fraction) -> Bool {
  claim if tail_chance(draws) returns chance {
    if result { not limit.ratio().is_at_most(chance.value.ratio()) }
  }

  claim if result { exact_tail(draws).is_at_most(limit.ratio()) }

  rough_scales.any(scale => not limit.is_at_most(rough_ceiling(draws, scale)))
}

// Returns a number that `tail_chance` can't be above, even if that's a bound.
fn rough_ceiling(draws: [Gains], scale: Int) -> Fraction {
  require scale >= 1
  claim result.bottom() == all_ways(draws)
  claim result.top() >= tail_ways(draws, 0, 1)
    and result.top() >= tail_ways(draws, draws.size, 2520)

  // This covers all that a bound can gain by its own rounding.
  head_start: counting.Draw = [(draws.size * scale).ceil_div(coarse_scale)]
  scaled = draws.map(gains => gains_in_units(gains, scale))
  proof rounding_up_adds_ways(draws, scaled, scale, 0, 1, head_start[0])
  proof rounding_up_adds_ways(draws, scaled, scale, draws.size, 2520, head_start[0])
  ways =
    counting.count_ways([head_start] + scaled) else panic("a count with no limit isn't given up")
  Fraction.of(ways, count_all_ways(draws))
}

// Returns the chance that every draw gives its highest gain, which is the least that a tail can be.
pub fn smallest_tail(draws: [Gains]) -> Fraction {
  claim result.top() == tails.best_ways(draws.map(gains => fraction.ratios(gains)))
  claim result.bottom() == all_ways(draws)

  spec rows = draws.map(gains => fraction.ratios(gains))
  var ways = Integer.from_int(1)
  for at, gains in draws {
    proof tails.best_ways_from_the_back(rows[..at + 1])
    ways = ways.mul_int(count_highest(gains))
  }

  Fraction.of(ways, count_all_ways(draws))
}

fn count_highest(gains: Gains) -> Int {
  claim result == ratio.count_highest(fraction.ratios(gains))

  highest = fraction.highest(gains)
  proof ratio.count_highest_is(fraction.ratios(gains), highest.ratio())
  gains.count(gain => gain.equals(highest))
}

// Counts in units of 1 / `scale`. Rounding a gain up can only add to the ways.
fn chance_at_scale(draws: [Gains], scale: Int, max_totals: Int? = none) -> Chance? {
  require scale >= 1
  claim if result is some(chance) { is_tail_of(chance, draws) }
  claim if result is some(chance) { chance.is_exact == are_whole_in(draws, scale) }
  claim if result is some(chance) { chance.value.top() <= tail_ways(draws, draws.size, scale) }
  claim if max_totals is none { result is not none }

  scaled = draws.map(gains => gains_in_units(gains, scale))
  ways = try counting.count_ways(scaled, max_totals)
  is_exact = draws.all(gains => gains.all(gain => gain.times(scale).is_whole()))
  proof rounding_up_adds_ways(draws, scaled, scale, 0, 1, 0)
  proof rounding_adds_under_a_unit(draws, scaled, scale, draws.size, scale, 0)
  prove if is_exact { ways.value() == tail_ways(draws, 0, 1) } by {
    whole_units_keep_ways(draws, scaled, scale, 0, 1, 0)
  }

  Chance { value: Fraction.of(ways, count_all_ways(draws)), is_exact }
}

fn gains_in_units(gains: Gains, scale: Int) -> counting.Draw {
  claim result == gains.map(gain => units(gain, scale))

  gains.map(gain => gain.times(scale).rounded(:ceiling))
}

fn count_all_ways(draws: [Gains]) -> Integer {
  claim result.value() == all_ways(draws)

  var count = Integer.from_int(1)
  for gains in draws { count = count.mul_int(gains.size) }

  count
}

// Returns the least common denominator, or none if totals in that unit wouldn't fit in an Int.
fn common_denominator(draws: [Gains]) -> Int? {
  claim if result is some(common) { common >= 1 and are_whole_in(draws, common) }
  claim every scale in 1..=small_scale {
    if are_whole_in(draws, scale) { result is some(common) and common <= scale }
  }

  var common = 1
  for at, gains in draws {
    for index, gain in gains {
      invariant common >= 1 and are_whole_in(draws[..at], common)
      invariant every earlier in gains[..index] { earlier.ratio().is_whole_in(common) }
      invariant every scale in 1..=small_scale {
        if are_whole_in(draws, scale) { scale % common == 0 }
      }

      common = try widened(common, gain)
    }
  }

  _ = try common.checked_mul(draws.size + 1)
  common
}

// Returns the least multiple of `common` that's a denominator for the gain too, if an Int holds it.
fn widened(common: Int, gain: Fraction) -> Int? {
  require common >= 1
  claim if result is some(next) {
    next >= 1 and next % common == 0 and gain.ratio().is_whole_in(next)
  }

  claim every scale in 1..=small_scale {
    if scale % common == 0 and gain.ratio().is_whole_in(scale) {
      result is some(next) and scale % next == 0
    }
  }

  scaled = gain.times(common)
  factor = scaled.lowest_denominator()
  prove every scale in 1..=small_scale {
    if scale % common == 0 and gain.ratio().is_whole_in(scale) {
      scale % (common * factor.value()) == 0 and common * factor.value() <= scale
    }
  } by {
    prove scaled.ratio().is_whole_in(scale / common)
    prove scale / common % factor.value() == 0
  }

  common.checked_mul(try factor.to_int())
}
