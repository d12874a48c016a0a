// A bias in knots: how it's taken out of the cases, and which one fits them best.
import ./faults
import ./fraction { Fraction }
import ./ranks { Case, Knots }

// The claims in limits.stet and correction.stet write 250 out on purpose. If they used this name, a
// search that was cut short here would still meet them.
pub const max_bias = ranks.max_knots

// A bias is positive when the forecasts are too strong.
pub type Bias = Int where -max_bias <= it <= max_bias

// The cases with a bias taken out, for claims.
pub spec fn without(cases: [Case], knots: Int) -> [Case] {
  cases.map(case => {
    if knots >= 0 {
      Case {
        ..case,
        forecasts: case.forecasts.map(wind => if wind > knots { wind - knots } else { 0 }),
      }
    } else {
      Case { ..case, observed: if case.observed > -knots { case.observed + knots } else { 0 } }
    }
  })
}

// Lowers whichever side is too strong. Raising the other would turn its calms into winds, though a
// calm may stand for anything up to the bias.
pub fn take_out(cases: [Case], knots: Bias) -> List<Case> {
  claim result == without(cases, knots)

  cases.map(case => Case {
    ..case,
    observed: lowered(case.observed, max(-knots, 0)),
    forecasts: case.forecasts.map(forecast => lowered(forecast, max(knots, 0))),
  })
}

// A wind stops at calm.
fn lowered(wind: Knots, knots: Knots) -> Knots { max(wind - knots, 0) }

// Returns the bias that leaves the wind leaning least, and of equals the nearest to zero.
pub fn estimate(cases: [Case]) -> Bias {
  require cases.size >= 1

  var best: Bias = 0, least = imbalance(cases)
  for distance in 1..=max_bias {
    for knots in [-distance, distance] {
      tried = imbalance(take_out(cases, knots))
      if not least.is_at_most(tried) { (best, least) = (knots, tried) }
    }
  }

  best
}

// Returns how far Seen for "leans high" is from 50%.
fn imbalance(cases: [Case]) -> Fraction {
  require cases.size >= 1

  excess = faults.mean_score(:biased_low, cases).subtract(Fraction(1, 2))
  excess.times(excess.numerator.sign())
}
