// The cases and alphas that several modules' tests are built from.
import ./ranks { Case, Knots }

type LightWind = Int where 0 <= it <= 4  // So few speeds make ties common.

// An observed wind, a forecast and any further forecasts.
pub type SmallCase = (LightWind, LightWind, List<LightWind>)

pub fn case_of(small: SmallCase, max_forecasts: Int) -> Case {
  (observed, first, others) = small
  var forecasts: List<Knots> = [first]
  for other in others.first_items(max_forecasts - 1) { forecasts.push(other) }
  Case { observed, forecasts }
}
