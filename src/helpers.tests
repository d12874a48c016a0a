// The cases and alphas that several modules' tests are built from.
import ./ranks { Case, Knots }
import ./verdict { Alpha }

type LightWind = Int where 0 <= it <= 4  // So few speeds make ties common.

// An observed wind, a forecast and any further forecasts.
pub type SmallCase = (LightWind, LightWind, List<LightWind>)

pub fn case_of(small: SmallCase, max_forecasts: Int) -> Case {
  (observed, first, others) = small
  var forecasts: List<Knots> = [first]
  for other in others.first_items(max_forecasts - 1) { forecasts.push(other) }
  Case { observed, forecasts }
}

// Returns twelve cases for each of these winds, all with the same forecasts.
pub fn dozen_each(winds: [Knots], forecasts: [Knots] = [10, 12, 14, 16]) -> List<Case> {
  winds.flat_map(observed => List.filled(12, Case { observed, forecasts }))
}

pub type Percent = Int where 1 <= it <= 99

pub fn alpha_of(percent: Percent) -> Alpha { Alpha.units(percent * 10_000_000) }
