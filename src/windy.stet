// Narrows a sample to its windy cases, and counts the light ones.
import ./input { Airport, Sample }
import ./ranks { Case, max_knots }

// The weakest wind that's windy.
pub type Limit = Int where 1 <= it <= max_knots, "has to be from 1 to 250 knots"

// An airport with no light case isn't in `set_aside`, which is in the airports' order.
pub data Selection { limit: Limit, set_aside: List<SetAside> }

pub data SetAside { airport: Text, count: Int } where count >= 1

// The forecasts count as the observed wind does. Cases that were picked by that wind alone would
// lean high even if the forecasts were sound.
fn is_windy(case: Case, limit: Limit) -> Bool {
  case.observed >= limit or case.forecasts.any(forecast => forecast >= limit)
}

pub fn select(sample: Sample, limit: Limit) -> Sample {
  var airports = List<Airport>(), set_aside = List<SetAside>()
  for airport in sample.airports {
    cases = airport.cases.filter(case => is_windy(case, limit))
    count = airport.cases.size - cases.size
    if count >= 1 { set_aside.push(SetAside { airport: airport.name, count }) }
    if cases.size >= 1 { airports.push(Airport { name: airport.name, cases }) }
  }

  Sample { ..sample, airports, selection: Selection { limit, set_aside } }
}
