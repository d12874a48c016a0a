// For --windy: narrows a sample to its windy cases, and counts the light ones.
import ./input { Airport, Sample }
import ./ranks { Case, max_knots }

// The weakest wind that's windy.
pub type Limit = Int where 1 <= it <= max_knots, "has to be from 1 to 250 knots"

// An airport with no windy case isn't in `kept`. One with no light case isn't in `set_aside`, which
// is in the airports' order.
pub data Selection { limit: Limit, kept: Sample, set_aside: List<SetAside> }

pub data SetAside { airport: Text, count: Int } where count >= 1

spec fn reaches(case: Case, limit: Int) -> Bool {
  any wind in case.winds() { wind >= limit }
}

spec fn cases_at(airports: [Airport], name: Str) -> [Case] {
  airports.flat_map(airport => if airport.name == name { airport.cases } else { [] })
}

spec fn count_at(set_aside: [SetAside], name: Str) -> Int {
  set_aside.sum(light => if light.airport == name { light.count } else { 0 })
}

// Whether a case is judged doesn't depend on which of its values was the observed one. So if the
// forecasts are sound, each value of a judged case is still as likely as any other to be that one.
pub proof fn selection_favors_no_rank(case: Case, reshuffled: Case, limit: Limit) {
  require is_permutation(case.winds(), reshuffled.winds())
  claim is_windy(case, limit) == is_windy(reshuffled, limit)
}

// The forecasts count as the observed wind does. Cases that were picked by that wind alone would
// lean high even if the forecasts were sound.
fn is_windy(case: Case, limit: Limit) -> Bool {
  claim result == reaches(case, limit)

  case.observed >= limit or case.forecasts.any(forecast => forecast >= limit)
}

pub fn select(sample: Sample, limit: Limit) -> Selection {
  claim result.kept.forecast_columns == sample.forecast_columns
    and result.kept.left_out == sample.left_out
  claim every name: Text {
    cases_at(result.kept.airports, name)
      == cases_at(sample.airports, name).filter(case => reaches(case, limit))
  }

  // No case whose observed wind is windy is set aside.
  claim every name: Text {
    cases_at(result.kept.airports, name).count(case => case.observed >= limit)
      == cases_at(sample.airports, name).count(case => case.observed >= limit)
  }

  // Each of an airport's cases is judged or counted as set aside, and not both.
  claim result.limit == limit and every name: Text {
    cases_at(result.kept.airports, name).size + count_at(result.set_aside, name)
      == cases_at(sample.airports, name).size
  }

  var airports = List<Airport>(), set_aside = List<SetAside>()
  for at, airport in sample.airports {
    invariant every name: Text {
      cases_at(airports, name)
        == cases_at(sample.airports[..at], name).filter(case => reaches(case, limit))
    }

    invariant every name: Text {
      cases_at(airports, name).size + count_at(set_aside, name)
        == cases_at(sample.airports[..at], name).size
    }

    cases = airport.cases.filter(case => is_windy(case, limit))
    count = airport.cases.size - cases.size
    if count >= 1 { set_aside.push(SetAside { airport: airport.name, count }) }
    if cases.size >= 1 { airports.push(Airport { name: airport.name, cases }) }
  }

  Selection { limit, kept: Sample { ..sample, airports }, set_aside }
}
