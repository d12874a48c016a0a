import ./helpers { Percent, SmallCase, alpha_of, case_of }
import ./verdict { false_alarms }

type LowLimit = Int where 1 <= it <= 4  // Small cases have winds on both sides of these.

test "a case is windy if any of its winds reaches the limit" {
  expect is_windy(Case { observed: 20, forecasts: [5, 6] }, 20)
  expect is_windy(Case { observed: 5, forecasts: [6, 20, 7] }, 20)
  expect not is_windy(Case { observed: 19, forecasts: [19, 19] }, 20)
  expect not is_windy(Case { observed: 0, forecasts: [0] }, 1)
  expect is_windy(Case { observed: 250, forecasts: [0] }, 250)
}

test "an airport is kept if it has a windy case, and counted if it has a light one" {
  (gale, calm) = (Case { observed: 40, forecasts: [35] }, Case { observed: 0, forecasts: [2] })
  sample = input.parse("airport,observed,f\nC,0,2\nB,0,2\nB,40,35\nA,40,35\nC,0,2\nA,,2\nB,40,")
  expect sample.airports[1].cases == [calm, gale] and sample.left_out.size == 2
  expect select(sample, 20) == Selection {
    limit: 20,
    kept: Sample {
      forecast_columns: ["f"],
      airports: [Airport { name: "A", cases: [gale] }, Airport { name: "B", cases: [gale] }],
      left_out: sample.left_out,
    },
    set_aside: [SetAside { airport: "B", count: 1 }, SetAside { airport: "C", count: 2 }],
  }
}

fn windy_part(airports: [Airport], limit: Limit) -> List<Airport> {
  select(Sample { forecast_columns: ["f"], airports, left_out: [] }, limit).kept.airports
}

// Picking these by the observed wind would accuse the 93 of 256 that keep five cases or more.
test "sound forecasts that straddle the limit aren't accused of leaning" {
  cases = List.filled(8, Case { observed: 25, forecasts: [15] })
  expect false_alarms(cases, 8, 0.125, airports => windy_part(airports, 20)) == (2, 256)
}

test "sound forecasts of windy cases are accused no more often than the user allowed" (
  pair: (SmallCase, SmallCase),
  others: List<SmallCase>,
  limit: LowLimit,
  percent: Percent,
  is_split: Bool,
) {
  cases = ([pair.0, pair.1] + others.first_items(1)).map(small => case_of(small, 3))
  per_airport = if is_split { 2 } else { 3 }
  (accused, all) =
    false_alarms(cases, per_airport, alpha_of(percent), airports => windy_part(airports, limit))
  expect accused * 100 <= percent * all
}
