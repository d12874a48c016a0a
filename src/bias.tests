import ./helpers { SmallCase, case_of }

test "a bias is taken out of the stronger side, and a wind stops at calm" {
  cases = [Case { observed: 2, forecasts: [1, 9] }, Case { observed: 250, forecasts: [3] }]
  expect take_out(cases, 0) == cases
  expect take_out(cases, 3)
    == [Case { observed: 2, forecasts: [0, 6] }, Case { observed: 250, forecasts: [0] }]
  expect take_out(cases, -3)
    == [Case { observed: 0, forecasts: [1, 9] }, Case { observed: 247, forecasts: [3] }]
}

test estimate {
  [Case { observed: 10, forecasts: [12, 14] }]                                 => 3
  [Case { observed: 20, forecasts: [2, 14] }]                                  => -7
  [Case { observed: 0, forecasts: [0, 0] }]                                    => 0
  [Case { observed: 0, forecasts: [250] }]                                     => 250
  [Case { observed: 250, forecasts: [0] }]                                     => -250
  [Case { observed: 5, forecasts: [7] }, Case { observed: 5, forecasts: [8] }] => 2
}

// Seen for "leans high", less 50%, in a unit that's whole for up to six ranks. It's summed over the
// cases, which doesn't change which bias is best.
fn model_lean(cases: [Case], knots: Int) -> Int {
  cases.sum(case => {
    observed = if knots < 0 { max(case.observed + knots, 0) } else { Int(case.observed) }
    forecasts = case.forecasts.map(wind => if knots > 0 { max(wind - knots, 0) } else { Int(wind) })
    lead = forecasts.count(wind => wind < observed) - forecasts.count(wind => wind > observed)
    lead * 60 / (forecasts.size + 1)
  })
}

test "no bias leans less than the estimate, nor as little and nearer to zero" (
  first: SmallCase,
  others: List<SmallCase>,
) {
  cases = ([first] + others.first_items(5)).map(small => case_of(small, 5))
  best = estimate(cases)
  for other in -250..=250 {
    expect other == best
      or (model_lean(cases, best).abs(), best.abs()) < (model_lean(cases, other).abs(), other.abs())
  }
}
