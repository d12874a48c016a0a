import ./helpers { SmallCase, case_of, dozen_each }
import ./input { Airport }
import ./limits { Limits }

test chance_text {
  Chance { value: Fraction(1, 3), is_exact: true }           => "0.333"
  Chance { value: Fraction(2, 3), is_exact: true }           => "0.667"
  Chance { value: Fraction(1, 3), is_exact: false }          => "at most 0.334"
  Chance { value: Fraction(1, 8), is_exact: false }          => "at most 0.125"
  Chance { value: Fraction(9991, 100_000), is_exact: false } => "at most 0.100"
  Chance { value: Fraction(1, 3_000_000), is_exact: false }  => "at most 3.34e-7"
}

test "a bound is marked in its own row, rounded up and explained" {
  airports: List<Airport> = [
    Airport { name: "X", cases: List.filled(7, Case { observed: 9, forecasts: [5] }) },
  ]
  sample = Sample { forecast_columns: ["a"], airports, left_out: [] }
  var judged = verdict.judge(airports, 0.05)
  exact = render(sample, judged)
  expect exact.contains("  0.00781  YES\n") and not exact.contains("at most")

  judged.airports[0].findings[0].test.chance.is_exact = false
  bounded = render(sample, judged)
  expect bounded.contains("  at most 0.00782  YES\n") and bounded.count("  at most ") == 1
  expect bounded.ends_with(bound_note)
}

fn report_on(take cases: List<Case>) -> Text {
  airports: List<Airport> = [Airport { name: "X", cases }]
  render(Sample { forecast_columns: ["a"], airports, left_out: [] }, verdict.judge(airports, 0.05))
}

test "someone with one forecast is told that it takes two to test the width" {
  report = report_on(List.filled(100, Case { observed: 9, forecasts: [5] }))
  expect report.contains("can't tell") and report.contains("two forecasts")
}

test "doing what the note advises lets every test tell" (small: SmallCase) {
  var case = case_of(small, 4), count = 1
  advice = report_on([case]).replace("\n", " ")
  if advice.contains("two forecasts") and case.forecasts.size < 2 { case.forecasts.push(0) }
  if advice.contains("fewer ties") {
    for index, edit forecast in case.forecasts { forecast = case.observed + index + 1 }
  }

  if advice.contains("more cases") { count = 48 }

  expect not report_on(List.filled(count, case)).contains("can't tell")
}

// Each list of winds is one airport's.
fn advises_bias(winds: [List<ranks.Knots>]) -> Bool {
  airports = winds.map(its_winds => Airport { name: "X", cases: dozen_each(its_winds) })
  sample = Sample { forecast_columns: ["a"], airports, left_out: [] }
  render(sample, verdict.judge(airports, 0.05)).ends_with("{narrow_note} {bias_advice}\n")
}

test "--bias is advised just if one airport has both a bias and \"too narrow\"" {
  biased: List<ranks.Knots> = [15, 16]
  narrow: List<ranks.Knots> = [9, 17]
  expect not advises_bias([biased, narrow])
  expect not advises_bias([[15]])  // This is biased low and too wide.
  expect advises_bias([biased, [each(2, 25)], narrow])
}

test "the line for a bias signs all but zero, and omits an absent limit" {
  (estimate, limits, shown) = each(
    (Bias(0), Limits { lower: -1, upper: 1 }, "0 kt (above -1, below +1)"),
    (Bias(250), Limits { lower: 0, upper: none }, "+250 kt (above 0)"),
    (Bias(-7), Limits { lower: none, upper: -3 }, "-7 kt (below -3)"),
    (Bias(2), Limits { lower: none, upper: none }, "+2 kt (no limits found)"),
  )
  expect bias_line(Correction { estimate, limits }) == "Bias: {shown}. With it taken out:"
}

test "the caution's count has commas between its thousands, as the count of cases has" {
  report = report_on(List.filled(1000, Case { observed: 5, forecasts: [5], date: "1 MAY" }))
  expect report.contains("\n  1,000 cases\n  Caution: 1,000 cases share a date with another, ")
}
