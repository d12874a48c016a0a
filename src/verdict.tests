import ./helpers { Percent, SmallCase, alpha_of, case_of, dozen_each }
import ./ranks { Case }

fn faults_of(cases: [Case], alpha: Alpha = 0.05) -> List<Fault> {
  judge([Airport { name: "X", cases }], alpha).airports[0].declared()
}

test "each fault is named for what's wrong with the forecasts" {
  expect faults_of(dozen_each([9, 11, 13, 15, 17])) == []
  expect faults_of(dozen_each([15, 16])) == [:biased_low]
  expect faults_of(dozen_each([10, 11])) == [:biased_high]
  expect faults_of(dozen_each([9, 17])) == [:too_narrow]
  expect faults_of(dozen_each([11, 15])) == [:too_wide]
  expect faults_of(dozen_each([25])) == [:biased_low, :too_narrow]
}

test "a chance that equals the threshold passes it" {
  cases = List.filled(6, Case { observed: 9, forecasts: [5] })  // The chance is 1/64.
  expect faults_of(cases, 0.0625) == [:biased_low]
  expect faults_of(cases, 0.062499999) == []
}

test "another airport's tests tighten the threshold" {
  windy = Airport { name: "A", cases: List.filled(7, Case { observed: 9, forecasts: [5] }) }
  calm = Airport { name: "B", cases: [Case { observed: 0, forecasts: [0] }] }
  expect judge([windy], 0.05).airports[0].declared() == [:biased_low]
  expect judge([windy, calm], 0.05).airports[0].declared() == []
}

// Returns every sample that comes of swapping each case's wind with one of its forecasts, or none.
// If the forecasts are sound, these samples are equally likely.
pub fn reshuffled(cases: [Case]) -> List<List<Case>> {
  var samples: List<List<Case>> = [[]]
  for case in cases {
    var choices: List<Case> = [case]
    for index, forecast in case.forecasts {
      var forecasts = copy case.forecasts
      forecasts[index] = case.observed
      choices.push(Case { observed: forecast, forecasts })
    }

    samples = samples.flat_map(sample => choices.map(choice => sample + [choice]))
  }

  samples
}

// Returns how many reshufflings of the cases have a fault declared, and how many there are in all.
// Of each one's airports, just those that `keep` returns are judged.
pub fn false_alarms(
  cases: [Case],
  per_airport: Int,
  alpha: Alpha,
  keep: fn([Airport]) -> List<Airport>,
) -> (Int, Int) {
  samples = reshuffled(cases)
  accused = samples.count(sample => {
    kept = keep(sample.chunks(per_airport).map(group => Airport { name: "X", cases: group }))
    kept.size >= 1 and judge(kept, alpha).airports.any(airport => not airport.declared().is_empty())
  })

  (accused, samples.size)
}

test "sound forecasts are accused no more often than the user allowed" (
  pair: (SmallCase, SmallCase),
  others: List<SmallCase>,
  percent: Percent,
  is_split: Bool,
) {
  cases = ([pair.0, pair.1] + others.first_items(1)).map(small => case_of(small, 3))
  per_airport = if is_split { 2 } else { 3 }
  (accused, all) = false_alarms(cases, per_airport, alpha_of(percent), airports => copy airports)
  expect accused * 100 <= percent * all
}

test "a test can't tell just when no reshuffling would declare its fault" (
  first: SmallCase,
  others: List<SmallCase>,
  percent: Percent,
) {
  threshold = Fraction(percent, 100)
  cases = ([first] + others.first_items(2)).map(small => case_of(small, 3))
  for fault in Fault.all {
    can_declare = reshuffled(cases).any(sample => {
      outcome_of(faults.run_test(fault, sample), threshold) is :declared
    })

    expect (outcome_of(faults.run_test(fault, cases), threshold) is :untestable) == not can_declare
  }
}
