import ./helpers { SmallCase, case_of }
import ./verdict

// With four tests, a threshold is below a quarter.
type ThresholdPercent = Int where 1 <= it <= 24

fn limits_of(case: Case, count: Int) -> Limits { find(List.filled(count, case), Fraction(1, 80)) }

test "the limits are the nearest biases that still leave a lean" {
  // At +2 and +6 the wind ties for an extreme, and (2/3)^8 is above the threshold.
  expect limits_of(Case { observed: 10, forecasts: [12, 16] }, 8) == Limits { lower: 1, upper: 7 }
  expect limits_of(Case { observed: 20, forecasts: [15] }, 8) == Limits { lower: -6, upper: -4 }
}

test "calms leave a side with no limit, and too few cases leave both" {
  expect limits_of(Case { observed: 0, forecasts: [4] }, 8) == Limits { lower: 3, upper: none }
  expect limits_of(Case { observed: 4, forecasts: [0] }, 8) == Limits { lower: none, upper: -3 }
  expect limits_of(Case { observed: 9, forecasts: [5] }, 6) == Limits { lower: none, upper: none }
}

test "a limit can be at either end" {
  expect limits_of(Case { observed: 249, forecasts: [0, 0] }, 8).upper == -248
  expect limits_of(Case { observed: 250, forecasts: [1] }, 8).lower == -250
  expect limits_of(Case { observed: 1, forecasts: [250] }, 8).upper == 250
}

test "a run ends at its first break, even if it resumes" {
  cases = [
    Case { observed: 0, forecasts: [5] },
    Case { observed: 2, forecasts: [0, 4] },
    Case { observed: 4, forecasts: [2] },
    Case { observed: 5, forecasts: [2, 2] },
  ]

  // "Biased low" has a chance of 1/18 at +5, 7/36 at +4 and 1/6 at +3.
  expect find(cases, Fraction(1, 6)).upper == 5
  expect find(cases, Fraction(7, 36)).upper == 3
}

test "a bias at a limit is ruled out, and a missing limit rules out nothing" {
  limits = Limits { lower: -1, upper: 2 }
  expect [-2, -1, 0, 1, 2, 3].filter(knots => limits.allow(knots)) == [0, 1]
  expect limits.allowed() == [0, 1]
  expect Limits { lower: none, upper: none }.allow(each(-250, 250))
  expect Limits { lower: none, upper: none }.allowed().size == 501
}

// Runs the whole test at each bias in turn.
fn model_limit(fault: Fault, biases: [Bias], cases: [Case], threshold: Fraction) -> Bias? {
  broken_at = biases.find_where(knots => {
    verdict.finding_for(fault, bias.take_out(cases, knots), threshold).outcome is not :declared
  })

  biases[..broken_at else biases.size].last()
}

test "the limits are those of testing every bias" (
  first: SmallCase,
  others: List<SmallCase>,
  percent: ThresholdPercent,
) {
  cases = ([first] + others.first_items(5)).map(small => case_of(small, 3))
  threshold = Fraction(percent, 100)
  rising: List<Bias> = List.filled_by(501, index => index - 250)
  expect find(cases, threshold) == Limits {
    lower: model_limit(:biased_high, rising, cases, threshold),
    upper: model_limit(:biased_low, rising.reversed(), cases, threshold),
  }
}
