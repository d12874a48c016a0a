import ./helpers { Percent, SmallCase, alpha_of, case_of, dozen_each }
import ./input { Airport }
import ./verdict { Outcome }

type SmallBias = Int where -5 <= it <= 5

test "the larger chance keeps its own mark, and an exact one wins a tie" {
  exact = Chance { value: Fraction(1, 2), is_exact: true }
  (top, is_larger) = each((1, false), (2, false), (3, true))
  bound = Chance { value: Fraction(top, 4), is_exact: false }
  expected = if is_larger { bound } else { exact }
  expect larger(exact, bound) == expected and larger(bound, exact) == expected
}

test order_to_try {
  Correction { estimate: 0, limits: Limits { lower: -2, upper: 3 } } => [2, -1, 0, 1]
  Correction { estimate: 0, limits: Limits { lower: -1, upper: 1 } } => [0]
  Correction { estimate: 0, limits: Limits { lower: 0, upper: 1 } }  => []
}

fn outcomes_with(winds: [ranks.Knots]) -> List<Outcome> {
  cases = dozen_each(winds, forecasts: [10, 14, 18, 22])
  after = apply(verdict.judge([Airport { name: "X", cases }], 0.05))
  after.airports[0].judged.findings.map(finding => finding.outcome)
}

test "a bias neither passes for a fault of spread, nor hides one" {
  expect outcomes_with([16, 20, 24, 28, 32]) == [:declared, :not_found, :not_found, :not_found]
  expect outcomes_with([23, 25]) == [:declared, :not_found, :not_found, :declared]
  expect outcomes_with([5, 20, 35, 50]) == [:declared, :not_found, :declared, :not_found]
}

// Runs the whole test at each bias that's tried, and takes the first outcome that applies.
fn model_outcome(tried: [Finding], was_only_fault: Bool) -> Outcome {
  if tried.all(finding => finding.outcome is :declared) { return :declared }
  if was_only_fault { return :if_unbiased }
  if tried.any(finding => finding.outcome is :untestable) { :untestable } else { :not_found }
}

test "the findings for spread are those of testing every bias that's tried" (
  first: SmallCase,
  others: List<SmallCase>,
  percent: Percent,
) {
  kinds = ([first] + others.first_items(3)).map(small => case_of(small, 3))
  cases = List.filled(each(1, 4), kinds).join([])
  plain = verdict.judge([Airport { name: "X", cases }], alpha_of(percent))
  after = apply(plain).airports[0]
  found = after.correction

  // No wind is above 4, so a larger bias is the same as one of these.
  near: List<Bias> = List.filled_by(11, index => index - 5)
  biases = [found.estimate] + near.filter(knots => found.limits.allow(knots))
  for finding in after.judged.findings[2..] {
    fault = finding.test.fault
    tried = biases.map(knots => {
      verdict.finding_for(fault, bias.take_out(cases, knots), plain.threshold)
    })

    expect finding.outcome == model_outcome(tried, plain.airports[0].declared() == [fault])
    expect finding.test.chance.value.equals(
      fraction.highest(tried.map(one => one.test.chance.value))
    )
    expect finding.test.seen == tried[0].test.seen
  }
}

fn has_fault(judged: AirportVerdict) -> Bool {
  judged.findings.any(finding => finding.outcome is :declared | :if_unbiased)
}

test "an airport has a fault with its bias taken out just if it had one before" (
  first: SmallCase,
  others: List<SmallCase>,
  percent: Percent,
) {
  kinds = ([first] + others.first_items(3)).map(small => case_of(small, 3))
  cases = List.filled(each(1, 3, 6), kinds).join([])
  plain = verdict.judge([Airport { name: "X", cases }], alpha_of(percent))
  expect has_fault(apply(plain).airports[0].judged) == has_fault(plain.airports[0])
}

// Puts a bias into a sound case. A calm may stay calm, as it does when the bias is smaller than the
// lull, since taking the bias out gives the same case either way.
fn biased(case: Case, knots: Bias, keeps_calms: Bool) -> Case {
  Case {
    observed: raised(case.observed, max(-knots, 0), keeps_calms),
    forecasts: case.forecasts.map(wind => raised(wind, max(knots, 0), keeps_calms)),
  }
}

fn raised(wind: ranks.Knots, knots: Int, keeps_calms: Bool) -> ranks.Knots {
  if wind == 0 and keeps_calms { 0 } else { wind + knots }
}

test "a true bias is missed, or a sound spread accused, no more often than the user allowed" (
  three: (SmallCase, SmallCase, SmallCase),
  knots: SmallBias,
  keeps_calms: Bool,
  percent: Percent,
) {
  set_time_limit(120s)

  alpha = alpha_of(percent)
  samples = verdict.reshuffled([three.0, three.1, three.2].map(small => case_of(small, 2)))
  wronged = samples.count(sound => {
    cases = sound.map(case => biased(case, knots, keeps_calms))
    after = apply(verdict.judge([Airport { name: "X", cases }], alpha)).airports[0]
    not after.correction.limits.allow(knots)
      or after.judged.declared().any(fault => fault.is_spread)
  })

  expect wronged * 100 <= percent * samples.size
}
