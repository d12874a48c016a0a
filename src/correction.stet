// Judges each airport's spread again, with its bias taken out.
import ./bias { Bias }
import ./faults { Fault, Test }
import ./fraction { Fraction }
import ./limits { Limits }
import ./odds { Chance, Gains }
import ./ranks { Case }
import ./verdict { AirportVerdict, Finding, Verdict }

pub data Correction { estimate: Bias, limits: Limits }

// Gives each airport a correction, and new findings for spread. Those for leaning stay as they are.
pub fn apply(plain: Verdict) -> Verdict {
  Verdict { ..plain, airports: plain.airports.map(judged => corrected(judged, plain.threshold)) }
}

fn corrected(plain: AirportVerdict, threshold: Fraction) -> AirportVerdict {
  cases = plain.airport.cases
  correction = Correction { estimate: bias.estimate(cases), limits: limits.find(cases, threshold) }
  findings = plain.findings.map(finding => {
    fault = finding.test.fault
    if fault.is_spread { spread_finding(fault, plain, correction, threshold) } else { finding }
  })

  AirportVerdict { airport: plain.airport, findings, correction }
}

fn spread_finding(
  fault: Fault,
  plain: AirportVerdict,
  correction: Correction,
  threshold: Fraction,
) -> Finding {
  test = hardest_test(fault, plain.airport.cases, correction)
  outcome = verdict.outcome_of(test, threshold)
  if outcome is not :declared and plain.declared() == [fault] {
    return Finding { test, outcome: :if_unbiased }
  }

  Finding { test, outcome }
}

// Returns the test at the estimate, but with each chance the largest at any bias that's tried. So
// it passes only if they all do, and can't tell if any one can't.
fn hardest_test(fault: Fault, cases: [Case], correction: Correction) -> Test {
  require cases.size >= 1

  var test = faults.run_test(fault, bias.take_out(cases, correction.estimate))
  var counted = List<Gains>()

  // The largest chance is usually at a limit, and once it's known a rough count does for the rest.
  allowed = correction.limits.allowed()
  for knots in allowed.last_items(1) + allowed {
    draws = faults.draws_for(fault, bias.take_out(cases, knots))
    if draws == counted { continue }

    if not odds.is_well_below(draws, test.chance.value) {
      test.chance = larger(test.chance, odds.tail_chance(draws))
    }

    smallest = odds.smallest_tail(draws)
    if test.smallest_chance.is_at_most(smallest) { test.smallest_chance = smallest }
    counted = draws
  }

  test
}

// Of an exact chance and an equal bound, the exact one is certain to be the larger.
fn larger(a: Chance, b: Chance) -> Chance {
  if a.value.equals(b.value) {
    return if a.is_exact { a } else { b }
  }

  if a.value.is_at_most(b.value) { b } else { a }
}
