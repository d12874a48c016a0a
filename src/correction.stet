// Judges each airport's spread again, with its bias taken out.
import ./bias { Bias, max_bias }
import ./faults { Fault, Test }
import ./fraction { Fraction }
import ./limits { Limits }
import ./odds { Chance }
import ./verdict { AirportVerdict, Finding, Outcome, Verdict }

pub data Correction { estimate: Bias, limits: Limits }

// Gives each airport a correction, and new findings for spread. Those for leaning stay as they are.
pub fn apply(plain: Verdict) -> Verdict {
  Verdict { ..plain, airports: plain.airports.map(judged => corrected(judged, plain.threshold)) }
}

fn corrected(plain: AirportVerdict, threshold: Fraction) -> AirportVerdict {
  cases = plain.airport.cases
  correction = Correction { estimate: bias.estimate(cases), limits: limits.find(cases, threshold) }
  findings = plain.findings.map(finding => {
    fault = finding.test.fault
    if fault.is_spread { spread_finding(fault, plain, correction, threshold) } else { finding }
  })

  AirportVerdict { airport: plain.airport, findings, correction }
}

// The estimate may be off, so the fault has to stand at every bias that the limits allow too.
fn spread_finding(
  fault: Fault,
  plain: AirportVerdict,
  correction: Correction,
  threshold: Fraction,
) -> Finding {
  cases = plain.airport.cases
  estimated = verdict.finding_for(fault, bias.take_out(cases, correction.estimate), threshold)
  var chance = copy estimated.test.chance, outcomes: List<Outcome> = [estimated.outcome]
  for knots in -max_bias..max_bias + 1 {
    if not correction.limits.allow(knots) { continue }
    tried = verdict.finding_for(fault, bias.take_out(cases, knots), threshold)
    chance = larger(chance, tried.test.chance)
    outcomes.push(tried.outcome)
  }

  Finding {
    test: Test { ..estimated.test, chance },
    outcome: combined(outcomes, was_only_fault: plain.declared() == [fault]),
  }
}

// Of an exact chance and an equal bound, the exact one is certain to be the larger.
fn larger(a: Chance, b: Chance) -> Chance {
  if a.value.equals(b.value) {
    return if a.is_exact { a } else { b }
  }

  if a.value.is_at_most(b.value) { b } else { a }
}

fn combined(outcomes: [Outcome], was_only_fault: Bool) -> Outcome {
  if outcomes.all(outcome => outcome is :declared) { return :declared }
  if was_only_fault { return :if_unbiased }
  if outcomes.has(:untestable) { :untestable } else { :not_found }
}
