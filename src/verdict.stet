// Decides which faults to declare, allowing for how many tests were made.
import ./faults { Fault, Test }
import ./fraction { Fraction }
import ./input { Airport }
import ./ranks { Case }
import ./ratio { Ratio }
import ./tails

part proofs/verdict

// The chance that the user accepts of any false alarm in the whole report.
pub type Alpha = Decimal(9) where 0 < it < 1, "has to be between 0 and 1"

const alpha_scale = 1_000_000_000

pub data Verdict {
  alpha: Alpha,
  test_count: Int,
  threshold: Fraction,
  airports: List<AirportVerdict>,
}

pub data AirportVerdict { airport: Airport, findings: List<Finding> }

pub data Finding { test: Test, outcome: Outcome }

pub table Outcome | word: Str {
  declared        | "YES"
  if_unbiased     | "if unbiased"  // With --bias: declared at first, but not at every bias tried.
  not_found       | "no"
  untestable      | "can't tell"
}

// Whether the chance of a total as high as `total` is at most the threshold.
spec fn passes(totals: [Ratio], total: Ratio, threshold: Ratio) -> Bool {
  tails.reaching(totals, total) * threshold.bottom <= threshold.top * totals.size
}

// Whether the finding is right for these winds. A declared fault's exact chance passes the
// threshold, and a fault whose chance passes it is declared, unless that chance is only a bound.
// A test can't tell just when no choice of observed winds would have passed.
spec fn outcome_fits_cases(finding: Finding, cases: [Case], threshold: Ratio) -> Bool {
  totals = faults.possible_totals(finding.test.fault, cases)
  seen_passes = passes(totals, faults.seen_total(finding.test.fault, cases), threshold)
  could_pass = any total in totals { passes(totals, total, threshold) }
  match finding.outcome {
    :declared => seen_passes
    :if_unbiased => false  // One test alone never says this.
    :not_found => could_pass and not (seen_passes and finding.test.chance.is_exact)
    :untestable => not could_pass and not seen_passes
  }
}

// If the forecasts are sound, each choice of observed winds is as likely as any other. The share of
// those choices that would have a fault declared is at most the threshold.
pub proof fn false_alarms_are_rare(fault: Fault, cases: [Case], threshold: Ratio) {
  require threshold.top >= 0

  spec totals = faults.possible_totals(fault, cases)
  claim totals.count(total => passes(totals, total, threshold)) * threshold.bottom
    <= threshold.top * totals.size

  few_totals_pass(faults.possible_totals(fault, cases), threshold)
}

pub fn judge(airports: [Airport], alpha: Alpha) -> Verdict {
  require airports.size >= 1
  claim result.airports.size == airports.size
  claim result.alpha == alpha and result.test_count == 4 * airports.size

  spec adjusted = Ratio { top: alpha.units, bottom: 1_000_000_000 * 4 * airports.size }
  claim result.threshold.ratio() == adjusted
  claim every at, judged in result.airports {
    judged.airport == airports[at]
      and judged.findings.size == 4
      and every index, finding in judged.findings {
        finding.test.fault == Fault.all[index]
          and finding.test.has_true_chance(judged.airport.cases)
          and outcome_fits_cases(finding, judged.airport.cases, adjusted)
      }
  }

  // Bonferroni's adjustment holds even though an airport's tests depend on each other.
  test_count = airports.size * Fault.all.size
  threshold = Fraction(alpha.units, alpha_scale).divided_by(Fraction(test_count))
  Verdict {
    alpha,
    test_count,
    threshold,
    airports: airports.map(airport => judge_airport(airport, threshold)),
  }
}

fn judge_airport(airport: Airport, threshold: Fraction) -> AirportVerdict {
  AirportVerdict {
    airport,
    findings: Fault.all.map(fault => finding_for(fault, airport.cases, threshold)),
  }
}

pub fn finding_for(fault: Fault, cases: [Case], threshold: Fraction) -> Finding {
  require cases.size >= 1
  claim result.test.fault == fault and result.test.has_true_chance(cases)
  claim outcome_fits_cases(result, cases, threshold.ratio())

  test = faults.run_test(fault, cases)
  spec totals = faults.possible_totals(fault, cases)
  proof smallest_tail_decides(test.smallest_chance.top(), totals, threshold.ratio())
  Finding { test, outcome: outcome_of(test, threshold) }
}

pub fn outcome_of(test: Test, threshold: Fraction) -> Outcome {
  if test.chance.value.is_at_most(threshold) { return :declared }
  if test.smallest_chance.is_at_most(threshold) { :not_found } else { :untestable }
}

pub fn AirportVerdict.declared(self) -> List<Fault> {
  @findings.filter(finding => finding.outcome is :declared).map(finding => finding.test.fault)
}

// A strong bias also puts the wind at an extreme, so it may be the only cause of "too narrow".
pub fn Verdict.has_narrow_beside_bias(self) -> Bool {
  @airports.any(airport => {
    declared = airport.declared()
    declared.has(:too_narrow) and (declared.has(:biased_low) or declared.has(:biased_high))
  })
}

pub fn Verdict.findings(self) -> List<Finding> {
  @airports.flat_map(airport => copy airport.findings)
}
