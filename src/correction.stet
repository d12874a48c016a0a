// For --bias: judges each airport's spread again, with its bias taken out.
import ./bias { Bias }
import ./faults { Fault, Test }
import ./fraction { Fraction }
import ./limits { Limits }
import ./odds { Chance, Gains }
import ./ranks { Case }
import ./ratio { Ratio }
import ./verdict { AirportVerdict, Finding, Verdict }

part proofs/correction

pub data CorrectedVerdict { plain: Verdict, airports: List<CorrectedAirport> }

pub data CorrectedAirport {
  judged: AirportVerdict,  // Its findings for spread allow for the correction.
  correction: Correction,
  unbiased_cases: List<Case>,  // The airport's cases, with the estimate taken out.
}

pub data Correction { estimate: Bias, limits: Limits }

spec fn Correction.is_between_limits(self, knots: Int) -> Bool {
  (if @limits.lower is some(lower) { lower < knots })
    and if @limits.upper is some(upper) { knots < upper }
}

spec fn Correction.tries(self, knots: Int) -> Bool {
  knots == @estimate or @is_between_limits(knots)
}

// Whether no bias that's tried has a larger exact chance, and one has this chance unless it's a
// bound.
spec fn is_largest_chance(test: Test, cases: [Case], found: Correction) -> Bool {
  shown = test.chance.value.ratio()
  (every knots in -250..=250 {
    if found.tries(knots) {
      faults.exact_chance(test.fault, bias.without(cases, knots)).is_at_most(shown)
    }
  })
    and if test.chance.is_exact {
      any knots in -250..=250 {
        found.tries(knots) and faults.exact_chance(test.fault, bias.without(cases, knots)) == shown
      }
    }
}

// Whether the test's `smallest_chance` is the largest that any bias that's tried has.
spec fn is_largest_least_chance(test: Test, cases: [Case], found: Correction) -> Bool {
  shown = test.smallest_chance.ratio()
  (every knots in -250..=250 {
    if found.tries(knots) {
      faults.least_chance(test.fault, bias.without(cases, knots)).is_at_most(shown)
    }
  })
    and any knots in -250..=250 {
      found.tries(knots) and faults.least_chance(test.fault, bias.without(cases, knots)) == shown
    }
}

// Whether a fault of spread is declared only if it passes at every bias that's tried. It's "no"
// only if it could have passed at each one, and "can't tell" only if at some it couldn't.
spec fn outcome_fits_biases_tried(
  finding: Finding,
  cases: [Case],
  found: Correction,
  threshold: Ratio,
) -> Bool {
  fault = finding.test.fault
  could_pass = every knots in -250..=250 {
    if found.tries(knots) {
      faults.least_chance(fault, bias.without(cases, knots)).is_at_most(threshold)
    }
  }

  match finding.outcome {
    :declared => every knots in -250..=250 {
      if found.tries(knots) { limits.passes_at(fault, cases, knots, threshold) }
    }
    :if_unbiased => true
    :not_found => could_pass
    :untestable => not could_pass
  }
}

spec fn is_corrected(after: CorrectedAirport, plain: AirportVerdict, threshold: Ratio) -> Bool {
  cases = plain.airport.cases
  (judged, found) = (after.judged, after.correction)
  judged.airport == plain.airport
    and after.unbiased_cases == bias.without(cases, found.estimate)
    and found.limits.are_sound(cases, threshold)
    and judged.findings.size == plain.findings.size
    and every index, finding in judged.findings {
      finding.test.fault == plain.findings[index].test.fault
        and if finding.test.fault is :too_narrow | :too_wide {
          is_largest_chance(finding.test, cases, found)
            and outcome_fits_biases_tried(finding, cases, found, threshold)
        } else {
          finding == plain.findings[index]
        }
    }
}

// Whichever bias is the true one, it's missed or the spread is accused only if one of the four
// tests passes with it taken out. If the forecasts are then sound, that's a false alarm like any
// other.
pub proof fn a_wrong_answer_takes_a_false_alarm(
  after: CorrectedAirport,
  plain: AirportVerdict,
  threshold: Ratio,
  true_bias: Bias,
) {
  require is_corrected(after, plain, threshold)

  spec is_missed = not after.correction.is_between_limits(true_bias)
  spec is_accused = any finding in after.judged.findings {
    finding.test.fault is :too_narrow | :too_wide and finding.outcome is :declared
  }

  claim if is_missed or is_accused {
    any fault: Fault {
      limits.passes_at(fault, plain.airport.cases, true_bias, threshold)
    }
  }
}

// Gives each airport a correction, and new findings for spread. Those for leaning stay as they are.
pub fn apply(take plain: Verdict) -> CorrectedVerdict {
  claim identical(result.plain, old plain)
  claim result.airports.size == result.plain.airports.size
  claim every at, after in result.airports {
    is_corrected(after, result.plain.airports[at], result.plain.threshold.ratio())
  }

  airports = plain.airports.map(judged => corrected(judged, plain.threshold))
  CorrectedVerdict { plain, airports }
}

fn corrected(plain: AirportVerdict, threshold: Fraction) -> CorrectedAirport {
  claim is_corrected(result, plain, threshold.ratio())

  cases = plain.airport.cases
  correction = Correction { estimate: bias.estimate(cases), limits: limits.find(cases, threshold) }
  findings = plain.findings.map(finding => {
    fault = finding.test.fault
    if fault.is_spread { spread_finding(fault, plain, correction, threshold) } else { finding }
  })

  CorrectedAirport {
    judged: AirportVerdict { airport: plain.airport, findings },
    correction,
    unbiased_cases: bias.take_out(cases, correction.estimate),
  }
}

fn spread_finding(
  fault: Fault,
  plain: AirportVerdict,
  correction: Correction,
  threshold: Fraction,
) -> Finding {
  claim result.test.fault == fault
    and is_largest_chance(result.test, plain.airport.cases, correction)
  claim outcome_fits_biases_tried(result, plain.airport.cases, correction, threshold.ratio())

  test = hardest_test(fault, plain.airport.cases, correction)
  outcome = verdict.outcome_of(test, threshold)
  if outcome is not :declared and plain.declared() == [fault] {
    return Finding { test, outcome: :if_unbiased }
  }

  Finding { test, outcome }
}

// Returns the test at the estimate, but with each chance the largest at any bias that's tried. So
// it passes only if they all do, and can't tell if any one can't.
fn hardest_test(fault: Fault, cases: [Case], correction: Correction) -> Test {
  require cases.size >= 1
  claim result.fault == fault and is_largest_chance(result, cases, correction)
  claim is_largest_least_chance(result, cases, correction)

  var test = faults.run_test(fault, bias.take_out(cases, correction.estimate))
  var counted = List<Gains>()
  order = order_to_try(correction)
  for at, knots in order {
    invariant covers_each(test, fault, cases, [correction.estimate] + order[..at])
    invariant has_tried_chances(test, fault, cases, correction)
    invariant counted.is_empty() or covers(test, counted)

    prove order.has(knots) and correction.tries(knots)

    // Most steps change no rank, and so need no count.
    draws = faults.draws_for(fault, bias.take_out(cases, knots))
    if draws == counted { continue }

    test = harder(test, draws)
    counted = draws
  }

  proof order_has_each_bias_tried(correction, order)
  test
}

// Returns each bias between the limits once: the highest, and then the others from the lowest. The
// largest chance is usually at one of the ends, and once it's known a rough count does for the
// rest.
fn order_to_try(correction: Correction) -> List<Bias> {
  claim every knots: Bias { result.has(knots) == correction.is_between_limits(knots) }

  var order = correction.limits.allowed()
  if order.pop() is some(highest) { order.insert(0, highest) }

  order
}

// Raises each of the test's chances to that of these draws, if theirs is larger.
fn harder(test: Test, draws: [Gains]) -> Test {
  spec chance = result.chance.value.ratio()
  spec smallest = result.smallest_chance.ratio()
  claim result.fault == test.fault
  claim covers(result, draws)
  claim result.chance == test.chance
    or if result.chance.is_exact { chance == odds.exact_tail(draws) }
  claim smallest == test.smallest_chance.ratio() or smallest == odds.least_tail(draws)

  // Neither chance is lowered.
  claim every other: Ratio {
    if other.is_at_most(test.chance.value.ratio()) { other.is_at_most(chance) }
  }

  claim every other: Ratio {
    if other.is_at_most(test.smallest_chance.ratio()) { other.is_at_most(smallest) }
  }

  var raised = copy test
  if not odds.is_well_below(draws, test.chance.value) {
    raised.chance = larger(test.chance, odds.tail_chance(draws))
  }

  least = odds.smallest_tail(draws)
  if test.smallest_chance.is_at_most(least) { raised.smallest_chance = least }

  proof ratio.order_is_transitive(test.chance.value.ratio(), raised.chance.value.ratio())
  proof ratio.order_is_transitive(test.smallest_chance.ratio(), raised.smallest_chance.ratio())
  raised
}

// Of an exact chance and an equal bound, the exact one is certain to be the larger.
fn larger(a: Chance, b: Chance) -> Chance {
  if a.value.equals(b.value) {
    return if a.is_exact { a } else { b }
  }

  if a.value.is_at_most(b.value) { b } else { a }
}
