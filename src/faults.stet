// The four faults that forecasts can have, and the exact test for each.
import ./fraction { Fraction }
import ./odds { Chance, Gains }
import ./ranks { Case, Place }

// A fault is named for the forecasts, and its sign is what the wind does. So forecasts that are too
// weak are biased low, and the wind then leans high.
pub table Fault | title: Str    | sign: Str {
  biased_low    | "biased low"  | "leans high"
  biased_high   | "biased high" | "leans low"
  too_narrow    | "too narrow"  | "lands at the extremes"
  too_wide      | "too wide"    | "avoids the extremes"
}

pub data Test {
  fault: Fault,
  seen: Fraction,  // The cases' mean score.
  expected: Fraction,  // What sound forecasts would average.
  chance: Chance,  // How likely sound forecasts are to score as much as was seen, or more.
  smallest_chance: Fraction,  // What `chance` would be if every case had its highest score.
}

pub fn run_test(fault: Fault, cases: [Case]) -> Test {
  require cases.size >= 1

  draws = cases.map(case => gains(fault, case))
  Test {
    fault,
    seen: fraction.mean(cases.map(case => score(fault, case.place()))),
    expected: fraction.mean(cases.map(case => fraction.mean(possible_scores(fault, case)))),
    chance: odds.tail_chance(draws),
    smallest_chance: odds.smallest_tail(draws),
  }
}

// Returns how strongly a wind in this place points to the fault, from 0 to 1. Tied ranks share the
// case, so this is the mean of what each of them would score alone.
fn score(fault: Fault, place: Place) -> Fraction {
  above = place.ranks - place.below - place.tied
  extremes = (if place.below == 0 { 1 } else { 0 }) + (if above == 0 { 1 } else { 0 })
  match fault {
    :biased_low => Fraction(2 * place.below + place.tied, 2 * place.ranks)
    :biased_high => Fraction(2 * above + place.tied, 2 * place.ranks)
    :too_narrow => Fraction(extremes, place.tied)
    :too_wide => Fraction(place.tied - extremes, place.tied)
  }
}

fn possible_scores(fault: Fault, case: Case) -> List<Fraction> {
  case.possible_places().map(place => score(fault, place))
}

// Returns how much more than the observed wind each of the case's values would have scored.
fn gains(fault: Fault, case: Case) -> Gains {
  observed = score(fault, case.place())
  possible_scores(fault, case).map(possible => possible.subtract(observed))
}
