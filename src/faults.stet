// The four faults that forecasts can have, and the exact test for each.
import ./fraction { Fraction }
import ./odds { Chance, Gains }
import ./ranks { Case, Place }

// A fault is named for the forecasts, and its sign is what the wind does. So forecasts that are too
// weak are biased low, and the wind then leans high.
pub table Fault | title: Str    | sign: Str {
  biased_low    | "biased low"  | "leans high"
  biased_high   | "biased high" | "leans low"
  too_narrow    | "too narrow"  | "lands at the extremes"
  too_wide      | "too wide"    | "avoids the extremes"
}

pub data Test {
  fault: Fault,
  seen: Fraction,  // The cases' mean score.
  expected: Fraction,  // What sound forecasts would average.
  chance: Chance,  // How likely sound forecasts are to score as much as was seen, or more.
  smallest_chance: Fraction,  // What `chance` would be if every case had its highest score.
}

pub fn run_test(fault: Fault, cases: [Case]) -> Test {
  require cases.size >= 1
  claim result.fault == fault and odds.is_tail_of(result.chance, draws_for(fault, cases))

  // What really happened is never called impossible.
  claim result.chance.value.top() >= 1

  draws = draws_for(fault, cases)
  proof odds.tail_is_not_empty(draws, 0, 1)
  Test {
    fault,
    seen: fraction.mean(cases.map(case => score(fault, case.place()))),
    expected: fraction.mean(cases.map(case => fraction.mean(possible_scores(fault, case)))),
    chance: odds.tail_chance(draws),
    smallest_chance: odds.smallest_tail(draws),
  }
}

// What one rank scores by itself, in units of 1 / (2 * ranks). Ranks are counted from 0, and each
// stands at the middle of its equal share of the range.
spec fn rank_score(fault: Fault, rank: Int, ranks: Int) -> Int {
  is_extreme = rank == 0 or rank == ranks - 1
  match fault {
    :biased_low => 2 * rank + 1
    :biased_high => 2 * (ranks - 1 - rank) + 1
    :too_narrow => if is_extreme { 2 * ranks } else { 0 }
    :too_wide => if is_extreme { 0 } else { 2 * ranks }
  }
}

// The total score of `tied` ranks in a row.
spec fn tied_score(fault: Fault, below: Int, tied: Int, ranks: Int) -> Int {
  if tied <= 0 { return 0 }
  tied_score(fault, below, tied - 1, ranks) + rank_score(fault, below + tied - 1, ranks)
}

proof fn tied_score_formula(fault: Fault, below: Int, tied: Int, ranks: Int) {
  require below >= 0, tied >= 1, ranks >= 2, below + tied <= ranks

  spec extremes = (if below == 0 { 1 } else { 0 }) + (if below + tied == ranks { 1 } else { 0 })
  claim tied_score(fault, below, tied, ranks) == match fault {
    :biased_low => tied * (2 * below + tied)
    :biased_high => tied * (2 * (ranks - below) - tied)
    :too_narrow => 2 * ranks * extremes
    :too_wide => 2 * ranks * (tied - extremes)
  }

  if tied > 1 { tied_score_formula(fault, below, tied - 1, ranks) }
}

// Returns how strongly a wind in this place points to the fault, from 0 to 1. Tied ranks share the
// case, so this is the mean of what each of them would score alone.
fn score(fault: Fault, place: Place) -> Fraction {
  claim result.top() * place.tied * 2 * place.ranks
    == tied_score(fault, place.below, place.tied, place.ranks) * result.bottom()
  claim 0 <= result.top() <= result.bottom()

  proof tied_score_formula(fault, place.below, place.tied, place.ranks)
  above = place.ranks - place.below - place.tied
  extremes = (if place.below == 0 { 1 } else { 0 }) + (if above == 0 { 1 } else { 0 })
  match fault {
    :biased_low => Fraction(2 * place.below + place.tied, 2 * place.ranks)
    :biased_high => Fraction(2 * above + place.tied, 2 * place.ranks)
    :too_narrow => Fraction(extremes, place.tied)
    :too_wide => Fraction(place.tied - extremes, place.tied)
  }
}

fn possible_scores(fault: Fault, case: Case) -> List<Fraction> {
  case.possible_places().map(place => score(fault, place))
}

// Returns a draw for each case. The scores are as high as those seen if the gains reach zero.
pub fn draws_for(fault: Fault, cases: [Case]) -> List<Gains> {
  cases.map(case => gains(fault, case))
}

// Returns how much more than the observed wind each of the case's values would have scored.
fn gains(fault: Fault, case: Case) -> Gains {
  claim result.size == case.forecasts.size + 1

  // The last of the values is the observed wind.
  claim result[case.forecasts.size].top() == 0

  observed = score(fault, case.place())
  possible_scores(fault, case).map(possible => possible.subtract(observed))
}
