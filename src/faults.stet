// The four faults that forecasts can have, and the exact test for each.
import ./fraction { Fraction }
import ./odds { Chance, Gains }
import ./ranks { Case, Place }
import ./ratio { Ratio }
import ./tails

part proofs/faults

// A fault is named for the forecasts, and its sign is what the wind does. So forecasts that are too
// weak are biased low, and the wind then leans high.
pub table Fault | title: Str    | sign: Str               | is_spread: Bool {
  biased_low    | "biased low"  | "leans high"            | false
  biased_high   | "biased high" | "leans low"             | false
  too_narrow    | "too narrow"  | "lands at the extremes" | true
  too_wide      | "too wide"    | "avoids the extremes"   | true
}

pub data Test {
  fault: Fault,
  seen: Fraction,  // The cases' mean score.
  expected: Fraction,  // What sound forecasts would average.
  chance: Chance,  // How likely sound forecasts are to score as much as was seen, or more.
  smallest_chance: Fraction,  // What `chance` would be if every case had its highest score.
}

// What a case would score if `wind` were its observed one: the mean score of the ranks it ties for.
spec fn wind_score(fault: Fault, case: Case, wind: Int) -> Ratio {
  tied = max(case.tied(wind), 1)  // Any of the case's own winds ties with itself.
  Ratio {
    top: tied_score(fault, case.below(wind), tied, case.ranks()),
    bottom: tied * 2 * case.ranks(),
  }
}

spec fn wind_scores(fault: Fault, case: Case) -> List<Ratio> {
  case.winds().map(wind => wind_score(fault, case, wind))
}

// The cases' total score, for each way of choosing which of each one's values was observed.
pub spec fn possible_totals(fault: Fault, cases: [Case]) -> [Ratio] {
  tails.totals(cases.map(case => wind_scores(fault, case)))
}

pub spec fn seen_total(fault: Fault, cases: [Case]) -> Ratio {
  ratio.total(cases.map(case => wind_score(fault, case, case.observed)))
}

// The share of those ways that score as much as was seen.
pub spec fn exact_chance(fault: Fault, cases: [Case]) -> Ratio {
  totals = possible_totals(fault, cases)
  Ratio { top: tails.reaching(totals, seen_total(fault, cases)), bottom: max(totals.size, 1) }
}

// What that share would be if every case had its highest score.
pub spec fn least_chance(fault: Fault, cases: [Case]) -> Ratio {
  Ratio {
    top: tails.best_ways(cases.map(case => wind_scores(fault, case))),
    bottom: max(possible_totals(fault, cases).size, 1),
  }
}

// Both are shares of all the ways, and no choice of observed winds has a chance below the least.
pub proof fn chances_count_every_way(fault: Fault, cases: [Case]) {
  spec totals = possible_totals(fault, cases)
  spec least = least_chance(fault, cases)
  claim exact_chance(fault, cases).bottom == totals.size and least.bottom == totals.size
  claim tails.is_smallest_tail(least.top, totals)

  tails.best_ways_are_smallest_tail(cases.map(case => wind_scores(fault, case)), ratio.whole(0))
}

// The odds depend on each case's values, and not on which of them was observed.
pub proof fn reshuffling_keeps_the_odds(
  fault: Fault,
  cases: [Case],
  reshuffled: [Case],
  total: Ratio,
) {
  require cases.size == reshuffled.size
  require every at, case in cases { is_permutation(case.winds(), reshuffled[at].winds()) }

  spec before = possible_totals(fault, cases)
  spec after = possible_totals(fault, reshuffled)
  claim before.size == after.size and tails.reaching(before, total) == tails.reaching(after, total)

  prove every at, case in cases {
    is_permutation(wind_scores(fault, case), wind_scores(fault, reshuffled[at]))
  } by {
    reshuffling_keeps_scores(fault, case, reshuffled[at])
  }

  tails.order_in_rows_is_ignored(
    cases.map(case => wind_scores(fault, case)),
    reshuffled.map(case => wind_scores(fault, case)),
    total,
  )
}

// The samples for which a bound isn't good enough, however many cases they have.
spec fn must_be_exact(fault: Fault, cases: [Case]) -> Bool {
  if every case in cases { case.forecasts.size <= 9 } { return true }
  match fault {
    :biased_low | :biased_high => every case in cases {
      case.ranks() == cases[0].ranks() and case.ranks() <= 2520
    }
    :too_narrow | :too_wide => every case in cases {
      every wind in case.winds() { case.tied(wind) <= 10 }
    }
  }
}

// The chance is the share of all the ways that score as much as was seen. A bound is no smaller,
// and is at most what the chance would be if the mean score were 1 / 2520 lower.
pub spec fn Test.has_true_chance(self, cases: [Case]) -> Bool {
  (totals, seen) = (possible_totals(@fault, cases), seen_total(@fault, cases))
  if @chance.value.bottom() != totals.size { return false }
  if @chance.is_exact { return @chance.value.top() == tails.reaching(totals, seen) }

  a_little_less = seen.minus(Ratio { top: cases.size, bottom: 2520 })
  tails.reaching(totals, seen) <= @chance.value.top() <= tails.reaching(totals, a_little_less)
    and not must_be_exact(@fault, cases)
}

pub fn run_test(fault: Fault, cases: [Case]) -> Test {
  require cases.size >= 1
  claim result.fault == fault and result.has_true_chance(cases)

  spec totals = possible_totals(fault, cases)
  claim result.smallest_chance.bottom() == totals.size
  claim result.smallest_chance.top() <= tails.reaching(totals, seen_total(fault, cases))
  claim tails.is_smallest_tail(result.smallest_chance.top(), totals)
  claim result.smallest_chance.ratio() == least_chance(fault, cases)

  // What really happened is never called impossible.
  claim result.chance.value.top() >= 1

  draws = draws_for(fault, cases)
  spec rows = cases.map(case => wind_scores(fault, case))
  spec seen = cases.map(case => wind_score(fault, case, case.observed))
  proof gains_count_scores(draws, rows, seen, ratio.whole(0), seen_total(fault, cases))
  spec lead = Ratio { top: cases.size, bottom: 2520 }
  proof gains_count_scores(draws, rows, seen, lead, seen_total(fault, cases).minus(lead))
  proof usual_samples_have_small_scale(fault, cases, draws)
  proof ways_are_totals(draws, rows)
  proof tails.best_ways_are_smallest_tail(rows, seen_total(fault, cases))
  proof odds.tail_is_not_empty(draws, 0, 1)
  Test {
    fault,
    seen: mean_score(fault, cases),
    expected: fraction.mean(cases.map(case => fraction.mean(possible_scores(fault, case)))),
    chance: odds.tail_chance(draws),
    smallest_chance: odds.smallest_tail(draws),
  }
}

pub fn mean_score(fault: Fault, cases: [Case]) -> Fraction {
  require cases.size >= 1

  fraction.mean(cases.map(case => observed_score(fault, case)))
}

// What one rank scores by itself, in units of 1 / (2 * ranks). Ranks are counted from 0, and each
// stands at the middle of its equal share of the range.
spec fn rank_score(fault: Fault, rank: Int, ranks: Int) -> Int {
  is_extreme = rank == 0 or rank == ranks - 1
  match fault {
    :biased_low => 2 * rank + 1
    :biased_high => 2 * (ranks - 1 - rank) + 1
    :too_narrow => if is_extreme { 2 * ranks } else { 0 }
    :too_wide => if is_extreme { 0 } else { 2 * ranks }
  }
}

// The total score of `tied` ranks in a row.
spec fn tied_score(fault: Fault, below: Int, tied: Int, ranks: Int) -> Int {
  if tied <= 0 { return 0 }
  tied_score(fault, below, tied - 1, ranks) + rank_score(fault, below + tied - 1, ranks)
}

proof fn tied_score_formula(fault: Fault, below: Int, tied: Int, ranks: Int) {
  require below >= 0, tied >= 1, ranks >= 2, below + tied <= ranks

  spec extremes = (if below == 0 { 1 } else { 0 }) + (if below + tied == ranks { 1 } else { 0 })
  claim tied_score(fault, below, tied, ranks) == match fault {
    :biased_low => tied * (2 * below + tied)
    :biased_high => tied * (2 * (ranks - below) - tied)
    :too_narrow => 2 * ranks * extremes
    :too_wide => 2 * ranks * (tied - extremes)
  }

  if tied > 1 { tied_score_formula(fault, below, tied - 1, ranks) }
}

spec fn place_score(fault: Fault, place: Place) -> Ratio {
  Ratio {
    top: tied_score(fault, place.below, place.tied, place.ranks),
    bottom: place.tied * 2 * place.ranks,
  }
}

// Returns how strongly a wind in this place points to the fault, from 0 to 1. Tied ranks share the
// case, so this is the mean of what each of them would score alone.
fn score(fault: Fault, place: Place) -> Fraction {
  claim result.ratio().equals(place_score(fault, place))
  claim 0 <= result.top() <= result.bottom()

  proof tied_score_formula(fault, place.below, place.tied, place.ranks)
  above = place.ranks - place.below - place.tied
  extremes = (if place.below == 0 { 1 } else { 0 }) + (if above == 0 { 1 } else { 0 })
  match fault {
    :biased_low => Fraction(2 * place.below + place.tied, 2 * place.ranks)
    :biased_high => Fraction(2 * above + place.tied, 2 * place.ranks)
    :too_narrow => Fraction(extremes, place.tied)
    :too_wide => Fraction(place.tied - extremes, place.tied)
  }
}

fn observed_score(fault: Fault, case: Case) -> Fraction {
  claim result.ratio().equals(wind_score(fault, case, case.observed))

  place = case.place()
  prove place.below == case.below(case.observed) and place.tied == case.tied(case.observed)
  score(fault, place)
}

fn possible_scores(fault: Fault, case: Case) -> List<Fraction> {
  claim result.size == case.ranks()
  claim every at, wind in case.winds() { result[at].ratio().equals(wind_score(fault, case, wind)) }

  places = case.possible_places()
  prove every at, wind in case.winds() {
    places[at].below == case.below(wind)
      and places[at].tied == case.tied(wind)
      and places[at].ranks == case.ranks()
  }

  places.map(place => score(fault, place))
}

// Returns a draw for each case. The scores are as high as those seen if the gains reach zero.
pub fn draws_for(fault: Fault, cases: [Case]) -> List<Gains> {
  claim odds.exact_tail(result) == exact_chance(fault, cases)
  claim odds.least_tail(result) == least_chance(fault, cases)

  draws = cases.map(case => gains(fault, case))
  spec rows = cases.map(case => wind_scores(fault, case))
  spec seen = cases.map(case => wind_score(fault, case, case.observed))

  // Without this step, the search for the next one sometimes reaches its limit.
  prove every at, case in cases { is_shifted(draws[at], rows[at], seen[at]) } by {
    prove rows[at] == wind_scores(fault, case)
  }

  proof gains_count_scores(draws, rows, seen, ratio.whole(0), seen_total(fault, cases))
  proof ways_are_totals(draws, rows)
  proof shift_keeps_best_ways(draws, rows, seen)
  draws
}

// Returns how much more than the observed wind each of the case's values would have scored.
fn gains(fault: Fault, case: Case) -> Gains {
  claim result.size == case.forecasts.size + 1
  claim every at, wind in case.winds() {
    result[at].ratio()
      .equals(wind_score(fault, case, wind).minus(wind_score(fault, case, case.observed)))
  }

  // The last of the values is the observed wind.
  claim result[case.forecasts.size].top() == 0

  observed = observed_score(fault, case)
  scores = possible_scores(fault, case)
  prove every at, wind in case.winds() {
    scores[at].ratio()
      .minus(observed.ratio())
      .equals(wind_score(fault, case, wind).minus(wind_score(fault, case, case.observed)))
  } by {
    ratio.minus_keeps_equal(
      scores[at].ratio(),
      wind_score(fault, case, wind),
      observed.ratio(),
      wind_score(fault, case, case.observed),
    )
  }

  scores.map(possible => possible.subtract(observed))
}
