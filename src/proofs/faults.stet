// Why a tail of gains is the tail of the winds' scores.
part of faults

// Whether each gain is a value's score less the score that was seen.
spec fn is_shifted(gains: [Fraction], row: [Ratio], seen: Ratio) -> Bool {
  gains.size == row.size and every at, gain in gains { gain.ratio().equals(row[at].minus(seen)) }
}

spec fn are_shifted(draws: [Gains], rows: [List<Ratio>], seen: [Ratio]) -> Bool {
  draws.size == rows.size
    and draws.size == seen.size
    and every at, gains in draws { is_shifted(gains, rows[at], seen[at]) }
}

spec fn tail_from(draws: [Gains], lead: Ratio) -> Int {
  odds.tail_ways(draws, lead.top, lead.bottom)
}

proof fn sums_in_step<A: Exact, B: Exact>(a: [A], f: fn(A) -> Int, b: [B], g: fn(B) -> Int) {
  require a.size == b.size, every at in 0..a.size { f(a[at]) == g(b[at]) }
  claim a.sum(f) == b.sum(g)
  decreases a.size

  if a.size > 0 { sums_in_step(a[1..], f, b[1..], g) }
}

proof fn lead_moves(
  lead: Ratio,
  target: Ratio,
  gain: Ratio,
  score: Ratio,
  seen: Ratio,
  rest: Ratio,
) {
  require target.equals(seen.plus(rest).minus(lead)), gain.equals(score.minus(seen))
  claim target.minus(score).equals(rest.minus(lead.plus(gain)))
}

// Gains that start from `lead` reach zero just when the scores come within `lead` of those seen.
proof fn gains_count_scores(
  draws: [Gains],
  rows: [List<Ratio>],
  seen: [Ratio],
  lead: Ratio,
  target: Ratio,
) {
  require are_shifted(draws, rows, seen), target.equals(ratio.total(seen).minus(lead))
  claim tail_from(draws, lead) == tails.reaching(tails.totals(rows), target)
  decreases draws.size

  if draws.size > 0 {
    tails.first_row_first(rows, target)
    ratio.total_from_the_front(seen)
    (rest, rest_totals) = (draws[1..], tails.totals(rows[1..]))
    prove every at, gain in draws[0] {
      tail_from(rest, lead.plus(gain.ratio()))
        == tails.reaching(rest_totals, target.minus(rows[0][at]))
    } by {
      lead_moves(lead, target, gain.ratio(), rows[0][at], seen[0], ratio.total(seen[1..]))
      gains_count_scores(
        rest,
        rows[1..],
        seen[1..],
        lead.plus(gain.ratio()),
        target.minus(rows[0][at]),
      )
    }

    prove tail_from(draws, lead) == draws[0].sum(gain => tail_from(rest, lead.plus(gain.ratio())))
    prove tails.reaching(tails.totals(rows), target)
      == rows[0].sum(score => tails.reaching(rest_totals, target.minus(score)))
    sums_in_step(
      draws[0],
      gain => tail_from(rest, lead.plus(gain.ratio())),
      rows[0],
      score => tails.reaching(rest_totals, target.minus(score)),
    )
  }
}

proof fn ways_are_totals(draws: [Gains], rows: [List<Ratio>]) {
  require draws.size == rows.size, every at, gains in draws { gains.size == rows[at].size }
  claim odds.all_ways(draws) == tails.totals(rows).size
  decreases draws.size

  if draws.size > 0 {
    ways_are_totals(draws[1..], rows[1..])
    tails.first_row_first(rows, ratio.whole(0))
    odds.all_ways_from_the_front(draws)
  }
}

proof fn shift_keeps_highest(gains: [Fraction], row: [Ratio], seen: Ratio) {
  require is_shifted(gains, row, seen)
  claim ratio.count_highest(fraction.ratios(gains)) == ratio.count_highest(row)

  moved = fraction.ratios(gains)
  prove every at in 0..row.size {
    ratio.is_highest(moved[at], moved) == ratio.is_highest(row[at], row)
  } by {
    prove every other in 0..row.size {
      moved[other].is_at_most(moved[at]) == row[other].is_at_most(row[at])
    } by {
      ratio.shift_keeps_order(row[other], row[at], moved[other], moved[at], seen)
    }
  }
}

proof fn shift_keeps_best_ways(draws: [Gains], rows: [List<Ratio>], seen: [Ratio]) {
  require are_shifted(draws, rows, seen)
  claim tails.best_ways(draws.map(gains => fraction.ratios(gains))) == tails.best_ways(rows)
  decreases draws.size

  if draws.size > 0 {
    shift_keeps_highest(draws[0], rows[0], seen[0])
    shift_keeps_best_ways(draws[1..], rows[1..], seen[1..])
  }
}

// A denominator that suits every score, if the sample `must_be_exact`.
spec fn usual_scale(fault: Fault, cases: [Case]) -> Int {
  claim 1 <= result <= 5040

  if fault is :too_narrow | :too_wide { return 5040 }
  if every case in cases { case.forecasts.size <= 9 } { return 5040 }
  min(2 * cases[0].ranks(), 5040)
}

spec fn suits(scale: Int, fault: Fault, tied: Int, ranks: Int) -> Bool {
  require tied >= 1, ranks >= 2

  if fault is :too_narrow | :too_wide { scale % tied == 0 } else { scale % (2 * ranks) == 0 }
}

proof fn score_is_whole(fault: Fault, below: Int, tied: Int, ranks: Int, scale: Int) {
  require below >= 0, tied >= 1, ranks >= 2, below + tied <= ranks, suits(scale, fault, tied, ranks)
  claim Ratio { top: tied_score(fault, below, tied, ranks), bottom: tied * 2 * ranks }.is_whole_in(
    scale
  )

  tied_score_formula(fault, below, tied, ranks)
  top = tied_score(fault, below, tied, ranks)
  if fault is :too_narrow | :too_wide { prove top % (2 * ranks) == 0 }
}

proof fn small_numbers_divide(number: Int) {
  require 1 <= number <= 10
  claim 5040 % number == 0 and 5040 % (2 * number) == 0
}

proof fn usual_score_is_whole(fault: Fault, cases: [Case], at: Int, wind: Int) {
  require must_be_exact(fault, cases),
    0 <= at < cases.size,
    any one in cases[at].winds() { one == wind }
  claim wind_score(fault, cases[at], wind).is_whole_in(usual_scale(fault, cases))

  (below, tied, ranks) = (cases[at].below(wind), cases[at].tied(wind), cases[at].ranks())
  if tied <= 10 { small_numbers_divide(tied) }
  score_is_whole(fault, below, tied, ranks, usual_scale(fault, cases))
}

proof fn usual_samples_have_small_scale(fault: Fault, cases: [Case], draws: [Gains]) {
  require are_shifted(
    draws,
    cases.map(case => wind_scores(fault, case)),
    cases.map(case => wind_score(fault, case, case.observed)),
  )
  claim if must_be_exact(fault, cases) { odds.are_whole_in(draws, usual_scale(fault, cases)) }

  if must_be_exact(fault, cases) {
    scale = usual_scale(fault, cases)
    prove every at, gains in draws {
      every index, gain in gains { gain.ratio().is_whole_in(scale) }
    } by {
      (case, wind) = (cases[at], cases[at].winds()[index])
      usual_score_is_whole(fault, cases, at, wind)
      usual_score_is_whole(fault, cases, at, case.observed)
      ratio.difference_is_whole(
        gain.ratio(),
        wind_score(fault, case, wind),
        wind_score(fault, case, case.observed),
        scale,
      )
    }
  }
}

proof fn reshuffling_keeps_scores(fault: Fault, case: Case, reshuffled: Case) {
  require is_permutation(case.winds(), reshuffled.winds())
  claim is_permutation(wind_scores(fault, case), wind_scores(fault, reshuffled))

  prove every wind in reshuffled.winds() {
    wind_score(fault, case, wind) == wind_score(fault, reshuffled, wind)
  } by {
    prove case.ranks() == reshuffled.ranks()
    prove case.below(wind) == reshuffled.below(wind) and case.tied(wind) == reshuffled.tied(wind)
  }

  permutation_map(case.winds(), reshuffled.winds(), wind => wind_score(fault, case, wind))
  prove identical(
    reshuffled.winds().map(wind => wind_score(fault, case, wind)),
    wind_scores(fault, reshuffled),
  )
}
