// How the list of all totals can be counted a row at a time.
part of tails

proof fn reaching_after(score: Ratio, rests: [Ratio], target: Ratio) {
  claim reaching(rests.map(rest => score.plus(rest)), target)
    == reaching(rests, target.minus(score))
  decreases rests.size

  if rests.size > 0 {
    reaching_after(score, rests[1..], target)
    ratio.minus_moves_across(target, score, rests[0])
  }
}

proof fn reaching_after_each(row: [Ratio], rests: [Ratio], target: Ratio) {
  spec joined = row.flat_map(score => rests.map(rest => score.plus(rest)))
  claim reaching(joined, target) == row.sum(score => reaching(rests, target.minus(score)))
  claim joined.size == row.size * rests.size

  decreases row.size

  if row.size > 0 {
    reaching_after_each(row[..row.size - 1], rests, target)
    reaching_after(row[row.size - 1], rests, target)
  }
}

pub proof fn first_row_first(rows: [List<Ratio>], target: Ratio) {
  require rows.size >= 1
  claim reaching(totals(rows), target)
    == rows[0].sum(score => reaching(totals(rows[1..]), target.minus(score)))
  claim totals(rows).size == rows[0].size * totals(rows[1..]).size

  reaching_after_each(rows[0], totals(rows[1..]), target)
}

spec fn highest(row: [Ratio]) -> Ratio {
  decreases row.size

  if row.size <= 1 { return row.first() else ratio.whole(0) }
  other = highest(row[1..])
  if other.is_at_most(row[0]) { row[0] } else { other }
}

proof fn highest_is_highest(row: [Ratio]) {
  require row.size >= 1
  claim row.has(highest(row)) and ratio.is_highest(highest(row), row)
  decreases row.size

  if row.size > 1 { highest_is_highest(row[1..]) }
}

spec fn best_total(rows: [List<Ratio>]) -> Ratio {
  decreases rows.size

  if rows.size == 0 { return ratio.whole(0) }
  highest(rows[0]).plus(best_total(rows[1..]))
}

proof fn joined_has(row: [Ratio], rests: [Ratio], first: Ratio, last: Ratio) {
  require row.has(first), rests.has(last)
  claim row.flat_map(score => rests.map(rest => score.plus(rest))).has(first.plus(last))
}

proof fn best_total_is_possible(rows: [List<Ratio>]) {
  require every row in rows { row.size >= 1 }
  claim totals(rows).has(best_total(rows))
  decreases rows.size

  if rows.size > 0 {
    best_total_is_possible(rows[1..])
    highest_is_highest(rows[0])
    joined_has(rows[0], totals(rows[1..]), highest(rows[0]), best_total(rows[1..]))
  }
}

// Where a target stands after one row's score, if `best` and `rest` are the most that can be had.
proof fn target_after(target: Ratio, score: Ratio, best: Ratio, rest: Ratio) {
  require score.is_at_most(best)
  claim if best.is_at_most(score) {
    target.is_at_most(best.plus(rest)) == target.minus(score).is_at_most(rest)
      and best.plus(rest).is_at_most(target) == rest.is_at_most(target.minus(score))
  }

  claim if best.plus(rest).is_at_most(target) { rest.is_at_most(target.minus(score)) }
  claim if best.plus(rest).is_at_most(target) and target.minus(score).is_at_most(rest) {
    best.is_at_most(score)
  }

  ratio.minus_moves_across(target, score, rest)
  ratio.plus_keeps_order(score, best, rest)
}

// The best ways reach any target that can be reached, and no other way reaches the best total.
proof fn only_best_ways_reach_best(rows: [List<Ratio>], target: Ratio) {
  require every row in rows { row.size >= 1 }

  spec least = if target.is_at_most(best_total(rows)) { best_ways(rows) } else { 0 }
  claim reaching(totals(rows), target) >= least
  claim if best_total(rows).is_at_most(target) { reaching(totals(rows), target) == least }

  decreases rows.size

  if rows.size > 0 {
    (row, rests, best) = (rows[0], totals(rows[1..]), highest(rows[0]))
    share = if target.is_at_most(best_total(rows)) { best_ways(rows[1..]) } else { 0 }
    first_row_first(rows, target)
    highest_is_highest(row)
    ratio.count_highest_is(row, best)
    prove every score in row {
      reaching(rests, target.minus(score)) >= (if best.is_at_most(score) { share } else { 0 })
        and if best_total(rows).is_at_most(target) {
          reaching(rests, target.minus(score)) == (if best.is_at_most(score) { share } else { 0 })
        }
    } by {
      only_best_ways_reach_best(rows[1..], target.minus(score))
      target_after(target, score, best, best_total(rows[1..]))
    }

    prove row.sum(score => if best.is_at_most(score) { share } else { 0 })
      == row.count(score => best.is_at_most(score)) * share
    sum_le(
      row,
      score => if best.is_at_most(score) { share } else { 0 },
      score => reaching(rests, target.minus(score)),
    )
    if best_total(rows).is_at_most(target) {
      sum_same(
        row,
        score => if best.is_at_most(score) { share } else { 0 },
        score => reaching(rests, target.minus(score)),
      )
    }
  }
}

pub proof fn best_ways_are_smallest_tail(rows: [List<Ratio>], target: Ratio) {
  require every row in rows { row.size >= 1 }
  claim is_smallest_tail(best_ways(rows), totals(rows))
  claim reaching(totals(rows), target) == 0 or reaching(totals(rows), target) >= best_ways(rows)

  best_total_is_possible(rows)
  only_best_ways_reach_best(rows, target)
  only_best_ways_reach_best(rows, best_total(rows))
  prove every total in totals(rows) { best_ways(rows) <= reaching(totals(rows), total) } by {
    only_best_ways_reach_best(rows, total)
    prove reaching(totals(rows), total) >= 1
  }
}

pub proof fn best_ways_from_the_back(rows: [List<Ratio>]) {
  require rows.size >= 1
  claim best_ways(rows)
    == best_ways(rows[..rows.size - 1]) * ratio.count_highest(rows[rows.size - 1])
  decreases rows.size

  if rows.size > 1 { best_ways_from_the_back(rows[1..]) }
}

pub proof fn order_in_rows_is_ignored(a: [List<Ratio>], b: [List<Ratio>], target: Ratio) {
  require a.size == b.size, every at, row in a { is_permutation(row, b[at]) }
  claim totals(a).size == totals(b).size
  claim reaching(totals(a), target) == reaching(totals(b), target)
  decreases a.size

  if a.size > 0 {
    (rests_a, rests_b) = (totals(a[1..]), totals(b[1..]))
    first_row_first(a, target)
    first_row_first(b, target)
    order_in_rows_is_ignored(a[1..], b[1..], target)
    prove every score in a[0] {
      reaching(rests_a, target.minus(score)) == reaching(rests_b, target.minus(score))
    } by {
      order_in_rows_is_ignored(a[1..], b[1..], target.minus(score))
    }

    permutation_sum(a[0], b[0], score => reaching(rests_b, target.minus(score)))
  }
}
