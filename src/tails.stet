// What a tail chance means, for claims. It lists every way, so it's far too slow to run.
import ./ratio { Ratio }

part proofs/tails

// The total for each way of picking one score from each row.
pub spec fn totals(rows: [List<Ratio>]) -> [Ratio] {
  decreases rows.size

  if rows.size == 0 { return [ratio.whole(0)] }
  rests = totals(rows[1..])
  rows[0].flat_map(score => rests.map(rest => score.plus(rest)))
}

// How many of the totals are as high as `target`, or higher.
pub spec fn reaching(all_totals: [Ratio], target: Ratio) -> Int {
  all_totals.count(total => target.is_at_most(total))
}

// Whether `ways` is the least that any of the totals has for a tail.
pub spec fn is_smallest_tail(ways: Int, all_totals: [Ratio]) -> Bool {
  (every total in all_totals { ways <= reaching(all_totals, total) })
    and any total in all_totals { ways == reaching(all_totals, total) }
}

// The number of ways to pick a highest score from every row.
pub spec fn best_ways(rows: [List<Ratio>]) -> Int {
  claim result >= 0
  decreases rows.size

  if rows.size == 0 { return 1 }
  ratio.count_highest(rows[0]) * best_ways(rows[1..])
}
