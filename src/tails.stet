// What a tail chance means, for claims. It lists every way, so it's far too slow to run.
import ./ratio { Ratio }

part proofs/tails

// The total for each way of picking one score from each row.
pub spec fn totals(rows: [List<Ratio>]) -> [Ratio] {
  decreases rows.size

  if rows.size == 0 { return [ratio.whole(0)] }
  rests = totals(rows[1..])
  rows[0].flat_map(score => rests.map(rest => score.plus(rest)))
}

// How many of the totals are as high as `target`, or higher.
pub spec fn reaching(all_totals: [Ratio], target: Ratio) -> Int {
  all_totals.count(total => target.is_at_most(total))
}
