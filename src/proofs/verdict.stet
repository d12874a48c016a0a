// Which totals pass a threshold, and how many of them can.
part of verdict

proof fn smallest_tail_decides(ways: Int, totals: [Ratio], threshold: Ratio) {
  require tails.is_smallest_tail(ways, totals)
  claim (ways * threshold.bottom <= threshold.top * totals.size)
    == any total in totals { passes(totals, total, threshold) }
}

spec fn lowest(totals: [Ratio]) -> Ratio {
  decreases totals.size

  if totals.size <= 1 { return totals.first() else ratio.whole(0) }
  other = lowest(totals[1..])
  if totals[0].is_at_most(other) { totals[0] } else { other }
}

proof fn lowest_is_lowest(totals: [Ratio]) {
  require totals.size >= 1
  claim totals.has(lowest(totals)) and every total in totals { lowest(totals).is_at_most(total) }
  decreases totals.size

  if totals.size > 1 { lowest_is_lowest(totals[1..]) }
}

// All the totals that pass are in the tail of the lowest one that does.
proof fn few_totals_pass(totals: [Ratio], threshold: Ratio) {
  require threshold.top >= 0
  claim totals.count(total => passes(totals, total, threshold)) * threshold.bottom
    <= threshold.top * totals.size

  passing = totals.filter(total => passes(totals, total, threshold))
  if passing.size > 0 {
    lowest_is_lowest(passing)
    least = lowest(passing)
    prove every total in totals {
      if passes(totals, total, threshold) { least.is_at_most(total) }
    }
  }
}
