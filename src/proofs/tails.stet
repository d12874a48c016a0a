// How the list of all totals can be counted a row at a time.
part of tails

proof fn reaching_after(score: Ratio, rests: [Ratio], target: Ratio) {
  claim reaching(rests.map(rest => score.plus(rest)), target)
    == reaching(rests, target.minus(score))
  decreases rests.size

  if rests.size > 0 {
    reaching_after(score, rests[1..], target)
    ratio.minus_moves_across(target, score, rests[0])
  }
}

proof fn reaching_after_each(row: [Ratio], rests: [Ratio], target: Ratio) {
  spec joined = row.flat_map(score => rests.map(rest => score.plus(rest)))
  claim reaching(joined, target) == row.sum(score => reaching(rests, target.minus(score)))
  claim joined.size == row.size * rests.size

  decreases row.size

  if row.size > 0 {
    reaching_after_each(row[..row.size - 1], rests, target)
    reaching_after(row[row.size - 1], rests, target)
  }
}

pub proof fn first_row_first(rows: [List<Ratio>], target: Ratio) {
  require rows.size >= 1
  claim reaching(totals(rows), target)
    == rows[0].sum(score => reaching(totals(rows[1..]), target.minus(score)))
  claim totals(rows).size == rows[0].size * totals(rows[1..]).size

  reaching_after_each(rows[0], totals(rows[1..]), target)
}
