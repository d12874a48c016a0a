// The laws of fractions that the other proofs use.
part of ratio

pub proof fn equals_is_transitive(a: Ratio, b: Ratio, c: Ratio) {
  require a.equals(b), b.equals(c)
  claim a.equals(c)
}

pub proof fn order_is_transitive(b: Ratio, c: Ratio) {
  claim every a: Ratio {
    if a.is_at_most(b) and b.is_at_most(c) { a.is_at_most(c) }
  }
}

pub proof fn plus_keeps_equal(a: Ratio, b: Ratio, c: Ratio, d: Ratio) {
  require a.equals(b), c.equals(d)
  claim a.plus(c).equals(b.plus(d))
}

pub proof fn minus_keeps_equal(a: Ratio, b: Ratio, c: Ratio, d: Ratio) {
  require a.equals(b), c.equals(d)
  claim a.minus(c).equals(b.minus(d))
}

pub proof fn minus_moves_across(a: Ratio, b: Ratio, c: Ratio) {
  claim a.is_at_most(b.plus(c)) == a.minus(b).is_at_most(c)
  claim b.plus(c).is_at_most(a) == c.is_at_most(a.minus(b))
}

pub proof fn plus_keeps_order(a: Ratio, b: Ratio, more: Ratio) {
  claim a.plus(more).is_at_most(b.plus(more)) == a.is_at_most(b)
}

proof fn plus_regroups(a: Ratio, b: Ratio, c: Ratio, d: Ratio) {
  claim a.plus(b).plus(c.plus(d)) == a.plus(c).plus(b.plus(d))
}

pub proof fn total_from_the_front(ratios: [Ratio]) {
  require ratios.size >= 1
  claim total(ratios) == ratios[0].plus(total(ratios[1..]))
  decreases ratios.size

  if ratios.size > 1 {
    last = ratios.size - 1
    total_from_the_front(ratios[..last])
  }
}

pub proof fn total_of_parts(ratios: [Ratio], parts: [Int], bottom: Int) {
  require bottom > 0, ratios.size == parts.size
  require every at, ratio in ratios { ratio.top == parts[at] and ratio.bottom == bottom }
  claim total(ratios).equals(Ratio { top: parts.sum(), bottom })
  decreases ratios.size

  if ratios.size > 0 {
    total_of_parts(ratios[..ratios.size - 1], parts[..ratios.size - 1], bottom)
  }
}

pub proof fn total_of_sums(sums: [Ratio], a: [Ratio], b: [Ratio]) {
  require sums.size == a.size, sums.size == b.size
  require every at, sum in sums { sum.equals(a[at].plus(b[at])) }
  claim total(sums).equals(total(a).plus(total(b)))
  decreases sums.size

  if sums.size > 0 {
    last = sums.size - 1
    total_of_sums(sums[..last], a[..last], b[..last])
    (rest_a, rest_b) = (total(a[..last]), total(b[..last]))
    plus_keeps_equal(total(sums[..last]), rest_a.plus(rest_b), sums[last], a[last].plus(b[last]))
    plus_regroups(rest_a, rest_b, a[last], b[last])
  }
}

pub proof fn zeros_total_zero(ratios: [Ratio]) {
  require every ratio in ratios { ratio.top == 0 }
  claim total(ratios).top == 0
}

pub proof fn count_highest_is(ratios: [Ratio], best: Ratio) {
  require ratios.has(best), is_highest(best, ratios)
  claim count_highest(ratios) == ratios.count(one => best.is_at_most(one))

  prove every one in ratios { is_highest(one, ratios) == best.is_at_most(one) }
}

pub proof fn shift_keeps_order(a: Ratio, b: Ratio, moved_a: Ratio, moved_b: Ratio, shift: Ratio) {
  require moved_a.equals(a.minus(shift)), moved_b.equals(b.minus(shift))
  claim moved_a.is_at_most(moved_b) == a.is_at_most(b)

  prove a.minus(shift).is_at_most(b.minus(shift)) == a.is_at_most(b)
}

pub proof fn difference_is_whole(difference: Ratio, a: Ratio, b: Ratio, scale: Int) {
  require difference.equals(a.minus(b)), a.is_whole_in(scale), b.is_whole_in(scale)
  claim difference.is_whole_in(scale)

  units = a.top * scale / a.bottom - b.top * scale / b.bottom
  prove a.minus(b).top * scale == units * a.minus(b).bottom
}
