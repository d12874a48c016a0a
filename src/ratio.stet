// The fractions that claims are written in. They're kept apart from `Fraction`, so that a slip in
// the program's arithmetic can't change a claim as well.

// A Ratio isn't kept in lowest terms, so `equals` compares values and `==` compares parts.
pub spec data Ratio { top: Int, bottom: Int } where bottom > 0

pub spec fn whole(number: Int) -> Ratio { Ratio { top: number, bottom: 1 } }

pub spec fn Ratio.plus(self, other: Ratio) -> Ratio {
  Ratio { top: @top * other.bottom + other.top * @bottom, bottom: @bottom * other.bottom }
}

pub spec fn Ratio.minus(self, other: Ratio) -> Ratio {
  Ratio { top: @top * other.bottom - other.top * @bottom, bottom: @bottom * other.bottom }
}

pub spec fn Ratio.equals(self, other: Ratio) -> Bool { @top * other.bottom == other.top * @bottom }

pub spec fn Ratio.is_at_most(self, other: Ratio) -> Bool {
  @top * other.bottom <= other.top * @bottom
}

pub spec fn total(ratios: [Ratio]) -> Ratio {
  last = ratios.last() else return whole(0)
  total(ratios[..ratios.size - 1]).plus(last)
}

pub proof fn equals_is_transitive(a: Ratio, b: Ratio, c: Ratio) {
  require a.equals(b), b.equals(c)
  claim a.equals(c)
}

pub proof fn plus_keeps_equal(a: Ratio, b: Ratio, c: Ratio, d: Ratio) {
  require a.equals(b), c.equals(d)
  claim a.plus(c).equals(b.plus(d))
}

pub proof fn minus_keeps_equal(a: Ratio, b: Ratio, c: Ratio, d: Ratio) {
  require a.equals(b), c.equals(d)
  claim a.minus(c).equals(b.minus(d))
}

pub proof fn minus_moves_across(a: Ratio, b: Ratio, c: Ratio) {
  claim a.is_at_most(b.plus(c)) == a.minus(b).is_at_most(c)
}

proof fn plus_is_associative(a: Ratio, b: Ratio, c: Ratio) {
  claim a.plus(b).plus(c) == a.plus(b.plus(c))
}

proof fn plus_regroups(a: Ratio, b: Ratio, c: Ratio, d: Ratio) {
  claim a.plus(b).plus(c.plus(d)) == a.plus(c).plus(b.plus(d))
}

pub proof fn total_from_the_front(ratios: [Ratio]) {
  require ratios.size >= 1
  claim total(ratios) == ratios[0].plus(total(ratios[1..]))
  decreases ratios.size

  if ratios.size > 1 {
    last = ratios.size - 1
    total_from_the_front(ratios[..last])
    plus_is_associative(ratios[0], total(ratios[1..last]), ratios[last])
  }
}

pub proof fn total_of_parts(ratios: [Ratio], parts: [Int], bottom: Int) {
  require bottom > 0, ratios.size == parts.size
  require every at, ratio in ratios { ratio.top == parts[at] and ratio.bottom == bottom }
  claim total(ratios).equals(Ratio { top: parts.sum(), bottom })
  decreases ratios.size

  if ratios.size > 0 {
    total_of_parts(ratios[..ratios.size - 1], parts[..ratios.size - 1], bottom)
  }
}

pub proof fn total_of_sums(sums: [Ratio], a: [Ratio], b: [Ratio]) {
  require sums.size == a.size, sums.size == b.size
  require every at, sum in sums { sum.equals(a[at].plus(b[at])) }
  claim total(sums).equals(total(a).plus(total(b)))
  decreases sums.size

  if sums.size > 0 {
    last = sums.size - 1
    total_of_sums(sums[..last], a[..last], b[..last])
    (rest_a, rest_b) = (total(a[..last]), total(b[..last]))
    plus_keeps_equal(total(sums[..last]), rest_a.plus(rest_b), sums[last], a[last].plus(b[last]))
    plus_regroups(rest_a, rest_b, a[last], b[last])
  }
}

pub proof fn zeros_total_zero(ratios: [Ratio]) {
  require every ratio in ratios { ratio.top == 0 }
  claim total(ratios).top == 0
}
