// The fractions that claims are written in. They're kept apart from `Fraction`, so that a slip in
// the program's arithmetic can't change a claim as well.
part proofs/ratio

// A Ratio isn't kept in lowest terms, so `equals` compares values and `==` compares parts.
pub spec data Ratio { top: Int, bottom: Int } where bottom > 0

pub spec fn whole(number: Int) -> Ratio { Ratio { top: number, bottom: 1 } }

pub spec fn Ratio.plus(self, other: Ratio) -> Ratio {
  Ratio { top: @top * other.bottom + other.top * @bottom, bottom: @bottom * other.bottom }
}

pub spec fn Ratio.minus(self, other: Ratio) -> Ratio {
  Ratio { top: @top * other.bottom - other.top * @bottom, bottom: @bottom * other.bottom }
}

pub spec fn Ratio.equals(self, other: Ratio) -> Bool { @top * other.bottom == other.top * @bottom }

pub spec fn Ratio.is_at_most(self, other: Ratio) -> Bool {
  @top * other.bottom <= other.top * @bottom
}

// Whether this is a multiple of 1 / `scale`.
pub spec fn Ratio.is_whole_in(self, scale: Int) -> Bool { @top * scale % @bottom == 0 }

pub spec fn total(ratios: [Ratio]) -> Ratio {
  last = ratios.last() else return whole(0)
  total(ratios[..ratios.size - 1]).plus(last)
}

pub spec fn is_highest(candidate: Ratio, ratios: [Ratio]) -> Bool {
  every other in ratios { other.is_at_most(candidate) }
}

pub spec fn count_highest(ratios: [Ratio]) -> Int { ratios.count(one => is_highest(one, ratios)) }
