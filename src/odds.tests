type Numerator = Int where -12 <= it <= 12
type Denominator = Int where 1 <= it <= 12
type SmallGain = (Numerator, Denominator)
type SmallDraw = (SmallGain, List<SmallGain>)

fn draws_of(rows: [SmallDraw]) -> List<Gains> {
  rows.first_items(5).map(((first, others)) => {
    ([first] + others.first_items(3)).map(((top, bottom)) => Fraction(top % (bottom + 1), bottom))
  })
}

// Tries every way, one at a time.
fn chance_by_hand(draws: [Gains], total: Fraction) -> Fraction {
  if draws.is_empty() {
    return Fraction(if total.numerator.negative { 0 } else { 1 })
  }

  chances = draws[0].map(gain => chance_by_hand(draws[1..], total.add(gain)))
  fraction.sum(chances).divided_by(Fraction(chances.size))
}

test "the chance is the same as trying every way" (rows: List<SmallDraw>) {
  draws = draws_of(rows)
  chance = tail_chance(draws)
  expect chance.is_exact and chance.value.equals(chance_by_hand(draws, Fraction(0)))
}

test "a coarse scale never understates the chance" (rows: List<SmallDraw>, scale: Denominator) {
  draws = draws_of(rows)
  chance = chance_at_scale(draws, scale) else panic("there's no limit")
  exact = chance_by_hand(draws, Fraction(0))
  expect exact.is_at_most(chance.value)
  expect chance.value.equals(exact) or not chance.is_exact
}

test "a total of exactly zero is in the tail, and the least bit below it isn't" {
  tenth: Gains = [Fraction(1, 10)]
  expect tail_chance([tenth, tenth, tenth, [Fraction(-3, 10)]]).value.equals(Fraction(1))
  expect tail_chance([tenth, [Fraction(-100_000_000_001, 1_000_000_000_000)]]).value
    .equals(Fraction(0))
}

test "denominators too large to combine give a bound" {
  draws: List<Gains> = [1_000_000_007, 1_000_000_009, 998_244_353].map(prime => {
    [Fraction(0), Fraction(1 - prime, prime)]
  })

  chance = tail_chance(draws)
  expect not chance.is_exact and chance.value.equals(Fraction(1, 8))
}

test "the coarse bound is within 3% of a small exact chance, for four dozen cases" {
  draws: List<Gains> = List.filled_by(48, index => {
    ranks = if index % 2 == 0 { 11 } else { 13 }
    List.filled_by(ranks, rank => Fraction(rank - 6 - index % 3, ranks))
  })

  exact = tail_chance(draws)
  bound = chance_at_scale(draws, coarse_scale) else panic("there's no limit")
  expect exact.is_exact and exact.value.is_at_most(Fraction(1, 100)) and not bound.is_exact
  expect exact.value.is_at_most(bound.value)
  expect bound.value.times(100).is_at_most(exact.value.times(103))
}

test "the quick test passes a threshold just when the chance does" (
  rows: List<SmallDraw>,
  threshold: (Denominator, Denominator),
) {
  draws = draws_of(rows)
  chance = chance_by_hand(draws, Fraction(0))
  limit = Fraction(threshold.0, threshold.1)
  expect not is_well_below(draws, chance)
  expect tail_passes(draws, limit) == chance.is_at_most(limit)
  expect tail_passes(draws, chance) and not tail_passes(draws, chance.subtract(Fraction(1, 10_000)))
}

test "the quick test doesn't pass a threshold that only the exact chance would, and not its bound" {
  draws: List<Gains> =
    [1_000_000_007, 1_000_000_009, 998_244_353].map(prime => { [Fraction(0), Fraction(-1, prime)] })

  expect chance_by_hand(draws, Fraction(0)).equals(Fraction(1, 8))
  expect tail_chance(draws).value.equals(Fraction(1)) and not tail_passes(draws, Fraction(1, 2))
}
