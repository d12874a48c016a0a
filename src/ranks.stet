// Where an observed wind stands among its forecasts.
import ./fraction { Fraction }
import ./ratio { Ratio }

part proofs/ranks

// A higher number is likely to be a code for "missing", such as 999.
// Claims write 250 out on purpose, so that a change here can't quietly change what they promise.
pub const max_knots = 250

pub type Knots = Int where 0 <= it <= max_knots

// One observed wind, with the forecasts that were made for it. Missing ones aren't listed.
// The date is only compared with other cases', and plays no part in ranking.
pub data Case { observed: Knots, forecasts: List<Knots>, date: Text? = none }
  where forecasts.size >= 1

// Claims describe a case by these, and not by the code that places its wind.
pub spec fn Case.winds(self) -> [Knots] { @forecasts + [@observed] }
pub spec fn Case.ranks(self) -> Int { @forecasts.size + 1 }
pub spec fn Case.below(self, wind: Int) -> Int { @winds().count(other => other < wind) }
pub spec fn Case.tied(self, wind: Int) -> Int { @winds().count(other => other == wind) }

// A run of tied ranks. Of a case's `ranks` values, `below` are lower, and `tied` are equal. That
// includes the value itself, so `tied` is 1 if nothing ties with it.
pub data Place { below: Size, tied: Size, ranks: Size }
  where tied >= 1 and ranks >= 2 and below + tied <= ranks

// Returns the place of the observed wind.
pub fn Case.place(self) -> Place {
  claim result.ranks == @forecasts.size + 1
  claim result.below == @forecasts.count(forecast => forecast < @observed)
  claim result.tied == @forecasts.count(forecast => forecast == @observed) + 1

  place_of(@observed, @values())
}

// Returns a place for each of the case's values, as if that one had been the observed wind. If the
// forecasts are sound, these are equally likely.
pub fn Case.possible_places(self) -> List<Place> {
  claim result.size == @forecasts.size + 1
  claim result.has(@place())
  claim every at, value in @values() {
    result[at].ranks == result.size
      and result[at].below == @values().count(other => other < value)
      and result[at].tied == @values().count(other => other == value)
  }

  values = @values()
  values.map(value => place_of(value, values))
}

fn Case.values(self) -> List<Knots> { @forecasts + [@observed] }

fn place_of(value: Knots, values: [Knots]) -> Place {
  require values.size >= 2, values.has(value)

  Place {
    below: values.count(other => other < value),
    tied: values.count(other => other == value),
    ranks: values.size,
  }
}

// How much of a run of tied ranks lies in a bin, on a scale of `ranks * bins`.
spec fn overlap(below: Int, tied: Int, ranks: Int, bin: Int, bins: Int) -> Int {
  max(min((below + tied) * bins, (bin + 1) * ranks) - max(below * bins, bin * ranks), 0)
}

// The number of parts that `parts_in_bin` divides a case into.
fn Place.parts(self, bins: Int) -> Int { @tied * bins }

// Returns how many of the case's parts fall in one of `bins` equal bins, counted from 0. The case's
// own ranks are stretched to span the bins, so that cases of any size can share a histogram.
fn Place.parts_in_bin(self, bin: Int, bins: Int) -> Int {
  require 0 <= bin < bins
  claim result >= 0 and result == overlap(@below, @tied, @ranks, bin, bins)

  // With a bin for each rank, the tied ranks get equal shares and the others get nothing.
  claim if bins == @ranks {
    result * @tied == if @below <= bin < @below + @tied { @tied * bins } else { 0 }
  }

  start = max(@below * bins, bin * @ranks)
  end = min((@below + @tied) * bins, (bin + 1) * @ranks)
  max(end - start, 0)
}

// Returns the case's parts in each bin.
fn Place.parts_by_bin(self, bins: Int) -> List<Int> {
  require bins >= 1
  claim result.size == bins
  claim every bin, parts in result { parts == overlap(@below, @tied, @ranks, bin, bins) }

  // Each case weighs exactly one, however many values tie and however many are missing.
  claim result.sum() == @tied * bins

  var by_bin = List<Int>()
  for bin in 0..bins {
    invariant by_bin.sum() == min(max(bin * @ranks - @below * bins, 0), @tied * bins)

    by_bin.push(@parts_in_bin(bin, bins))
  }

  by_bin
}

// How much of a case belongs in one of `bins` equal bins.
pub spec fn Case.share(self, bin: Int, bins: Int) -> Ratio {
  require bins >= 1

  (below, tied) = (@below(@observed), @tied(@observed))
  Ratio { top: overlap(below, tied, @ranks(), bin, bins), bottom: tied * bins }
}

// With a bin for each rank, the tied ranks get equal shares and the others get nothing.
pub proof fn tied_ranks_share_equally(case: Case, rank: Int) {
  spec below = case.below(case.observed)
  spec tied = case.tied(case.observed)
  claim case.share(rank, case.ranks())
    .equals(Ratio { top: if below <= rank < below + tied { 1 } else { 0 }, bottom: tied })
}

// Returns the weight on each rank, from the lowest, with as many ranks as the fullest case has.
pub fn histogram(cases: [Case]) -> List<Fraction> {
  claim every case in cases { case.ranks() <= result.size }
  claim result.size == 0 or any case in cases { case.ranks() == result.size }
  claim every bin, weight in result {
    weight.ratio().equals(ratio.total(cases.map(case => case.share(bin, result.size))))
  }

  // No weight is lost or made up.
  claim fraction.total(result).equals(ratio.whole(cases.size))

  bins = cases.map(case => case.place().ranks).max() else return []

  var weights = List.filled(bins, Fraction(0))
  proof ratio.zeros_total_zero(weights.map(weight => weight.ratio()))
  for at, case in cases {
    // Each case so far has added exactly one.
    invariant fraction.total(weights).equals(ratio.whole(at))
    invariant every bin, weight in weights {
      weight.ratio().equals(ratio.total(cases[..at].map(done => done.share(bin, bins))))
    }

    spec before = weights
    shares = case.shares(bins)
    add_shares(edit weights, shares)
    proof adds_one(weights, before, shares, at)
    prove every bin, weight in weights {
      weight.ratio().equals(ratio.total(cases[..at + 1].map(done => done.share(bin, bins))))
    } by {
      earlier = ratio.total(cases[..at].map(done => done.share(bin, bins)))
      share = case.share(bin, bins)
      ratio.plus_keeps_equal(before[bin].ratio(), earlier, share, share)
      ratio.equals_is_transitive(
        weight.ratio(),
        before[bin].ratio().plus(share),
        earlier.plus(share),
      )
    }
  }

  weights
}

// Returns the case's weight in each bin.
fn Case.shares(self, bins: Int) -> List<Fraction> {
  require bins >= 1
  claim result.size == bins
  claim every bin, share in result { share.ratio() == @share(bin, bins) }

  // Each case weighs exactly one, however many values tie and however many are missing.
  claim fraction.total(result).equals(ratio.whole(1))

  place = @place()
  prove place.below == @below(@observed) and place.tied == @tied(@observed)
  (by_bin, all_parts) = (place.parts_by_bin(bins), place.parts(bins))
  shares = by_bin.map(parts => Fraction(parts, all_parts))
  proof ratio.total_of_parts(shares.map(share => share.ratio()), by_bin, all_parts)
  shares
}

fn add_shares(edit weights: List<Fraction>, shares: [Fraction]) {
  require weights.size == shares.size
  claim weights.size == shares.size
  claim every bin, weight in weights {
    weight.ratio().equals((old weights)[bin].ratio().plus(shares[bin].ratio()))
  }

  for bin, share in shares {
    if not share.numerator.is_zero() { weights[bin] = weights[bin].add(share) }
  }
}
