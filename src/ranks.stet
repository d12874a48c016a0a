// Where an observed wind stands among its forecasts.
import ./fraction { Fraction }

pub type Knots = Int where it >= 0

// One observed wind, with the forecasts that were made for it. Missing ones aren't listed.
pub data Case { observed: Knots, forecasts: List<Knots> } where forecasts.size >= 1

// A run of tied ranks. Of a case's `ranks` values, `below` are lower, and `tied` are equal. That
// includes the value itself, so `tied` is 1 if nothing ties with it.
pub data Place { below: Size, tied: Size, ranks: Size }
  where tied >= 1 and ranks >= 2 and below + tied <= ranks

// Returns the place of the observed wind.
pub fn Case.place(self) -> Place {
  claim result.ranks == @forecasts.size + 1
  claim result.below == @forecasts.count(forecast => forecast < @observed)
  claim result.tied == @forecasts.count(forecast => forecast == @observed) + 1

  place_of(@observed, @values())
}

// Returns a place for each of the case's values, as if that one had been the observed wind. If the
// forecasts are sound, these are equally likely.
pub fn Case.possible_places(self) -> List<Place> {
  claim result.size == @forecasts.size + 1
  claim result.has(@place())
  claim every at, value in @values() {
    result[at].ranks == result.size
      and result[at].below == @values().count(other => other < value)
      and result[at].tied == @values().count(other => other == value)
  }

  values = @values()
  values.map(value => place_of(value, values))
}

fn Case.values(self) -> List<Knots> { @forecasts + [@observed] }

fn place_of(value: Knots, values: [Knots]) -> Place {
  require values.size >= 2, values.has(value)

  Place {
    below: values.count(other => other < value),
    tied: values.count(other => other == value),
    ranks: values.size,
  }
}

// The number of parts that `parts_in_bin` divides a case into.
fn Place.parts(self, bins: Int) -> Int { @tied * bins }

// Returns how many of the case's parts fall in one of `bins` equal bins, counted from 0. The case's
// own ranks are stretched to span the bins, so that cases of any size can share a histogram.
fn Place.parts_in_bin(self, bin: Int, bins: Int) -> Int {
  require 0 <= bin < bins
  claim result >= 0

  // With a bin for each rank, the tied ranks get equal shares and the others get nothing.
  claim if bins == @ranks {
    result * @tied == if @below <= bin < @below + @tied { @parts(bins) } else { 0 }
  }

  start = max(@below * bins, bin * @ranks)
  end = min((@below + @tied) * bins, (bin + 1) * @ranks)
  max(end - start, 0)
}

// Returns the case's parts in each bin.
fn Place.spread(self, bins: Int) -> List<Int> {
  require bins >= 1
  claim result.size == bins
  claim every bin, parts in result { parts == @parts_in_bin(bin, bins) }

  // Each case weighs exactly one, however many values tie and however many are missing.
  claim result.sum() == @parts(bins)

  var spread = List<Int>()
  for bin in 0..bins {
    invariant spread.sum() == min(max(bin * @ranks - @below * bins, 0), @tied * bins)

    spread.push(@parts_in_bin(bin, bins))
  }

  spread
}

// Returns the weight on each rank, from the lowest, with as many ranks as the fullest case has.
pub fn histogram(cases: [Case]) -> List<Fraction> {
  places = cases.map(case => case.place())
  bins = places.map(place => place.ranks).max() else return []

  var weights = List.filled(bins, Fraction(0))
  for place in places {
    for bin, parts in place.spread(bins) {
      if parts > 0 {
        weights[bin] = weights[bin].add(Fraction(parts, place.parts(bins)))
      }
    }
  }

  weights
}
