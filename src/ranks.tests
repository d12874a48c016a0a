import ./helpers { SmallCase, case_of }

type Bins = Int where 1 <= it <= 60

test "a wind is placed among unsorted forecasts" {
  forecasts: List<Knots> = [12, 8, 10, 10]
  expect Case { observed: 0, forecasts }.place() == Place { below: 0, tied: 1, ranks: 5 }
  expect Case { observed: 10, forecasts }.place() == Place { below: 1, tied: 3, ranks: 5 }
  expect Case { observed: 13, forecasts }.place() == Place { below: 4, tied: 1, ranks: 5 }
}

test "the possible places keep the case's ties" {
  calm = Place { below: 0, tied: 2, ranks: 3 }
  expect Case { observed: 0, forecasts: [7, 0] }.possible_places()
    == [Place { below: 2, tied: 1, ranks: 3 }, calm, calm]
}

test "tied ranks share a case equally" {
  expect Place { below: 1, tied: 3, ranks: 5 }.parts_by_bin(5) == [0, 5, 5, 5, 0]
}

test "a case with fewer ranks is stretched over the bins" {
  expect Place { below: 1, tied: 1, ranks: 2 }.parts_by_bin(5) == [0, 0, 1, 2, 2]
}

test "sound forecasts fill every bin equally" (small: SmallCase, bins: Bins) {
  places = case_of(small, 10).possible_places()

  common = 27_720  // Every number of ties up to 11 divides this.
  for bin in 0..bins {
    weight = places.sum(place => place.parts_by_bin(bins)[bin] * (common / place.tied))
    expect weight == common * places.size
  }
}

test "a histogram weighs exactly as much as its cases" (rows: List<SmallCase>) {
  cases = rows.map(small => case_of(small, 10))
  total = fraction.sum(histogram(cases))
  expect total.equals(Fraction(cases.size))
}

test "a histogram adds up tied and stretched cases, whichever is the fullest" {
  tied = Case { observed: 6, forecasts: [8, 6, 6] }
  short = Case { observed: 4, forecasts: [3] }
  weights = histogram(each([tied, short], [short, tied]))
  expect weights.size == 4
  for bin, sixths in [2, 2, 5, 3] { expect weights[bin].equals(Fraction(sixths, 6)) }
}
