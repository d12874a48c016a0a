import big { Integer }
import ./helpers { SmallCase, case_of }

fn has_chance(fault: Fault, cases: [Case], expected: Fraction) -> Bool {
  chance = run_test(fault, cases).chance
  chance.is_exact and chance.value.equals(expected)
}

// The model follows the spec's words. It sorts a case's values, hands each tied rank an equal
// weight, and tries every choice of which value was observed. It counts in units that are whole for
// up to six ranks.
const whole_weight = 60
const whole_position = 120

fn model_score(fault: Fault, values: [Int], observed: Int) -> Int {
  var total = 0
  for index, value in values.sorted() {
    if value != observed { continue }
    weight = whole_weight / values.count(other => other == observed)
    position = whole_position * (2 * index + 1) / (2 * values.size)
    is_extreme = index == 0 or index == values.size - 1
    total += weight * match fault {
      :biased_low => position
      :biased_high => -position
      :too_narrow => if is_extreme { 1 } else { 0 }
      :too_wide => if is_extreme { -1 } else { 0 }
    }
  }

  total
}

fn model_chance(fault: Fault, cases: [Case]) -> Fraction {
  var seen = 0, totals: List<Int> = [0]
  for case in cases {
    values: List<Int> = case.forecasts.map(knots => Int(knots)) + [Int(case.observed)]
    seen += model_score(fault, values, case.observed)
    scores = values.map(value => model_score(fault, values, value))
    totals = totals.flat_map(total => scores.map(points => total + points))
  }

  Fraction(totals.count(total => total >= seen), totals.size)
}

test "each chance matches the model" (first: SmallCase, others: List<SmallCase>, fault: Fault) {
  cases = ([first] + others.first_items(4)).map(small => case_of(small, 5))
  expect has_chance(fault, cases, model_chance(fault, cases))
}

test "with one forecast, leaning is the sign test" {
  (over, under) = (Case { observed: 9, forecasts: [5] }, Case { observed: 2, forecasts: [5] })
  cases = List.filled(8, over) + List.filled(2, under)
  expect has_chance(:biased_low, cases, Fraction(1 + 10 + 45, 1024))
  expect has_chance(:biased_high, cases, Fraction(1024 - 1 - 10, 1024))
  expect has_chance(each(Fault.too_narrow, Fault.too_wide), cases, Fraction(1))
}

test "a case with missing forecasts has its own odds" {
  cases = [Case { observed: 9, forecasts: [1, 2, 3, 4] }, Case { observed: 9, forecasts: [1, 2] }]
  expect has_chance(:biased_low, cases, Fraction(1, 5 * 3))
  expect has_chance(:too_narrow, cases, Fraction(2 * 2, 5 * 3))
  expect run_test(:too_narrow, cases).expected.equals(Fraction(6 + 10, 30))
}

test "a calm that three values share is a third of an extreme" {
  cases = [Case { observed: 0, forecasts: [0, 0, 2, 5] }]
  expect run_test(:too_narrow, cases).seen.equals(Fraction(1, 3))
  expect has_chance(:too_narrow, cases, Fraction(4, 5))
  expect has_chance(:biased_high, cases, Fraction(3, 5))
}

test "cases in which everything ties are no evidence of anything" {
  calm = Case { observed: 0, forecasts: [0, 0, 0] }
  expect has_chance(each(Fault.all), List.filled(40, calm), Fraction(1))
}

test "a chance stays exact when it's too small for a float" {
  cases = List.filled(400, Case { observed: 30, forecasts: [1, 2, 3, 4, 5, 6, 7, 8, 9] })
  expect has_chance(
    :too_narrow,
    cases,
    Fraction.of(Integer.from_int(1), Integer.from_int(5).pow(400)),
  )
}
