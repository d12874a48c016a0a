// Why trying the biases in turn finds the hardest test.
part of correction

// Whether each of the test's chances is at least that of these draws.
spec fn covers(test: Test, draws: [Gains]) -> Bool {
  odds.exact_tail(draws).is_at_most(test.chance.value.ratio())
    and odds.least_tail(draws).is_at_most(test.smallest_chance.ratio())
}

// Whether they're at least those at each of these biases.
spec fn covers_each(test: Test, fault: Fault, cases: [Case], biases: [Bias]) -> Bool {
  every knots in biases {
    faults.exact_chance(fault, bias.without(cases, knots)).is_at_most(test.chance.value.ratio())
      and faults.least_chance(fault, bias.without(cases, knots))
        .is_at_most(test.smallest_chance.ratio())
  }
}

// Whether each of the test's chances is that of a bias that's tried, unless it's a bound.
spec fn has_tried_chances(test: Test, fault: Fault, cases: [Case], found: Correction) -> Bool {
  (chance, smallest) = (test.chance.value.ratio(), test.smallest_chance.ratio())
  (if test.chance.is_exact {
    any knots in -250..=250 {
      found.tries(knots) and faults.exact_chance(fault, bias.without(cases, knots)) == chance
    }
  })
    and any knots in -250..=250 {
      found.tries(knots) and faults.least_chance(fault, bias.without(cases, knots)) == smallest
    }
}

proof fn order_has_each_bias_tried(found: Correction, order: [Bias]) {
  require every knots: Bias { order.has(knots) == found.is_between_limits(knots) }
  claim every knots: Bias {
    if found.tries(knots) { ([found.estimate] + order).has(knots) }
  }
}
