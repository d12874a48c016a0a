// Why counting in whole units gives the exact tail, or more than it if gains were rounded up.
part of odds

spec fn units(gain: Fraction, scale: Int) -> Int { (gain.top() * scale).ceil_div(gain.bottom()) }

spec fn is_scaled(scaled: [counting.Draw], draws: [Gains], scale: Int) -> Bool {
  scaled.size == draws.size
    and every at, gains in draws { scaled[at] == gains.map(gain => units(gain, scale)) }
}

proof fn rounding_up_adds_ways(
  draws: [Gains],
  scaled: [counting.Draw],
  scale: Int,
  top: Int,
  bottom: Int,
  total: Int,
) {
  require scale >= 1, bottom >= 1, is_scaled(scaled, draws, scale), top * scale <= total * bottom
  claim tail_ways(draws, top, bottom) <= counting.ways_from(scaled, total)
  decreases draws.size

  if draws.size > 0 {
    prove every gain in draws[0] {
      tail_ways(draws[1..], top * gain.bottom() + gain.top() * bottom, bottom * gain.bottom())
        <= counting.ways_from(scaled[1..], total + units(gain, scale))
    } by {
      rounding_up_adds_ways(
        draws[1..],
        scaled[1..],
        scale,
        top * gain.bottom() + gain.top() * bottom,
        bottom * gain.bottom(),
        total + units(gain, scale),
      )
    }

    prove counting.ways_from(scaled, total)
      == draws[0].sum(gain => counting.ways_from(scaled[1..], total + units(gain, scale)))
  }
}

proof fn rounding_adds_under_a_unit(
  draws: [Gains],
  scaled: [counting.Draw],
  scale: Int,
  top: Int,
  bottom: Int,
  total: Int,
) {
  require scale >= 1, bottom >= 1, is_scaled(scaled, draws, scale)
  require top * scale >= (total + draws.size) * bottom
  claim tail_ways(draws, top, bottom) >= counting.ways_from(scaled, total)
  decreases draws.size

  if draws.size > 0 {
    prove every gain in draws[0] {
      tail_ways(draws[1..], top * gain.bottom() + gain.top() * bottom, bottom * gain.bottom())
        >= counting.ways_from(scaled[1..], total + units(gain, scale))
    } by {
      rounding_adds_under_a_unit(
        draws[1..],
        scaled[1..],
        scale,
        top * gain.bottom() + gain.top() * bottom,
        bottom * gain.bottom(),
        total + units(gain, scale),
      )
    }

    prove counting.ways_from(scaled, total)
      == draws[0].sum(gain => counting.ways_from(scaled[1..], total + units(gain, scale)))
  }
}

proof fn whole_units_keep_ways(
  draws: [Gains],
  scaled: [counting.Draw],
  scale: Int,
  top: Int,
  bottom: Int,
  total: Int,
) {
  require scale >= 1, bottom >= 1, is_scaled(scaled, draws, scale), top * scale == total * bottom
  require every gains in draws {
    every gain in gains { units(gain, scale) * gain.bottom() == gain.top() * scale }
  }

  claim tail_ways(draws, top, bottom) == counting.ways_from(scaled, total)
  decreases draws.size

  if draws.size > 0 {
    prove every gain in draws[0] {
      tail_ways(draws[1..], top * gain.bottom() + gain.top() * bottom, bottom * gain.bottom())
        == counting.ways_from(scaled[1..], total + units(gain, scale))
    } by {
      whole_units_keep_ways(
        draws[1..],
        scaled[1..],
        scale,
        top * gain.bottom() + gain.top() * bottom,
        bottom * gain.bottom(),
        total + units(gain, scale),
      )
    }

    prove counting.ways_from(scaled, total)
      == draws[0].sum(gain => counting.ways_from(scaled[1..], total + units(gain, scale)))
  }
}

// If each draw ends with a gain of zero, picking those is one way to reach the tail.
pub proof fn tail_is_not_empty(draws: [Gains], top: Int, bottom: Int) {
  require bottom >= 1, every gains in draws { gains[gains.size - 1].top() == 0 }
  claim tail_ways(draws, top, bottom) >= if top >= 0 { 1 } else { 0 }
  decreases draws.size

  if draws.size > 0 {
    prove every gain in draws[0] {
      tail_ways(draws[1..], top * gain.bottom() + gain.top() * bottom, bottom * gain.bottom())
        >= if top >= 0 and gain.top() == 0 { 1 } else { 0 }
    } by {
      tail_is_not_empty(
        draws[1..],
        top * gain.bottom() + gain.top() * bottom,
        bottom * gain.bottom(),
      )
    }
  }
}

pub proof fn all_ways_from_the_front(draws: [Gains]) {
  require draws.size >= 1
  claim all_ways(draws) == draws[0].size * all_ways(draws[1..])
  decreases draws.size

  if draws.size > 1 { all_ways_from_the_front(draws[..draws.size - 1]) }
}
