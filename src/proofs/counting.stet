// Why merging totals and reordering draws leave the count as it was.
part of counting

// The ways to finish at zero or more, from all the totals of a distribution.
spec fn ways_left(entries: [MapEntry<Int, Integer>], rest: [Draw]) -> Int {
  entries.sum(entry => entry.value.value() * ways_from(rest, entry.key))
}

spec fn repeated_ways(repeats: [Repeat], rest: [Draw], total: Int) -> Int {
  repeats.sum(repeat => repeat.count * ways_from(rest, total + repeat.gain))
}

spec fn divides(step: Int, number: Int) -> Bool {
  if step == 0 { number == 0 } else { number % step == 0 }
}

spec fn divides_all(step: Int, gains: [Int]) -> Bool {
  every gain in gains { divides(step, gain) }
}

proof fn divisor_divides_all(divisor: Int, step: Int, gains: [Int]) {
  require divisor >= 0, step >= 0, divides(divisor, step), divides_all(step, gains)
  claim divides_all(divisor, gains)
}

proof fn too_far_behind(draws: [Draw], total: Int) {
  require total + draws.sum(highest) < 0
  claim ways_from(draws, total) == 0
  decreases draws.size

  if draws.size > 0 {
    prove every gain in draws[0] { ways_from(draws[1..], total + gain) == 0 } by {
      too_far_behind(draws[1..], total + gain)
    }
  }
}

proof fn safely_ahead(draws: [Draw], a: Int, b: Int) {
  require a == b or min(a, b) + draws.sum(lowest) >= 0
  claim ways_from(draws, a) == ways_from(draws, b)
  decreases draws.size

  if draws.size > 0 {
    prove every gain in draws[0] {
      ways_from(draws[1..], a + gain) == ways_from(draws[1..], b + gain)
    } by {
      safely_ahead(draws[1..], a + gain, b + gain)
    }
  }
}

proof fn within_a_step(draws: [Draw], step: Int, total: Int, excess: Int) {
  require 0 <= excess < step, total % step == 0, every draw in draws { divides_all(step, draw) }
  claim ways_from(draws, total + excess) == ways_from(draws, total)
  decreases draws.size

  if draws.size > 0 {
    prove every gain in draws[0] {
      ways_from(draws[1..], total + excess + gain) == ways_from(draws[1..], total + gain)
    } by {
      within_a_step(draws[1..], step, total + gain, excess)
    }
  }
}

// Any one draw can be made first.
proof fn draw_first(draws: [Draw], at: Int, total: Int) {
  require 0 <= at < draws.size
  claim ways_from(draws, total) == draws[at].sum(gain => ways_from(draws.without(at), total + gain))
  decreases draws.size

  if at > 0 {
    others = draws[1..].without(at - 1)
    prove every first in draws[0] {
      ways_from(draws[1..], total + first)
        == draws[at].sum(gain => ways_from(others, total + first + gain))
    } by {
      draw_first(draws[1..], at - 1, total + first)
    }

    sum_by_rows_or_columns(
      draws[0],
      draws[at],
      (first, gain) => ways_from(others, total + first + gain),
      first => ways_from(draws[1..], total + first),
      gain => ways_from(draws.without(at), total + gain),
    )
  }
}

proof fn order_is_ignored(a: [Draw], b: [Draw], total: Int) {
  require is_permutation(a, b)
  claim ways_from(a, total) == ways_from(b, total)
  decreases a.size

  if a.size > 0 and b.find_where(draw => identical(draw, a[0])) is some(at) {
    draw_first(b, at, total)
    prove every gain in a[0] {
      ways_from(a[1..], total + gain) == ways_from(b.without(at), total + gain)
    } by {
      order_is_ignored(a[1..], b.without(at), total + gain)
    }
  }
}
