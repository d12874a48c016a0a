// Counts the ways that independent draws can add up to zero or more.
import big { Integer }

part proofs/counting

// The gains that one draw can give, which are equally likely. A gain may be listed more than once.
pub type Draw = List<Int>

// A chance distribution: the number of ways to reach each total.
type Distribution = Map<Int, Integer>

data Repeat { gain: Int, count: Int }

// What some draws can add up to. Each total is a multiple of `step`, from `low` to `high`.
data Reach { low: Int, high: Int, step: Int }

spec fn Reach.describes(self, draws: [Draw]) -> Bool {
  @low == draws.sum(lowest)
    and @high == draws.sum(highest)
    and @step >= 1
    and every draw in draws { divides_all(@step, draw) }
}

// The number of ways to pick one gain from each draw that take `total` to zero or more.
pub spec fn ways_from(draws: [Draw], total: Int) -> Int {
  decreases draws.size

  if draws.size == 0 {
    return if total >= 0 { 1 } else { 0 }
  }

  draws[0].sum(gain => ways_from(draws[1..], total + gain))
}

// Returns the number of ways to pick one gain from each draw so that they add up to zero or more.
// Gives up, and returns none, if that means keeping more than `max_totals` different totals.
pub fn count_ways(draws: [Draw], max_totals: Int? = none) -> Integer? {
  claim if result is some(count) { count.value() == ways_from(draws, 0) }
  claim if max_totals is none { result is not none }

  var distribution = Distribution()
  distribution[0] = Integer.from_int(1)
  ordered = in_cheap_order(draws)
  proof order_is_ignored(draws, ordered, 0)
  for at, draw in ordered {
    invariant ways_left(distribution.entry_list(), ordered[at..]) == ways_from(draws, 0)

    rest = ordered[at + 1..]
    distribution = try after_draw(distribution, draw, rest, max_totals)
  }

  var count = Integer.from_int(0)
  for total, ways in distribution {
    invariant count.value() + ways_left(_rest.entry_list(), []) == ways_from(draws, 0)

    if total >= 0 { count = count.add(ways) }
  }

  count
}

// Totals are merged as they're made, and the limit is checked on the way, since one draw can
// multiply them by its number of gains.
fn after_draw(before: Distribution, draw: Draw, rest: [Draw], max_totals: Int?) -> Distribution? {
  claim if result is some(next) {
    ways_left(next.entry_list(), rest) == ways_left(before.entry_list(), [draw] + rest)
  }

  claim if max_totals is none { result is not none }

  var after = Distribution()
  repeats = count_repeats(draw, proof_only(rest))
  reach = reach_of(rest)
  for total, ways in before {
    invariant ways_left(after.entry_list(), rest) + ways_left(_rest.entry_list(), [draw] + rest)
      == ways_left(before.entry_list(), [draw] + rest)

    spec earlier = ways_left(after.entry_list(), rest)
    for at, repeat in repeats {
      invariant ways_left(after.entry_list(), rest)
        == earlier + ways.value() * repeated_ways(repeats[..at], rest, total)

      if merged(total + repeat.gain, reach, rest) is some(kept) {
        add_ways(edit after, kept, ways.mul_int(repeat.count), proof_only(rest))
      }
    }

    if max_totals is some(limit) and after.size > limit { return none }
  }

  after
}

// Equal gains are handled together, since most of a case's values tie or score alike.
fn count_repeats(draw: Draw, rest: ProofOnly<List<Draw>>) -> List<Repeat> {
  claim every total: Int {
    repeated_ways(result, rest, total) == ways_from([draw] + rest, total)
  }

  var repeats = List<Repeat>()
  for gain in draw {
    if repeats.find_where(repeat => repeat.gain == gain) is some(found) {
      repeats[found].count += 1
    } else {
      repeats.push(Repeat { gain, count: 1 })
    }
  }

  repeats
}

fn add_ways(
  edit distribution: Distribution,
  total: Int,
  take ways: Integer,
  rest: ProofOnly<List<Draw>>,
) {
  claim ways_left(distribution.entry_list(), rest)
    == ways_left((old distribution).entry_list(), rest)
      + (old ways).value() * ways_from(rest, total)

  if edit distribution.get(total) is some(known) {
    known = known.add(ways)
  } else {
    distribution[total] = ways
  }
}

// Returns one total for all those that the remaining draws can't tell apart, or none if it can't
// get back to zero. Without this, a few dozen draws could make billions of totals.
fn merged(total: Int, reach: Reach, rest: [Draw]) -> Int? {
  proved require reach.describes(rest)
  claim ways_from(rest, total) == if result is some(kept) { ways_from(rest, kept) } else { 0 }

  if total + reach.high < 0 {
    proof too_far_behind(rest, total)
    return none
  }

  capped = min(total, -reach.low)
  proof safely_ahead(rest, total, capped)
  excess = capped.floor_mod(reach.step)
  proof within_a_step(rest, reach.step, capped - excess, excess)
  capped - excess
}

fn reach_of(draws: [Draw]) -> Reach {
  claim result.describes(draws)

  var step = 0
  for at, draw in draws {
    // The step so far divides every gain so far, and so will any divisor of it.
    invariant step >= 0 and every earlier in draws[..at] { divides_all(step, earlier) }

    own = step_of(draw)
    next = step.gcd(own)
    prove every earlier in draws[..at] { divides_all(next, earlier) } by {
      divisor_divides_all(next, step, earlier)
    }

    step = next
  }

  Reach { low: draws.sum(lowest), high: draws.sum(highest), step: max(step, 1) }
}

fn lowest(draw: Draw) -> Int { draw.min() else 0 }
fn highest(draw: Draw) -> Int { draw.max() else 0 }

// Returns the largest number that divides every gain, or 0 if they're all 0.
fn step_of(draw: Draw) -> Int {
  claim result >= 0 and divides_all(result, draw)

  var step = 0
  for at, gain in draw {
    next = step.gcd(gain)
    proof divisor_divides_all(next, step, draw[..at])
    step = next
  }

  step
}

// Orders the draws so that the remaining ones have a large step for as long as possible, which lets
// more totals merge. Working from the back, it chooses the group that costs the least step for each
// of its draws. Draws are sorted within a group, so that the order they came in doesn't matter.
fn in_cheap_order(draws: [Draw]) -> List<Draw> {
  claim is_permutation(result, draws)

  var waiting = Map<Int, Int>()
  sorted = draws.sorted()
  for draw in sorted { waiting.increment(step_of(draw)) }

  var turns = Map<Int, Int>(), step = waiting.keys().max() else 0
  while waiting.entry_list().min_by(group => cost(step, group.key) / F64(group.value))
      is some(next) {
    _ = waiting.swap_remove(next.key)
    turns[next.key] = waiting.size
    step = step.gcd(next.key)
  }

  sorted.sorted_by(draw => turns.get(step_of(draw)) else panic("every group has a turn"))
}

// Returns the logarithm of how much finer `step` gets if it also has to divide `other`.
fn cost(step: Int, other: Int) -> F64 {
  if step == 0 { 0.0 } else { F64(step / step.gcd(other)).ln() }
}
