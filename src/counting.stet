// Counts the ways that independent draws can add up to zero or more.
import big { Integer }

// The gains that one draw can give, which are equally likely. A gain may be listed more than once.
pub type Draw = List<Int>

// A chance distribution: the number of ways to reach each total.
type Distribution = Map<Int, Integer>

// What some draws can add up to. Each total is a multiple of `step`, from `low` to `high`.
data Reach { low: Int, high: Int, step: Int }

// Returns the number of ways to pick one gain from each draw so that they add up to zero or more.
// Gives up, and returns none, if that means keeping more than `max_totals` different totals.
pub fn count_ways(draws: [Draw], max_totals: Int? = none) -> Integer? {
  var distribution = Distribution()
  distribution[0] = Integer.from_int(1)
  ordered = in_cheap_order(draws)
  for at, draw in ordered {
    distribution = merged(after_draw(distribution, draw), reach_of(ordered[at + 1..]))
    if max_totals is some(limit) and distribution.size > limit { return none }
  }

  var count = Integer.from_int(0)
  for total, ways in distribution {
    if total >= 0 { count = count.add(ways) }
  }

  count
}

fn after_draw(before: Distribution, draw: Draw) -> Distribution {
  var after = Distribution()
  gains = draw.sorted()
  for run in gains.chunks_by(gain => gain) {
    for total, ways in before { add_ways(edit after, total + run[0], ways.mul_int(run.size)) }
  }

  after
}

fn add_ways(edit distribution: Distribution, total: Int, take ways: Integer) {
  if edit distribution.get(total) is some(known) {
    known = known.add(ways)
  } else {
    distribution[total] = ways
  }
}

// Merges the totals that the remaining draws can't tell apart, and drops those that can't get back
// to zero. That leaves the count as it was, and without it a few dozen draws could make billions of
// totals.
fn merged(distribution: Distribution, rest: Reach) -> Distribution {
  var kept = Distribution()
  for total, ways in distribution {
    if total + rest.high < 0 { continue }
    capped = min(total, -rest.low)
    add_ways(edit kept, capped - capped.floor_mod(max(rest.step, 1)), ways)
  }

  kept
}

fn reach_of(draws: [Draw]) -> Reach {
  var reach = Reach { low: 0, high: 0, step: 0 }
  for draw in draws {
    reach.low += draw.min() else 0
    reach.high += draw.max() else 0
    reach.step = reach.step.gcd(step_of(draw))
  }

  reach
}

// Returns the largest number that divides every gain, or 0 if they're all 0.
fn step_of(draw: Draw) -> Int {
  var step = 0
  for gain in draw { step = step.gcd(gain) }
  step
}

// Orders the draws so that the remaining ones have a large step for as long as possible, which lets
// more totals merge. Working from the back, it chooses the group that costs the least step for each
// of its draws. Draws are sorted within a group, so that the order they came in doesn't matter.
fn in_cheap_order(draws: [Draw]) -> List<Draw> {
  var waiting = Map<Int, Int>()
  sorted = draws.sorted()
  for draw in sorted { waiting.increment(step_of(draw)) }

  var turns = Map<Int, Int>(), step = waiting.keys().max() else 0
  while waiting.entry_list().min_by(group => cost(step, group.key) / F64(group.value))
      is some(next) {
    _ = waiting.swap_remove(next.key)
    turns[next.key] = waiting.size
    step = step.gcd(next.key)
  }

  sorted.sorted_by(draw => turns.get(step_of(draw)) else panic("every group has a turn"))
}

// Returns the logarithm of how much finer `step` gets if it also has to divide `other`.
fn cost(step: Int, other: Int) -> F64 {
  if step == 0 { 0.0 } else { F64(step / step.gcd(other)).ln() }
}
