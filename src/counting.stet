// Counts the ways that independent draws can add up to zero or more.
import big { Integer }

// The gains that one draw can give, which are equally likely. A gain may be listed more than once.
pub type Draw = List<Int>

// A chance distribution: the number of ways to reach each total.
type Distribution = Map<Int, Integer>

// Returns the number of ways to pick one gain from each draw so that they add up to zero or more.
pub fn count_ways(draws: [Draw]) -> Integer {
  var distribution = Distribution()
  distribution[0] = Integer.from_int(1)
  for draw in draws { distribution = after_draw(distribution, draw) }

  var count = Integer.from_int(0)
  for total, ways in distribution {
    if total >= 0 { count = count.add(ways) }
  }

  count
}

fn after_draw(before: Distribution, draw: Draw) -> Distribution {
  var after = Distribution()
  gains = draw.sorted()
  for run in gains.chunks_by(gain => gain) {
    for total, ways in before { add_ways(edit after, total + run[0], ways.mul_int(run.size)) }
  }

  after
}

fn add_ways(edit distribution: Distribution, total: Int, take ways: Integer) {
  if edit distribution.get(total) is some(known) {
    known = known.add(ways)
  } else {
    distribution[total] = ways
  }
}
