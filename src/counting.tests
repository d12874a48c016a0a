import tasks

type Gain = Int where -6 <= it <= 6
type Scale = Int where 1 <= it <= 6
type Width = Int where 1 <= it <= 300
type Stride = Int where 1 <= it <= 100_000

// Tries every way, one at a time.
fn count_by_hand(draws: [Draw], total: Int) -> Int {
  if draws.is_empty() {
    return if total >= 0 { 1 } else { 0 }
  }

  draws[0].sum(gain => count_by_hand(draws[1..], total + gain))
}

test "the count is the same as trying every way" (rows: List<(Scale, List<Gain>)>) {
  draws: List<Draw> =
    rows.first_items(6).map(((scale, gains)) => { gains.first_items(4).map(gain => scale * gain) })
  expect count_ways(draws)?.to_int() == count_by_hand(draws, 0)
}

test "three dice make 11 or more in half of their 216 ways" {
  die: Draw = [1, 2, 3, 4, 5, 6]
  expect count_ways([die, die, [-11], die])?.to_int() == 108
}

test "a count may be too large for an Int" {
  coin: Draw = [-1, 1]
  expect count_ways(List.filled(101, coin)) == Integer.from_int(2).pow(100)
}

test "draws with unlike steps don't multiply the totals" {
  // No two of these pairs share a step. Unmerged, they would make 3^24 totals.
  var draws = List<Draw>()
  for power in 0..24 {
    draws.append(List.filled(2, [-(3.pow(power)), 3.pow(power)]))
  }

  // All the pairs cancel in 2^24 ways, and half of the other ways are above zero.
  expect count_ways(draws)?.to_int() == ((1 << 48) + (1 << 24)) / 2
}

test "a count that needs too many totals is given up" {
  coins: List<Draw> = List.filled(10, [-1, 1])
  expect count_ways(coins, max_totals: 2) is none
  expect count_ways(coins, max_totals: 6)?.to_int() == 638
}

test "a count is given up before its totals fill the memory" {
  // The first draw is within the limit, and the second would make a million totals.
  close: Draw = List.filled_by(1000, gain => gain)
  apart: Draw = close.map(gain => 1000 * gain + gain % 2)
  draws: List<Draw> = [close, apart, [1, -1_000_000]]
  count = tasks.isolated(limits: tasks.Limits { memory: 4 << 20 }, () => count_ways(draws, 1000))
  expect count is none
}

test "a count's memory goes by its limit, however wide the draws are" (
  shapes: List<(Width, Stride)>,
  max_totals: Width,
) {
  // The odd gains are moved by one, so that no common step lets the totals merge.
  draws: List<Draw> = shapes.first_items(6).map(((width, stride)) => {
    List.filled_by(width, index => (index - width / 2) * stride + index % 2)
  })

  memory = 200_000 + 1000 * max_totals
  _ = tasks.isolated(limits: tasks.Limits { memory }, () => count_ways(draws, max_totals))
}
