import random

pub fn has_value(rows: [List<Int>], numerator: Int, denominator: Int) -> Bool {
  solution = solve(rows)
  solution.solves(rows) and solution.value.mul_int(denominator) == solution.whole.mul_int(numerator)
}

// Also returns how many pivots over the whole table it took.
fn solve_counting_pivots(rows: [List<Int>]) -> (Solution, Int) {
  var count = 0
  found = solve_watched(rows, () => { count += 1 })
  (found, count)
}

fn pivot_count(rows: [List<Int>]) -> Int { solve_counting_pivots(rows).1 }

expect has_value([[-7]], -7, 1)
expect has_value([[4, 2, 9]], 2, 1)
expect has_value([[4], [9], [2]], 9, 1)
expect has_value([[5, 5], [5, 5]], 5, 1)
expect has_value([[0, -1, 1], [1, 0, -1], [-1, 1, 0]], 0, 1)
expect has_value([[-2, 3], [3, -4]], 1, 12)
expect has_value([[Int.max_value(), Int.min_value()], [Int.min_value(), Int.max_value()]], -1, 2)
expect has_value([[Int.min_value()], [Int.min_value()]], Int.min_value(), 1)
expect has_value([[Int.min_value()], [Int.max_value()]], Int.max_value(), 1)

test "a game of two actions each has the textbook value" (a: i16, b: i16, c: i16, d: i16) {
  rows: List<List<Int>> = [[a, b], [c, d]]
  maximin = max(min(a, b), min(c, d))
  if maximin == min(max(a, c), max(b, d)) {
    expect has_value(rows, maximin, 1)
  } else {
    expect has_value(rows, Int(a) * d - Int(b) * c, Int(a) + d - b - c)
  }
}

type Side = Int where 1 <= it <= 8

// A small spread makes many ties, which is where the method could cycle.
test "any table is solved" (height: Side, width: Side, seed: u64) {
  var rng = random.new(seed)
  spread = each(1, 5, 1 << 61)
  rows = List.filled_by(height, _ => List.filled_by(width, _ => rng.between(-spread, spread)))
  expect solve(rows).solves(rows)
}

type Few = Int where 2 <= it <= 4

// The rival quotes one of 1,000 prices, and pays for its distance from each of our few markets.
// Unlike in a random table, each action is a little better than its neighbor, so the method can be
// led through them one by one. Either side may also have an action that pays 0 whatever happens.
fn quoting_game(market_count: Few, seed: u64) -> List<List<Int>> {
  var rng = random.new(seed), prices = List.filled_by(1000, price => price)
  match rng.below(3) {
    0 => prices.reverse()
    1 => rng.shuffle(edit prices)
    else => {}
  }

  fee = rng.below(200_000)
  markets = List.filled_by(market_count, _ => rng.below(1000))
  var rows = markets.map(market => prices.map(price => (price - market).pow(2) - fee))
  if rng.below(2) == 0 {
    rows.insert(rng.below(rows.size + 1), List.filled(prices.size, 0))
  }

  if rng.below(2) == 0 {
    at = rng.below(3) * prices.size / 2
    for edit row in rows { row.insert(at, 0) }
  }

  rows
}

test "a narrow table takes few pivots, however long it is" (market_count: Few, seed: u64) {
  theirs = quoting_game(market_count, seed)
  ours = List.filled_by(theirs[0].size, price => theirs.map(row => -row[price]))

  // Either side may be the one that quotes.
  for rows in [theirs, ours] {
    (solution, pivots) = solve_counting_pivots(rows)
    expect solution.solves(rows)
    expect pivots <= 50
  }
}

fn shuffled(rows: [List<Int>], edit rng: random.Rng) -> List<List<Int>> {
  var columns = List.filled_by(rows[0].size, j => j)
  rng.shuffle(edit columns)
  var moved = rows.map(row => columns.map(j => row[j]))
  rng.shuffle(edit moved)
  moved
}

// The spread is wide enough that nothing ties, since a tie goes to whichever action is first.
test "the order of the actions makes no difference to the work" (
  height: Side,
  width: Side,
  seed: u64,
) {
  var rng = random.new(seed)
  rows = List.filled_by(height, _ => List.filled_by(width, _ => rng.between(0, 1 << 61)))
  expect pivot_count(shuffled(rows, edit rng)) == pivot_count(rows)
}

test "a game in which neither side needs to mix takes one pivot" (
  height: Side,
  width: Side,
  seed: u64,
) {
  var rng = random.new(seed)
  spread = each(1, 1000)

  // Our first action is never paid less than 0, and their first never pays more.
  rows = List.filled_by(height, i => List.filled_by(width, j => {
    rng.between(if i == 0 { 0 } else { -spread }, if j == 0 { 0 } else { spread })
  }))

  moved = shuffled(rows, edit rng)
  expect has_value(moved, 0, 1)
  expect pivot_count(moved) == 1
}

type Stake = Int where -3 <= it <= 3

// Each side picks one of 200 numbers, and the higher one wins, by an amount that may rise or fall
// with its lead. A lead of 1 or 2 has a stake of its own, and may lose. Best play then mixes only a
// few of the highest numbers, but the method can be led up through all the others.
fn ladder_game(stakes: [Stake; 2], slope: Int) -> List<List<Int>> {
  List.filled_by(200, ours => List.filled_by(200, theirs => {
    lead = (ours - theirs).abs()
    won = if 1 <= lead <= 2 { 10_000 * stakes[lead - 1] } else { 10_000 + slope * lead }
    (ours - theirs).sign() * won
  }))
}

test "a large game that needs little mixing takes few pivots, in any order" (
  stakes: [Stake; 2],
  seed: u64,
) {
  var rng = random.new(seed)
  rising = ladder_game(stakes, slope: rng.between(-1, 1))
  for rows in [rising, rising.reversed().map(row => row.reversed()), shuffled(rising, edit rng)] {
    (solution, pivots) = solve_counting_pivots(rows)
    expect solution.solves(rows) and solution.value.is_zero()
    expect pivots <= 20
  }
}

test "a ladder is climbed quickly even if its lowest numbers have the highest totals" {
  var rows = ladder_game([-2, 1], slope: each(-1, 0, 1))
  for number in 1..rows.size {
    rows[number][0] = 1_000_000 * (rows.size - number)
    rows[0][number] = -rows[number][0]
  }

  expect has_value(rows, 0, 1)
  expect pivot_count(rows) <= 20
}
