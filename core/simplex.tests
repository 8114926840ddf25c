import random

fn has_value(rows: [List<Int>], numerator: Int, denominator: Int) -> Bool {
  solution = solve(rows)
  solution.solves(rows) and solution.value.mul_int(denominator) == solution.whole.mul_int(numerator)
}

expect has_value([[-7]], -7, 1)
expect has_value([[4, 2, 9]], 2, 1)
expect has_value([[4], [9], [2]], 9, 1)
expect has_value([[5, 5], [5, 5]], 5, 1)
expect has_value([[0, -1, 1], [1, 0, -1], [-1, 1, 0]], 0, 1)
expect has_value([[-2, 3], [3, -4]], 1, 12)
expect has_value([[Int.max_value(), Int.min_value()], [Int.min_value(), Int.max_value()]], -1, 2)

test "a game of two actions each has the textbook value" (a: i16, b: i16, c: i16, d: i16) {
  rows: List<List<Int>> = [[a, b], [c, d]]
  maximin = max(min(a, b), min(c, d))
  if maximin == min(max(a, c), max(b, d)) {
    expect has_value(rows, maximin, 1)
  } else {
    expect has_value(rows, Int(a) * d - Int(b) * c, Int(a) + d - b - c)
  }
}

type Side = Int where 1 <= it <= 8

// A small spread makes many ties, which is where the method could cycle.
test "any table is solved" (height: Side, width: Side, seed: u64) {
  var rng = random.new(seed)
  spread = each(1, 5, 1 << 61)
  rows = List.filled_by(height, _ => List.filled_by(width, _ => rng.between(-spread, spread)))
  expect solve(rows).solves(rows)
}

fn solution_of(ours: [Int], theirs: [Int], value: Int, whole: Int) -> Solution {
  Solution {
    ours: ours.map(Integer.from_int),
    theirs: theirs.map(Integer.from_int),
    value: Integer.from_int(value),
    whole: Integer.from_int(whole),
  }
}

test "the check rejects what isn't a solution" {
  rows: List<List<Int>> = [[-2, 3], [3, -4]]
  expect solution_of([7, 5], [7, 5], 1, 12).solves(rows)
  expect not solution_of([7, 5], [7, 5], each(0, 2), 12).solves(rows)
  expect not solution_of([6, 6], [7, 5], 1, 12).solves(rows)
  expect not solution_of([7, 5], [6, 6], 1, 12).solves(rows)
  expect not solution_of([7, 5], [7, 5], 1, 13).solves(rows)
  expect not solution_of([0, 0], [0, 0], 0, 0).solves(rows)
  expect not solution_of([12], [7, 5], 1, 12).solves(rows)
  expect not solution_of([-1, 2], [1], 3, 1).solves([[1], [2]])
}
