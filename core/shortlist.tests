import random

type Side = Int where 1 <= it <= 12

// In `solver.solve`, a small table is usually solved before the shortlist has had much of a turn.
test "a shortlist solves any table by itself, from any start and in turns of any length" (
  height: Side,
  width: Side,
  seed: u64,
) {
  var rng = random.new(seed)
  spread = each(1, 5, 1 << 61)
  rows = List.filled_by(height, _ => List.filled_by(width, _ => rng.between(-spread, spread)))
  var shortlist = Shortlist.new(rows, (rng.below(height), rng.below(width)))
  loop {
    if shortlist.work_for(rng.below(200)) is some(solution) {
      expect solution.solves(rows)
      return
    }
  }
}

test "a shortlist takes payoffs at the ends of an Int's range" {
  (low, high) = (Int.min_value(), Int.max_value())
  rows: List<List<Int>> = [[high, low, high], [low, high, high], [low, low, low]]
  var shortlist = Shortlist.new(rows, (2, 2))
  expect shortlist.work_for(1000) is some(solution) and solution.solves(rows)
}

test "work beyond what was allowed comes out of the next turns" {
  rows = List.filled_by(50, i => List.filled_by(50, j => if i == j { 1 } else { 0 }))
  var shortlist = Shortlist.new(rows, (0, 0))
  expect shortlist.work_for(1) is none
  listed = (shortlist.ours, shortlist.theirs)

  // That turn tried all 100 actions against the small game's answer.
  for _ in 0..100 { expect shortlist.work_for(1) is none }
  expect (shortlist.ours, shortlist.theirs) == listed
}
