// A solver's answer, and the proved check that it's best play. The solver itself isn't proved, so
// all that's claimed of a game's value rests on this check.

import big { Integer }
import ./mix

// Best play for both sides, and what it pays us in a round. Each number is a numerator over
// `whole`.
pub data Solution { ours: List<Integer>, theirs: List<Integer>, value: Integer, whole: Integer }

// Whether both sides' weights are odds, ours earn at least the value against every reply, and
// theirs hold each of our actions to it. No other number than the game's value can pass.
pub fn Solution.solves(self, rows: [List<Int>]) -> Bool {
  claim result == @is_best_play(rows)

  if @ours.size != rows.size or rows.any(row => row.size != @theirs.size) { return false }
  if not is_odds(@ours, @whole) or not is_odds(@theirs, @whole) { return false }

  for j in 0..@theirs.size {
    invariant every reply in 0..j { mix.earned(values(@ours), rows, reply) >= @value.value() }

    spec column = rows.map(row => row[j])
    prove mix.weighed(values(@ours), column) == mix.earned(values(@ours), rows, j)

    if dot(@ours, rows.map(row => row[j])).compare(@value) < 0 { return false }
  }

  rows.all(row => dot(@theirs, row).compare(@value) <= 0)
}

fn is_odds(weights: [Integer], whole: Integer) -> Bool {
  claim result == (mix.is_mix(values(weights)) and values(weights).sum() == whole.value())

  prove every i, weight in weights { (weight.sign() >= 0) == (values(weights)[i] >= 0) }
  whole.sign() > 0
    and weights.all(weight => weight.sign() >= 0)
    and dot(weights, List.filled(weights.size, 1)).compare(whole) == 0
}

fn dot(weights: [Integer], payoffs: [Int]) -> Integer {
  proved require weights.size == payoffs.size

  claim result.value() == mix.weighed(values(weights), payoffs)

  var sum = Integer.from_int(0)
  for i, weight in weights {
    invariant sum.value() == mix.weighed(values(weights)[..i], payoffs)

    sum = sum.add(weight.mul_int(payoffs[i]))
  }

  sum
}

pub spec fn Solution.is_best_play(self, rows: [List<Int>]) -> Bool {
  ours = values(@ours)
  theirs = values(@theirs)

  ours.size == rows.size
    and (every row in rows { row.size == theirs.size })
    and mix.is_mix(ours)
    and mix.is_mix(theirs)
    and ours.sum() == theirs.sum() == @whole.value()
    and (every reply in 0..theirs.size { mix.earned(ours, rows, reply) >= @value.value() })
    and every row in rows { mix.weighed(theirs, row) <= @value.value() }
}

pub spec fn values(numbers: [Integer]) -> [Int] { numbers.map(number => number.value()) }
