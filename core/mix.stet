// The theory of zero-sum games that the claims are written in. None of it is compiled.
//
// A mix is one side's odds, as a whole-number weight for each of its actions. The weights may add
// up to any total, so a mix can be finer than shares can.

part proofs/mix

import ./amount { millionths_per_unit }

pub spec data Mix { weights: List<Int> }

// Whether some mix of the available actions is sure to be paid more than this in an average round,
// whatever the rival plays. The game's value is the least amount that can't be beaten.
pub spec fn can_beat(millionths: Int, available: [Bool], rows: [List<Int>]) -> Bool {
  any ours: Mix { beats(ours.weights, millionths, available, rows) }
}

spec fn beats(ours: [Int], millionths: Int, available: [Bool], rows: [List<Int>]) -> Bool {
  is_mix(ours)
    and ours.size == available.size == rows.size
    and (every i, weight in ours { available[i] or weight == 0 })
    and every reply in 0..width(rows) {
      earned(ours, rows, reply) * millionths_per_unit > millionths * ours.sum()
    }
}

pub spec fn is_mix(weights: [Int]) -> Bool {
  weights.sum() > 0 and every weight in weights { weight >= 0 }
}

// What our mix is paid against one of the rival's actions, times the mix's total.
pub spec fn earned(ours: [Int], rows: [List<Int>], reply: Int) -> Int {
  range_list(0, ours.size).sum(i => (ours.get(i) else 0) * cell(rows, i, reply))
}

// The sum of weight times amount. For the rival's mix and a row, that's what the row's action is
// paid, times the mix's total.
pub spec fn weighed(weights: [Int], amounts: [Int]) -> Int {
  range_list(0, weights.size).sum(i => (weights.get(i) else 0) * (amounts.get(i) else 0))
}

// The rows of the available actions, among the first `count`.
pub spec fn kept_rows(available: [Bool], rows: [List<Int>], count: Int) -> [List<Int>] {
  if count <= 0 { return [] }
  before = kept_rows(available, rows, count - 1)
  if available.get(count - 1) == true and rows.get(count - 1) is some(row) {
    before + [row]
  } else {
    before
  }
}

spec fn width(rows: [List<Int>]) -> Int { rows.first()?.size else 0 }

spec fn cell(rows: [List<Int>], i: Int, j: Int) -> Int { rows.get(i)?.get(j) else 0 }
