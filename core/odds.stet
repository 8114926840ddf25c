// Turns scores into whole-number odds, and draws from those odds.

import ./amount { millionths_per_unit }

pub const total_shares = 1_000_000

// One action's chance, out of total_shares.
pub type Share = Int where 0 <= it <= total_shares

// A random number that picks one of the shares.
pub type Roll = Int where 0 <= it < total_shares

// What odds are made in proportion to, which is either regrets or sums of shares. The range is that
// of a regret, an Int's worth of millionths, and no sum of shares gets so far. It leaves room in an
// i128 to add up a score for each of total_shares actions, and to multiply the sum by a share.
pub type Score = i128 where -max_score <= it <= max_score
pub const max_score: i128 = i128(Int.max_value()) * millionths_per_unit

type Weight = i128 where 0 <= it <= max_score

// Gives each available action the floor, and divides the other shares in proportion to the
// positive scores. If no available action has one, those with the highest score share them evenly.
pub fn from_scores(scores: [Score], available: [Bool], floor: Share) -> List<Share> {
  proved require scores.size == available.size <= total_shares
  proved require available.has(true) and floor * scores.size <= total_shares

  claim result.size == scores.size and result.sum() == total_shares
  claim every i, share in result {
    if available[i] { share >= floor } else { share == 0 }
  }

  claim is_matched(result, scores, available, floor)

  spare = total_shares - floor * available.count(is_available => is_available)
  var shares = divide(spare, weights_of(scores, available))
  spec beyond_floor = shares
  for at, is_available in available {
    invariant shares.size == beyond_floor.size and shares[at..] == beyond_floor[at..]
    invariant shares.sum() == spare + floor * available[..at].count(is_available => is_available)
    invariant every i in 0..at {
      shares[i] == beyond_floor[i] + if available[i] { floor } else { 0 }
    }

    if is_available { shares[at] += floor }
  }

  shares
}

fn weights_of(scores: [Score], available: [Bool]) -> List<Weight> {
  proved require scores.size == available.size and available.has(true)

  spec whole = positive_total(scores, available, scores.size)
  spec top = top_score(scores, available, scores.size)

  claim result.size == scores.size and result.sum() > 0
  claim result.sum()
    == if whole > 0 { whole } else { count_at(top, scores, available, scores.size) }
  claim every i, weight in result {
    weight
      == if not available[i] {
        0
      } else if whole > 0 {
        max(scores[i], 0)
      } else if scores[i] == top {
        1
      } else {
        0
      }
  }

  highest = highest_of(scores, available)
  if highest > 0 {
    return List<Weight>.filled_by(scores.size, i => if available[i] {
      max(scores[i], 0)
    } else {
      0
    })
  }

  List<Weight>.filled_by(scores.size, i => if available[i] and scores[i] == highest {
    1
  } else {
    0
  })
}

fn highest_of(scores: [Score], available: [Bool]) -> Score {
  proved require scores.size == available.size

  claim result == top_score(scores, available, scores.size)

  var highest: Score = -max_score
  for at, score in scores {
    if available[at] { highest = max(highest, score) }
  }

  highest
}

// Divides the shares in proportion to the weights. What's lost in rounding one down is carried to
// the next, so that they add up exactly, and a weight of 0 can never collect a share.
fn divide(count: Share, weights: [Weight]) -> List<Share> {
  proved require weights.size <= total_shares and weights.sum() > 0

  claim result.size == weights.size and result.sum() == count
  claim every i, share in result { is_in_proportion(share, count, weights[i], weights.sum()) }

  proof sum_bounds(weights, weight => weight, 0, max_score)
  whole: i128 = weights.sum()
  var shares = List<Share>(), carry: i128 = 0
  for at, weight in weights {
    invariant 0 <= carry < whole and shares.sum() * whole + carry == count * weights[..at].sum()

    due = weight * count + carry
    shares.push(Int(due / whole))
    carry = due % whole
  }

  shares
}

// Lays the shares end to end, and returns the position of the action that the roll lands on.
pub fn draw(shares: [Share], roll: Roll) -> Size {
  proved require shares.sum() == total_shares

  claim never panics
  claim terminates
  claim result < shares.size and shares[result] > 0
  claim shares[..result].sum() <= roll < shares[..result].sum() + shares[result]

  var at = 0, left: Int = roll
  while left >= shares[at] {
    decreases shares.size - at

    left -= shares[at]
    at += 1
  }

  at
}

// Each action is drawn by exactly as many rolls as it has shares.
pub proof fn draws_are_fair(shares: [Share], at: Size) {
  require shares.sum() == total_shares and at < shares.size <= total_shares

  claim range_list(0, total_shares).count(roll => draw(shares, roll) == at) == shares[at]

  from = shares[..at].sum()
  to = from + shares[at]
  prove every roll in 0..total_shares { (draw(shares, roll) == at) == (from <= roll < to) }
  count_between(from, to, total_shares)
}

proof fn count_between(from: Int, to: Int, end: Int) {
  require 0 <= from <= to and end >= 0

  claim range_list(0, end).count(n => from <= n < to) == min(to, end) - min(from, end)

  if end > 0 { count_between(from, to, end - 1) }
}

// Whether `share` is less than one away from `count * weight / whole`.
pub spec fn is_in_proportion(share: Int, count: Int, weight: Int, whole: Int) -> Bool {
  (share - 1) * whole < count * weight < (share + 1) * whole
}

// Whether the shares above the floor are in proportion to the available actions' positive scores,
// or if there are none, are even among the available actions with the highest score.
pub spec fn is_matched(shares: [Share], scores: [Score], available: [Bool], floor: Int) -> Bool {
  players = available.count(is_available => is_available)
  spare = total_shares - floor * players
  whole = positive_total(scores, available, scores.size)
  top = top_score(scores, available, scores.size)

  shares.size == scores.size == available.size and every i, share in shares {
    if not available[i] {
      share == 0
    } else if whole > 0 {
      is_in_proportion(share - floor, spare, max(scores[i], 0), whole)
    } else if scores[i] == top {
      is_in_proportion(share - floor, spare, 1, count_at(top, scores, available, scores.size))
    } else {
      share == floor
    }
  }
}

// The sum of the available actions' positive scores, among the first `count` actions.
pub spec fn positive_total(scores: [Score], available: [Bool], count: Int) -> Int {
  range_list(0, count)
    .sum(i => if available.get(i) == true { max(scores.get(i) else 0, 0) } else { 0 })
}

// The highest score of an available action, among the first `count` actions.
pub spec fn top_score(scores: [Score], available: [Bool], count: Int) -> Int {
  claim every i in 0..count { available.get(i) != true or (scores.get(i) else 0) <= result }
  claim (any i in 0..count { available.get(i) == true }) == any i in 0..count {
    available.get(i) == true and (scores.get(i) else 0) == result
  }

  claim (any i in 0..count { available.get(i) == true }) or result == -max_score

  if count <= 0 { return -max_score }
  before = top_score(scores, available, count - 1)
  if available.get(count - 1) == true { max(before, scores.get(count - 1) else 0) } else { before }
}

// How many available actions have this score, among the first `count` actions.
pub spec fn count_at(score: Int, scores: [Score], available: [Bool], count: Int) -> Int {
  range_list(0, count)
    .sum(i => if available.get(i) == true and (scores.get(i) else 0) == score { 1 } else { 0 })
}
