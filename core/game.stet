// Judges odds against a two-player payoff table.

import ./amount { Amount, millionths_per_unit }
import ./mix
import ./odds { Share, total_shares }
import ./payoff_table { is_table }
import ./solution { values }
import ./solver

// The rival's best reply to some odds, as a column of the table, and what we're then paid in an
// average round.
pub data WorstCase { reply: Size, payoff: Amount }

// `game_value` is the most that any odds can be sure of in an average round, rounded up to a
// millionth. `loss` is how far the worst case falls short of that, and is 0 for perfect play.
pub data Exploitability { loss: Amount, game_value: Amount, worst_case: WorstCase }

// What some odds are paid in an average round, in millionths of a payoff.
type Expected = i128 where -(1 << 104) <= it <= 1 << 104

pub fn worst_case(shares: [Share], rows: [List<Int>]) -> WorstCase {
  proved require is_table(rows) and shares.size == rows.size <= total_shares

  claim is_worst(result, shares, rows)
  claim -(1 << 104) <= result.payoff.millionths <= 1 << 104

  var worst = WorstCase { reply: 0, payoff: payoff_against(shares, rows, 0) }
  for reply in 1..rows[0].size {
    payoff = payoff_against(shares, rows, reply)
    if payoff.millionths < worst.payoff.millionths { worst = WorstCase { reply, payoff } }
  }

  worst
}

pub fn exploitability(shares: [Share], available: [Bool], rows: [List<Int>]) -> Exploitability {
  proved require is_table(rows) and shares.size == rows.size <= total_shares
  proved require available.size == rows.size and available.has(true)
  proved require shares.sum() == total_shares
  proved require every i, share in shares { available[i] or share == 0 }

  claim is_worst(result.worst_case, shares, rows)
  claim result.loss.millionths == result.game_value.millionths - result.worst_case.payoff.millionths
  claim not mix.can_beat(result.game_value.millionths, available, rows)
  claim mix.can_beat(result.game_value.millionths - 1, available, rows)
  claim result.loss.millionths >= 0

  best = value_of(available, rows)
  worst = worst_case(shares, rows)

  // These odds are a mix too, so they can't be sure of more than the game's value.
  prove every reply in 0..rows[0].size {
    mix.earned(shares, rows, reply) == paid(shares, rows, reply)
  }

  prove best >= worst.payoff.millionths by {
    if best < worst.payoff.millionths { mix.is_witness(shares, best, available, rows) }
  }

  Exploitability {
    loss: Amount { millionths: best - worst.payoff.millionths },
    game_value: Amount { millionths: best },
    worst_case: worst,
  }
}

// The value of the game without the unavailable actions. Rounding up keeps a loss from being
// understated.
fn value_of(available: [Bool], rows: [List<Int>]) -> Expected {
  proved require is_table(rows) and available.size == rows.size and available.has(true)

  claim not mix.can_beat(result, available, rows) and mix.can_beat(result - 1, available, rows)

  playable = playable_rows(available, rows)
  solution = solver.solve(playable)
  if not solution.solves(playable) {
    panic("the simplex method ends with best play for both sides")
  }

  rounded = solution.value.mul_int(millionths_per_unit).div_rounded(solution.whole, :ceiling)
  millionths = rounded?.to_i128() else panic("a game's value lies among its payoffs")
  proof mix.rival_sets_a_limit(values(solution.theirs), millionths, available, rows)
  proof mix.smaller_game_sets_a_floor(values(solution.ours), millionths - 1, available, rows)
  Expected.of(millionths) else panic("a game's value lies among its payoffs")
}

fn playable_rows(available: [Bool], rows: [List<Int>]) -> List<List<Int>> {
  proved require is_table(rows) and available.size == rows.size and available.has(true)

  claim result == mix.kept_rows(available, rows, rows.size)
  claim result.size > 0 and every kept in result { kept.size == rows[0].size }
  claim every i, row in rows { not available[i] or result.has(row) }

  var playable = List<List<Int>>()
  for i, row in rows {
    if available[i] { playable.push(row) }
  }

  playable
}

fn payoff_against(shares: [Share], rows: [List<Int>], reply: Size) -> Amount {
  proved require is_table(rows)
    and shares.size == rows.size <= total_shares
    and reply < rows[0].size

  claim result.millionths == paid(shares, rows, reply)

  Amount { millionths: expected_payoff(shares, rows.map(row => row[reply])) }
}

// A share is a millionth of the total, so the sum is already in millionths of a payoff.
fn expected_payoff(shares: [Share], payoffs: [Int]) -> Expected {
  proved require shares.size == payoffs.size <= total_shares

  claim result == weighted_sum(shares, payoffs, shares.size)

  var sum: i128 = 0
  for at, share in shares {
    invariant sum == weighted_sum(shares, payoffs, at) and sum.abs() <= at * (1 << 83)

    sum += i128(payoffs[at]) * share
  }

  sum
}

// Whether the reply pays what's said, no other pays less, and it's the first of any that are as
// bad.
pub spec fn is_worst(worst: WorstCase, shares: [Share], rows: [List<Int>]) -> Bool {
  rows.size > 0
    and worst.reply < rows[0].size
    and worst.payoff.millionths == paid(shares, rows, worst.reply)
    and (every other in 0..rows[0].size { worst.payoff.millionths <= paid(shares, rows, other) })
    and every earlier in 0..worst.reply { worst.payoff.millionths < paid(shares, rows, earlier) }
}

spec fn paid(shares: [Share], rows: [List<Int>], reply: Int) -> Int {
  weighted_sum(shares, rows.map(row => row.get(reply) else 0), shares.size)
}

// The sum of share times payoff, over the first `count` actions.
spec fn weighted_sum(shares: [Share], payoffs: [Int], count: Int) -> Int {
  range_list(0, count).sum(i => (shares.get(i) else 0) * (payoffs.get(i) else 0))
}
