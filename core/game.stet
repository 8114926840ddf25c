// Judges odds against a two-player payoff table. The table has a row for each of our actions and a
// column for each of the rival's, and holds what we're paid.

import ./amount { Amount }
import ./odds { Share, total_shares }

// The rival's best reply to some odds, as a column of the table, and what we're then paid in an
// average round.
pub data WorstCase { reply: Size, payoff: Amount }

pub fn is_table(rows: [List<Int>]) -> Bool {
  not rows.is_empty() and rows.all(row => row.size == rows[0].size and not row.is_empty())
}

// If several replies are as bad, it returns the first.
pub fn worst_case(shares: [Share], rows: [List<Int>]) -> WorstCase {
  proved require is_table(rows) and shares.size == rows.size <= total_shares

  claim is_worst(result, shares, rows)

  var worst = WorstCase { reply: 0, payoff: payoff_against(shares, rows, 0) }
  for reply in 1..rows[0].size {
    invariant worst.reply < reply and worst.payoff.millionths == paid(shares, rows, worst.reply)
    invariant every other in 0..reply { worst.payoff.millionths <= paid(shares, rows, other) }

    payoff = payoff_against(shares, rows, reply)
    if payoff.millionths < worst.payoff.millionths { worst = WorstCase { reply, payoff } }
  }

  worst
}

fn payoff_against(shares: [Share], rows: [List<Int>], reply: Size) -> Amount {
  proved require is_table(rows)
    and shares.size == rows.size <= total_shares
    and reply < rows[0].size

  claim result.millionths == paid(shares, rows, reply)

  Amount { millionths: odds.expected_payoff(shares, rows.map(row => row[reply])) }
}

// Whether the reply pays what's said, and no other pays less.
pub spec fn is_worst(worst: WorstCase, shares: [Share], rows: [List<Int>]) -> Bool {
  rows.size > 0
    and worst.reply < rows[0].size
    and worst.payoff.millionths == paid(shares, rows, worst.reply)
    and every other in 0..rows[0].size { worst.payoff.millionths <= paid(shares, rows, other) }
}

spec fn paid(shares: [Share], rows: [List<Int>], reply: Int) -> Int {
  odds.weighted_sum(shares, rows.map(row => row.get(reply) else 0), shares.size)
}
