// What a lone payoff is measured from, so that it doesn't matter where the payoffs' zero lies.

import ./odds { total_shares }

// A level of payoff, in millionths.
pub type Baseline = i128
  where i128(Int.min_value()) * total_shares <= it <= i128(Int.max_value()) * total_shares

// The lone payoffs that a mixer has accepted. The sum has room for 2^56 of the largest Ints.
pub type Tally { pub readonly first: Int?, pub readonly count: Size, pub readonly sum: i128 }
  claim (@first is none) == (@count == 0)
  claim @count * Int.min_value() <= @sum <= @count * Int.max_value()

pub fn Tally.new() -> Tally { Tally { first: none, count: 0, sum: 0 } }

pub fn Tally.add(edit self, payoff: Int) {
  claim @is_one_more(old self, payoff)

  @first = @first else payoff
  @count += 1
  @sum += payoff
}

pub fn Tally.mean(self) -> Baseline? {
  claim @has_mean(result)

  if @count == 0 { return none }

  // The sum in millionths might not fit, so the whole part is divided out first.
  @sum.floor_div(@count) * total_shares + @sum.floor_mod(@count) * total_shares / @count
}

pub spec fn Tally.is_one_more(self, before: Tally, payoff: Int) -> Bool {
  @first == (before.first else payoff)
    and @count == before.count + 1
    and @sum == before.sum + payoff
}

// Whether this is the mean, rounded down to a millionth, or is none because there's no payoff yet.
pub spec fn Tally.has_mean(self, mean: Baseline?) -> Bool {
  millionths = mean else return @count == 0
  millionths * @count <= @sum * total_shares < (millionths + 1) * @count
}
