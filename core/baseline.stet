// What a lone payoff is measured from, so that it doesn't matter where the payoffs' zero lies.

import ./amount { MeanPayoff, millionths_per_unit }

pub type Baseline = MeanPayoff

type Fraction = Int where 0 <= it < millionths_per_unit

// The lone payoffs in a mixer's mean. A halving leaves payoffs that aren't whole, and their sum in
// millionths might not fit, so its whole units are kept apart. That has room for 2^56 of the
// largest Ints.
pub type Tally {
  pub readonly first: Int?,
  pub readonly count: Size,
  whole: i128,
  millionths: Fraction,
}
  claim (@first is none) == (@count == 0)
  claim @count * Int.min_value() * millionths_per_unit
    <= @sum()
    <= @count * Int.max_value() * millionths_per_unit

pub fn Tally.new() -> Tally { Tally { first: none, count: 0, whole: 0, millionths: 0 } }

pub fn Tally.add(edit self, payoff: Int) {
  claim @is_one_more(old self, payoff)

  @first = @first else payoff
  @count += 1
  @whole += payoff
}

// Replaces the payoffs by half as many, rounded up, each equal to their mean.
pub fn Tally.halve(edit self) {
  claim @is_half_of(old self)
  claim @mean() == (old self).mean()

  mean = @mean() else return
  @count = @count.ceil_div(2)
  fractions = mean.floor_mod(millionths_per_unit) * @count
  @whole = mean.floor_div(millionths_per_unit) * @count + fractions / millionths_per_unit
  @millionths = Int(fractions % millionths_per_unit)
}

pub fn Tally.mean(self) -> Baseline? {
  claim @has_mean(result)

  if @count == 0 { return none }

  // The sum in millionths might not fit, so the whole units are divided out first.
  left = @whole.floor_mod(@count) * millionths_per_unit + @millionths
  @whole.floor_div(@count) * millionths_per_unit + left / @count
}

// In millionths.
pub spec fn Tally.sum(self) -> Int { @whole * millionths_per_unit + @millionths }

pub spec fn Tally.is_one_more(self, before: Tally, payoff: Int) -> Bool {
  @first == (before.first else payoff)
    and @count == before.count + 1
    and @sum() == before.sum() + payoff * millionths_per_unit
}

pub spec fn Tally.is_half_of(self, before: Tally) -> Bool {
  @first == before.first
    and @count == (before.count + 1) / 2
    and @sum() == @count * before.sum().floor_div(max(before.count, 1))
}

// Whether this is the mean, rounded down to a millionth, or is none because there's no payoff yet.
pub spec fn Tally.has_mean(self, mean: Baseline?) -> Bool {
  millionths = mean else return @count == 0
  millionths * @count <= @sum() < (millionths + 1) * @count
}
