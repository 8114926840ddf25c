// What's remembered of a choice until its payoff comes, and the regret that the payoff causes.

part proofs/decision

import ./baseline { Baseline }
import ./odds { Roll, Score, Share, total_shares }

// The odds, the floor and the baseline in force when an action was chosen, and that action's
// position.
pub type Decision {
  pub readonly shares: List<Share>,
  pub readonly available: List<Bool>,
  pub readonly floor: Share,
  pub readonly baseline: Baseline?,    // None if no lone payoff had been accepted yet.
  pub readonly halvings_before: Size,  // How many the mixer had had, which dates the choice.
  pub readonly chosen: Size,
}
  claim @shares.size == @available.size <= total_shares
  claim @shares.sum() == total_shares
  claim every i, share in @shares {
    if @available[i] { share >= @floor } else { share == 0 }
  }
  claim @floor * @available.count(is_available => is_available) <= total_shares
  claim @chosen < @shares.size and @shares[@chosen] > 0

// What one round adds to an action's regret, in millionths of a payoff.
pub type Gain = i128 where -(1 << 110) <= it <= 1 << 110

pub fn Decision.new(
  take shares: List<Share>,
  take available: List<Bool>,
  floor: Share,
  baseline: Baseline?,
  halvings_before: Size,
  roll: Roll,
) -> Decision {
  proved require shares.size == available.size <= total_shares and shares.sum() == total_shares
  proved require floor * available.count(is_available => is_available) <= total_shares
  proved require every i, share in shares {
    if available[i] { share >= floor } else { share == 0 }
  }

  claim result.shares == old shares and result.available == old available and result.floor == floor
  claim result.baseline == baseline and result.halvings_before == halvings_before
  claim result.chosen == odds.draw(result.shares, roll)

  chosen = odds.draw(shares, roll)
  Decision { shares, available, floor, baseline, halvings_before, chosen }
}

// An available action's part in a choice is its shares beyond `left_out`, divided by `whole`.
data Parts { left_out: Share, whole: Share }

// The floor is left out, or what it costs to explore a bad action would count as a gain that all
// the others had missed. If the floors took every share, those are even, and serve as the parts.
fn Decision.parts(self) -> Parts {
  claim result.left_out == @left_out() and result.whole == @whole() > 0

  spare = total_shares - @floor * @available.count(is_available => is_available)
  if spare == 0 { return Parts { left_out: 0, whole: total_shares } }
  Parts { left_out: @floor, whole: spare }
}

// The mean of the payoffs, weighted by the parts, and rounded down to a millionth.
fn Decision.mean_of(self, payoffs: [Int]) -> Baseline {
  proved require payoffs.size == @shares.size

  claim result == @mean_payoff(payoffs)

  proof parts_add_up(self, @shares.size)
  parts = @parts()
  var sum: i128 = 0
  for i, payoff in payoffs {
    invariant sum == @weighed(payoffs, i) and 0 <= @part_total(i) <= i * total_shares
    invariant Int.min_value() * @part_total(i) <= sum <= Int.max_value() * @part_total(i)

    if @available[i] { sum += i128(payoff) * (@shares[i] - parts.left_out) }
  }

  (sum * total_shares).floor_div(parts.whole)
}

// How much more each action would have paid than the mean of the payoffs, weighted by the parts. An
// action that wasn't available wasn't missed, so it gains nothing.
pub fn Decision.gains_from_all(self, payoffs: [Int]) -> List<Gain> {
  proved require payoffs.size == @shares.size

  claim result.size == @shares.size
  claim every i, gain in result { gain == @missed_gain(payoffs, i) }
  claim every i, gain in result {
    if @favored_none_worse(payoffs, payoffs[i], @floor) { gain <= 0 }
  } by {
    if @favored_none_worse(payoffs, payoffs[i], @floor) {
      mean_is_at_least(self, payoffs, payoffs[i])
    }
  }

  mean = @mean_of(payoffs)
  List<Gain>.filled_by(payoffs.size, i => {
    if @available[i] { i128(payoffs[i]) * total_shares - mean } else { 0 }
  })
}

pub spec fn Decision.missed_gain(self, payoffs: [Int], i: Int) -> Int {
  if @available.get(i) != true { return 0 }
  (payoffs.get(i) else 0) * total_shares - @mean_payoff(payoffs)
}

// Whether some action had shares beyond the floor, and each that did was paid at least this.
pub spec fn Decision.favored_none_worse(self, payoffs: [Int], payoff: Int, floor: Int) -> Bool {
  (any share in @shares { share > floor })
    and every i, share in @shares { share <= floor or (payoffs.get(i) else 0) >= payoff }
}

// Estimates the same gains from the chosen action's payoff alone. That payoff less the baseline is
// divided by the chance of choosing it, and the others are taken to have paid the baseline, so that
// on average each counts as what it is. `first` is the first lone payoff that the mixer accepts,
// which is the baseline of a choice that was made before there was a mean.
pub fn Decision.gains_from_one(self, payoff: Int, first: Int) -> List<Gain> {
  claim result.size == @shares.size
  claim every i, gain in result { gain == @estimated_gain(payoff, first, i) }

  excess = i128(payoff) * total_shares - (@baseline else i128(first) * total_shares)
  parts = @parts()
  share = @shares[@chosen]
  lost = excess * total_shares * (share - parts.left_out) / (share * parts.whole)
  var gains = List<Gain>.filled_by(@shares.size, i => if @available[i] { -lost } else { 0 })
  gains[@chosen] = excess * total_shares / share - lost
  gains
}

pub spec fn Decision.estimated_gain(self, payoff: Int, first: Int, i: Int) -> Int {
  excess = payoff * total_shares - if @baseline is some(mean) { mean } else { first * total_shares }
  lost = @lost(excess)
  if i == @chosen {
    excess * total_shares / @shares[@chosen] - lost
  } else if @available.get(i) == true {
    -lost
  } else {
    0
  }
}

// What every available action loses by a lone payoff that's this far above its baseline.
pub spec fn Decision.lost(self, excess: Int) -> Int {
  excess * total_shares * @part(@chosen) / (@shares[@chosen] * @whole())
}

// Returns none if a regret would no longer fit.
pub fn add_gains(regret: [Score], gains: [Gain]) -> List<Score>? {
  proved require regret.size == gains.size

  claim (result is none)
    == any i in 0..regret.size { (regret[i] + gains[i]).abs() > odds.max_score }
  claim if result is some(sums) {
    sums.size == regret.size and every i, sum in sums { sum == regret[i] + gains[i] }
  }

  var sums = List<Score>()
  sums.reserve(regret.size)
  for i, gain in gains { sums.push(try Score.of(regret[i] + gain)) }
  sums
}

// The shares beyond the floor, in all.
pub spec fn Decision.spare(self) -> Int {
  total_shares - @floor * @available.count(is_available => is_available)
}

pub spec fn Decision.left_out(self) -> Int {
  if @spare() > 0 { @floor } else { 0 }
}

pub spec fn Decision.whole(self) -> Int {
  if @spare() > 0 { @spare() } else { total_shares }
}

// An action's part, times the whole.
pub spec fn Decision.part(self, i: Int) -> Int {
  if @available.get(i) == true { (@shares.get(i) else 0) - @left_out() } else { 0 }
}

pub spec fn Decision.part_total(self, count: Int) -> Int { range_list(0, count).sum(i => @part(i)) }

// The sum of part times payoff, over the first `count` actions.
pub spec fn Decision.weighed(self, payoffs: [Int], count: Int) -> Int {
  range_list(0, count).sum(i => @part(i) * (payoffs.get(i) else 0))
}

pub spec fn Decision.mean_payoff(self, payoffs: [Int]) -> Int {
  (@weighed(payoffs, @shares.size) * total_shares).floor_div(@whole())
}
