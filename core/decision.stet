// What's remembered of a choice until its payoff comes, and the regret that the payoff causes.
//
// Missed gain is measured by the actions' *parts* in the choice. An available action's part is its
// shares beyond the floor. If the floor counted, what it costs to explore a bad action would look
// like a gain that all the others had missed. But if the floors took every share, those are the
// parts, which are then even.

part proofs/decision

import ./amount { MeanPayoff, millionths_per_unit }
import ./baseline { Baseline }
import ./odds { Roll, Score, Share, total_shares }

// The odds, the floor and the baseline in force when an action was chosen, and that action's
// position.
pub type Decision {
  pub readonly shares: List<Share>,
  pub readonly available: List<Bool>,
  pub readonly floor: Share,
  pub readonly baseline: Baseline?,    // None if no lone payoff had been accepted yet.
  pub readonly halvings_before: Size,  // How many the mixer had had, which dates the choice.
  pub readonly chosen: Size,
}
  claim @shares.size == @available.size <= total_shares
  claim @shares.sum() == total_shares
  claim every i, share in @shares {
    if @available[i] { share >= @floor } else { share == 0 }
  }
  claim @floor * @available.count(is_available => is_available) <= total_shares
  claim @chosen < @shares.size and @shares[@chosen] > 0

// In millionths of a payoff. A report is refused if it would take one beyond the range of an Int.
pub type Regret = Score
pub const max_regret = odds.max_score

// What one round adds to an action's regret, in millionths of a payoff.
pub type Gain = i128 where -(1 << 110) <= it <= 1 << 110

pub fn Decision.new(
  take shares: List<Share>,
  take available: List<Bool>,
  floor: Share,
  baseline: Baseline?,
  halvings_before: Size,
  roll: Roll,
) -> Decision {
  proved require shares.size == available.size <= total_shares and shares.sum() == total_shares
  proved require floor * available.count(is_available => is_available) <= total_shares
  proved require every i, share in shares {
    if available[i] { share >= floor } else { share == 0 }
  }

  claim result.shares == old shares and result.available == old available and result.floor == floor
  claim result.baseline == baseline and result.halvings_before == halvings_before
  claim result.chosen == odds.draw(result.shares, roll)

  chosen = odds.draw(shares, roll)
  Decision { shares, available, floor, baseline, halvings_before, chosen }
}

// An available action's part is its shares less this `floor`, and the parts add up to `all`.
data Parts { floor: Share, all: Share }

fn Decision.parts(self) -> Parts {
  claim result.all == @all_parts() > 0
  claim result.floor == if @has_only_floors() { 0 } else { @floor }

  floors = @floor * @available.count(is_available => is_available)
  if floors == total_shares { return Parts { floor: 0, all: total_shares } }
  Parts { floor: @floor, all: total_shares - floors }
}

// The mean of the payoffs, weighted by the parts, and rounded down to a millionth.
fn Decision.mean_of(self, payoffs: [Int]) -> MeanPayoff {
  proved require payoffs.size == @shares.size

  claim result == @mean_payoff(payoffs)

  proof parts_add_up(self, @shares.size)
  parts = @parts()
  var sum: i128 = 0
  for i, payoff in payoffs {
    invariant sum == @parts_times_payoffs(payoffs, i) and 0 <= @sum_of_parts(i) <= i * total_shares
    invariant Int.min_value() * @sum_of_parts(i) <= sum <= Int.max_value() * @sum_of_parts(i)

    if @available[i] { sum += i128(payoff) * (@shares[i] - parts.floor) }
  }

  (sum * millionths_per_unit).floor_div(parts.all)
}

// How much more each action would have paid than the mean of the payoffs, weighted by the parts. An
// action that wasn't available wasn't missed, so it gains nothing.
pub fn Decision.gains_from_all(self, payoffs: [Int]) -> List<Gain> {
  proved require payoffs.size == @shares.size

  claim result.size == @shares.size
  claim every i, gain in result { gain == @missed_gain(payoffs, i) }
  claim every i, gain in result {
    if @favored_none_worse(payoffs, payoffs[i]) { gain <= 0 }
  } by {
    if @favored_none_worse(payoffs, payoffs[i]) { mean_is_at_least(self, payoffs, payoffs[i]) }
  }

  mean = @mean_of(payoffs)
  List<Gain>.filled_by(payoffs.size, i => {
    if @available[i] { i128(payoffs[i]) * millionths_per_unit - mean } else { 0 }
  })
}

// Estimates the same gains from the chosen action's payoff alone. That payoff less the baseline is
// divided by the chance of choosing it, and the others are taken to have paid the baseline, so that
// on average each counts as what it is. `first` is the first lone payoff that the mixer accepts,
// which is the baseline of a choice that was made before there was a mean.
pub fn Decision.gains_from_one(self, payoff: Int, first: Int) -> List<Gain> {
  claim result.size == @shares.size
  claim every i, gain in result { gain == @estimated_gain(payoff, first, i) }

  excess = i128(payoff) * millionths_per_unit - (@baseline else i128(first) * millionths_per_unit)
  parts = @parts()
  share = @shares[@chosen]
  lost: Gain = excess * total_shares * (share - parts.floor) / (share * parts.all)
  var gains = List<Gain>.filled_by(@shares.size, i => if @available[i] { -lost } else { 0 })
  gains[@chosen] = excess * total_shares / share - lost
  gains
}

// Returns none if a regret would no longer fit.
pub fn add_gains(regret: [Regret], gains: [Gain]) -> List<Regret>? {
  proved require regret.size == gains.size

  claim (result is none) == any i in 0..regret.size { (regret[i] + gains[i]).abs() > max_regret }
  claim if result is some(sums) {
    sums.size == regret.size and every i, sum in sums { sum == regret[i] + gains[i] }
  }

  var sums = List<Regret>()
  sums.reserve(regret.size)
  for i, gain in gains { sums.push(try Regret.of(regret[i] + gain)) }
  sums
}

// The claims are written in terms of these definitions, which are never compiled. First, the parts.

pub spec fn Decision.part(self, i: Int) -> Int {
  if @available.get(i) != true { return 0 }
  (@shares.get(i) else 0) - if @has_only_floors() { 0 } else { @floor }
}

// The lemma `parts_add_up` shows that this is their sum.
pub spec fn Decision.all_parts(self) -> Int {
  if @has_only_floors() { return total_shares }
  total_shares - @floor * @available.count(is_available => is_available)
}

pub spec fn Decision.has_only_floors(self) -> Bool {
  @floor * @available.count(is_available => is_available) >= total_shares
}

// These two sums are over the first `count` actions.

pub spec fn Decision.sum_of_parts(self, count: Int) -> Int {
  range_list(0, count).sum(i => @part(i))
}

pub spec fn Decision.parts_times_payoffs(self, payoffs: [Int], count: Int) -> Int {
  range_list(0, count).sum(i => @part(i) * (payoffs.get(i) else 0))
}

// What a full report adds to an action's regret.
pub spec fn Decision.missed_gain(self, payoffs: [Int], i: Int) -> Int {
  if @available.get(i) != true { return 0 }
  (payoffs.get(i) else 0) * millionths_per_unit - @mean_payoff(payoffs)
}

pub spec fn Decision.mean_payoff(self, payoffs: [Int]) -> Int {
  (@parts_times_payoffs(payoffs, @shares.size) * millionths_per_unit).floor_div(@all_parts())
}

// Whether some action had shares beyond the floor, and each that did was paid at least this.
pub spec fn Decision.favored_none_worse(self, payoffs: [Int], payoff: Int) -> Bool {
  (any share in @shares { share > @floor })
    and every i, share in @shares { share <= @floor or (payoffs.get(i) else 0) >= payoff }
}

// What a lone payoff adds to an action's regret.
pub spec fn Decision.estimated_gain(self, payoff: Int, first: Int, i: Int) -> Int {
  excess = payoff * millionths_per_unit
    - if @baseline is some(mean) { mean } else { first * millionths_per_unit }
  lost = @lost(excess)
  if i == @chosen {
    excess * total_shares / @shares[@chosen] - lost
  } else if @available.get(i) == true {
    -lost
  } else {
    0
  }
}

// What every available action loses by a lone payoff that's this far above its baseline.
pub spec fn Decision.lost(self, excess: Int) -> Int {
  excess * total_shares * @part(@chosen) / (@shares[@chosen] * @all_parts())
}
