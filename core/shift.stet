// Shows that when the same amount is added to every payoff, the baseline moves by as much, and so
// the gains stay as they were. This is only for proofs, and none of it is compiled.

import ./amount { millionths_per_unit }
import ./baseline { Baseline, Tally }
import ./decision { Decision }

// Each of these says whether `shifted` is as `plain` would be if every payoff were `amount` more.

pub spec fn of_baseline(shifted: Baseline?, plain: Baseline?, amount: Int) -> Bool {
  level = plain else return shifted is none
  shifted is some(moved) and moved == level + amount * millionths_per_unit
}

pub spec fn of_tally(shifted: Tally, plain: Tally, amount: Int) -> Bool {
  shifted.count == plain.count
    and shifted.sum() == plain.sum() + amount * millionths_per_unit * plain.count
    and if plain.first is some(first) { shifted.first is some(moved) and moved == first + amount }
}

pub spec fn of_decision(shifted: Decision?, plain: Decision?, amount: Int) -> Bool {
  made = plain else return shifted is none
  shifted is some(moved)
    and moved.shares == made.shares
    and moved.available == made.available
    and moved.floor == made.floor
    and moved.halvings_before == made.halvings_before
    and moved.chosen == made.chosen
    and of_baseline(moved.baseline, made.baseline, amount)
}

pub spec fn of_payoffs(shifted: [Int], plain: [Int], amount: Int) -> Bool {
  shifted.size == plain.size and every i, payoff in plain { shifted[i] == payoff + amount }
}

pub proof fn moves_the_mean(shifted: Tally, plain: Tally, amount: Int) {
  require of_tally(shifted, plain, amount)

  claim every moved: Baseline? {
    every mean: Baseline? {
      if shifted.has_mean(moved) and plain.has_mean(mean) { of_baseline(moved, mean, amount) }
    }
  }
}

pub proof fn survives_a_halving(shifted: Tally, plain: Tally, amount: Int) {
  require of_tally(shifted, plain, amount)

  claim every moved: Tally {
    every halved: Tally {
      if moved.is_half_of(shifted) and halved.is_half_of(plain) { of_tally(moved, halved, amount) }
    }
  }

  prove if plain.count > 0 {
    shifted.sum().floor_div(plain.count)
      == plain.sum().floor_div(plain.count) + amount * millionths_per_unit
  }
}

pub proof fn keeps_estimated_gains(
  shifted: Decision?,
  plain: Decision?,
  amount: Int,
  payoff: Int,
  first: Int,
) {
  require of_decision(shifted, plain, amount)

  claim if shifted is some(moved) and plain is some(made) {
    every i in 0..made.shares.size {
      moved.estimated_gain(payoff + amount, first + amount, i)
        == made.estimated_gain(payoff, first, i)
    }
  }
}

pub proof fn keeps_missed_gains(
  shifted: Decision?,
  plain: Decision?,
  amount: Int,
  more: [Int],
  payoffs: [Int],
) {
  require of_decision(shifted, plain, amount) and of_payoffs(more, payoffs, amount)

  claim if shifted is some(moved) and plain is some(made) and payoffs.size == made.shares.size {
    every i in 0..made.shares.size { moved.missed_gain(more, i) == made.missed_gain(payoffs, i) }
  }

  if shifted is some(moved) and plain is some(made) and payoffs.size == made.shares.size {
    decision.parts_add_up(made, payoffs.size)
    moves_the_sum(moved, made, more, payoffs, amount, payoffs.size)
    moves_the_quotient(made.parts_times_payoffs(payoffs, payoffs.size), made.all_parts(), amount)
  }
}

proof fn moves_the_sum(
  moved: Decision,
  made: Decision,
  more: [Int],
  payoffs: [Int],
  amount: Int,
  count: Int,
) {
  require of_payoffs(more, payoffs, amount) and 0 <= count <= payoffs.size
  require of_decision(moved, made, amount)

  claim moved.parts_times_payoffs(more, count)
    == made.parts_times_payoffs(payoffs, count) + amount * made.sum_of_parts(count)

  if count > 0 {
    moves_the_sum(moved, made, more, payoffs, amount, count - 1)

    // The last action has the same part in both, and is paid `amount` more.
    prove moved.part(count - 1) * more[count - 1]
      == made.part(count - 1) * payoffs[count - 1] + amount * made.part(count - 1)
  }
}

proof fn moves_the_quotient(sum: Int, all_parts: Int, amount: Int) {
  require all_parts > 0

  claim ((sum + amount * all_parts) * millionths_per_unit).floor_div(all_parts)
    == (sum * millionths_per_unit).floor_div(all_parts) + amount * millionths_per_unit
}
