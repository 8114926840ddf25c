// Lemmas about the parts of a choice.

part of decision

pub proof fn parts_add_up(made: Decision, count: Int) {
  require 0 <= count <= made.shares.size

  spec floors = made.floor * made.available[..count].count(is_available => is_available)

  claim made.sum_of_parts(count)
    == made.shares[..count].sum() - if made.has_only_floors() { 0 } else { floors }
  claim if count == made.shares.size { made.sum_of_parts(count) == made.all_parts() }

  if count > 0 { parts_add_up(made, count - 1) }
}

proof fn mean_is_at_least(made: Decision, payoffs: [Int], least: Int) {
  require payoffs.size == made.shares.size and made.favored_none_worse(payoffs, least)

  claim made.mean_payoff(payoffs) >= least * millionths_per_unit

  parts_add_up(made, made.shares.size)
  floors_leave_the_rest(made, made.shares.size)
  sum_is_at_least(made, payoffs, least, made.shares.size)
}

proof fn floors_leave_the_rest(made: Decision, count: Int) {
  require 0 <= count <= made.shares.size

  spec beyond = made.shares[..count].sum()
    - made.floor * made.available[..count].count(is_available => is_available)

  claim beyond >= 0 and every i in 0..count { made.shares[i] - made.floor <= beyond }

  if count > 0 { floors_leave_the_rest(made, count - 1) }
}

proof fn sum_is_at_least(made: Decision, payoffs: [Int], least: Int, count: Int) {
  require 0 <= count <= made.shares.size == payoffs.size
  require every i, payoff in payoffs { made.part(i) == 0 or payoff >= least }

  claim made.parts_times_payoffs(payoffs, count) >= least * made.sum_of_parts(count)

  if count > 0 { sum_is_at_least(made, payoffs, least, count - 1) }
}
