// Lemmas about the parts of a choice.

part of decision

pub proof fn parts_add_up(made: Decision, count: Int) {
  require 0 <= count <= made.shares.size

  claim made.part_total(count)
    == made.shares[..count].sum()
      - made.left_out() * made.available[..count].count(is_available => is_available)

  if count > 0 { parts_add_up(made, count - 1) }
}

proof fn mean_is_at_least(made: Decision, payoffs: [Int], least: Int) {
  require payoffs.size == made.shares.size and made.favored_none_worse(payoffs, least, made.floor)

  claim made.mean_payoff(payoffs) >= least * total_shares

  parts_add_up(made, made.shares.size)
  leaves_some_spare(made, made.shares.size)
  weighs_at_least(made, payoffs, least, made.shares.size)
}

proof fn leaves_some_spare(made: Decision, count: Int) {
  require 0 <= count <= made.shares.size

  spec beyond = made.shares[..count].sum()
    - made.floor * made.available[..count].count(is_available => is_available)

  claim beyond >= 0 and every i in 0..count { made.shares[i] - made.floor <= beyond }

  if count > 0 { leaves_some_spare(made, count - 1) }
}

proof fn weighs_at_least(made: Decision, payoffs: [Int], least: Int, count: Int) {
  require 0 <= count <= made.shares.size == payoffs.size
  require every i, payoff in payoffs { made.part(i) == 0 or payoff >= least }

  claim made.weighed(payoffs, count) >= least * made.part_total(count)

  if count > 0 { weighs_at_least(made, payoffs, least, count - 1) }
}
