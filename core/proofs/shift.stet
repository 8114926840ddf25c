// Proves that a shift, which adds the same amount to every payoff, changes nothing. It gives the
// same calls to a plain mixer and to one whose payoffs are shifted, and shows that after each call
// the two differ only in their baselines. This is only for proofs, and no program includes it.

import ../../regret { Choice, Mixer, Problem, Roll, Share }
import ../amount { millionths_per_unit }
import ../baseline { Baseline, Tally }
import ../decision { Decision }
import ./session { Change, Session, apply }

// Adding the same amount to every payoff changes no choice, no regret and no odds, nor which calls
// are refused. That's for as long as each payoff is still an Int.
pub fn ignores_a_shift<Action: Key + Copy + Owned>(session: Session<Action>, amount: Int) -> Bool
    fails Problem {
  claim if succeeds { result }

  var plain = Mixer<Action>.new(session.actions, session.floor, session.id, session.half_life)
  var shifted = copy plain
  for change in session.changes {
    invariant is_shifted_mixer(shifted, plain, amount)

    is_alike = match change {
      :choose(roll, unavailable) =>
        choose_alike(edit shifted, edit plain, amount, roll, unavailable)
      :report_all(choice, payoffs) =>
        report_all_alike(edit shifted, edit plain, amount, choice, payoffs)
      :report_payoff(choice, payoff) =>
        report_payoff_alike(edit shifted, edit plain, amount, choice, payoff)
      :abandon(_) | :set_half_life(_) =>
        accepts(edit shifted, change) == accepts(edit plain, change)
    }

    if not is_alike { return false }
  }

  shifted.regrets() == plain.regrets()
    and shifted.current_odds(session.unavailable) == plain.current_odds(session.unavailable)
    and shifted.average_odds(session.unavailable) == plain.average_odds(session.unavailable)
    and shifted.recent_odds(session.unavailable) == plain.recent_odds(session.unavailable)
}

// Each of these says whether `shifted` is as `plain` would be if every payoff were `amount` more.

spec fn is_shifted_mixer<Action: Key + Copy + Owned>(
  shifted: Mixer<Action>,
  plain: Mixer<Action>,
  amount: Int,
) -> Bool {
  shifted.actions == plain.actions
    and shifted.floor == plain.floor
    and shifted.id == plain.id
    and shifted.half_life == plain.half_life
    and shifted.regret == plain.regret
    and shifted.played == plain.played
    and shifted.recent == plain.recent
    and shifted.choice_count == plain.choice_count
    and shifted.halving_count == plain.halving_count
    and shifted.since_halving == plain.since_halving
    and is_shifted_tally(shifted.lone_payoffs, plain.lone_payoffs, amount)
    and every choice: Choice<Action> {
      is_shifted_decision(shifted.pending.get(choice), plain.pending.get(choice), amount)
    }
}

spec fn is_shifted_baseline(shifted: Baseline?, plain: Baseline?, amount: Int) -> Bool {
  level = plain else return shifted is none
  shifted is some(moved) and moved == level + amount * millionths_per_unit
}

spec fn is_shifted_tally(shifted: Tally, plain: Tally, amount: Int) -> Bool {
  shifted.count == plain.count
    and shifted.sum() == plain.sum() + amount * millionths_per_unit * plain.count
    and if plain.first is some(first) { shifted.first is some(moved) and moved == first + amount }
}

spec fn is_shifted_decision(shifted: Decision?, plain: Decision?, amount: Int) -> Bool {
  made = plain else return shifted is none
  shifted is some(moved)
    and moved.shares == made.shares
    and moved.available == made.available
    and moved.floor == made.floor
    and moved.halvings_before == made.halvings_before
    and moved.chosen == made.chosen
    and is_shifted_baseline(moved.baseline, made.baseline, amount)
}

spec fn are_shifted_payoffs(shifted: [Int], plain: [Int], amount: Int) -> Bool {
  shifted.size == plain.size and every i, payoff in plain { shifted[i] == payoff + amount }
}

// Each of these makes one call of both mixers, and says whether the two calls ended alike.

fn choose_alike<Action: Key + Copy + Owned>(
  edit shifted: Mixer<Action>,
  edit plain: Mixer<Action>,
  amount: Int,
  roll: Roll,
  unavailable: [Action],
) -> Bool {
  proved require is_shifted_mixer(shifted, plain, amount)

  claim result and is_shifted_mixer(shifted, plain, amount)

  // `choose` reads the mean and may halve the tally, and neither undoes the shift.
  proof moves_the_mean(shifted.lone_payoffs, plain.lone_payoffs, amount)
  proof survives_a_halving(shifted.lone_payoffs, plain.lone_payoffs, amount)

  // These two calls are only here to make the proof quick. `choose` claims that it draws from
  // `current_odds`, and showing first that those are equal saves a search several times as long.
  our_odds: List<Share>? = shifted.current_odds(unavailable) catch _ { none }
  their_odds: List<Share>? = plain.current_odds(unavailable) catch _ { none }
  prove our_odds == their_odds

  // The mixers have the same actions, so the same ones are available.
  prove shifted.allowed(unavailable) == plain.allowed(unavailable)
  spec available = plain.allowed(unavailable)

  ours: Choice<Action>? = shifted.choose(roll, unavailable) catch _ { none }
  theirs: Choice<Action>? = plain.choose(roll, unavailable) catch _ { none }

  // Both calls are refused or neither is, and both halve or neither does.
  prove (ours is none) == (theirs is none)
  prove shifted.has_just_halved() == plain.has_just_halved()
  prove is_shifted_tally(shifted.lone_payoffs, plain.lone_payoffs, amount)

  // Each mixer remembers the odds and the available actions from above.
  prove if ours is some(a) {
    shifted.pending.get(a) is some(moved)
      and our_odds == moved.shares
      and moved.available == available
  }

  prove if theirs is some(b) {
    plain.pending.get(b) is some(made) and their_odds == made.shares and made.available == available
  }

  // So the same roll draws the same action, and only the baseline has moved.
  prove if ours is some(a) and theirs is some(b) {
    shifted.pending.get(a) is some(moved)
      and plain.pending.get(b) is some(made)
      and moved.shares == made.shares
      and moved.chosen == made.chosen
      and (old shifted).lone_payoffs.has_mean(moved.baseline)
      and (old plain).lone_payoffs.has_mean(made.baseline)
      and is_shifted_baseline(moved.baseline, made.baseline, amount)
  }

  prove if ours is some(a) and theirs is some(b) {
    is_shifted_decision(shifted.pending.get(a), plain.pending.get(b), amount)
  }

  prove ours == theirs
  ours == theirs
}

fn report_all_alike<Action: Key + Copy + Owned>(
  edit shifted: Mixer<Action>,
  edit plain: Mixer<Action>,
  amount: Int,
  choice: Choice<Action>,
  payoffs: [Int],
) -> Bool {
  proved require is_shifted_mixer(shifted, plain, amount)

  claim result and is_shifted_mixer(shifted, plain, amount)

  more = payoffs.map(payoff => payoff + amount)
  proof keeps_missed_gains(
    shifted.pending.get(choice),
    plain.pending.get(choice),
    amount,
    more,
    payoffs,
  )
  accepts(edit shifted, :report_all(choice, more))
    == accepts(edit plain, :report_all(choice, payoffs))
}

fn report_payoff_alike<Action: Key + Copy + Owned>(
  edit shifted: Mixer<Action>,
  edit plain: Mixer<Action>,
  amount: Int,
  choice: Choice<Action>,
  payoff: Int,
) -> Bool {
  proved require is_shifted_mixer(shifted, plain, amount)

  claim result and is_shifted_mixer(shifted, plain, amount)

  proof keeps_estimated_gains(
    shifted.pending.get(choice),
    plain.pending.get(choice),
    amount,
    payoff,
    plain.lone_payoffs.first else payoff,
  )
  accepts(edit shifted, :report_payoff(choice, payoff + amount))
    == accepts(edit plain, :report_payoff(choice, payoff))
}

fn accepts<Action: Key + Copy + Owned>(edit mixer: Mixer<Action>, change: Change<Action>) -> Bool {
  apply(edit mixer, change) catch _ { return false }
  true
}

// The lemmas show that the baseline moves by the amount, and so the gains stay as they were.

proof fn moves_the_mean(shifted: Tally, plain: Tally, amount: Int) {
  require is_shifted_tally(shifted, plain, amount)

  claim every moved: Baseline? {
    every mean: Baseline? {
      if shifted.has_mean(moved) and plain.has_mean(mean) {
        is_shifted_baseline(moved, mean, amount)
      }
    }
  }
}

proof fn survives_a_halving(shifted: Tally, plain: Tally, amount: Int) {
  require is_shifted_tally(shifted, plain, amount)

  claim every moved: Tally {
    every halved: Tally {
      if moved.is_half_of(shifted) and halved.is_half_of(plain) {
        is_shifted_tally(moved, halved, amount)
      }
    }
  }

  prove if plain.count > 0 {
    shifted.sum().floor_div(plain.count)
      == plain.sum().floor_div(plain.count) + amount * millionths_per_unit
  }
}

proof fn keeps_estimated_gains(
  shifted: Decision?,
  plain: Decision?,
  amount: Int,
  payoff: Int,
  first: Int,
) {
  require is_shifted_decision(shifted, plain, amount)

  claim if shifted is some(moved) and plain is some(made) {
    every i in 0..made.shares.size {
      moved.estimated_gain(payoff + amount, first + amount, i)
        == made.estimated_gain(payoff, first, i)
    }
  }
}

proof fn keeps_missed_gains(
  shifted: Decision?,
  plain: Decision?,
  amount: Int,
  more: [Int],
  payoffs: [Int],
) {
  require is_shifted_decision(shifted, plain, amount) and are_shifted_payoffs(more, payoffs, amount)

  claim if shifted is some(moved) and plain is some(made) and payoffs.size == made.shares.size {
    every i in 0..made.shares.size { moved.missed_gain(more, i) == made.missed_gain(payoffs, i) }
  }

  if shifted is some(moved) and plain is some(made) and payoffs.size == made.shares.size {
    decision.parts_add_up(made, payoffs.size)
    moves_the_sum(moved, made, more, payoffs, amount, payoffs.size)
    moves_the_quotient(made.parts_times_payoffs(payoffs, payoffs.size), made.all_parts(), amount)
  }
}

proof fn moves_the_sum(
  moved: Decision,
  made: Decision,
  more: [Int],
  payoffs: [Int],
  amount: Int,
  count: Int,
) {
  require are_shifted_payoffs(more, payoffs, amount) and 0 <= count <= payoffs.size
  require is_shifted_decision(moved, made, amount)

  claim moved.parts_times_payoffs(more, count)
    == made.parts_times_payoffs(payoffs, count) + amount * made.sum_of_parts(count)

  if count > 0 {
    moves_the_sum(moved, made, more, payoffs, amount, count - 1)

    // Each sum grows by the last action, which has the same part in both and is paid `amount` more.
    last = count - 1
    prove moved.part(last) == made.part(last)
    prove made.sum_of_parts(count) == made.sum_of_parts(last) + made.part(last)
    prove made.parts_times_payoffs(payoffs, count)
      == made.parts_times_payoffs(payoffs, last) + made.part(last) * payoffs[last]
    prove moved.parts_times_payoffs(more, count)
      == moved.parts_times_payoffs(more, last) + made.part(last) * (payoffs[last] + amount)
  }
}

proof fn moves_the_quotient(sum: Int, all_parts: Int, amount: Int) {
  require all_parts > 0

  claim ((sum + amount * all_parts) * millionths_per_unit).floor_div(all_parts)
    == (sum * millionths_per_unit).floor_div(all_parts) + amount * millionths_per_unit
}
