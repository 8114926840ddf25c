// This file is only here for its proofs, and the package's users can't import it.
//
// A generic function is proved only for the types that it's called with, so this makes every call
// of a mixer with each common kind of action. A rule about several calls is a function that makes
// them. Those are below, except that a shift changes nothing, which is in core/proofs/shift.stet.

import ./core/amount { millionths_per_unit }
import ./core/decision { Decision }
import ./core/fading
import ./core/proofs/session { Change, Session, apply }
import ./core/proofs/shift
import ./regret { Mixer, Problem, Roll, total_shares }

pub type Hand = rock | paper | scissors
pub type Order = hold | buy(Lot) | sell(Lot)
pub data Lot { symbol: Text, count: Int }

pub fn play_with_ints(session: Session<Int>) { play(session) }
pub fn play_with_texts(session: Session<Text>) { play(session) }
pub fn play_with_hands(session: Session<Hand>) { play(session) }
pub fn play_with_orders(session: Session<Order>) { play(session) }

fn play<Action: Key + Copy + Owned>(session: Session<Action>) {
  var mixer = Mixer<Action>.new(session.actions, session.floor, session.id, session.half_life)
  for change in session.changes { apply(edit mixer, change) }

  _ = mixer.current_odds(session.unavailable)
  _ = mixer.average_odds(session.unavailable)
  _ = mixer.recent_odds(session.unavailable)
  _ = mixer.regrets()
  _ = mixer.pending_count()
  _ = mixer.worst_case(session.table, session.unavailable, session.judged)
  _ = mixer.exploitability(session.table, session.unavailable, session.judged)

  _ = pay_late(edit mixer, session.roll, session.unavailable, session.changes, session.payoff)
  for first in session.changes {
    for again in session.changes { _ = settles_twice(edit mixer, first, session.changes, again) }
  }

  _ = shift.ignores_a_shift(session, session.amount)
  _ = halves_when_due(session)
  _ = halves_evenly_if_unchanged(session)
  _ = keeps_what_was_learned(edit mixer, session.new_half_life, session.unavailable)

  var other = Mixer<Action>.new(session.actions, session.floor, session.other_id, session.half_life)
  for change in session.changes {
    _ = settles_a_stray(edit mixer, edit other, session.roll, session.unavailable, change)
  }
}

// Whatever state a mixer is in, it never counts or abandons a choice made under another id.
fn settles_a_stray<Action: Key + Copy + Owned>(
  edit maker: Mixer<Action>,
  edit other: Mixer<Action>,
  roll: Roll,
  unavailable: [Action],
  change: Change<Action>,
) -> Bool {
  claim not result

  choice = maker.choose(roll, unavailable) catch _ { return false }
  apply(edit other, change) catch _ { return false }
  other.id != maker.id and change.settled() == choice
}

// Whatever happens in between, a choice that has been reported or abandoned can't be again.
fn settles_twice<Action: Key + Copy + Owned>(
  edit mixer: Mixer<Action>,
  first: Change<Action>,
  between: [Change<Action>],
  again: Change<Action>,
) -> Bool {
  claim not result

  choice = first.settled() else return false
  apply(edit mixer, first) catch _ { return false }
  for change in between {
    invariant choice.number < mixer.choice_count and mixer.pending.get(choice) is none

    apply(edit mixer, change) catch _ { continue }
  }

  apply(edit mixer, again) catch _ { return false }
  again.settled() == choice
}

// Whatever happens in between, a payoff is measured from the mean just before the choice, and is
// divided by the share that `current_odds` gave its action then. Each available action loses that
// quotient times the chosen one's part of the shares beyond the floor. What it adds is halved once
// for each halving since. An action that was unavailable then keeps its regret.
fn pay_late<Action: Key + Copy + Owned>(
  edit mixer: Mixer<Action>,
  roll: Roll,
  unavailable: [Action],
  between: [Change<Action>],
  payoff: Int,
) -> ProofOnly<Bool> fails Problem {
  claim if succeeds { result }

  shares = mixer.current_odds(unavailable)
  spec heard = mixer.lone_payoffs
  choice = mixer.choose(roll, unavailable)
  spec made = mixer.pending.get(choice)

  // The choice keeps the mean of the lone payoffs so far. `choose` gives that by its bounds, and
  // the rule below by a division.
  prove made is some(decision) and heard.has_mean(decision.baseline)
  prove made is some(decision)
    and if decision.baseline is some(mean) { mean == mean_of(heard.sum(), heard.count) }

  // Other calls leave what's remembered of the choice alone, except that each halving ages it.
  spec var age = if mixer.has_just_halved() { 1 } else { 0 }
  for change in between {
    invariant age == mixer.halvings_since(choice)
    invariant mixer.actions == (old mixer).actions and choice.number < mixer.choice_count
    invariant identical(mixer.pending.get(choice), made)

    if change.settled() != choice {
      apply(edit mixer, change) catch _ { continue }
      spec age += if change is :choose(_, _) and mixer.has_just_halved() { 1 } else { 0 }
    }
  }

  before = mixer.regrets()
  mixer.report_payoff(choice, payoff)
  after = mixer.regrets()
  spec first = mixer.lone_payoffs.first else 0
  spec baseline = if heard.count > 0 {
    mean_of(heard.sum(), heard.count)
  } else {
    first * millionths_per_unit
  }

  spec excess = payoff * millionths_per_unit - baseline
  spec share = if made is some(decision) { decision.shares[decision.chosen] } else { 0 }
  spec lost = lost_by_all(excess, share, mixer.floor, mixer.allowed(unavailable))

  // `report_payoff` claims its gains in terms of the Decision, and these steps restate them in
  // terms of what the caller saw. Taking one term at a time keeps the products and quotients quick
  // to prove.
  prove made is some(decision)
    and decision.floor == mixer.floor
    and decision.available == mixer.allowed(unavailable)
  prove made is some(decision)
    and baseline == if decision.baseline is some(mean) { mean } else { first * millionths_per_unit }
  proof is_what_all_lose(made, excess)
  prove made is some(decision) and decision.lost(excess) == lost
  prove made is some(decision) and every i, is_available in decision.available {
    decision.estimated_gain(payoff, first, i)
      == if i == decision.chosen {
        excess * total_shares / share - lost
      } else if is_available {
        -lost
      } else {
        0
      }
  }

  // No action is listed twice, so the chosen one can be told by its position.
  prove made is some(decision) and every i, action in mixer.actions {
    (action == choice.action) == (i == decision.chosen)
      and decision.available[i] == not unavailable.has(action)
  }

  // This is the claim of `report_payoff`, in terms of `regrets`.
  prove made is some(decision) and every i in 0..mixer.actions.size {
    after[i].millionths - before[i].millionths
      == fading.halved(decision.estimated_gain(payoff, first, i), age)
  }

  proof_only(
    every i,
    action in mixer.actions {
      gain = after[i].millionths - before[i].millionths
      if action == choice.action {
        shares[i] == share > 0 and gain == fading.halved(excess * total_shares / share - lost, age)
      } else {
        gain == if unavailable.has(action) { 0 } else { fading.halved(-lost, age) }
      }
    },
  )
}

// What every available action loses by a lone payoff. This says it apart from `Decision.lost`, from
// the numbers that a caller knows, so that a slip there can't change the rule too. If the floors
// took every share, the chosen action's part is its chance, and the two cancel.
spec fn lost_by_all(excess: Int, share: Int, floor: Int, available: [Bool]) -> Int {
  spare = total_shares - floor * available.count(is_available => is_available)
  if spare <= 0 { return excess }
  excess * total_shares * (share - floor) / (max(share, 1) * spare)
}

// The two ways of saying it agree. That's a fact about quotients alone, and is far quicker to prove
// here than among all that `pay_late` knows.
proof fn is_what_all_lose(made: Decision?, excess: Int) {
  claim if made is some(decision) {
    decision.lost(excess)
      == lost_by_all(excess, decision.shares[decision.chosen], decision.floor, decision.available)
  }
}

// In millionths, rounded down.
spec fn mean_of(sum: Int, count: Int) -> Int { sum.floor_div(max(count, 1)) }

// However the half-life is changed, a halving follows just those choices that bring the count since
// the last one up to the half-life of that moment, or past it.
fn halves_when_due<Action: Key + Copy + Owned>(session: Session<Action>) -> ProofOnly<Bool>
    fails Problem {
  claim if succeeds { result }

  var mixer = Mixer<Action>.new(session.actions, session.floor, session.id, session.half_life)
  spec var in_force = session.half_life
  spec var waited = 0
  spec var is_on_time = true
  for change in session.changes {
    invariant is_on_time and mixer.half_life == in_force and mixer.since_halving == waited

    apply(edit mixer, change) catch _ { continue }
    spec in_force = if change is :set_half_life(asked) { asked } else { in_force }
    if change is :choose(_, _) {
      spec is_due = in_force is some(period) and waited + 1 >= period
      spec is_on_time = is_on_time and mixer.has_just_halved() == is_due
      spec waited = if is_due { 0 } else { waited + 1 }
    }
  }

  proof_only(is_on_time)
}

// If a half-life of H is never set to anything else, a halving follows every H-th choice and no
// other.
fn halves_evenly_if_unchanged<Action: Key + Copy + Owned>(
  session: Session<Action>,
) -> ProofOnly<Bool> fails Problem {
  claim if succeeds { result }

  period = session.half_life else return proof_only(true)
  var mixer = Mixer<Action>.new(session.actions, session.floor, session.id, period)
  for change in session.changes {
    invariant mixer.half_life == period
    invariant mixer.since_halving == mixer.choice_count % period

    if change is :set_half_life(asked) and asked != period { continue }
    apply(edit mixer, change) catch _ { continue }
  }

  proof_only(
    mixer.has_just_halved() == (mixer.choice_count > 0 and mixer.choice_count % period == 0)
  )
}

// Setting the half-life changes no regret and no odds, and loses no pending choice.
fn keeps_what_was_learned<Action: Key + Copy + Owned>(
  edit mixer: Mixer<Action>,
  half_life: Int,
  unavailable: [Action],
) -> Bool fails Problem {
  claim if succeeds { result }

  before = copy mixer
  mixer.set_half_life(half_life)
  mixer.regrets() == before.regrets()
    and mixer.current_odds(unavailable) == before.current_odds(unavailable)
    and mixer.average_odds(unavailable) == before.average_odds(unavailable)
    and mixer.recent_odds(unavailable) == before.recent_odds(unavailable)
    and mixer.pending_count() == before.pending_count()
}
