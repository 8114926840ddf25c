// This file is only here for its proofs, and the package's users can't import it.
//
// A generic function is proved only for the types that it's called with, so this makes every call
// of a mixer with each common kind of action.

import ./regret { Choice, Mixer, Problem, Roll, Share }

pub type Hand = rock | paper | scissors
pub type Order = hold | buy(Lot) | sell(Lot)
pub data Lot { symbol: Text, count: Int }

// Each way in which a mixer can change.
pub type Change<Action: Key + Copy + Owned> =
  | choose(Roll, List<Action>)
  | report_all(Choice<Action>, List<Int>)
  | report_payoff(Choice<Action>, Int)
  | abandon(Choice<Action>)

pub data Session<Action: Key + Copy + Owned> {
  actions: List<Action>,
  floor: Share,
  changes: List<Change<Action>>,
  unavailable: List<Action>,
  table: List<List<Int>>,
}

pub fn play_with_ints(session: Session<Int>) { play(session) }
pub fn play_with_texts(session: Session<Text>) { play(session) }
pub fn play_with_hands(session: Session<Hand>) { play(session) }
pub fn play_with_orders(session: Session<Order>) { play(session) }

fn play<Action: Key + Copy + Owned>(session: Session<Action>) {
  var mixer = Mixer<Action>.new(session.actions, session.floor)
  for change in session.changes { apply(edit mixer, change) }

  _ = mixer.current_odds(session.unavailable)
  _ = mixer.average_odds(session.unavailable)
  _ = mixer.regrets()
  _ = mixer.pending_count()
  _ = mixer.worst_case(session.table, session.unavailable)
  _ = mixer.exploitability(session.table, session.unavailable)
}

fn apply<Action: Key + Copy + Owned>(edit mixer: Mixer<Action>, change: Change<Action>)
    fails Problem {
  match change {
    :choose(roll, unavailable) => _ = mixer.choose(roll, unavailable)
    :report_all(choice, payoffs) => mixer.report_all(choice, payoffs)
    :report_payoff(choice, payoff) => mixer.report_payoff(choice, payoff)
    :abandon(choice) => mixer.abandon(choice)
  }
}
