// Any calls that a user could make of a mixer, as data, so that a rule can be proved for all of
// them.

import ../../regret { Choice, Judged, Mixer, Problem, Roll, Share }

// Each way in which a mixer can change.
pub type Change<Action: Key + Copy + Owned> =
  | choose(Roll, List<Action>)
  | report_all(Choice<Action>, List<Int>)
  | report_payoff(Choice<Action>, Int)
  | abandon(Choice<Action>)
  | set_half_life(Int)

pub data Session<Action: Key + Copy + Owned> {
  actions: List<Action>,
  floor: Share,
  id: Int,
  other_id: Int,
  half_life: Int?,
  new_half_life: Int,
  changes: List<Change<Action>>,
  unavailable: List<Action>,
  table: List<List<Int>>,
  judged: Judged,
  roll: Roll,
  payoff: Int,
  amount: Int,
}

pub fn Change.settled(self) -> Choice<Action>? {
  match self {
    :choose(_, _) | :set_half_life(_) => none
    :report_all(choice, _) | :report_payoff(choice, _) | :abandon(choice) => choice
  }
}

pub fn apply<Action: Key + Copy + Owned>(edit mixer: Mixer<Action>, change: Change<Action>)
    fails Problem {
  match change {
    :choose(roll, unavailable) => _ = mixer.choose(roll, unavailable)
    :report_all(choice, payoffs) => mixer.report_all(choice, payoffs)
    :report_payoff(choice, payoff) => mixer.report_payoff(choice, payoff)
    :abandon(choice) => mixer.abandon(choice)
    :set_half_life(half_life) => mixer.set_half_life(half_life)
  }
}
