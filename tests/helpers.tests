// What several files of tests share.

import regret { Choice, Mixer, Roll, Share }

// The actions of the worked examples. A roll of 0 chooses the first that has any share.
pub type Action = a | b | c | d

pub const abc: List<Action> = [:a, :b, :c]

pub fn new_mixer(
  actions: [Action] = [:a, :b],
  floor: Share = 10_000,
  half_life: Int? = none,
  id: Int = 1,
) -> Mixer<Action> {
  Mixer<Action>.new(actions, floor, id, half_life)
}

// The first lone payoff only sets the baseline, so this mixer has had one of 0.
pub fn with_baseline_of_zero(floor: Share) -> Mixer<Action> {
  var mixer = new_mixer(abc, floor)
  mixer.report_payoff(mixer.choose(0), 0)
  mixer
}

// Chooses with the roll, expects that to be the action, and reports its payoff at once.
pub fn play(edit mixer: Mixer<Action>, roll: Roll, action: Action, payoff: Int) {
  choice = mixer.choose(roll)
  expect choice.action == action
  mixer.report_payoff(choice, payoff)
}

pub fn regrets_of(mixer: Mixer<Action>) -> List<Text> { mixer.regrets().map(regret => "{regret}") }

// Each way in which a choice can end.
pub type Outcome = received(Int) | all_paid(List<Int>) | abandoned

pub fn settle<A: Key + Copy + Owned>(edit mixer: Mixer<A>, choice: Choice<A>, outcome: Outcome) {
  match outcome {
    :received(payoff) => mixer.report_payoff(choice, payoff)
    :all_paid(payoffs) => mixer.report_all(choice, payoffs)
    :abandoned => mixer.abandon(choice)
  }
}

// How much a mixer is told of what its actions would have paid.
pub type Feedback = every_payoff | own_payoff | nothing

pub fn Feedback.outcome(self, payoffs: [Int], played: Int) -> Outcome {
  match self {
    :every_payoff => :all_paid(copy payoffs)
    :own_payoff => :received(payoffs[played])
    :nothing => :abandoned
  }
}
