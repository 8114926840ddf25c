// Compares the mixer with the model in history.tests, over generated calls.

import regret { Choice, Mixer, Roll, Share, total_shares }
import ./helpers { Feedback, settle }
import ./history { History }

type Floor = Int where 0 <= it <= 250_000
type ShortHalfLife = Int where 1 <= it <= 5
type AskedHalfLife = Int where -1 <= it <= 8

// A step's u8 picks one of the choices so far, whether or not it has been settled. Its payoffs are
// too small to take a regret out of range.
type Step = choose(Roll, [Bool; 4]) | settle(u8, Feedback, [i32; 4]) | set_half_life(AskedHalfLife)

// Takes the steps once with the half-life left alone, and once with its changes.
fn compare<Action: Key + Copy + Owned>(
  actions: [Action],
  floor: Floor,
  id: Int,
  half_life: Int?,
  steps: [Step],
) {
  replay(actions, floor, id, half_life, steps.filter(step => step is not :set_half_life(_)))
  replay(actions, floor, id, half_life, steps)
}

fn replay<Action: Key + Copy + Owned>(
  actions: [Action],
  floor: Floor,
  id: Int,
  half_life: Int?,
  steps: [Step],
) {
  mixer = Mixer<Action>.new(actions, floor, id, half_life)
  var both = Both { actions: copy actions, id, mixer, history: History.new(floor, half_life) }
  for step in steps {
    match step {
      :choose(roll, is_open) => both.choose(roll, is_open)
      :settle(pick, feedback, payoffs) => both.settle(pick, feedback, payoffs)
      :set_half_life(asked) => both.set_half_life(asked)
    }

    both.expect_agreement()
  }
}

// A mixer and its model. Each step is taken in both, and expects the same answers of them.
type Both<Action: Key + Copy + Owned> {
  actions: List<Action>,
  id: Int,
  mixer: Mixer<Action>,
  history: History,
  choices: List<Choice<Action>> = [],
}

fn Both.choose(edit self, roll: Roll, is_open: [Bool; 4]) {
  // The unavailable actions may be listed in any order, and more than once.
  closed = [2, 0, 3, 1, 0].filter(at => not is_open[at]).map(at => @actions[at])
  if not is_open.has(true) {
    expect @mixer.choose(roll, closed) fails :nothing_available
    return
  }

  expect ints(@mixer.current_odds(closed)) == @history.current_odds(is_open)
  choice = @mixer.choose(roll, closed)
  played = @history.choose(roll, is_open)
  expect choice == Choice { mixer_id: @id, number: @choices.size, action: @actions[played] }
  @choices.push(choice)

  expect ints(@mixer.average_odds(closed)) == @history.average_odds(is_open)
  expect ints(@mixer.recent_odds(closed)) == @history.recent_odds(is_open)
}

fn Both.settle(edit self, pick: u8, feedback: Feedback, payoffs: [i32; 4]) {
  if @choices.is_empty() { return }
  at = Int(pick) % @choices.size
  choice = @choices[at]
  outcome = feedback.outcome(payoffs.map(payoff => Int(payoff)), @history.rounds[at].played)
  for other in @actions.filter(action => action != choice.action) {
    expect settle(edit @mixer, Choice { ..choice, action: other }, outcome) fails :not_pending
  }

  if @history.rounds[at].outcome is none {
    settle(edit @mixer, choice, outcome)
    @history.settle(at, outcome)
  } else {
    expect settle(edit @mixer, choice, outcome) fails :not_pending
  }
}

fn Both.set_half_life(edit self, asked: Int) {
  if asked < 1 {
    expect @mixer.set_half_life(asked) fails :half_life_too_short
  } else {
    @mixer.set_half_life(asked)
    @history.half_life = asked
  }
}

fn Both.expect_agreement(self) {
  expect @mixer.half_life == @history.half_life
  expect @mixer.regrets().map(regret => regret.millionths) == @history.regrets()
  expect @mixer.pending_count() == @history.rounds.count(round => round.outcome is none)
  expect @mixer.id == @id and @mixer.average_odds().sum() == total_shares
}

fn ints(odds: [Share]) -> List<Int> { odds.map(share => Int(share)) }

test "a mixer agrees with its whole history" (
  floor: Floor,
  id: Int,
  half_life: ShortHalfLife,
  steps: List<Step>,
) {
  // In the second list each action is another's position, and in the third none is a position.
  lists: List<List<Int>> = [[0, 1, 2, 3], [2, 0, 3, 1], [Int.max_value(), -1, 7, Int.min_value()]]
  compare(each(lists), floor, id, each(none, half_life), steps)
}

test "a mixer of texts agrees with its whole history" (
  floor: Floor,
  id: Int,
  half_life: ShortHalfLife,
  steps: List<Step>,
) {
  compare<Text>(["sell", "", "buy", "Sell"], floor, id, each(none, half_life), steps)
}

type Order = hold | buy(Text, Int) | sell(Text, Int)

test "a mixer of cases agrees with its whole history" (
  floor: Floor,
  id: Int,
  half_life: ShortHalfLife,
  steps: List<Step>,
) {
  compare<Order>(
    [:sell("tin", 1), :buy("tin", 2), :hold, :buy("tin", 1)],
    floor,
    id,
    each(none, half_life),
    steps,
  )
}
