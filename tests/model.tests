// Compares the mixer with a model that keeps the whole history, and works everything out from it.

import regret { Choice, Mixer, Roll, total_shares }

const total: i128 = 1_000_000

type Floor = Int where 0 <= it <= 250_000

// A step's u8 picks one of the choices so far, whether or not it has been settled.
type Step = choose(Roll, [Bool; 4]) | settle(u8, Outcome)
type Outcome = received(i32) | all_paid([i32; 4]) | abandoned

data Round {
  odds: List<Int>,
  is_open: [Bool; 4],
  played: Int,
  lone_count: Int,  // How many lone payoffs had been accepted when the choice was made.
  outcome: Outcome? = none,
}

// `lone` is every lone payoff that has been accepted, in that order.
fn baseline_for(round: Round, lone: [i128]) -> i128 {
  if round.lone_count == 0 { return total * lone[0] }
  (total * lone[..round.lone_count].sum()).floor_div(round.lone_count)
}

fn regret_for(history: [Round], lone: [i128], action: Int) -> i128 {
  var sum: i128 = 0
  for round in history {
    outcome = round.outcome else continue
    if not round.is_open[action] { continue }

    match outcome {
      :received(payoff) => {
        measured = total * payoff - baseline_for(round, lone)
        if action == round.played { sum += total * measured / round.odds[action] }
        sum -= measured
      }
      :all_paid(payoffs) => for other, share in round.odds {
        sum += (i128(payoffs[action]) - payoffs[other]) * share
      }
      :abandoned => {}
    }
  }

  sum
}

// Rounds down each running total of the exact shares, and takes the differences.
fn odds_for(scores: [i128], is_open: [Bool; 4], floor: Int) -> List<Int> {
  open = [0, 1, 2, 3].filter(action => is_open[action])
  favored = open.filter(action => scores[action] > 0)
  weights = List<i128>.filled_by(4, action => {
    if favored.has(action) {
      scores[action]
    } else if favored.is_empty() and is_open[action] {
      1
    } else {
      0
    }
  })

  spare = total - floor * open.size
  List<Int>.filled_by(4, action => {
    from = spare * weights[..action].sum() / weights.sum()
    to = spare * weights[..action + 1].sum() / weights.sum()
    Int(to - from) + if is_open[action] { floor } else { 0 }
  })
}

fn regrets_for(history: [Round], lone: [i128]) -> List<i128> {
  List<i128>.filled_by(4, action => regret_for(history, lone, action))
}

fn settle<Action: Key + Copy + Owned>(
  edit mixer: Mixer<Action>,
  choice: Choice<Action>,
  outcome: Outcome,
) {
  match outcome {
    :received(payoff) => mixer.report_payoff(choice, payoff)
    :all_paid(payoffs) => mixer.report_all(choice, payoffs.map(payoff => Int(payoff)))
    :abandoned => mixer.abandon(choice)
  }
}

// The model knows the four actions only by their positions, and its odds don't depend on the id.
fn compare<Action: Key + Copy + Owned>(actions: [Action], floor: Floor, id: Int, steps: [Step]) {
  var mixer = Mixer<Action>.new(actions, floor, id)
  var history = List<Round>(), lone = List<i128>(), choices = List<Choice<Action>>()
  for step in steps {
    match step {
      :choose(roll, is_open) => {
        // The unavailable actions may be listed in any order, and more than once.
        closed = [2, 0, 3, 1, 0].filter(at => not is_open[at]).map(at => actions[at])
        if not is_open.has(true) {
          expect mixer.choose(roll, closed) fails :nothing_available
          continue
        }

        odds = odds_for(regrets_for(history, lone), is_open, floor)
        expect mixer.current_odds(closed).map(share => Int(share)) == odds
        played = [1, 2, 3, 4].count(end => odds[..end].sum() <= roll)
        choices.push(mixer.choose(roll, closed))
        expect choices.last()
          == Choice { mixer_id: id, number: history.size, action: actions[played] }
        history.push(Round { odds, is_open, played, lone_count: lone.size })

        sums = List<i128>.filled_by(4, action => history.sum(round => round.odds[action]))
        expect mixer.average_odds(closed).map(share => Int(share)) == odds_for(sums, is_open, 0)
      }
      :settle(pick, outcome) => {
        if choices.is_empty() { continue }
        at = Int(pick) % choices.size
        for other in actions.filter(action => action != choices[at].action) {
          expect settle(
            edit mixer,
            Choice { ..choices[at], action: other },
            outcome,
          ) fails :not_pending
        }

        if history[at].outcome is none {
          settle(edit mixer, choices[at], outcome)
          history[at].outcome = outcome
          if outcome is :received(payoff) { lone.push(payoff) }
        } else {
          expect settle(edit mixer, choices[at], outcome) fails :not_pending
        }
      }
    }

    expect mixer.regrets().map(regret => regret.millionths) == regrets_for(history, lone)
    expect mixer.pending_count() == history.count(round => round.outcome is none)
    expect mixer.id == id and mixer.average_odds().sum() == total_shares
  }
}

test "a mixer agrees with its whole history" (floor: Floor, id: Int, steps: List<Step>) {
  // In the second list each action is another's position, and in the third none is a position.
  lists: List<List<Int>> = [[0, 1, 2, 3], [2, 0, 3, 1], [Int.max_value(), -1, 7, Int.min_value()]]
  compare(each(lists), floor, id, steps)
}

test "a mixer of texts agrees with its whole history" (floor: Floor, id: Int, steps: List<Step>) {
  compare<Text>(["sell", "", "buy", "Sell"], floor, id, steps)
}

type Order = hold | buy(Text, Int) | sell(Text, Int)

test "a mixer of cases agrees with its whole history" (floor: Floor, id: Int, steps: List<Step>) {
  compare<Order>([:sell("tin", 1), :buy("tin", 2), :hold, :buy("tin", 1)], floor, id, steps)
}
