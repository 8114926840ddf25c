// Measures how a half-life misjudges an action whose losses come later than its wins, for the
// README.

import random
import regret { Choice, Mixer, total_shares }

type Action = pass | bet

const delay = 1000
const rounds = 200_000
const runs = 20

// Passing pays 0. A bet, at even chances, wins 10 at once or loses `loss` after the delay. Returns
// the bet's shares of the average.
fn shares_of_the_bet(half_life: Int?, loss: Int, seed: Int) -> Int {
  var rng = random.new(seed), lost = Deque<Choice<Action>>()
  var mixer = Mixer<Action>.new(Action.all, floor: 25_000, id: 1, half_life)
  for round in 0..rounds {
    choice = mixer.choose(rng.below(total_shares))
    if choice.action == :pass {
      mixer.report_payoff(choice, 0)
    } else if rng.below(2) == 0 {
      mixer.report_payoff(choice, 10)
    } else {
      lost.push_back(choice)
    }

    if lost.first()?.number == round - delay and lost.pop_front() is some(due) {
      mixer.report_payoff(due, -loss)
    }
  }

  mixer.average_odds()[Int(Action.bet)]
}

fn main() {
  Console.print("loss | half-life | the bet's part of the average")
  half_lives: List<Int?> = [1000, 3000, 10_000, 100_000, none]
  for loss in [15, 11] {
    for half_life in half_lives {
      shares = List.filled_by(runs, seed => shares_of_the_bet(half_life, loss, seed)).sum()
      percent = 100.0 * F64(shares) / F64(runs * total_shares)
      Console.print("{loss} | {half_life?.text() else "none"} | {percent.to_fixed(0)}%")
    }
  }
}
