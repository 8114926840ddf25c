// Plays matches in which each action always pays the same, so that a mixer soon knows which are
// worse, and should give those only the floor.

import random
import regret { Mixer, total_shares }
import ./helpers { Action, abc, new_mixer }

test "while the best action is unavailable, the next best is played" {
  var rng = random.new(1), mixer = new_mixer(abc, floor: 0)
  for round in 1..=100_000 {
    unavailable: List<Action> = if round % 10 == 0 { [:a] } else { [] }
    choice = mixer.choose(rng.below(total_shares), unavailable)
    if round % 10 == 0 { expect choice.action == :b }
    mixer.report_all(choice, [100, 10, -50])
  }
}

test "with a half-life and no floor, a mixer never goes back to a bad action" {
  var rng = random.new(1)
  var mixer = new_mixer(abc, floor: 0, half_life: each(10, 100, 1000))
  for round in 1..=100_000 {
    if round >= 10_000 { expect mixer.current_odds() == [total_shares, 0, 0] }
    mixer.report_all(mixer.choose(rng.below(total_shares)), [1, 0, -1_000_000])
  }
}

type Payoff = Int where -50 <= it <= 50
type ShortHalfLife = Int where 1 <= it <= 200

// Each of these leaves four actions some shares to compete for.
type Floor = Int where 0 <= it < 250_000

test "once payoffs have been steady for long, all but the best available actions get the floor" (
  payoffs: [Payoff; 4],
  floor: Floor,
  half_life: ShortHalfLife?,
) {
  actions: List<Int> = [0, 1, 2, 3]
  paid = payoffs.map(payoff => Int(payoff))
  var mixer = Mixer<Int>.new(actions, each(0, floor), id: 1, half_life)
  for _ in 0..1000 { mixer.report_all(mixer.choose(0), paid) }

  // Each bit leaves one action out.
  for bits in 0..15 {
    closed = actions.filter(action => ((bits >> action) & 1) == 1)
    open = actions.filter(action => not closed.has(action))
    odds = mixer.current_odds(closed)
    for action in open {
      if open.any(other => paid[other] > paid[action]) { expect odds[action] == mixer.floor }
    }
  }
}

test "with a floor, a very bad action doesn't hide which of the others is best" {
  var rng = random.new(1)
  var mixer = new_mixer(abc, floor: 16_666, half_life: each(none, 1000))
  for round in 1..=100_000 {
    if round >= 100 { expect mixer.current_odds() == [966_668, 16_666, 16_666] }
    mixer.report_all(mixer.choose(rng.below(total_shares)), [10, 0, -1000])
  }
}

test "with lone payoffs too, the best action is found beside a very bad one" {
  var rng = random.new(each(1..=5)), best_count = 0
  var mixer = new_mixer(abc, floor: 16_666)
  for round in 1..=100_000 {
    choice = mixer.choose(rng.below(total_shares))
    if round > 50_000 and choice.action == :a { best_count += 1 }
    mixer.report_payoff(choice, [10, 0, -1000][Int(choice.action)])
  }

  expect best_count > 47_500
}
