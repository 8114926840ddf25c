// Plays matches in which each action always pays the same, so that a mixer soon knows which are
// worse, and should give those only the floor.

import random
import regret { Mixer, total_shares }

type Action = a | b | c

test "while the best action is unavailable, the next best is played" {
  var rng = random.new(1), mixer = Mixer<Action>.new(Action.all, floor: 0, id: 1)
  for round in 1..=100_000 {
    unavailable: List<Action> = if round % 10 == 0 { [:a] } else { [] }
    choice = mixer.choose(rng.below(total_shares), unavailable)
    if round % 10 == 0 { expect choice.action == :b }
    mixer.report_all(choice, [100, 10, -50])
  }
}

test "with a half-life and no floor, a mixer never goes back to a bad action" {
  var rng = random.new(1)
  var mixer = Mixer<Action>.new(Action.all, floor: 0, id: 1, half_life: each(10, 100, 1000))
  for round in 1..=100_000 {
    if round >= 10_000 { expect mixer.current_odds() == [total_shares, 0, 0] }
    mixer.report_all(mixer.choose(rng.below(total_shares)), [1, 0, -1_000_000])
  }
}
