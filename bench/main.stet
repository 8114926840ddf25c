// Times the package at small and large sizes.

import random
import regret { Mixer, total_shares }

fn time_rounds(action_count: Size, rounds: Size, unavailable: [Int]) {
  var rng = random.new(1)
  var mixer = Mixer<Int>.new(List.filled_by(action_count, i => i), floor: 1, id: 1)
  payoffs = List.filled_by(action_count, _ => rng.between(-1000, 1000))
  start = Clock.monotonic()
  for round in 0..rounds {
    choice = mixer.choose(rng.below(total_shares), unavailable)
    if round % 2 == 0 {
      mixer.report_all(choice, payoffs)
    } else {
      mixer.report_payoff(choice, payoffs[choice.action])
    }
  }

  taken = Clock.monotonic() - start
  Console.print(
    "{action_count} actions, {unavailable.size} unavailable: {rounds} rounds in {taken}"
  )
}

fn time_table(side: Size, spread: Int) {
  var rng = random.new(1)
  mixer = Mixer<Int>.new(List.filled_by(side, i => i), floor: 0, id: 1)
  table = List.filled_by(side, _ => List.filled_by(side, _ => rng.between(-spread, spread)))
  start = Clock.monotonic()
  loss = mixer.exploitability(table).loss
  Console.print(
    "{side} by {side} table, payoffs up to {spread}: loss {loss} in {Clock.monotonic() - start}"
  )
}

fn main() {
  for (action_count, rounds) in [(3, 1_000_000), (100, 100_000), (total_shares, 10)] {
    time_rounds(action_count, rounds, [])
    time_rounds(action_count, rounds, [0])
  }

  for side in [10, 50, 100] { time_table(side, 1000) }
  time_table(50, 1 << 61)
}
