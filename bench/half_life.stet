// Measures what a half-life gains and costs, for the table in the README.

import random
import regret { Choice, Mixer, total_shares }

const hands: List<List<Int>> = [[0, -1, 1], [1, 0, -1], [-1, 1, 0]]

// Here rock's win counts double, so that even odds aren't best. They lose 0.333 a round.
const uneven_hands: List<List<Int>> = [[0, -1, 2], [1, 0, -1], [-2, 1, 0]]

const rounds = 100_000
const runs = 50

table Feedback | floor: regret.Share {
  full         | 0
  lone         | 20_000
}

fn report(edit mixer: Mixer<Int>, choice: Choice<Int>, payoffs: [Int], feedback: Feedback) {
  match feedback {
    :full => mixer.report_all(choice, payoffs)
    :lone => mixer.report_payoff(choice, payoffs[choice.action])
  }
}

// What's won in an average round from a rival who keeps to one hand for 5,000 rounds, and then
// draws one of the other two.
fn winnings(half_life: Int?, feedback: Feedback, seed: Int) -> F64 {
  var rng = random.new(seed), habit = 0, won = 0
  var mixer = Mixer<Int>.new([0, 1, 2], feedback.floor, id: 1, half_life)
  for round in 1..=rounds {
    choice = mixer.choose(rng.below(total_shares))
    won += hands[choice.action][habit]
    report(edit mixer, choice, hands.map(row => row[habit]), feedback)
    if round % 5000 == 0 { habit = (habit + 1 + rng.below(2)) % 3 }
  }

  F64(won) / F64(rounds)
}

// The loss of the average and of the recent odds, after a match with a mixer that has full reports.
fn losses(half_life: Int?, rivals_half_life: Int?, feedback: Feedback, seed: Int) -> (F64, F64) {
  var rng = random.new(seed)
  var mixer = Mixer<Int>.new([0, 1, 2], feedback.floor, id: 1, half_life)
  var rival = Mixer<Int>.new([0, 1, 2], floor: 0, id: 2, rivals_half_life)
  for _ in 0..rounds {
    ours = mixer.choose(rng.below(total_shares))
    theirs = rival.choose(rng.below(total_shares))
    report(edit mixer, ours, uneven_hands.map(row => row[theirs.action]), feedback)
    rival.report_all(theirs, uneven_hands.map(row => row[ours.action]))
  }

  (
    mixer.exploitability(uneven_hands).loss.to_float(),
    mixer.exploitability(uneven_hands, judged: :recent).loss.to_float(),
  )
}

fn mean(results: [F64]) -> Text { (results.sum() / F64(results.size)).to_fixed(3) }

fn main() {
  Console.print("reports | half-life | won | recent loss | average loss | the same if both fade")
  half_lives: List<Int?> = [10, 100, 1000, 10_000, none]
  for feedback in Feedback.all {
    for half_life in half_lives {
      won = mean(List.filled_by(runs, seed => winnings(half_life, feedback, seed)))
      lost = List.filled_by(runs, seed => losses(half_life, none, feedback, seed))
      average = mean(lost.map(pair => pair.0))
      recent = mean(lost.map(pair => pair.1))
      both = mean(List.filled_by(runs, seed => losses(half_life, half_life, feedback, seed).0))
      name = half_life?.text() else "none"
      Console.print("{feedback} | {name} | {won} | {recent} | {average} | {both}")
    }
  }
}
