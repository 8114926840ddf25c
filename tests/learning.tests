// Plays whole matches, to see that the odds end up where the theory says.

import random
import regret { Choice, Mixer, total_shares }
import ./helpers { Action, Feedback, abc, new_mixer, settle }

// Rock, paper, scissors, where rock's win counts double. Best play is 1/4, 1/2, 1/4.
const uneven_hands: List<List<Int>> = [[0, -1, 2], [1, 0, -1], [-2, 1, 0]]

fn report(edit mixer: Mixer<Int>, ours: Choice<Int>, theirs: Choice<Int>, feedback: Feedback) {
  payoffs = uneven_hands.map(row => row[theirs.action])
  settle(edit mixer, ours, feedback.outcome(payoffs, ours.action))
}

// Two mixers play each other, and hear of each round `delay` rounds later.
fn loss_after_match(
  feedback: Feedback,
  floor: regret.Share,
  delay: Int,
  seed: Int,
  rounds: Int = 50_000,
) -> F64 {
  var rng = random.new(seed), waiting = Deque<(Choice<Int>, Choice<Int>)>()
  var first = Mixer<Int>.new([0, 1, 2], floor, id: 1)
  var second = Mixer<Int>.new([0, 1, 2], floor, id: 2)
  for _ in 0..rounds {
    waiting.push_back(
      (first.choose(rng.below(total_shares)), second.choose(rng.below(total_shares)))
    )
    if waiting.size > delay and waiting.pop_front() is some((ours, theirs)) {
      report(edit first, ours, theirs, feedback)
      report(edit second, theirs, ours, feedback)
    }
  }

  first.exploitability(uneven_hands).loss.to_float()
}

// Even odds lose 0.333 a round in this game.
test "the average becomes hard to exploit when every payoff is reported" {
  // Regret grows with the square root of the delay, since a mistake is repeated until it's heard
  // of.
  delay = each(0, 10)
  expect loss_after_match(:every_payoff, 0, delay, seed: each(1, 2)) < 0.015 * F64(delay + 1).sqrt()
}

test "the average becomes hard to exploit from the received payoffs alone" {
  expect loss_after_match(
    :own_payoff,
    30_000,
    delay: each(0, 10),
    seed: each(1, 2),
    rounds: 100_000,
  ) < 0.042
}

test "a rival's habit is punished, and so is the next one" {
  var rng = random.new(7), mixer = Mixer<Int>.new([0, 1, 2], floor: 30_000, id: 1)
  for (habit, answer, rounds) in [(0, 1, 1000), (1, 2, 10_000)] {
    for _ in 0..rounds {
      choice = mixer.choose(rng.below(total_shares))
      mixer.report_payoff(choice, uneven_hands[choice.action][habit])
    }

    expect mixer.current_odds()[answer] > 800_000
  }
}

// This is regret matching's guarantee: no regret passes the payoffs' spread, 3, times the square
// root of actions times rounds.
test "a rival who always sees the odds and plays the best reply causes little regret" {
  var mixer = Mixer<Int>.new([0, 1, 2], floor: 0, id: 1)
  for round in 1..=10_000 {
    odds = mixer.current_odds()
    earnings =
      [0, 1, 2].map(reply => [0, 1, 2].sum(action => odds[action] * uneven_hands[action][reply]))
    reply = earnings.find_min_by(earned => earned) else panic("there are three replies")
    mixer.report_all(mixer.choose(0), uneven_hands.map(row => row[reply]))
    expect mixer.regrets().all(regret => regret.to_float() <= 3.0 * F64(3 * round).sqrt())
  }
}

// The first action wins 30% of the time and the second 70%. A win pays 101 and a loss 99, and each
// payoff comes `delay` rounds late.
fn bet(edit mixer: Mixer<Int>, delay: Int, seed: Int) {
  var rng = random.new(seed), waiting = Deque<(Choice<Int>, Int)>()
  for _ in 0..20_000 {
    choice = mixer.choose(rng.below(total_shares))
    is_win = rng.below(100) < [30, 70][choice.action]
    waiting.push_back((choice, if is_win { 101 } else { 99 }))
    if waiting.size > delay and waiting.pop_front() is some((earlier, payoff)) {
      mixer.report_payoff(earlier, payoff)
    }
  }
}

test "the better action is favored when lone payoffs are far from zero" {
  var mixer = Mixer<Int>.new([0, 1], floor: 25_000, id: 1)
  bet(edit mixer, delay: each(0, 50), seed: each(1..=20))
  expect mixer.average_odds()[1] > 900_000
}

test "with a half-life, the better action is favored even after a wild first payoff" {
  seed = each(1..=20)
  var mixer = Mixer<Int>.new([0, 1], floor: 25_000, id: 1, half_life: 1000)
  mixer.report_payoff(mixer.choose(random.new(-seed).below(total_shares)), 100_000)
  bet(edit mixer, delay: each(0, 50), seed)
  expect mixer.recent_odds()[1] > 900_000
}

// The rival plays rock for 100,000 rounds, and then scissors. Returns how many more rounds it takes
// for rock to have over 800,000 shares, or none if 49,000 aren't enough.
fn rounds_to_answer(half_life: Int?, set_at_switch: Int? = none) -> Int? {
  var rng = random.new(1), mixer = Mixer<Int>.new([0, 1, 2], floor: 0, id: 1, half_life)
  for _ in 0..100_000 {
    mixer.report_all(mixer.choose(rng.below(total_shares)), [0, 1, -1])
  }

  if set_at_switch is some(changed) { mixer.set_half_life(changed) }
  for round in 1..=49_000 {
    mixer.report_all(mixer.choose(rng.below(total_shares)), [1, -1, 0])
    if mixer.current_odds()[0] > 800_000 { return round }
  }

  none
}

test "with a half-life, a rival who drops a long habit is soon answered" {
  expect rounds_to_answer(half_life: 1000) is some(rounds) and rounds <= 1100
  expect rounds_to_answer(half_life: none) is none
}

test "a half-life that's only set when the rival changes still answers it soon" {
  expect rounds_to_answer(half_life: none, set_at_switch: 100) is some(rounds) and rounds <= 900
}

// The first action pays 0. The second, at even chances, wins 10 at once or loses 15 after 1,000
// rounds. README.md says to pick a half-life of at least 10 times that delay.
test "with a half-life of 10 times the delay, late losses aren't taken for a good bet" {
  var rng = random.new(each(1, 2)), lost = Deque<Choice<Int>>()
  var mixer = Mixer<Int>.new([0, 1], floor: 25_000, id: 1, half_life: 10_000)
  for round in 0..200_000 {
    choice = mixer.choose(rng.below(total_shares))
    if choice.action == 1 and rng.below(2) == 1 {
      lost.push_back(choice)
    } else {
      mixer.report_payoff(choice, 10 * choice.action)
    }

    if lost.first()?.number == round - 1000 and lost.pop_front() is some(due) {
      mixer.report_payoff(due, -15)
    }
  }

  expect mixer.average_odds()[1] < 100_000
}

// From here on each action always pays the same, so a mixer soon knows which are worse, and should
// give those only the floor.

test "while the best action is unavailable, the next best is played" {
  var rng = random.new(1), mixer = new_mixer(abc, floor: 0)
  for round in 1..=100_000 {
    unavailable: List<Action> = if round % 10 == 0 { [:a] } else { [] }
    choice = mixer.choose(rng.below(total_shares), unavailable)
    if round % 10 == 0 { expect choice.action == :b }
    mixer.report_all(choice, [100, 10, -50])
  }
}

test "with a half-life and no floor, a mixer never goes back to a bad action" {
  var rng = random.new(1)
  var mixer = new_mixer(abc, floor: 0, half_life: each(10, 100, 1000))
  for round in 1..=100_000 {
    if round >= 10_000 { expect mixer.current_odds() == [total_shares, 0, 0] }
    mixer.report_all(mixer.choose(rng.below(total_shares)), [1, 0, -1_000_000])
  }
}

type Payoff = Int where -50 <= it <= 50
type ShortHalfLife = Int where 1 <= it <= 200

// Each of these leaves four actions some shares to compete for.
type Floor = Int where 0 <= it < 250_000

test "once payoffs have been steady for long, all but the best available actions get the floor" (
  payoffs: [Payoff; 4],
  floor: Floor,
  half_life: ShortHalfLife?,
) {
  actions: List<Int> = [0, 1, 2, 3]
  paid = payoffs.map(payoff => Int(payoff))
  var mixer = Mixer<Int>.new(actions, each(0, floor), id: 1, half_life)
  for _ in 0..1000 { mixer.report_all(mixer.choose(0), paid) }

  // Each bit leaves one action out.
  for bits in 0..15 {
    closed = actions.filter(action => ((bits >> action) & 1) == 1)
    open = actions.filter(action => not closed.has(action))
    odds = mixer.current_odds(closed)
    for action in open {
      if open.any(other => paid[other] > paid[action]) { expect odds[action] == mixer.floor }
    }
  }
}

test "with a floor, a very bad action doesn't hide which of the others is best" {
  var rng = random.new(1)
  var mixer = new_mixer(abc, floor: 16_666, half_life: each(none, 1000))
  for round in 1..=100_000 {
    if round >= 100 { expect mixer.current_odds() == [966_668, 16_666, 16_666] }
    mixer.report_all(mixer.choose(rng.below(total_shares)), [10, 0, -1000])
  }
}

test "with lone payoffs too, the best action is found beside a very bad one" {
  var rng = random.new(each(1..=5)), best_count = 0
  var mixer = new_mixer(abc, floor: 16_666)
  for round in 1..=100_000 {
    choice = mixer.choose(rng.below(total_shares))
    if round > 50_000 and choice.action == :a { best_count += 1 }
    mixer.report_payoff(choice, [10, 0, -1000][Int(choice.action)])
  }

  expect best_count > 47_500
}
