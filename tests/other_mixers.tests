// Gives one mixer's choices to another, as can happen after a restart.

import regret { Choice, Roll }
import ./helpers { Action, Outcome, new_mixer, regrets_of, settle }

test "a choice made at 99% isn't taken for another mixer's, made at 1%" {
  var first = new_mixer()
  first.report_all(first.choose(0), [1, 0])
  stray = first.choose(0)
  expect stray.action == :a and first.current_odds() == [990_000, 10_000]

  var second = new_mixer(id: 2)
  second.report_all(second.choose(0), [0, 1])
  own = second.choose(0)
  expect own.action == :a and second.current_odds() == [10_000, 990_000]

  expect (first.id, stray.mixer_id, second.id, own.mixer_id) == (1, 1, 2, 2)
  expect second.report_payoff(stray, 1) fails :another_mixer
  expect second.report_all(stray, [1, 0]) fails :another_mixer
  expect second.report_all(stray, [1]) fails :another_mixer
  expect second.abandon(stray) fails :another_mixer
  expect regrets_of(second) == ["-0.500000", "0.500000"] and second.pending_count() == 1

  second.report_all(own, [0, 1])
  expect regrets_of(second) == ["-1.500000", "0.500000"]
  expect first.report_payoff(stray, 1) succeeds
}

// Both mixers get the same rolls, so their choices often have the same number and action.
test "mixers refuse all of each other's choices" (ids: [Int; 2], rounds: List<(Roll, Outcome)>) {
  if ids[0] == ids[1] { return }
  var mixers = ids.map(id => new_mixer(id: id))
  var choices = List<(Int, Choice<Action>)>()
  for (roll, outcome) in rounds {
    for maker in 0..2 { choices.push((maker, mixers[maker].choose(roll))) }

    before = copy mixers
    for (maker, choice) in choices {
      expect settle(edit mixers[1 - maker], choice, outcome) fails :another_mixer
    }

    expect mixers == before

    // The first mixer moves on, while the second's choices stay pending.
    mixers[0].report_all(choices[choices.size - 2].1, [roll % 3, 1])
  }
}

test "mixers with the same id can't be told apart" {
  var first = new_mixer(id: 7)
  var second = new_mixer(id: 7)
  expect first.choose(0) == second.choose(0)
}
