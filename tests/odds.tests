// Worked examples of the current and average odds, and of drawing from them.

import regret { total_shares }
import ./helpers { abc, new_mixer, regrets_of }

test "a new mixer shares evenly among the available actions" {
  mixer = new_mixer(abc, floor: 1000)
  expect mixer.current_odds() == [333_333, 333_333, 333_334]
  expect mixer.current_odds([:b]) == [500_000, 0, 500_000]
  expect mixer.current_odds([:c, :a, :a]) == [0, total_shares, 0]
}

test "the roll picks among the available actions" {
  var mixer = new_mixer(abc, floor: 0)
  expect mixer.choose(333_332).action == :a
  expect mixer.choose(333_333).action == :b
  expect mixer.choose(total_shares - 1).action == :c
  expect mixer.choose(0, [:a]).action == :b
  expect mixer.choose(total_shares - 1, [:c]).action == :b
}

test "with no positive regret available, the highest has the odds but not the average" {
  var mixer = new_mixer(abc)
  var tied = copy mixer
  mixer.report_all(mixer.choose(0), [100, 10, -50])
  expect regrets_of(mixer) == ["80.000073", "-9.999927", "-69.999927"]
  expect mixer.current_odds([:a]) == [0, 990_000, 10_000]
  expect mixer.average_odds([:a]) == [0, 499_999, 500_001]

  tied.report_all(tied.choose(0), [100, 10, 10])
  expect tied.current_odds([:a]) == [0, 500_000, 500_000]
}

test "the average is of the odds that the choices were made with" {
  var mixer = new_mixer(abc, floor: 0)
  expect mixer.average_odds() == [333_333, 333_333, 333_334]

  mixer.report_all(mixer.choose(0, [:c]), [2, 0, 0])
  expect mixer.average_odds() == [500_000, 500_000, 0]

  // These count, though one is abandoned and the other is still pending.
  mixer.abandon(mixer.choose(0))
  _ = mixer.choose(0)
  expect mixer.average_odds() == [833_333, 166_667, 0]
}

test "an unavailable action gets none of the average" {
  var mixer = new_mixer(abc, floor: 10)
  _ = mixer.choose(0, [:b, :c])
  expect mixer.average_odds([:a]) == [0, 500_000, 500_000]
  _ = mixer.choose(0, [:c])
  expect mixer.average_odds([:c]) == [750_000, 250_000, 0]
  expect mixer.average_odds([:a]) == [0, total_shares, 0]
  expect mixer.average_odds(abc) fails :nothing_available
}

test "a mixer with one action always plays it, and has nothing to regret" {
  var mixer = new_mixer([:a], floor: total_shares)
  mixer.report_all(mixer.choose(0), [5])
  for payoff in [3, 9] { mixer.report_payoff(mixer.choose(0), payoff) }
  expect regrets_of(mixer) == ["0.000000"] and mixer.current_odds() == [total_shares]

  found = mixer.exploitability([[4, -2, 7, -2]])
  expect found.worst_case.reply == 1 and "{found.game_value} {found.loss}" == "-2.000000 0.000000"
  expect mixer.choose(0, [:a]) fails :nothing_available
}
