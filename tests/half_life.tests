// Worked examples of how old rounds fade. Every roll is 0, and so chooses the first action.

import regret { Mixer }
import ./helpers { Action, abc, new_mixer, regrets_of }

test "a half-life is any Int from 1 up, and can be read" {
  half_life = each(1, 2, Int.max_value())
  expect new_mixer(half_life: half_life).half_life == half_life
  expect new_mixer(abc, floor: 0).half_life is none
  expect new_mixer(half_life: each(0, -1, Int.min_value())) fails :half_life_too_short
}

test "a halving follows any choice that's due, and rounds every regret toward 0" {
  var mixer = new_mixer(abc, half_life: 2)
  mixer.report_all(mixer.choose(0), [2, 0, 0])
  expect regrets_of(mixer) == ["1.333335", "-0.666665", "-0.666665"]

  before = copy mixer
  expect mixer.choose(0, abc) fails :nothing_available
  expect mixer == before

  mixer.abandon(mixer.choose(0, [:c]))
  expect regrets_of(mixer) == ["0.666667", "-0.333332", "-0.333332"]
  expect mixer.average_odds() == [661_666, 171_667, 166_667]
  expect mixer.recent_odds() == [661_666, 171_666, 166_668]
  expect mixer.recent_odds([:a]) == [0, 507_387, 492_613]
}

// Makes three choices, each with a full report, and expects the regrets along the way.
fn after_three_rounds() -> Mixer<Action> {
  var mixer = new_mixer(half_life: 2)
  mixer.report_all(mixer.choose(0), [1, 0])
  expect regrets_of(mixer) == ["0.500000", "-0.500000"]

  expect mixer.current_odds() == [990_000, 10_000]
  second = mixer.choose(0)
  expect regrets_of(mixer) == ["0.250000", "-0.250000"]
  mixer.report_all(second, [0, 1])
  expect regrets_of(mixer) == ["0.250000", "0.250000"]

  mixer.report_all(mixer.choose(0), [4, 0])
  mixer
}

test "the halving just after a choice halves what its report adds" {
  mixer = after_three_rounds()
  expect regrets_of(mixer) == ["2.250000", "-1.750000"]
  expect mixer.average_odds() == [663_333, 336_667]
  expect mixer.recent_odds() == [622_500, 377_500]
}

test "without a half-life, nothing fades" {
  var mixer = new_mixer(half_life: none)
  for payoffs in [[1, 0], [0, 1], [4, 0]] { mixer.report_all(mixer.choose(0), payoffs) }
  expect regrets_of(mixer) == ["2.500000", "-1.500000"]
  expect mixer.average_odds() == [663_333, 336_667]
  expect mixer.recent_odds() == [663_333, 336_667]
}

test "regrets steer the odds until their last millionth has faded" {
  var mixer = new_mixer(abc, half_life: 1)
  mixer.report_all(mixer.choose(0), [100, 10, -50])
  expect regrets_of(mixer) == ["40.000036", "-4.999963", "-34.999963"]

  for _ in 0..25 { mixer.abandon(mixer.choose(0)) }
  expect regrets_of(mixer) == ["0.000001", "0.000000", "-0.000001"]
  expect mixer.current_odds() == [980_000, 10_000, 10_000]
  expect mixer.current_odds([:a]) == [0, 990_000, 10_000]

  mixer.abandon(mixer.choose(0))
  expect regrets_of(mixer) == ["0.000000", "0.000000", "0.000000"]
  expect mixer.current_odds() == [333_333, 333_333, 333_334]
  expect mixer.current_odds([:a]) == [0, 500_000, 500_000]
}

test "a halving leaves the baseline where it is, and later payoffs move it more" {
  shift = each(0, -100, 9_000_000_000_000_000_000, -9_000_000_000_000_000_000)
  var mixer = new_mixer(half_life: 4)
  for payoff in [10, 14, 13] { mixer.report_payoff(mixer.choose(0), payoff + shift) }
  expect regrets_of(mixer) == ["4.000000", "-5.010101"]

  // The baseline is 12.333333.
  fourth = mixer.choose(0)
  expect regrets_of(mixer) == ["2.000000", "-2.505050"]
  mixer.report_payoff(fourth, 20 + shift)
  expect regrets_of(mixer) == ["2.000000", "-6.377104"]

  // It's now 14.888888, the mean of 20 and two payoffs of 12.333333.
  mixer.report_payoff(mixer.choose(0), 12 + shift)
  expect regrets_of(mixer) == ["2.000000", "-3.459036"]
}

test "the recent odds are even where the available actions' sums have faded to 0" {
  var mixer = new_mixer(abc, floor: 0, half_life: 1)
  expect mixer.recent_odds() == [333_333, 333_333, 333_334]

  // The sum for b is 500,000 after its choice, and 18 more halvings leave 1.
  _ = mixer.choose(0, [:a, :c])
  for _ in 0..18 { _ = mixer.choose(0, [:b, :c]) }
  expect mixer.recent_odds([:a]) == [0, 1_000_000, 0]

  _ = mixer.choose(0, [:b, :c])
  expect mixer.recent_odds([:a]) == [0, 500_000, 500_000]
  expect mixer.average_odds([:a]) == [0, 1_000_000, 0]
  expect mixer.recent_odds(abc) fails :nothing_available
}

test "the average is judged, unless the caller asks for the recent odds" {
  mixer = after_three_rounds()
  table: List<List<Int>> = [[1, -1], [-1, 1]]
  expect "{mixer.exploitability(table).loss}" == "0.326666"
  expect "{mixer.worst_case(table).payoff}" == "-0.326666"
  expect "{mixer.exploitability(table, judged: :recent).loss}" == "0.245000"
  expect "{mixer.worst_case(table, judged: :recent).payoff}" == "-0.245000"
}
