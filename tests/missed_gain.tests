// Worked examples of what a report adds to the regrets, by the actions' parts in its choice.

import regret { Mixer, total_shares }
import ./helpers { Action, abc, new_mixer, regrets_of, with_baseline_of_zero }

test "the odds follow the gain that was missed" {
  var mixer = new_mixer(abc, floor: 0)
  mixer.report_all(mixer.choose(0), [0, 3, -3])
  expect regrets_of(mixer) == ["0.000003", "3.000003", "-2.999997"]
  mixer.report_all(mixer.choose(0, [:a]), [99, -3, 1])
  expect regrets_of(mixer) == ["0.000003", "3.000003", "1.000003"]
  expect mixer.current_odds([:a]) == [0, 749_999, 250_001]
}

test "a payoff is divided by the chance that its action had" {
  var mixer = with_baseline_of_zero(floor: 100_000)
  mixer.report_payoff(mixer.choose(0, [:c]), 6)
  expect regrets_of(mixer) == ["6.000000", "-6.000000", "0.000000"]
  expect mixer.current_odds() == [800_000, 100_000, 100_000]
  mixer.report_payoff(mixer.choose(total_shares - 1), 2)  // The baseline is now 3.
  expect regrets_of(mixer) == ["6.000000", "-6.000000", "-10.000000"]
}

fn after_first_report() -> Mixer<Action> {
  var mixer = new_mixer(abc, floor: 100_000)
  mixer.report_all(mixer.choose(0), [10, 0, -1000])
  mixer
}

test "a full report is measured from the mean of the payoffs, weighted by the parts" {
  var mixer = after_first_report()
  expect regrets_of(mixer) == ["340.000958", "330.000958", "-669.999042"]
  expect mixer.current_odds() == [455_223, 444_777, 100_000]

  mixer.report_all(mixer.choose(0), [10, 0, -1000])
  expect regrets_of(mixer) == ["344.926344", "324.926344", "-1675.073656"]
}

test "an unavailable action has no part" {
  var mixer = after_first_report()
  mixer.report_all(mixer.choose(0, [:b]), [1, 2, 3])
  expect regrets_of(mixer) == ["340.000958", "330.000958", "-667.999042"]
}

test "a lone payoff is divided by its whole chance, and every action loses the chosen one's part" {
  var mixer = new_mixer(floor: 100_000)
  for (roll, payoff, regrets) in [
    (0, 10, "0.000000 0.000000"),
    (0, 14, "4.000000 -4.000000"),
    (999_999, 3, "4.000000 -94.000000"),
    (0, 13, "4.000000 -98.444444"),
    (0, 5, "4.000000 -92.888889"),
  ] {
    mixer.report_payoff(mixer.choose(roll), payoff)
    expect regrets_of(mixer).join(" ") == regrets
  }
}

test "the lone payoff of an action that had only the floor changes no other's regret" {
  var mixer = after_first_report()
  for payoff in [10, 3] { mixer.report_payoff(mixer.choose(0), payoff) }
  expect regrets_of(mixer) == ["332.427154", "337.804232", "-662.195768"]

  mixer.report_payoff(mixer.choose(999_999), 8)
  expect regrets_of(mixer) == ["332.427154", "337.804232", "-647.195768"]
}

test "if the floors took every share, the parts are even" {
  var mixer = new_mixer(floor: 500_000)
  mixer.report_all(mixer.choose(0), [8, 0])
  expect regrets_of(mixer) == ["4.000000", "-4.000000"]

  for payoff in [10, 14] { mixer.report_payoff(mixer.choose(0), payoff) }
  expect regrets_of(mixer) == ["8.000000", "-8.000000"]
}

test "floors that take every share leave some spare once an action is unavailable" {
  var mixer = new_mixer(Action.all, floor: 250_000)
  mixer.report_all(mixer.choose(0), [8, 4, 0, 0])
  expect regrets_of(mixer) == ["5.000000", "1.000000", "-3.000000", "-3.000000"]
  expect mixer.current_odds() == [250_000, 250_000, 250_000, 250_000]
  expect mixer.current_odds([:d]) == [458_333, 291_667, 250_000, 0]

  mixer.report_all(mixer.choose(0, [:d]), [0, 6, 0, 99])
  expect regrets_of(mixer) == ["3.999992", "5.999992", "-4.000008", "-3.000000"]
}

test "a single share beyond the floors is the whole of the parts" {
  var mixer = new_mixer(abc, floor: 333_333)
  expect mixer.current_odds() == [333_333, 333_333, 333_334]
  mixer.report_all(mixer.choose(0), [Int.max_value(), -Int.max_value(), 0])
  expect regrets_of(mixer) == ["{Int.max_value()}.000000", "{-Int.max_value()}.000000", "0.000000"]
}
