// Worked examples of the baseline that a lone payoff is measured from.

import ./helpers { abc, new_mixer, play, regrets_of }

test "a lone payoff is measured from the mean of the earlier ones, wherever that is" {
  center = each(100, 0, 9_000_000_000_000_000_000, -9_000_000_000_000_000_000)
  var mixer = new_mixer()
  play(edit mixer, 0, :a, center + 1)
  expect regrets_of(mixer) == ["0.000000", "0.000000"] and mixer.pending_count() == 0

  play(edit mixer, 500_000, :b, center - 1)
  expect regrets_of(mixer) == ["2.000000", "-2.000000"]
  expect mixer.current_odds() == [990_000, 10_000]

  play(edit mixer, 0, :a, center + 1)
  expect regrets_of(mixer) == ["2.000000", "-3.010101"]
}

test "full reports, refused calls and abandoned choices add nothing to the mean" {
  var mixer = new_mixer()
  choice = mixer.choose(0)
  mixer.report_all(choice, [50, 50])
  expect mixer.report_payoff(choice, 1000) fails :not_pending
  mixer.abandon(mixer.choose(0))

  play(edit mixer, 0, :a, 7)
  expect regrets_of(mixer) == ["0.000000", "0.000000"]
  play(edit mixer, 0, :a, 8)
  expect regrets_of(mixer) == ["1.000000", "-1.000000"]
}

test "an unavailable action isn't taken to have paid the baseline" {
  var mixer = new_mixer(abc)
  play(edit mixer, 0, :a, 100)
  mixer.report_payoff(mixer.choose(0, [:c]), 104)
  expect regrets_of(mixer) == ["4.000000", "-4.000000", "0.000000"]
}

test "payoffs at either end of an Int's range can add up to any amount" {
  (payoff, step) = each((Int.min_value(), 1), (Int.max_value(), -1))
  var mixer = new_mixer()
  for _ in 0..10_000 { play(edit mixer, 0, :a, payoff) }
  expect regrets_of(mixer) == ["0.000000", "0.000000"]

  play(edit mixer, 0, :a, payoff + step)
  expect regrets_of(mixer) == ["{step}.000000", "{-step}.000000"]
}

test "a payoff too far from the baseline is refused, and stays out of the mean" {
  var mixer = new_mixer()
  play(edit mixer, 0, :a, Int.min_value())
  choice = mixer.choose(0)
  expect mixer.report_payoff(choice, each(0, Int.max_value())) fails :regret_too_large

  play(edit mixer, 0, :a, Int.min_value())
  expect regrets_of(mixer) == ["0.000000", "0.000000"]
  mixer.report_payoff(choice, -1)
  expect regrets_of(mixer) == ["{Int.max_value()}.000000", "{-Int.max_value()}.000000"]
}

test "a payoff may differ from its baseline by more than an Int, if the regrets still fit" {
  var mixer = new_mixer()
  play(edit mixer, 0, :a, Int.min_value())
  mixer.report_payoff(mixer.choose(0, [:b]), Int.max_value())
  expect regrets_of(mixer) == ["0.000000", "0.000000"] and mixer.pending_count() == 0
}
