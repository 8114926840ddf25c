// Worked examples of reports that come after other choices, reports or halvings.

import regret { Choice, total_shares }

import ./helpers { Action, abc, new_mixer, play, regrets_of, with_baseline_of_zero }

test "late payoffs are measured against the odds that they were chosen with" {
  var mixer = new_mixer(abc, floor: 0)
  late = mixer.choose(0, [:c])
  mixer.report_all(mixer.choose(0, [:c]), [2, 0, 0])
  expect mixer.current_odds() == [total_shares, 0, 0]
  mixer.report_all(late, [0, 10, 99])
  expect regrets_of(mixer) == ["-4.000000", "4.000000", "0.000000"]
}

test "a late payoff is weighted by the odds that it was chosen with" {
  var mixer = with_baseline_of_zero(floor: 100_000)
  late = mixer.choose(total_shares - 1, [:c])
  mixer.report_payoff(mixer.choose(0, [:c]), 6)

  // The chance of b has gone from a half to a tenth, and c has become available.
  expect late.action == :b and mixer.current_odds() == [800_000, 100_000, 100_000]
  mixer.report_payoff(late, 1)
  expect regrets_of(mixer) == ["5.000000", "-5.000000", "0.000000"]
}

test "many choices can wait at once, and be reported in the opposite order" {
  var mixer = with_baseline_of_zero(floor: 0), choices = List<Choice<Action>>()
  for _ in 0..5000 { choices.push(mixer.choose(0, [:c])) }
  expect mixer.pending_count() == 5000 and mixer.choice_count == 5001

  for choice in choices.reversed() { mixer.report_payoff(choice, 1) }
  expect mixer.pending_count() == 0
  expect regrets_of(mixer) == ["5000.000000", "-5000.000000", "0.000000"]
}

test "choices made before any lone payoff are measured from the first, and the mean rounds down" {
  shift = each(0, -100)
  var mixer = new_mixer()
  choices = [0, 500_000, 0].map(roll => mixer.choose(roll))
  expect choices.map(choice => choice.action) == [:a, :b, :a]

  mixer.report_payoff(choices[1], 10 + shift)
  mixer.report_payoff(choices[0], 14 + shift)
  mixer.report_payoff(choices[2], 13 + shift)
  expect regrets_of(mixer) == ["7.000000", "-7.000000"]

  // The baseline is 12.333333, or -87.666667.
  play(edit mixer, 0, :a, 12 + shift)
  expect regrets_of(mixer) == ["7.000000", "-6.663300"]
}

test "a baseline is fixed when the choice is made, so the reports' order doesn't matter" {
  var mixer = new_mixer()
  play(edit mixer, 0, :a, 10)
  choices = [0, 500_000].map(roll => mixer.choose(roll))
  expect choices.map(choice => choice.action) == [:a, :b]

  for at in each([0, 1], [1, 0]) { mixer.report_payoff(choices[at], [12, 20][at]) }
  expect regrets_of(mixer) == ["-8.000000", "8.000000"]
}

test "a late report fades by the age of its own choice" {
  var mixer = new_mixer(half_life: 2)
  choices = List.filled_by(5, _ => mixer.choose(0))
  for (at, regret) in [(4, 4), (0, 5), (2, 7)] {
    mixer.report_all(choices[at], [8, 0])
    expect regrets_of(mixer) == ["{regret}.000000", "{-regret}.000000"]
  }

  expect mixer.report_all(choices[0], [8, 0]) fails :not_pending
  expect mixer.pending_count() == 2
}

test "a late lone payoff keeps its odds, baseline and available actions through a halving" {
  var mixer = new_mixer(abc, floor: 100_000, half_life: 3)
  mixer.report_payoff(mixer.choose(0), 10)
  mixer.report_all(mixer.choose(0), [9, 6, 0])
  expect regrets_of(mixer) == ["4.000008", "1.000008", "-4.999992"]

  expect mixer.current_odds([:c])[1] == 260_001
  late = mixer.choose(999_999, [:c])
  expect late.action == :b
  mixer.report_all(mixer.choose(0), [0, 0, 12])
  expect regrets_of(mixer) == ["2.000004", "0.500004", "9.500004"]

  mixer.report_payoff(late, 16)
  expect regrets_of(mixer) == ["-0.307693", "9.730723", "9.500004"]
}

test "a report settles its choice even if it's too old to add anything" {
  var mixer = new_mixer(half_life: 1)
  oldest = mixer.choose(0)
  for _ in 0..200 { mixer.abandon(mixer.choose(0)) }
  mixer.report_all(oldest, [Int.max_value(), Int.min_value()])
  expect regrets_of(mixer) == ["0.000000", "0.000000"] and mixer.pending_count() == 0
}

test "the largest lone payoff at the longest odds takes 104 halvings to fade away" {
  (halvings, millionths) = each((102, 3), (103, 1), (104, 0), (128, 0))
  var mixer = new_mixer(floor: 1, half_life: 1)
  mixer.report_payoff(mixer.choose(0), Int.min_value())
  mixer.report_all(mixer.choose(0), [0, 1])
  expect mixer.current_odds()[0] == 1

  oldest = mixer.choose(0)
  for _ in 1..halvings { mixer.abandon(mixer.choose(0)) }
  mixer.report_payoff(oldest, Int.max_value())
  expect mixer.regrets().map(regret => regret.millionths) == [millionths, 0]
}

test "a report that was too large is accepted once it has faded enough" {
  large = 9_000_000_000_000_000_000
  var mixer = new_mixer(half_life: 3)
  first = mixer.choose(0)
  second = mixer.choose(0)
  mixer.report_all(first, [large, -large])
  expect regrets_of(mixer) == ["{large}.000000", "{-large}.000000"]
  expect mixer.report_all(second, [large, -large]) fails :regret_too_large

  _ = mixer.choose(0)
  expect regrets_of(mixer) == ["{large / 2}.000000", "{-large / 2}.000000"]
  mixer.report_all(second, [large, -large])
  expect regrets_of(mixer) == ["{large}.000000", "{-large}.000000"]
}

test "a lone payoff joins the mean in full, however late" {
  var mixer = new_mixer(half_life: 1)
  oldest = mixer.choose(0)
  mixer.report_payoff(mixer.choose(0), 0)
  for _ in 0..200 { mixer.abandon(mixer.choose(0)) }
  mixer.report_payoff(oldest, 100)
  expect regrets_of(mixer) == ["0.000000", "0.000000"]

  // This is 2 above the baseline, and has been halved once.
  mixer.report_payoff(mixer.choose(0), 52)
  expect regrets_of(mixer) == ["1.000000", "-1.000000"]
}

test "a choice made before any lone payoff is measured from the first, even after halvings" {
  var mixer = new_mixer(half_life: 3)
  choices = List.filled_by(4, _ => mixer.choose(0))
  mixer.report_payoff(choices[3], 10)
  mixer.report_payoff(choices[2], 30)
  for _ in 0..2 { mixer.abandon(mixer.choose(0)) }
  expect regrets_of(mixer) == ["5.000000", "-5.000000"]

  mixer.report_payoff(choices[0], 14)
  expect regrets_of(mixer) == ["6.000000", "-6.000000"]
}

test "a shorter half-life doesn't age a pending choice by halvings that never came" {
  var mixer = new_mixer(half_life: each(none, 100))
  choices = List.filled_by(10, _ => mixer.choose(0))
  mixer.set_half_life(1)
  mixer.report_all(choices[0], [8, 0])
  expect regrets_of(mixer) == ["4.000000", "-4.000000"]

  // One halving leaves 2 of the regret, and 2 of what this report adds.
  _ = mixer.choose(0)
  mixer.report_all(choices[1], [8, 0])
  expect regrets_of(mixer) == ["4.000000", "-4.000000"]
}

test "a longer half-life doesn't undo the halvings since a pending choice" {
  var mixer = new_mixer(half_life: 1)
  choices = List.filled_by(3, _ => mixer.choose(0))
  mixer.set_half_life(Int.max_value())
  mixer.report_all(choices[0], [8, 0])
  expect regrets_of(mixer) == ["0.500000", "-0.500000"]

  // The first lone payoff sets the baseline, and the next is 8 above it and two halvings old.
  mixer.report_payoff(choices[2], 10)
  mixer.report_payoff(choices[1], 18)
  expect regrets_of(mixer) == ["2.500000", "-2.500000"]
}
