// Worked examples of how old rounds fade. Every roll is 0, and so chooses the first action.

import regret { Mixer }
import ./helpers { Action, abc, new_mixer, regrets_of }

test "a half-life is any Int from 1 up, and can be read" {
  half_life = each(1, 2, Int.max_value())
  expect new_mixer(half_life: half_life).half_life == half_life
  expect new_mixer(abc, floor: 0).half_life is none
  expect new_mixer(half_life: each(0, -1, Int.min_value())) fails :half_life_too_short
}

test "a halving follows any choice that's due, and rounds every regret toward 0" {
  var mixer = new_mixer(abc, half_life: 2)
  mixer.report_all(mixer.choose(0), [2, 0, 0])
  expect regrets_of(mixer) == ["1.333335", "-0.666665", "-0.666665"]

  before = copy mixer
  expect mixer.choose(0, abc) fails :nothing_available
  expect mixer == before

  mixer.abandon(mixer.choose(0, [:c]))
  expect regrets_of(mixer) == ["0.666667", "-0.333332", "-0.333332"]
  expect mixer.average_odds() == [661_666, 171_667, 166_667]
  expect mixer.recent_odds() == [661_666, 171_666, 166_668]
  expect mixer.recent_odds([:a]) == [0, 507_387, 492_613]
}

// Makes three choices, each with a full report, and expects the regrets along the way.
fn after_three_rounds() -> Mixer<Action> {
  var mixer = new_mixer(half_life: 2)
  mixer.report_all(mixer.choose(0), [1, 0])
  expect regrets_of(mixer) == ["0.500000", "-0.500000"]

  expect mixer.current_odds() == [990_000, 10_000]
  second = mixer.choose(0)
  expect regrets_of(mixer) == ["0.250000", "-0.250000"]
  mixer.report_all(second, [0, 1])
  expect regrets_of(mixer) == ["0.250000", "0.250000"]

  mixer.report_all(mixer.choose(0), [4, 0])
  mixer
}

test "the halving just after a choice halves what its report adds" {
  mixer = after_three_rounds()
  expect regrets_of(mixer) == ["2.250000", "-1.750000"]
  expect mixer.average_odds() == [663_333, 336_667]
  expect mixer.recent_odds() == [622_500, 377_500]
}

test "without a half-life, nothing fades" {
  var mixer = new_mixer(half_life: none)
  for payoffs in [[1, 0], [0, 1], [4, 0]] { mixer.report_all(mixer.choose(0), payoffs) }
  expect regrets_of(mixer) == ["2.500000", "-1.500000"]
  expect mixer.average_odds() == [663_333, 336_667]
  expect mixer.recent_odds() == [663_333, 336_667]
}

test "regrets steer the odds until their last millionth has faded" {
  var mixer = new_mixer(abc, half_life: 1)
  mixer.report_all(mixer.choose(0), [100, 10, -50])
  expect regrets_of(mixer) == ["40.000036", "-4.999963", "-34.999963"]

  for _ in 0..25 { mixer.abandon(mixer.choose(0)) }
  expect regrets_of(mixer) == ["0.000001", "0.000000", "-0.000001"]
  expect mixer.current_odds() == [980_000, 10_000, 10_000]
  expect mixer.current_odds([:a]) == [0, 990_000, 10_000]

  mixer.abandon(mixer.choose(0))
  expect regrets_of(mixer) == ["0.000000", "0.000000", "0.000000"]
  expect mixer.current_odds() == [333_333, 333_333, 333_334]
  expect mixer.current_odds([:a]) == [0, 500_000, 500_000]
}

test "a late lone payoff keeps its odds, baseline and available actions through a halving" {
  var mixer = new_mixer(abc, floor: 100_000, half_life: 3)
  mixer.report_payoff(mixer.choose(0), 10)
  mixer.report_all(mixer.choose(0), [9, 6, 0])
  expect regrets_of(mixer) == ["4.000008", "1.000008", "-4.999992"]

  expect mixer.current_odds([:c])[1] == 260_001
  late = mixer.choose(999_999, [:c])
  expect late.action == :b
  mixer.report_all(mixer.choose(0), [0, 0, 12])
  expect regrets_of(mixer) == ["2.000004", "0.500004", "9.500004"]

  mixer.report_payoff(late, 16)
  expect regrets_of(mixer) == ["-0.307693", "9.730723", "9.500004"]
}

test "a late report fades by the age of its own choice" {
  var mixer = new_mixer(half_life: 2)
  choices = List.filled_by(5, _ => mixer.choose(0))
  for (at, regret) in [(4, 4), (0, 5), (2, 7)] {
    mixer.report_all(choices[at], [8, 0])
    expect regrets_of(mixer) == ["{regret}.000000", "{-regret}.000000"]
  }

  expect mixer.report_all(choices[0], [8, 0]) fails :not_pending
  expect mixer.pending_count() == 2
}

test "a report settles its choice even if it's too old to add anything" {
  var mixer = new_mixer(half_life: 1)
  oldest = mixer.choose(0)
  for _ in 0..200 { mixer.abandon(mixer.choose(0)) }
  mixer.report_all(oldest, [Int.max_value(), Int.min_value()])
  expect regrets_of(mixer) == ["0.000000", "0.000000"] and mixer.pending_count() == 0
}

test "the largest lone payoff at the longest odds takes 104 halvings to fade away" {
  (halvings, millionths) = each((102, 3), (103, 1), (104, 0), (128, 0))
  var mixer = new_mixer(floor: 1, half_life: 1)
  mixer.report_payoff(mixer.choose(0), Int.min_value())
  mixer.report_all(mixer.choose(0), [0, 1])
  expect mixer.current_odds()[0] == 1

  oldest = mixer.choose(0)
  for _ in 1..halvings { mixer.abandon(mixer.choose(0)) }
  mixer.report_payoff(oldest, Int.max_value())
  expect mixer.regrets().map(regret => regret.millionths) == [millionths, 0]
}

test "a report that was too large is accepted once it has faded enough" {
  large = 9_000_000_000_000_000_000
  var mixer = new_mixer(half_life: 3)
  first = mixer.choose(0)
  second = mixer.choose(0)
  mixer.report_all(first, [large, -large])
  expect regrets_of(mixer) == ["{large}.000000", "{-large}.000000"]
  expect mixer.report_all(second, [large, -large]) fails :regret_too_large

  _ = mixer.choose(0)
  expect regrets_of(mixer) == ["{large / 2}.000000", "{-large / 2}.000000"]
  mixer.report_all(second, [large, -large])
  expect regrets_of(mixer) == ["{large}.000000", "{-large}.000000"]
}

test "a halving leaves the baseline where it is, and later payoffs move it more" {
  shift = each(0, -100, 9_000_000_000_000_000_000, -9_000_000_000_000_000_000)
  var mixer = new_mixer(half_life: 4)
  for payoff in [10, 14, 13] { mixer.report_payoff(mixer.choose(0), payoff + shift) }
  expect regrets_of(mixer) == ["4.000000", "-5.010101"]

  // The baseline is 12.333333.
  fourth = mixer.choose(0)
  expect regrets_of(mixer) == ["2.000000", "-2.505050"]
  mixer.report_payoff(fourth, 20 + shift)
  expect regrets_of(mixer) == ["2.000000", "-6.377104"]

  // It's now 14.888888, the mean of 20 and two payoffs of 12.333333.
  mixer.report_payoff(mixer.choose(0), 12 + shift)
  expect regrets_of(mixer) == ["2.000000", "-3.459036"]
}

test "a lone payoff joins the mean in full, however late" {
  var mixer = new_mixer(half_life: 1)
  oldest = mixer.choose(0)
  mixer.report_payoff(mixer.choose(0), 0)
  for _ in 0..200 { mixer.abandon(mixer.choose(0)) }
  mixer.report_payoff(oldest, 100)
  expect regrets_of(mixer) == ["0.000000", "0.000000"]

  // This is 2 above the baseline, and has been halved once.
  mixer.report_payoff(mixer.choose(0), 52)
  expect regrets_of(mixer) == ["1.000000", "-1.000000"]
}

test "a choice made before any lone payoff is measured from the first, even after halvings" {
  var mixer = new_mixer(half_life: 3)
  choices = List.filled_by(4, _ => mixer.choose(0))
  mixer.report_payoff(choices[3], 10)
  mixer.report_payoff(choices[2], 30)
  for _ in 0..2 { mixer.abandon(mixer.choose(0)) }
  expect regrets_of(mixer) == ["5.000000", "-5.000000"]

  mixer.report_payoff(choices[0], 14)
  expect regrets_of(mixer) == ["6.000000", "-6.000000"]
}

test "the recent odds are even where the available actions' sums have faded to 0" {
  var mixer = new_mixer(abc, floor: 0, half_life: 1)
  expect mixer.recent_odds() == [333_333, 333_333, 333_334]

  // The sum for b is 500,000 after its choice, and 18 more halvings leave 1.
  _ = mixer.choose(0, [:a, :c])
  for _ in 0..18 { _ = mixer.choose(0, [:b, :c]) }
  expect mixer.recent_odds([:a]) == [0, 1_000_000, 0]

  _ = mixer.choose(0, [:b, :c])
  expect mixer.recent_odds([:a]) == [0, 500_000, 500_000]
  expect mixer.average_odds([:a]) == [0, 1_000_000, 0]
  expect mixer.recent_odds(abc) fails :nothing_available
}

test "the average is judged, unless the caller asks for the recent odds" {
  mixer = after_three_rounds()
  table: List<List<Int>> = [[1, -1], [-1, 1]]
  expect "{mixer.exploitability(table).loss}" == "0.326666"
  expect "{mixer.worst_case(table).payoff}" == "-0.326666"
  expect "{mixer.exploitability(table, judged: :recent).loss}" == "0.245000"
  expect "{mixer.worst_case(table, judged: :recent).payoff}" == "-0.245000"
}
