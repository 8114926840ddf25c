// Worked examples of how old rounds fade. Every roll is 0, and so chooses the first action.

import regret { Mixer }
import ./helpers { Action, abc, new_mixer, regrets_of }

test "a half-life is any Int from 1 up, and can be read" {
  half_life = each(1, 2, Int.max_value())
  expect new_mixer(half_life: half_life).half_life == half_life
  expect new_mixer(abc, floor: 0).half_life is none
  expect new_mixer(half_life: each(0, -1, Int.min_value())) fails :half_life_too_short
}

test "a halving follows any choice that's due, and rounds every regret toward 0" {
  var mixer = new_mixer(abc, half_life: 2)
  mixer.report_all(mixer.choose(0), [2, 0, 0])
  expect regrets_of(mixer) == ["1.333335", "-0.666665", "-0.666665"]

  before = copy mixer
  expect mixer.choose(0, abc) fails :nothing_available
  expect mixer == before

  mixer.abandon(mixer.choose(0, [:c]))
  expect regrets_of(mixer) == ["0.666667", "-0.333332", "-0.333332"]
  expect mixer.average_odds() == [661_666, 171_667, 166_667]
  expect mixer.recent_odds() == [661_666, 171_666, 166_668]
  expect mixer.recent_odds([:a]) == [0, 507_387, 492_613]
}

// Makes three choices, each with a full report, and expects the regrets along the way.
fn after_three_rounds() -> Mixer<Action> {
  var mixer = new_mixer(half_life: 2)
  mixer.report_all(mixer.choose(0), [1, 0])
  expect regrets_of(mixer) == ["0.500000", "-0.500000"]

  expect mixer.current_odds() == [990_000, 10_000]
  second = mixer.choose(0)
  expect regrets_of(mixer) == ["0.250000", "-0.250000"]
  mixer.report_all(second, [0, 1])
  expect regrets_of(mixer) == ["0.250000", "0.250000"]

  mixer.report_all(mixer.choose(0), [4, 0])
  mixer
}

test "the halving just after a choice halves what its report adds" {
  mixer = after_three_rounds()
  expect regrets_of(mixer) == ["2.250000", "-1.750000"]
  expect mixer.average_odds() == [663_333, 336_667]
  expect mixer.recent_odds() == [622_500, 377_500]
}

test "without a half-life, nothing fades" {
  var mixer = new_mixer(half_life: none)
  for payoffs in [[1, 0], [0, 1], [4, 0]] { mixer.report_all(mixer.choose(0), payoffs) }
  expect regrets_of(mixer) == ["2.500000", "-1.500000"]
  expect mixer.average_odds() == [663_333, 336_667]
  expect mixer.recent_odds() == [663_333, 336_667]
}

test "regrets steer the odds until their last millionth has faded" {
  var mixer = new_mixer(abc, half_life: 1)
  mixer.report_all(mixer.choose(0), [100, 10, -50])
  expect regrets_of(mixer) == ["40.000036", "-4.999963", "-34.999963"]

  for _ in 0..25 { mixer.abandon(mixer.choose(0)) }
  expect regrets_of(mixer) == ["0.000001", "0.000000", "-0.000001"]
  expect mixer.current_odds() == [980_000, 10_000, 10_000]
  expect mixer.current_odds([:a]) == [0, 990_000, 10_000]

  mixer.abandon(mixer.choose(0))
  expect regrets_of(mixer) == ["0.000000", "0.000000", "0.000000"]
  expect mixer.current_odds() == [333_333, 333_333, 333_334]
  expect mixer.current_odds([:a]) == [0, 500_000, 500_000]
}

test "a halving leaves the baseline where it is, and later payoffs move it more" {
  shift = each(0, -100, 9_000_000_000_000_000_000, -9_000_000_000_000_000_000)
  var mixer = new_mixer(half_life: 4)
  for payoff in [10, 14, 13] { mixer.report_payoff(mixer.choose(0), payoff + shift) }
  expect regrets_of(mixer) == ["4.000000", "-5.010101"]

  // The baseline is 12.333333.
  fourth = mixer.choose(0)
  expect regrets_of(mixer) == ["2.000000", "-2.505050"]
  mixer.report_payoff(fourth, 20 + shift)
  expect regrets_of(mixer) == ["2.000000", "-6.377104"]

  // It's now 14.888888, the mean of 20 and two payoffs of 12.333333.
  mixer.report_payoff(mixer.choose(0), 12 + shift)
  expect regrets_of(mixer) == ["2.000000", "-3.459036"]
}

test "the recent odds are even where the available actions' sums have faded to 0" {
  var mixer = new_mixer(abc, floor: 0, half_life: 1)
  expect mixer.recent_odds() == [333_333, 333_333, 333_334]

  // The sum for b is 500,000 after its choice, and 18 more halvings leave 1.
  _ = mixer.choose(0, [:a, :c])
  for _ in 0..18 { _ = mixer.choose(0, [:b, :c]) }
  expect mixer.recent_odds([:a]) == [0, 1_000_000, 0]

  _ = mixer.choose(0, [:b, :c])
  expect mixer.recent_odds([:a]) == [0, 500_000, 500_000]
  expect mixer.average_odds([:a]) == [0, 1_000_000, 0]
  expect mixer.recent_odds(abc) fails :nothing_available
}

test "the average is judged, unless the caller asks for the recent odds" {
  mixer = after_three_rounds()
  table: List<List<Int>> = [[1, -1], [-1, 1]]
  expect "{mixer.exploitability(table).loss}" == "0.326666"
  expect "{mixer.worst_case(table).payoff}" == "-0.326666"
  expect "{mixer.exploitability(table, judged: :recent).loss}" == "0.245000"
  expect "{mixer.worst_case(table, judged: :recent).payoff}" == "-0.245000"
}

// The tests from here on change the half-life in mid-play.

// Leaves regrets of 4 and -4.
fn after_first_report(half_life: Int?) -> Mixer<Action> {
  var mixer = new_mixer(half_life: half_life)
  mixer.report_all(mixer.choose(0), [8, 0])
  mixer
}

// Makes and abandons choices until there have been `last` in all. Returns those, counting from 1,
// after which the regrets changed, as only a halving can make them do.
fn halvings_until(edit mixer: Mixer<Action>, last: Int) -> List<Int> {
  var halvings = List<Int>()
  while mixer.choice_count < last {
    before = mixer.regrets()
    mixer.abandon(mixer.choose(0))
    if mixer.regrets() != before { halvings.push(mixer.choice_count) }
  }

  halvings
}

test "a new half-life changes nothing at once, and counts the choices already made" {
  var mixer = after_first_report(100)
  mixer.set_half_life(3)
  expect mixer.half_life == 3 and regrets_of(mixer) == ["4.000000", "-4.000000"]
  expect mixer.current_odds() == [990_000, 10_000]
  expect mixer.average_odds() == [500_000, 500_000] and mixer.recent_odds() == [500_000, 500_000]

  expect halvings_until(edit mixer, 3) == [3] and regrets_of(mixer) == ["2.000000", "-2.000000"]
  expect halvings_until(edit mixer, 6) == [6] and regrets_of(mixer) == ["1.000000", "-1.000000"]
  expect mixer.average_odds() == [908_333, 91_667] and mixer.recent_odds() == [935_555, 64_445]
}

test "an overdue half-life brings one halving, and the count starts again from there" {
  var mixer = after_first_report(none)
  expect halvings_until(edit mixer, 10) == []
  mixer.set_half_life(4)
  expect mixer.half_life == 4 and regrets_of(mixer) == ["4.000000", "-4.000000"]

  expect halvings_until(edit mixer, 14) == [11] and regrets_of(mixer) == ["2.000000", "-2.000000"]
  expect halvings_until(edit mixer, 15) == [15] and regrets_of(mixer) == ["1.000000", "-1.000000"]
  expect mixer.average_odds() == [957_333, 42_667] and mixer.recent_odds() == [964_210, 35_790]
}

test "a longer half-life is counted from the last halving" {
  var mixer = after_first_report(2)
  expect halvings_until(edit mixer, 3) == [2] and regrets_of(mixer) == ["2.000000", "-2.000000"]
  mixer.set_half_life(5)
  expect halvings_until(edit mixer, 12) == [7, 12]
  expect regrets_of(mixer) == ["0.500000", "-0.500000"]
}

// Sets the half-life before each of 11 choices.
fn halvings_when_set(before_odd: Int, before_even: Int) -> List<Int> {
  var mixer = new_mixer(half_life: 3), halvings = List<Int>()
  mixer.set_half_life(before_odd)
  mixer.report_all(mixer.choose(0), [8, 0])
  for number in 2..=11 {
    mixer.set_half_life(if number % 2 == 1 { before_odd } else { before_even })
    halvings += halvings_until(edit mixer, number)
  }

  halvings
}

test "setting the half-life doesn't start the count again" {
  expect halvings_when_set(before_odd: 3, before_even: 3) == [3, 6, 9]
  expect halvings_when_set(before_odd: 3, before_even: 4) == [3, 7, 11]
}

test "a half-life below 1 is refused, and the largest stops the fading" {
  var mixer = after_first_report(2)
  before = copy mixer
  for half_life in [0, -1, Int.min_value()] {
    expect mixer.set_half_life(half_life) fails :half_life_too_short
  }

  expect mixer.half_life == 2 and mixer == before
  expect halvings_until(edit mixer, 2) == [2] and regrets_of(mixer) == ["2.000000", "-2.000000"]

  mixer.set_half_life(Int.max_value())
  expect halvings_until(edit mixer, 1002) == [] and regrets_of(mixer) == ["2.000000", "-2.000000"]
}

test "a half-life that's set later fades the lone payoffs from before it" {
  var mixer = new_mixer(half_life: none)
  for payoff in [10, 14, 13] { mixer.report_payoff(mixer.choose(0), payoff) }
  expect regrets_of(mixer) == ["4.000000", "-5.010101"]

  mixer.set_half_life(4)
  mixer.abandon(mixer.choose(0))
  expect regrets_of(mixer) == ["2.000000", "-2.505050"]
  mixer.report_payoff(mixer.choose(0), 20)
  expect regrets_of(mixer) == ["2.000000", "-10.249158"]

  // The baseline is now 14.888888.
  mixer.report_payoff(mixer.choose(0), 12)
  expect regrets_of(mixer) == ["2.000000", "-7.331090"]
}

test "a half-life that's put back before the next choice leaves no trace" {
  var mixer = after_first_report(5)
  expect halvings_until(edit mixer, 3) == []
  before = copy mixer
  mixer.set_half_life(each(1, 5, Int.max_value()))
  mixer.set_half_life(5)
  expect mixer == before
}
