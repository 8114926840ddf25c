// Worked examples of changing the half-life in mid-play. Every roll is 0, and so chooses a.

import regret { Mixer }
import ./helpers { Action, new_mixer, regrets_of }

// Leaves regrets of 4 and -4.
fn after_first_report(half_life: Int?) -> Mixer<Action> {
  var mixer = new_mixer(half_life: half_life)
  mixer.report_all(mixer.choose(0), [8, 0])
  mixer
}

// Makes and abandons choices until there have been `last` in all. Returns those, counting from 1,
// after which the regrets changed, as only a halving can make them do.
fn halvings_until(edit mixer: Mixer<Action>, last: Int) -> List<Int> {
  var halvings = List<Int>()
  while mixer.choice_count < last {
    before = mixer.regrets()
    mixer.abandon(mixer.choose(0))
    if mixer.regrets() != before { halvings.push(mixer.choice_count) }
  }

  halvings
}

test "a new half-life changes nothing at once, and counts the choices already made" {
  var mixer = after_first_report(100)
  mixer.set_half_life(3)
  expect mixer.half_life == 3 and regrets_of(mixer) == ["4.000000", "-4.000000"]
  expect mixer.current_odds() == [990_000, 10_000]
  expect mixer.average_odds() == [500_000, 500_000] and mixer.recent_odds() == [500_000, 500_000]

  expect halvings_until(edit mixer, 3) == [3] and regrets_of(mixer) == ["2.000000", "-2.000000"]
  expect halvings_until(edit mixer, 6) == [6] and regrets_of(mixer) == ["1.000000", "-1.000000"]
  expect mixer.average_odds() == [908_333, 91_667] and mixer.recent_odds() == [935_555, 64_445]
}

test "an overdue half-life brings one halving, and the count starts again from there" {
  var mixer = after_first_report(none)
  expect halvings_until(edit mixer, 10) == []
  mixer.set_half_life(4)
  expect mixer.half_life == 4 and regrets_of(mixer) == ["4.000000", "-4.000000"]

  expect halvings_until(edit mixer, 14) == [11] and regrets_of(mixer) == ["2.000000", "-2.000000"]
  expect halvings_until(edit mixer, 15) == [15] and regrets_of(mixer) == ["1.000000", "-1.000000"]
  expect mixer.average_odds() == [957_333, 42_667] and mixer.recent_odds() == [964_210, 35_790]
}

test "a longer half-life is counted from the last halving" {
  var mixer = after_first_report(2)
  expect halvings_until(edit mixer, 3) == [2] and regrets_of(mixer) == ["2.000000", "-2.000000"]
  mixer.set_half_life(5)
  expect halvings_until(edit mixer, 12) == [7, 12]
  expect regrets_of(mixer) == ["0.500000", "-0.500000"]
}

// Sets the half-life before each of 11 choices.
fn halvings_when_set(before_odd: Int, before_even: Int) -> List<Int> {
  var mixer = new_mixer(half_life: 3), halvings = List<Int>()
  mixer.set_half_life(before_odd)
  mixer.report_all(mixer.choose(0), [8, 0])
  for number in 2..=11 {
    mixer.set_half_life(if number % 2 == 1 { before_odd } else { before_even })
    halvings += halvings_until(edit mixer, number)
  }

  halvings
}

test "setting the half-life doesn't start the count again" {
  expect halvings_when_set(before_odd: 3, before_even: 3) == [3, 6, 9]
  expect halvings_when_set(before_odd: 3, before_even: 4) == [3, 7, 11]
}

test "a half-life below 1 is refused, and the largest stops the fading" {
  var mixer = after_first_report(2)
  before = copy mixer
  for half_life in [0, -1, Int.min_value()] {
    expect mixer.set_half_life(half_life) fails :half_life_too_short
  }

  expect mixer.half_life == 2 and mixer == before
  expect halvings_until(edit mixer, 2) == [2] and regrets_of(mixer) == ["2.000000", "-2.000000"]

  mixer.set_half_life(Int.max_value())
  expect halvings_until(edit mixer, 1002) == [] and regrets_of(mixer) == ["2.000000", "-2.000000"]
}

test "a half-life that's set later fades the lone payoffs from before it" {
  var mixer = new_mixer(half_life: none)
  for payoff in [10, 14, 13] { mixer.report_payoff(mixer.choose(0), payoff) }
  expect regrets_of(mixer) == ["4.000000", "-5.010101"]

  mixer.set_half_life(4)
  mixer.abandon(mixer.choose(0))
  expect regrets_of(mixer) == ["2.000000", "-2.505050"]
  mixer.report_payoff(mixer.choose(0), 20)
  expect regrets_of(mixer) == ["2.000000", "-10.249158"]

  // The baseline is now 14.888888.
  mixer.report_payoff(mixer.choose(0), 12)
  expect regrets_of(mixer) == ["2.000000", "-7.331090"]
}

test "a half-life that's put back before the next choice leaves no trace" {
  var mixer = after_first_report(5)
  expect halvings_until(edit mixer, 3) == []
  before = copy mixer
  mixer.set_half_life(each(1, 5, Int.max_value()))
  mixer.set_half_life(5)
  expect mixer == before
}
