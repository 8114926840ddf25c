// Where the payoffs' zero lies says nothing about which action is better, so it mustn't matter.

import regret { Choice, Mixer, Problem, Roll }

type Floor = Int where 0 <= it <= 333_333
type ShortHalfLife = Int where 1 <= it <= 8

// A step's u8 picks one of the choices so far, whether or not it has been settled.
type Step =
  | choose(Roll, Size?)
  | received(u8, Int)
  | all_paid(u8, [Int; 3])
  | abandoned(u8)
  | set_half_life(ShortHalfLife)

// Returns the reason if the step was refused.
fn take_step(
  edit mixer: Mixer<Int>,
  edit choices: List<Choice<Int>>,
  step: Step,
  shift: Int,
) -> Problem? {
  {
    match step {
      :choose(roll, closed) => {
        unavailable: List<Int> = if closed is some(action) { [action % 3] } else { [] }
        choices.push(mixer.choose(roll, unavailable))
      }
      :received(pick, payoff) => mixer.report_payoff(picked(choices, pick), payoff + shift)
      :all_paid(pick, payoffs) => {
        mixer.report_all(picked(choices, pick), payoffs.map(payoff => payoff + shift))
      }
      :abandoned(pick) => mixer.abandon(picked(choices, pick))
      :set_half_life(half_life) => mixer.set_half_life(half_life)
    }
  } catch problem {
    return problem
  }

  none
}

fn picked(choices: [Choice<Int>], pick: u8) -> Choice<Int> { choices[Int(pick) % choices.size] }

// Whether the step's payoffs are still Ints when they're shifted.
fn Step.can_shift(self, shift: Int) -> Bool {
  match self {
    :received(_, payoff) => payoff.checked_add(shift) is not none
    :all_paid(_, payoffs) => payoffs.all(payoff => payoff.checked_add(shift) is not none)
    :choose(_, _) | :abandoned(_) | :set_half_life(_) => true
  }
}

fn compare(floor: Floor, half_life: Int?, shift: Int, steps: [Step]) {
  var plain = Mixer<Int>.new([0, 1, 2], floor, id: 1, half_life)
  var plain_choices = List<Choice<Int>>()
  for roll in [0, 500_000, 999_999] { plain_choices.push(plain.choose(roll)) }

  var shifted = copy plain, shifted_choices = copy plain_choices
  for step in steps.filter(step => step.can_shift(shift)) {
    expect take_step(edit shifted, edit shifted_choices, step, shift)
      == take_step(edit plain, edit plain_choices, step, 0)
    expect shifted.regrets() == plain.regrets() and shifted_choices == plain_choices
    expect shifted.current_odds() == plain.current_odds()
    expect shifted.average_odds() == plain.average_odds()
    expect shifted.recent_odds() == plain.recent_odds()
  }
}

test "adding an amount to every payoff changes nothing" (
  floor: Floor,
  half_life: ShortHalfLife,
  shift: Int,
  steps: [Step],
) {
  unchanged = steps.filter(step => step is not :set_half_life(_))
  compare(floor, none, shift, unchanged)
  compare(floor, half_life, shift, unchanged)
  compare(floor, each(none, half_life), shift, steps)
}
