// Worked examples of how old rounds fade. Every roll is 0, and so chooses the first action.

import regret { Mixer }

type Action = a | b | c

fn new_mixer(half_life: Int?) -> Mixer<Action> {
  Mixer<Action>.new([:a, :b], floor: 10_000, id: 1, half_life)
}

fn regrets_of(mixer: Mixer<Action>) -> List<Text> { mixer.regrets().map(regret => "{regret}") }

test "a half-life is any Int from 1 up, and can be read" {
  half_life = each(1, 2, Int.max_value())
  expect new_mixer(half_life).half_life == half_life
  expect Mixer<Action>.new(Action.all, floor: 0, id: 1).half_life is none
  expect new_mixer(each(0, -1, Int.min_value())) fails :half_life_too_short
}

test "a halving follows any choice that's due, and rounds every regret toward 0" {
  var mixer = Mixer<Action>.new(Action.all, floor: 10_000, id: 1, half_life: 2)
  mixer.report_all(mixer.choose(0), [1, 0, 0])
  expect regrets_of(mixer) == ["0.666667", "-0.333333", "-0.333333"]

  before = copy mixer
  expect mixer.choose(0, Action.all) fails :nothing_available
  expect mixer == before

  mixer.abandon(mixer.choose(0, [:c]))
  expect regrets_of(mixer) == ["0.333333", "-0.166666", "-0.166666"]
  expect mixer.average_odds() == [661_666, 171_667, 166_667]
}
