// Worked examples of calls that are refused, and of the reasons that are given.

import regret { Choice, Mixer, total_shares }

import ./helpers { abc, new_mixer, with_baseline_of_zero }

test "actions that can't be mixed are refused" {
  expect Mixer<Text>.new([], floor: 0, id: 1) fails :no_actions
  expect Mixer<Text>.new(["bid", "ask", "bid"], floor: 0, id: 1) fails :repeated_action
  too_many = List.filled_by(total_shares + 1, i => i)
  expect Mixer<Int>.new(too_many, floor: 0, id: 1) fails :too_many_actions
  expect Mixer<Text>.new(["bid", "ask"], floor: 500_001, id: 1) fails :floor_too_high
  expect Mixer<Text>.new(["bid", "ask"], floor: 500_000, id: 1).current_odds() == [500_000, 500_000]
}

test "a half-life below 1 is the last reason to refuse a new mixer" {
  expect Mixer<Text>.new([], floor: 0, id: 1, half_life: 0) fails :no_actions
  expect Mixer<Text>.new(["a", "a"], floor: 0, id: 1, half_life: 0) fails :repeated_action
  expect Mixer<Text>.new(["a", "b"], floor: 500_001, id: 1, half_life: 0) fails :floor_too_high
}

test "the unavailable actions have to be known, and to leave one" {
  mixer = Mixer<Text>.new(["bid", "ask"], floor: 0, id: 1)
  expect mixer.current_odds(["Bid"]) fails :unknown_action
  expect mixer.current_odds(["ask", "bid"]) fails :nothing_available
}

test "a refused report can be made again, and an accepted one can't" {
  var mixer = new_mixer(abc, floor: 0)
  choice = mixer.choose(0, [:c])
  before = copy mixer
  expect mixer.report_all(choice, [1, 2]) fails :wrong_payoff_count
  expect mixer.report_all(Choice { ..choice, action: :b }, [1, 2, 3]) fails :not_pending
  expect mixer == before
  mixer.report_all(choice, [1, 2, 3])
  expect mixer.report_all(choice, [1, 2, 3]) fails :not_pending
}

test "a choice is settled only once, in whichever way" {
  var mixer = new_mixer(abc, floor: 1)
  choice = mixer.choose(0)
  _ = mixer.choose(0)
  match each(0..3) {
    0 => mixer.report_payoff(choice, 1)
    1 => mixer.report_all(choice, [1, 2, 3])
    else => mixer.abandon(choice)
  }

  before = copy mixer
  expect mixer.report_payoff(choice, 1) fails :not_pending
  expect mixer.report_all(choice, [1, 2, 3]) fails :not_pending
  expect mixer.abandon(choice) fails :not_pending
  expect mixer == before and mixer.pending_count() == 1
}

test "a regret can grow to the size of an Int, and no further" {
  var mixer = new_mixer(abc, floor: 0)
  first = mixer.choose(0, [:c])
  second = mixer.choose(0, [:c])
  mixer.report_all(first, [Int.max_value(), -Int.max_value(), 0])
  expect mixer.regrets()[0].millionths == i128(Int.max_value()) * 1_000_000
  before = copy mixer
  expect mixer.report_all(second, [1, 0, 0]) fails :regret_too_large
  expect mixer == before
}

test "a huge payoff at the longest odds is refused, and can be abandoned" {
  var mixer = with_baseline_of_zero(floor: 1)
  mixer.report_all(mixer.choose(0), [0, 0, 1])
  choice = mixer.choose(0)
  expect mixer.current_odds()[0] == 1
  expect mixer.report_payoff(choice, each(Int.min_value(), Int.max_value())) fails :regret_too_large
  mixer.abandon(choice)
  expect mixer.pending_count() == 0
}

test "a table has to have a full row for each action" {
  mixer = new_mixer(abc, floor: 0)
  expect mixer.worst_case([]) fails :wrong_table_shape
  expect mixer.worst_case([[1], [2]]) fails :wrong_table_shape
  expect mixer.worst_case([[], [], []]) fails :wrong_table_shape
  expect mixer.worst_case([[1], [2, 3], [4]]) fails :wrong_table_shape
}

test "a call with two faults is refused for the one that's checked first" {
  var mixer = Mixer<Text>.new(["a", "b"], floor: 0, id: 1)
  choice = mixer.choose(0)
  mixer.abandon(choice)
  expect mixer.report_all(choice, [1]) fails :not_pending
  expect mixer.current_odds(["a", "b", "unknown"]) fails :unknown_action
  expect mixer.exploitability([[1, 2]], ["a", "b"]) fails :wrong_table_shape
}
