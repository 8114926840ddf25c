import regret { Amount, Choice, Mixer, WorstCase, total_shares }
import ./helpers { Action, abc, new_mixer, regrets_of, with_baseline_of_zero }

test "a new mixer shares evenly among the available actions" {
  mixer = new_mixer(abc, floor: 1000)
  expect mixer.current_odds() == [333_333, 333_333, 333_334]
  expect mixer.current_odds([:b]) == [500_000, 0, 500_000]
  expect mixer.current_odds([:c, :a, :a]) == [0, total_shares, 0]
}

test "actions that can't be mixed are refused" {
  expect Mixer<Text>.new([], floor: 0, id: 1) fails :no_actions
  expect Mixer<Text>.new(["bid", "ask", "bid"], floor: 0, id: 1) fails :repeated_action
  too_many = List.filled_by(total_shares + 1, i => i)
  expect Mixer<Int>.new(too_many, floor: 0, id: 1) fails :too_many_actions
  expect Mixer<Text>.new(["bid", "ask"], floor: 500_001, id: 1) fails :floor_too_high
  expect Mixer<Text>.new(["bid", "ask"], floor: 500_000, id: 1).current_odds() == [500_000, 500_000]
}

test "the unavailable actions have to be known, and to leave one" {
  mixer = Mixer<Text>.new(["bid", "ask"], floor: 0, id: 1)
  expect mixer.current_odds(["Bid"]) fails :unknown_action
  expect mixer.current_odds(["ask", "bid"]) fails :nothing_available
}

test "the roll picks among the available actions" {
  var mixer = new_mixer(abc, floor: 0)
  expect mixer.choose(333_332).action == :a
  expect mixer.choose(333_333).action == :b
  expect mixer.choose(total_shares - 1).action == :c
  expect mixer.choose(0, [:a]).action == :b
  expect mixer.choose(total_shares - 1, [:c]).action == :b
}

test "the odds follow the gain that was missed" {
  var mixer = new_mixer(abc, floor: 0)
  mixer.report_all(mixer.choose(0), [0, 3, -3])
  expect regrets_of(mixer) == ["0.000003", "3.000003", "-2.999997"]
  mixer.report_all(mixer.choose(0, [:a]), [99, -3, 1])
  expect regrets_of(mixer) == ["0.000003", "3.000003", "1.000003"]
  expect mixer.current_odds([:a]) == [0, 749_999, 250_001]
}

test "a refused report can be made again, and an accepted one can't" {
  var mixer = new_mixer(abc, floor: 0)
  choice = mixer.choose(0, [:c])
  before = copy mixer
  expect mixer.report_all(choice, [1, 2]) fails :wrong_payoff_count
  expect mixer.report_all(Choice { ..choice, action: :b }, [1, 2, 3]) fails :not_pending
  expect mixer == before
  mixer.report_all(choice, [1, 2, 3])
  expect mixer.report_all(choice, [1, 2, 3]) fails :not_pending
}

test "a regret can grow to the size of an Int, and no further" {
  var mixer = new_mixer(abc, floor: 0)
  first = mixer.choose(0, [:c])
  second = mixer.choose(0, [:c])
  mixer.report_all(first, [Int.max_value(), -Int.max_value(), 0])
  expect mixer.regrets()[0].millionths == i128(Int.max_value()) * 1_000_000
  before = copy mixer
  expect mixer.report_all(second, [1, 0, 0]) fails :regret_too_large
  expect mixer == before
}

test "a payoff is divided by the chance that its action had" {
  var mixer = with_baseline_of_zero(floor: 100_000)
  mixer.report_payoff(mixer.choose(0, [:c]), 6)
  expect regrets_of(mixer) == ["6.000000", "-6.000000", "0.000000"]
  expect mixer.current_odds() == [800_000, 100_000, 100_000]
  mixer.report_payoff(mixer.choose(total_shares - 1), 2)  // The baseline is now 3.
  expect regrets_of(mixer) == ["6.000000", "-6.000000", "-10.000000"]
}

test "a choice is settled only once, in whichever way" {
  var mixer = new_mixer(abc, floor: 1)
  choice = mixer.choose(0)
  _ = mixer.choose(0)
  match each(0..3) {
    0 => mixer.report_payoff(choice, 1)
    1 => mixer.report_all(choice, [1, 2, 3])
    else => mixer.abandon(choice)
  }

  before = copy mixer
  expect mixer.report_payoff(choice, 1) fails :not_pending
  expect mixer.report_all(choice, [1, 2, 3]) fails :not_pending
  expect mixer.abandon(choice) fails :not_pending
  expect mixer == before and mixer.pending_count() == 1
}

test "a huge payoff at the longest odds is refused, and can be abandoned" {
  var mixer = with_baseline_of_zero(floor: 1)
  mixer.report_all(mixer.choose(0), [0, 0, 1])
  choice = mixer.choose(0)
  expect mixer.current_odds()[0] == 1
  expect mixer.report_payoff(choice, each(Int.min_value(), Int.max_value())) fails :regret_too_large
  mixer.abandon(choice)
  expect mixer.pending_count() == 0
}

test "the average is of the odds that the choices were made with" {
  var mixer = new_mixer(abc, floor: 0)
  expect mixer.average_odds() == [333_333, 333_333, 333_334]

  mixer.report_all(mixer.choose(0, [:c]), [2, 0, 0])
  expect mixer.average_odds() == [500_000, 500_000, 0]

  // These count, though one is abandoned and the other is still pending.
  mixer.abandon(mixer.choose(0))
  _ = mixer.choose(0)
  expect mixer.average_odds() == [833_333, 166_667, 0]
}

test "an unavailable action gets none of the average" {
  var mixer = new_mixer(abc, floor: 10)
  _ = mixer.choose(0, [:b, :c])
  expect mixer.average_odds([:a]) == [0, 500_000, 500_000]
  _ = mixer.choose(0, [:c])
  expect mixer.average_odds([:c]) == [750_000, 250_000, 0]
  expect mixer.average_odds([:a]) == [0, total_shares, 0]
  expect mixer.average_odds(abc) fails :nothing_available
}

// Rock, paper, scissors, which are a, b and c here.
const hands: List<List<Int>> = [[0, -1, 1], [1, 0, -1], [-1, 1, 0]]

test "the worst case is the rival's best reply to the average" {
  var mixer = new_mixer(abc, floor: 0)
  _ = mixer.choose(0, [:c])
  expect mixer.worst_case(hands) == WorstCase { reply: 1, payoff: Amount { millionths: -500_000 } }
  expect mixer.worst_case(hands, [:a])
    == WorstCase { reply: 2, payoff: Amount { millionths: -1_000_000 } }
  expect mixer.worst_case([[4, 1, 2], [4, 3, 2], [0, 0, 0]]).reply == 1
}

test "the first of several equally bad replies is named" {
  mixer = Mixer<Text>.new(["bid", "ask"], floor: 0, id: 1)
  expect mixer.worst_case([[5, 5, 5], [5, 5, 5]]).reply == 0
  expect mixer.worst_case([[0, 9, 2], [2, 9, 0]]).reply == 0
  expect mixer.exploitability([[9, 0, 9, 2, 1], [9, 2, 9, 0, 1]]).worst_case.reply == 1

  // These only tie once the row that tells them apart is left out.
  table: List<List<Int>> = [[3, 1, 1], [0, 0, -9]]
  expect mixer.worst_case(table).reply == 2
  expect mixer.worst_case(table, ["ask"]).reply == 1
}

test "a table has to have a full row for each action" {
  mixer = new_mixer(abc, floor: 0)
  expect mixer.worst_case([]) fails :wrong_table_shape
  expect mixer.worst_case([[1], [2]]) fails :wrong_table_shape
  expect mixer.worst_case([[], [], []]) fails :wrong_table_shape
  expect mixer.worst_case([[1], [2, 3], [4]]) fails :wrong_table_shape
}

test "exploitability is measured from the game's value, and rounded up" {
  mixer = Mixer<Text>.new(["one", "two"], floor: 0, id: 1)
  found = mixer.exploitability([[-2, 3], [3, -4]])
  expect "{found.game_value} {found.worst_case.payoff} {found.loss}"
    == "0.083334 -0.500000 0.583334"
  expect mixer.exploitability([[2, -3], [-3, 4]]).game_value.millionths == -83_333
  expect mixer.exploitability([[1], [2, 3]]) fails :wrong_table_shape
}

test "perfect play can't be exploited, even in a losing game" {
  mixer = Mixer<Text>.new(["heads", "tails"], floor: 0, id: 1)
  expect mixer.exploitability([[-9, -11], [-11, -9]]).loss.millionths == 0
}

test "the best possible odds can't use an unavailable action either" {
  found = new_mixer(abc, floor: 0).exploitability(hands, [:c])
  expect "{found.game_value} {found.loss}" == "-0.333333 0.166667"
}

test "it's the average in whole shares that's judged" {
  var mixer = Mixer<Text>.new(["lose", "win"], floor: 0, id: 1)
  for unavailable in ["win", "lose", "lose"] { _ = mixer.choose(0, [unavailable]) }

  // Before it was rounded, the average would have lost a third of the 3,000,000.
  expect mixer.average_odds() == [333_333, 666_667]
  expect "{mixer.exploitability([[0], [3_000_000]]).loss}" == "999999.000000"
}

test "no odds do better than the game's value" (table: [[Int; 3]; 3], earlier: List<[i32; 3]>) {
  var mixer = new_mixer(abc, floor: 0)
  for payoffs in earlier {
    mixer.report_all(mixer.choose(0), payoffs.map(payoff => Int(payoff)))
  }

  expect mixer.exploitability(table.map(row => copy row[..])).loss.millionths >= 0
}

test "a mixer with one action always plays it, and has nothing to regret" {
  var mixer = new_mixer([:a], floor: total_shares)
  mixer.report_all(mixer.choose(0), [5])
  for payoff in [3, 9] { mixer.report_payoff(mixer.choose(0), payoff) }
  expect regrets_of(mixer) == ["0.000000"] and mixer.current_odds() == [total_shares]

  found = mixer.exploitability([[4, -2, 7, -2]])
  expect found.worst_case.reply == 1 and "{found.game_value} {found.loss}" == "-2.000000 0.000000"
  expect mixer.choose(0, [:a]) fails :nothing_available
}

test "a half-life below 1 is the last reason to refuse a new mixer" {
  expect Mixer<Text>.new([], floor: 0, id: 1, half_life: 0) fails :no_actions
  expect Mixer<Text>.new(["a", "a"], floor: 0, id: 1, half_life: 0) fails :repeated_action
  expect Mixer<Text>.new(["a", "b"], floor: 500_001, id: 1, half_life: 0) fails :floor_too_high
}

test "a call with two faults is refused for the one that's checked first" {
  var mixer = Mixer<Text>.new(["a", "b"], floor: 0, id: 1)
  choice = mixer.choose(0)
  mixer.abandon(choice)
  expect mixer.report_all(choice, [1]) fails :not_pending
  expect mixer.current_odds(["a", "b", "unknown"]) fails :unknown_action
  expect mixer.exploitability([[1, 2]], ["a", "b"]) fails :wrong_table_shape
}
