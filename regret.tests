type Hand = rock | paper | scissors

test "a new mixer shares evenly among the available actions" {
  mixer = Mixer<Hand>.new(Hand.all, floor: 1000)
  expect mixer.current_odds() == [333_333, 333_333, 333_334]
  expect mixer.current_odds([:paper]) == [500_000, 0, 500_000]
  expect mixer.current_odds([:scissors, :rock, :rock]) == [0, total_shares, 0]
}

test "actions that can't be mixed are refused" {
  expect Mixer<Text>.new([], floor: 0) fails :no_actions
  expect Mixer<Text>.new(["bid", "ask", "bid"], floor: 0) fails :repeated_action
  expect Mixer<Int>.new(List.filled_by(total_shares + 1, i => i), floor: 0) fails :too_many_actions
  expect Mixer<Text>.new(["bid", "ask"], floor: 500_001) fails :floor_too_high
  expect Mixer<Text>.new(["bid", "ask"], floor: 500_000).current_odds() == [500_000, 500_000]
}

test "the unavailable actions have to be known, and to leave one" {
  mixer = Mixer<Text>.new(["bid", "ask"], floor: 0)
  expect mixer.current_odds(["Bid"]) fails :unknown_action
  expect mixer.current_odds(["ask", "bid"]) fails :nothing_available
}
