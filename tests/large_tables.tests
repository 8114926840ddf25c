// Judges large tables whose answers are known. Each needs only a few passes over its table, and
// runs out of time if the solver takes a pass for each action.

import regret { Mixer }

fn game_value(table: [List<Int>]) -> Text {
  mixer = Mixer<Int>.new(List.filled_by(table.size, row => row), floor: 0, id: 1)
  "{mixer.exploitability(table).game_value}"
}

// We move the market to the bottom or the top. A quote is charged the square of its error, which
// even in the middle is more than it earns, so the rival does best to stay out.
test "the rival may quote any of 30,001 prices, or stay out" {
  markets: List<Int> = [0, 30_000]
  table = markets.map(market => {
    [0] + List.filled_by(30_001, quote => (quote - market).pow(2) - 180_000_000)
  })

  expect game_value(table) == "0.000000"
}

// The rival moves the market to the bottom or the top, and we're charged the square of our error.
test "we may quote any of 30,001 prices" {
  markets: List<Int> = [0, 30_000]
  table = List.filled_by(30_001, quote => markets.map(market => -(quote - market).pow(2)))
  expect game_value(table) == "-225000000.000000"
}

// The higher bid wins a lot that's worth 600, and the rival wins a tie.
test "each side may bid up to 599 in an auction" {
  table = List.filled_by(600, ours => List.filled_by(600, theirs => if ours > theirs {
    600 - ours
  } else {
    0
  }))

  expect game_value(table) == "0.000000"
}
