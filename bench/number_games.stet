// Prints the value of a game in which each side picks a number from 0 to 999. It's given the game
// and the order of the rows and columns, as in `number_games bidding rising`.

import random
import regret { Mixer }

type Game = bidding | wrapping | distance
type Order = rising | falling | shuffled

const count = 1000

// `lead` is our number less theirs.
fn Game.payoff(self, lead: Int) -> Int {
  match self {
    :bidding => if lead.abs() == 1 { -2 * lead } else { lead.sign() }
    :wrapping => if lead.abs() == count - 1 { -lead.sign() } else { lead.sign() }
    :distance => -lead.abs()
  }
}

fn Order.numbers(self) -> List<Int> {
  var numbers = List.filled_by(count, number => number), rng = random.new(1)
  match self {
    :rising => {}
    :falling => numbers.reverse()
    :shuffled => rng.shuffle(edit numbers)
  }

  numbers
}

fn main() {
  [game_name, order_name] = Env.args() else panic("name a game and an order")
  game = Game.from_name("{game_name}") else panic("there's no such game")
  order = Order.from_name("{order_name}") else panic("there's no such order")
  numbers = order.numbers()
  table = numbers.map(ours => numbers.map(theirs => game.payoff(ours - theirs)))
  Console.print("{Mixer<Int>.new(numbers, floor: 0, id: 1).exploitability(table).game_value}")
}
