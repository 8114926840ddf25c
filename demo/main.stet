// A penalty taker and a keeper learn from each other. The taker only finds out whether the kick
// went in, while the keeper sees where it went, and so knows what every dive would have done.

import random
import regret { Mixer, total_shares }

type Side = left | middle | right

// Goals in 100 kicks, with a row for each aim and a column for each dive.
const goals: List<List<Int>> = [[55, 95, 95], [85, 10, 85], [90, 90, 40]]

fn percentages(odds: [regret.Share]) -> Text {
  odds
    .map(share => "{(F64(share) * 100.0 / F64(total_shares)).to_fixed(1)}%".pad_start(6))
    .join(" ")
}

fn main() {
  var rng = random.new(1)
  var taker = Mixer<Side>.new(Side.all, floor: 20_000, id: 1)
  var keeper = Mixer<Side>.new(Side.all, floor: 0, id: 2)

  Console.print("  kicks   left middle  right  goals in 100 lost to a keeper who knows these odds")
  for kick in 1..=100_000 {
    aim = taker.choose(rng.below(total_shares))
    dive = keeper.choose(rng.below(total_shares))

    row = goals[Int(aim.action)]
    is_goal = rng.below(100) < row[Int(dive.action)]
    taker.report_payoff(aim, if is_goal { 1 } else { -1 })
    keeper.report_all(dive, row.map(chance => -chance))

    if kick is 10 | 100 | 1000 | 10_000 | 100_000 {
      loss = taker.exploitability(goals).loss.to_float()
      Console.print(
        "{kick.text().pad_start(7)} {percentages(taker.average_odds())}  {loss.to_fixed(2)}"
      )
    }
  }

  best = taker.exploitability(goals).game_value.to_float()
  Console.print("The best possible odds are sure of {best.to_fixed(2)} goals in 100.")
}
