test "averaged over the draw, one payoff gives the same gains as all of them" (
  payoffs: [i32; 4],
  baseline: Baseline?,
  first: Int,
) {
  shares: List<Share> = [100_000, 0, 650_000, 250_000]
  available: List<Bool> = [true, false, true, true]
  floor = each(0, 30_000, 100_000)
  var sums = List<i128>.filled(4, 0)
  for roll in [0, 100_000, 750_000] {
    made = Decision.new(shares, available, floor, baseline, halvings_before: 0, roll)
    for i, gain in made.gains_from_one(payoffs[made.chosen], first) {
      sums[i] += gain * shares[made.chosen]
    }
  }

  // The division by the chance rounds by less than a millionth. With a floor, so do the amount that
  // every action loses, and the mean of the full report.
  roundings = if floor == 0 { 1 } else { 3 }
  any_choice = Decision.new(shares, available, floor, baseline, halvings_before: 0, roll: 0)
  exact = any_choice.gains_from_all(payoffs.map(payoff => Int(payoff)))
  for i, sum in sums {
    expect (sum - exact[i] * total_shares).abs() < roundings * total_shares
  }
}
