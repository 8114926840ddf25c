test "averaged over the draw, one payoff gives the same gains as all of them" (
  payoffs: [i32; 4],
  baseline: Baseline?,
  first: Int,
) {
  shares: List<Share> = [100_000, 0, 650_000, 250_000]
  available: List<Bool> = [true, false, true, true]
  var sums = List<i128>.filled(4, 0)
  for roll in [0, 100_000, 750_000] {
    made = Decision.new(shares, available, baseline, halvings_before: 0, roll)
    for i, gain in made.gains_from_one(payoffs[made.chosen], first) {
      sums[i] += gain * shares[made.chosen]
    }
  }

  // Only the division by the chance rounds, and by less than a millionth.
  any_choice = Decision.new(shares, available, baseline, halvings_before: 0, roll: 0)
  exact = any_choice.gains_from_all(payoffs.map(payoff => Int(payoff)))
  for i, sum in sums { expect (sum - exact[i] * total_shares).abs() < total_shares }
}
