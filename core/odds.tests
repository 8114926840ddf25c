expect from_scores([0, 0, 0], [true; 3], 0) == [333_333, 333_333, 333_334]
expect from_scores([3, -5, 1], [true; 3], 0) == [750_000, 0, 250_000]
expect from_scores([3, 0, 1], [true; 3], 100_000) == [625_000, 100_000, 275_000]
expect from_scores([3, 0, 1], [false, true, true], 100_000) == [0, 100_000, 900_000]

test "with no positive score available, the highest gets all but the floors" {
  expect from_scores([9, -1, -7], [false, true, true], 10) == [0, 999_990, 10]
  expect from_scores([-1, 0, -7], [true; 3], 0) == [0, total_shares, 0]
  expect from_scores([-max_score, -max_score], [false, true], 0) == [0, total_shares]
}

test "those that tie for the highest share evenly, and a remainder lands on no other" {
  expect from_scores([9, -1, -1], [false, true, true], 10) == [0, 500_000, 500_000]
  expect from_scores([-2, -3, -2, -2, -3], [true; 5], 0) == [333_333, 0, 333_333, 333_334, 0]
}

test "a remainder never lands on an action without a positive score" {
  expect from_scores([1, 0, 1, 1, -1], [true; 5], 0) == [333_333, 0, 333_333, 333_334, 0]
}

test "floors that use up the total leave the scores no say" {
  expect from_scores([max_score, -max_score], [true; 2], 500_000) == [500_000, 500_000]
}

test "the most actions with the highest scores get one share each" {
  scores = List<Score>.filled(total_shares, max_score)
  expect from_scores(scores, List.filled(total_shares, true), 0).all(share => share == 1)
}

test "each action is drawn by exactly as many rolls as it has shares" {
  shares: List<Share> = [0, 1, 0, 299_999, 700_000, 0]
  var counts = List.filled(shares.size, 0)
  for roll in 0..total_shares { counts[draw(shares, roll)] += 1 }
  expect counts == [0, 1, 0, 299_999, 700_000, 0]
}
