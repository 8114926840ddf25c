fn solution_of(ours: [Int], theirs: [Int], value: Int, whole: Int) -> Solution {
  Solution {
    ours: ours.map(Integer.from_int),
    theirs: theirs.map(Integer.from_int),
    value: Integer.from_int(value),
    whole: Integer.from_int(whole),
  }
}

test "the check rejects what isn't a solution" {
  rows: List<List<Int>> = [[-2, 3], [3, -4]]
  expect solution_of([7, 5], [7, 5], 1, 12).solves(rows)
  expect not solution_of([7, 5], [7, 5], each(0, 2), 12).solves(rows)
  expect not solution_of([6, 6], [7, 5], 1, 12).solves(rows)
  expect not solution_of([7, 5], [6, 6], 1, 12).solves(rows)
  expect not solution_of([7, 5], [7, 5], 1, 13).solves(rows)
  expect not solution_of([0, 0], [0, 0], 0, 0).solves(rows)
  expect not solution_of([12], [7, 5], 1, 12).solves(rows)
  expect not solution_of([-1, 2], [1], 3, 1).solves([[1], [2]])
}
