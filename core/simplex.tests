import ./solver { has_value, solve }

// Random tables almost never cycle, so these were found by a search. In each, the column of zeros
// makes the first pivot a tie among all the rows, so that the pivots after it gain nothing.
const cycles_on_steepest: List<List<Int>> = [
  [0, 1, 3, -21, -5, 9, 21],
  [0, -3, 0, 9, 2, 12, -12],
  [0, -1, 0, 3, 0, 6, 0],
]

// If this fails, the next test no longer needs Bland's rule to pass, and needs another table.
test "always taking the steepest column goes round in a circle" {
  var tableau = Tableau.new(cycles_on_steepest, shift: Integer.from_int(22))
  var seen = List<Tableau>()
  while not seen.has(tableau) {
    seen.push(tableau)
    column = tableau.entering_column(is_cycling: false) else panic("the optimum is never reached")
    tableau.pivot(tableau.leaving_row(column), column)
  }

  expect seen.find(tableau) == seen.size - 12
}

test "a table on which the steepest column cycles is solved" {
  expect has_value(cycles_on_steepest, -5, 7)

  // `solve` may start elsewhere, so this starts where the last test did.
  shift = Integer.from_int(22)
  var search = Search { tableau: Tableau.new(cycles_on_steepest, shift), shift }
  while search.advance() {}
  expect search.solution().solves(cycles_on_steepest)
}

test "tables that cycle if either half of Bland's rule is bent are solved" {
  tables: List<List<List<Int>>> = [
    // After a stall, the leftmost column enters, or the one with the highest label.
    [[0, 0, -2, 12, 1, 0, -3], [0, -3, 4, -15, -2, 0, 24], [0, -3, 6, -27, -4, 6, 30]],
    [[0, -6, 2, 27, 3, -24, 6], [0, -2, 1, 12, 0, -3, 0], [0, 7, -5, -33, -3, 33, 9]],

    // In a tie, the first row leaves, or the last, or the one with the highest label.
    [[0, 3, -9, -3, 15, 1, 1], [0, 18, -3, 0, -6, 2, -3], [0, -3, -6, -3, 18, 0, 2]],
    [[0, 9, -6, 6, -2, 0, 1], [0, 15, 9, -15, -1, 3, -3], [0, 12, 15, -18, 0, 3, -4]],
    [[0, 12, 0, -3, -2, 1, 0], [0, 6, 3, 0, -1, 0, 0], [0, -3, -6, 18, 2, 0, -3]],
  ]

  rows = each(tables)
  expect solve(rows).solves(rows)

  // `solve` may not need the rule here, so this follows it after every pivot that gains nothing.
  shift = shift_for(rows)
  var tableau = Tableau.new(rows, shift), is_stalled = false
  while tableau.entering_column(is_cycling: is_stalled) is some(column) {
    row = tableau.leaving_row(column)
    is_stalled = tableau.bound(row).is_zero()
    tableau.pivot(row, column)
  }

  expect tableau.solution(shift).solves(rows)
}
