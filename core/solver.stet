// Finds best play in a zero-sum game, by two searches that take turns. The simplex method over the
// whole table can be led through every action, even if best play needs few. A shortlist seldom is,
// but it's slower where best play needs many.

import ./payoff_table { column_of, is_table }
import ./shortlist { Shortlist }
import ./simplex { Search }
import ./solution { Solution }

// The shortlist's turn after each pivot over the whole table, as a percentage of that pivot's work.
// It's short, so that it adds little to the time of a game that the shortlist can't solve.
const shortlist_percent = 10

// The two searches, partway through a table.
type Solver {
  search: Search,
  shortlist: Shortlist,
  turn_length: i128,  // The shortlist's, in cells.
  found_by_shortlist: Solution? = none,
}
  claim @turn_length >= 0

pub fn solve(rows: [List<Int>]) -> Solution {
  proved require is_table(rows)

  if is_tall(rows) { swap_sides(solve_wide(rivals_table(rows))) } else { solve_wide(rows) }
}

// The method jumps to the best column, but passes through the rows one by one. So a tall table is
// solved from the rival's side.
fn is_tall(rows: [List<Int>]) -> Bool {
  proved require is_table(rows)

  rows.size > rows[0].size
}

// A payoff x to us becomes -1 - x to the rival, since -x may not fit an Int.
fn rivals_table(rows: [List<Int>]) -> List<List<Int>> {
  proved require is_table(rows)

  List.filled_by(rows[0].size, j => column_of(rows, j).map(payoff => -1 - payoff))
}

// Turns best play for the rival's table into best play for ours.
fn swap_sides(take rival: Solution) -> Solution {
  value = rival.whole.neg().sub(rival.value)
  Solution { ours: rival.theirs, theirs: rival.ours, value, whole: rival.whole }
}

fn solve_wide(rows: [List<Int>]) -> Solution {
  proved require is_table(rows)

  var solver = Solver.new(rows)
  while solver.advance() {}
  solver.solution()
}

// Makes the first pivot, and starts the shortlist from the same pair of actions.
fn Solver.new(rows: [List<Int>]) -> Solver {
  proved require is_table(rows)

  first = simplex.first_pivot(rows)
  Solver {
    search: Search.new(rows, first),
    shortlist: Shortlist.new(rows, first),
    turn_length: i128(rows.size) * rows[0].size * shortlist_percent / 100,
  }
}

// Makes another pivot over the whole table and gives the shortlist its turn, or returns false if
// either has found best play.
fn Solver.advance(edit self) -> Bool {
  if @found_by_shortlist is not none or not @search.advance() { return false }
  @found_by_shortlist = @shortlist.work_for(@turn_length)
  true
}

// This is best play once `advance` has returned false.
fn Solver.solution(take self) -> Solution { @found_by_shortlist else @search.solution() }
