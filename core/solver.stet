// Finds best play in a zero-sum game, by two searches that take turns. The simplex method over the
// whole table can be led through every action, even if best play needs few. A shortlist seldom is,
// but it's slower where best play needs many.

import ./payoff_table { column_of, is_table }
import ./shortlist { Shortlist }
import ./simplex { Search }
import ./solution { Solution }

// The shortlist's turn after each pivot over the whole table, as a percentage of that pivot's work.
// It's short, so that it adds little to the time of a game that the shortlist can't solve.
const shortlist_percent = 10

pub fn solve(rows: [List<Int>]) -> Solution {
  proved require is_table(rows)

  solve_watched(rows, () => {})
}

// Calls `after_pivot` for each pivot over the whole table, which is how the tests measure the work.
fn solve_watched(rows: [List<Int>], after_pivot: fn()) -> Solution {
  proved require is_table(rows)

  if rows.size <= rows[0].size { return take_turns(rows, after_pivot) }

  // The method jumps to the best column, but passes through the rows one by one. So a tall table is
  // solved from the rival's side.
  swap_sides(take_turns(rivals_table(rows), after_pivot))
}

fn take_turns(rows: [List<Int>], after_pivot: fn()) -> Solution {
  proved require is_table(rows)

  first = simplex.first_pivot(rows)
  var search = Search.new(rows, first), shortlist = Shortlist.new(rows, first)
  after_pivot()
  turn = i128(rows.size) * rows[0].size * shortlist_percent / 100
  while search.advance() {
    after_pivot()
    if shortlist.work_for(turn) is some(found) { return found }
  }

  search.solution()
}

// A payoff x to us becomes -1 - x to the rival, since -x may not fit an Int.
fn rivals_table(rows: [List<Int>]) -> List<List<Int>> {
  proved require is_table(rows)

  List.filled_by(rows[0].size, j => column_of(rows, j).map(payoff => -1 - payoff))
}

// Turns best play for the rival's table into best play for ours.
fn swap_sides(take rival: Solution) -> Solution {
  value = rival.whole.neg().sub(rival.value)
  Solution { ours: rival.theirs, theirs: rival.ours, value, whole: rival.whole }
}
