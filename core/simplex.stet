// The simplex method for a zero-sum game: where it starts, and how it keeps from going in circles.

import big { Integer }
import ./payoff_table { column_of, is_table }
import ./solution { Solution }
import ./tableau { Tableau }

// The method partway through a table, so that it can be taken one pivot at a time.
pub type Search {
  tableau: Tableau,
  shift: Integer,

  // The sets of variables that the rows have stood for since the objective last grew.
  visited: Set<List<Int>> = Set(),
  is_cycling: Bool = false,
}

// Makes the first pivot, which is at one of our best replies to one of the rival's actions.
pub fn Search.new(rows: [List<Int>], first: (Size, Size)) -> Search {
  proved require is_table(rows)
  proved require first.0 < rows.size and first.1 < rows[0].size

  shift = shift_for(rows)
  var tableau = Tableau.new(rows, shift)
  tableau.pivot(first.0, first.1)
  Search { tableau, shift }
}

// Makes another pivot, or returns false if the objective can't be improved.
pub fn Search.advance(edit self) -> Bool {
  column = @tableau.entering_column(@is_cycling) else return false
  row = @tableau.leaving_row(column)
  if @tableau.bound(row).is_zero() {
    if not @visited.add(@tableau.row_labels.sorted()) { @is_cycling = true }
  } else {
    @visited.clear()
    @is_cycling = false
  }

  @tableau.pivot(row, column)
  true
}

// This is best play once `advance` has returned false.
pub fn Search.solution(self) -> Solution { @tableau.solution(@shift) }

// At first every column is as steep as any other, and one taken by its position may be far from
// best play. So this takes the rival's safest action, and the safest of our best replies to it.
pub fn first_pivot(rows: [List<Int>]) -> (Size, Size) {
  proved require is_table(rows)

  claim result.0 < rows.size and result.1 < rows[0].size

  highest = List.filled_by(rows[0].size, j => highest_of(column_of(rows, j)))
  column = highest.find_min_by(payoff => payoff) else panic("the table has a column")
  reply = rows.find_max_by(row => (row[column], lowest_of(row))) else panic("the table has a row")
  (reply, column)
}

// The program needs positive payoffs. Adding the same amount to all of them only moves the value.
fn shift_for(rows: [List<Int>]) -> Integer {
  Integer.from_int(1).sub_int(lowest_of(rows.map(row => lowest_of(row))))
}

fn lowest_of(payoffs: [Int]) -> Int { payoffs.min() else panic("the table has a payoff") }
fn highest_of(payoffs: [Int]) -> Int { payoffs.max() else panic("the table has a payoff") }
