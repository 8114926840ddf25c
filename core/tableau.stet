// A game as a linear program, and the pivots on it. It uses big integers, since rounding can send
// the simplex method round in circles, or to a wrong answer when the payoffs differ greatly in
// size.

import big { Integer }
import ./payoff_table { is_table }
import ./solution { Solution }

// The linear program is to maximize the sum of the rival's weights, while none of our actions earns
// more than 1 against them. The last row is the objective, and the last column has the bounds.
// Every cell is a numerator over `divisor`.
pub type Tableau {
  cells: List<List<Integer>>,
  divisor: Integer,

  // The variable that each row and column stands for. The rival's actions are numbered first, and
  // then ours.
  pub readonly row_labels: List<Int>,
  pub readonly column_labels: List<Int>,
}
  claim @cells.size == @row_labels.size + 1
  claim every row in @cells { row.size == @column_labels.size + 1 }

pub fn Tableau.new(rows: [List<Int>], shift: Integer) -> Tableau {
  proved require is_table(rows)

  height = rows.size
  width = rows[0].size
  cells = List.filled_by(height + 1, i => List.filled_by(width + 1, j => {
    if i == height {
      Integer.from_int(if j == width { 0 } else { -1 })
    } else if j == width {
      Integer.from_int(1)
    } else {
      shift.add_int(rows[i][j])
    }
  }))

  Tableau {
    cells,
    divisor: Integer.from_int(1),
    row_labels: List.filled_by(height, i => width + i),
    column_labels: List.filled_by(width, j => j),
  }
}

pub fn Tableau.bound(self, row: Size) -> read Integer {
  proved require row < @cells.size

  @cells[row][@column_labels.size]
}

// Returns a column that improves the objective, or none at the optimum. The steepest is usually the
// quickest way, but it can cycle among pivots that gain nothing. The lowest label, which is Bland's
// rule, can't cycle. But it may go through the actions one by one, so it's a last resort.
pub fn Tableau.entering_column(self, is_cycling: Bool) -> Size? {
  claim if result is some(column) { column < @column_labels.size and @improves(column) }
  claim (result is none) == every column in 0..@column_labels.size { not @improves(column) }
  claim if is_cycling and result is some(column) {
    every other, label in @column_labels { not @improves(other) or @column_labels[column] <= label }
  }

  costs = @cells[@row_labels.size]
  var best: Size? = none
  for column, label in @column_labels {
    if costs[column].sign() >= 0 { continue }
    is_better = match best {
      none => true
      some(other) if is_cycling => label < @column_labels[other]
      some(other) => costs[column].compare(costs[other]) < 0
    }

    if is_better { best = column }
  }

  best
}

// Returns the row whose bound is reached first as the column's variable grows. Bland's rule needs a
// tie to go to the lowest label.
pub fn Tableau.leaving_row(self, column: Size) -> Size {
  proved require column < @column_labels.size

  claim result < @row_labels.size and @is_first_bound(result, column, @row_labels.size)

  var best: Size? = none
  for row, label in @row_labels {
    invariant match best {
      none => every other in 0..row { @at(other, column) <= 0 }
      some(first) => first < row and @is_first_bound(first, column, row)
    }

    if @cells[row][column].sign() <= 0 { continue }
    if best is some(other) {
      order = @bound(row).mul(@cells[other][column]).compare(@bound(other).mul(@cells[row][column]))
      if order > 0 or (order == 0 and label > @row_labels[other]) { continue }
    }

    best = row
  }

  best else panic("positive payoffs bound the program")
}

// Exchanges a row's variable with a column's. Each cell stays a determinant of some of the first
// cells, so the division is exact, and the numbers grow slowly.
pub fn Tableau.pivot(edit self, row: Size, column: Size) {
  proved require row < @row_labels.size and column < @column_labels.size

  pivot_row = copy @cells[row]
  pivot = pivot_row[column]
  for i, edit cells in @cells {
    if i == row {
      cells[column] = copy @divisor
      continue
    }

    factor = copy cells[column]
    for j, edit cell in cells {
      cell = if j == column {
        factor.neg()
      } else {
        scaled = cell.mul(pivot).sub(factor.mul(pivot_row[j]))
        scaled.div_rem_truncated(@divisor)?.quotient else panic("every pivot is positive")
      }
    }
  }

  @divisor = pivot
  swap(edit @row_labels[row], edit @column_labels[column])
}

// At the optimum, the bounds are the rival's weights and the objective's row has ours. Each side's
// weights add up to the objective, which is 1 over the shifted game's value.
pub fn Tableau.solution(self, shift: Integer) -> Solution {
  height = @row_labels.size
  width = @column_labels.size
  var weights = List.filled(width + height, Integer.from_int(0))
  for row, label in @row_labels {
    if 0 <= label < width { weights[label] = @bound(row) }
  }

  for column, label in @column_labels {
    if width <= label < width + height { weights[label] = @cells[height][column] }
  }

  whole = @bound(height)
  Solution {
    ours: weights[width..],
    theirs: weights[..width],
    value: @divisor.sub(shift.mul(whole)),
    whole,
  }
}

spec fn Tableau.at(self, row: Int, column: Int) -> Int {
  @cells.get(row)?.get(column)?.value() else 0
}

spec fn Tableau.improves(self, column: Int) -> Bool { @at(@row_labels.size, column) < 0 }

// Whether the row limits the column's variable, and each of the first `count` rows that does so too
// either allows it more, or allows as much and has no lower label.
spec fn Tableau.is_first_bound(self, row: Int, column: Int, count: Int) -> Bool {
  last = @column_labels.size

  @at(row, column) > 0 and every other in 0..count {
    ours = @at(row, last) * @at(other, column)
    theirs = @at(other, last) * @at(row, column)
    @at(other, column) <= 0
      or ours < theirs
      or (ours == theirs and (@row_labels.get(row) else 0) <= (@row_labels.get(other) else 0))
  }
}
