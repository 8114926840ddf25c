// Solves a zero-sum game by the simplex method. It uses big integers, since rounding can send the
// method round in circles, or to a wrong answer when the payoffs differ greatly in size.

import big { Integer }
import ./mix
import ./payoff_table { column_of, is_table }
import ./shortlist { Shortlist }

// Best play for both sides, and what it pays us in a round. Each number is a numerator over
// `whole`.
pub data Solution {
  ours: List<Integer>,
  theirs: List<Integer>,
  value: Integer,
  whole: Integer,

  // How many passes over the whole table it took, which the tests keep small.
  pivot_count: Int = 0,
}

// The linear program is to maximize the sum of the rival's weights, while none of our actions earns
// more than 1 against them. The last row is the objective, and the last column has the bounds.
// Every cell is a numerator over `divisor`.
type Tableau {
  cells: List<List<Integer>>,
  divisor: Integer,

  // The variable that each row and column stands for. The rival's actions are numbered first, and
  // then ours.
  row_labels: List<Int>,
  column_labels: List<Int>,
}
  claim @cells.size == @row_labels.size + 1
  claim every row in @cells { row.size == @column_labels.size + 1 }

// The method partway through a table, so that it can be taken one pivot at a time.
pub type Search {
  tableau: Tableau,
  shift: Integer,
  pivot_count: Size = 0,

  // The sets of variables that the rows have stood for since the objective last grew.
  visited: Set<List<Int>> = Set(),
  is_cycling: Bool = false,
}

// `rows[i][j]` is what our action i is paid against their action j.
pub fn solve(rows: [List<Int>]) -> Solution {
  proved require is_table(rows)

  if rows.size <= rows[0].size { return solve_wide(rows) }

  // The method jumps to the best column, but passes through the rows one by one. So a tall table is
  // solved from the rival's side. A payoff x becomes -1 - x there, since -x may not fit an Int.
  rival =
    solve_wide(List.filled_by(rows[0].size, j => column_of(rows, j).map(payoff => -1 - payoff)))
  Solution {
    ..rival,
    ours: rival.theirs,
    theirs: rival.ours,
    value: rival.whole.neg().sub(rival.value),
  }
}

fn solve_wide(rows: [List<Int>]) -> Solution {
  proved require is_table(rows)

  // The method can be led through every action, even if best play needs few. A shortlist seldom is,
  // but it's slower where best play needs many. So they take turns, and the shortlist's are short.
  first = first_pivot(rows)
  var search = Search.new(rows, first), shortlist = Shortlist.new(rows, first)
  turn = i128(rows.size) * rows[0].size / 10
  while search.advance() {
    if shortlist.work_for(turn) is some(found) {
      return Solution { ..found, pivot_count: search.pivot_count }
    }
  }

  search.solution()
}

// Makes the first pivot, which is at one of our best replies to one of the rival's actions.
pub fn Search.new(rows: [List<Int>], first: (Size, Size)) -> Search {
  proved require is_table(rows)
  proved require first.0 < rows.size and first.1 < rows[0].size

  shift = shift_for(rows)
  var tableau = Tableau.new(rows, shift)
  tableau.pivot(first.0, first.1)
  Search { tableau, shift, pivot_count: 1 }
}

// Makes another pivot, or returns false if the objective can't be improved.
pub fn Search.advance(edit self) -> Bool {
  column = @tableau.entering_column(@is_cycling) else return false
  row = @tableau.leaving_row(column)
  if @tableau.bound(row).is_zero() {
    if not @visited.add(@tableau.row_labels.sorted()) { @is_cycling = true }
  } else {
    @visited.clear()
    @is_cycling = false
  }

  @tableau.pivot(row, column)
  @pivot_count += 1
  true
}

// This is best play once `advance` has returned false.
pub fn Search.solution(self) -> Solution {
  Solution { ..@tableau.solution(@shift), pivot_count: @pivot_count }
}

// At first every column is as steep as any other, and one taken by its position may be far from
// best play. So this takes the rival's safest action, and the safest of our best replies to it.
pub fn first_pivot(rows: [List<Int>]) -> (Size, Size) {
  proved require is_table(rows)

  claim result.0 < rows.size and result.1 < rows[0].size

  highest = List.filled_by(rows[0].size, j => highest_of(column_of(rows, j)))
  column = highest.find_min_by(payoff => payoff) else panic("the table has a column")
  reply = rows.find_max_by(row => (row[column], lowest_of(row))) else panic("the table has a row")
  (reply, column)
}

// The program needs positive payoffs. Adding the same amount to all of them only moves the value.
fn shift_for(rows: [List<Int>]) -> Integer {
  Integer.from_int(1).sub_int(lowest_of(rows.map(row => lowest_of(row))))
}

fn lowest_of(payoffs: [Int]) -> Int { payoffs.min() else panic("the table has a payoff") }
fn highest_of(payoffs: [Int]) -> Int { payoffs.max() else panic("the table has a payoff") }

fn Tableau.new(rows: [List<Int>], shift: Integer) -> Tableau {
  proved require is_table(rows)

  height = rows.size
  width = rows[0].size
  cells = List.filled_by(height + 1, i => List.filled_by(width + 1, j => {
    if i == height {
      Integer.from_int(if j == width { 0 } else { -1 })
    } else if j == width {
      Integer.from_int(1)
    } else {
      shift.add_int(rows[i][j])
    }
  }))

  Tableau {
    cells,
    divisor: Integer.from_int(1),
    row_labels: List.filled_by(height, i => width + i),
    column_labels: List.filled_by(width, j => j),
  }
}

fn Tableau.bound(self, row: Size) -> read Integer {
  proved require row < @cells.size

  @cells[row][@column_labels.size]
}

// Returns a column that improves the objective, or none at the optimum. The steepest is usually the
// quickest way, but it can cycle among pivots that gain nothing. The lowest label, which is Bland's
// rule, can't cycle. But it may go through the actions one by one, so it's a last resort.
fn Tableau.entering_column(self, is_cycling: Bool) -> Size? {
  claim if result is some(column) { column < @column_labels.size and @improves(column) }
  claim (result is none) == every column in 0..@column_labels.size { not @improves(column) }
  claim if is_cycling and result is some(column) {
    every other, label in @column_labels { not @improves(other) or @column_labels[column] <= label }
  }

  costs = @cells[@row_labels.size]
  var best: Size? = none
  for column, label in @column_labels {
    if costs[column].sign() >= 0 { continue }
    is_better = match best {
      none => true
      some(other) if is_cycling => label < @column_labels[other]
      some(other) => costs[column].compare(costs[other]) < 0
    }

    if is_better { best = column }
  }

  best
}

// Returns the row whose bound is reached first as the column's variable grows. Bland's rule needs a
// tie to go to the lowest label.
fn Tableau.leaving_row(self, column: Size) -> Size {
  proved require column < @column_labels.size

  claim result < @row_labels.size and @is_first_bound(result, column, @row_labels.size)

  var best: Size? = none
  for row, label in @row_labels {
    invariant match best {
      none => every other in 0..row { @at(other, column) <= 0 }
      some(first) => first < row and @is_first_bound(first, column, row)
    }

    if @cells[row][column].sign() <= 0 { continue }
    if best is some(other) {
      order = @bound(row).mul(@cells[other][column]).compare(@bound(other).mul(@cells[row][column]))
      if order > 0 or (order == 0 and label > @row_labels[other]) { continue }
    }

    best = row
  }

  best else panic("positive payoffs bound the program")
}

// Exchanges a row's variable with a column's. Each cell stays a determinant of some of the first
// cells, so the division is exact, and the numbers grow slowly.
fn Tableau.pivot(edit self, row: Size, column: Size) {
  proved require row < @row_labels.size and column < @column_labels.size

  pivot_row = copy @cells[row]
  pivot = pivot_row[column]
  for i, edit cells in @cells {
    if i == row {
      cells[column] = copy @divisor
      continue
    }

    factor = copy cells[column]
    for j, edit cell in cells {
      cell = if j == column {
        factor.neg()
      } else {
        scaled = cell.mul(pivot).sub(factor.mul(pivot_row[j]))
        scaled.div_rem_truncated(@divisor)?.quotient else panic("every pivot is positive")
      }
    }
  }

  @divisor = pivot
  swap(edit @row_labels[row], edit @column_labels[column])
}

// At the optimum, the bounds are the rival's weights and the objective's row has ours. Each side's
// weights add up to the objective, which is 1 over the shifted game's value.
fn Tableau.solution(self, shift: Integer) -> Solution {
  height = @row_labels.size
  width = @column_labels.size
  var weights = List.filled(width + height, Integer.from_int(0))
  for row, label in @row_labels {
    if 0 <= label < width { weights[label] = @bound(row) }
  }

  for column, label in @column_labels {
    if width <= label < width + height { weights[label] = @cells[height][column] }
  }

  whole = @bound(height)
  Solution {
    ours: weights[width..],
    theirs: weights[..width],
    value: @divisor.sub(shift.mul(whole)),
    whole,
  }
}

// Whether both sides' weights are odds, ours earn at least the value against every reply, and
// theirs hold each of our actions to it. No other number than the game's value can pass.
pub fn Solution.solves(self, rows: [List<Int>]) -> Bool {
  claim result == @is_best_play(rows)

  if @ours.size != rows.size or rows.any(row => row.size != @theirs.size) { return false }
  if not is_odds(@ours, @whole) or not is_odds(@theirs, @whole) { return false }

  for j in 0..@theirs.size {
    invariant every reply in 0..j { mix.earned(values(@ours), rows, reply) >= @value.value() }

    spec column = rows.map(row => row[j])
    prove mix.weighed(values(@ours), column) == mix.earned(values(@ours), rows, j)

    if dot(@ours, rows.map(row => row[j])).compare(@value) < 0 { return false }
  }

  rows.all(row => dot(@theirs, row).compare(@value) <= 0)
}

fn is_odds(weights: [Integer], whole: Integer) -> Bool {
  claim result == (mix.is_mix(values(weights)) and values(weights).sum() == whole.value())

  prove every i, weight in weights { (weight.sign() >= 0) == (values(weights)[i] >= 0) }
  whole.sign() > 0
    and weights.all(weight => weight.sign() >= 0)
    and dot(weights, List.filled(weights.size, 1)).compare(whole) == 0
}

fn dot(weights: [Integer], payoffs: [Int]) -> Integer {
  proved require weights.size == payoffs.size

  claim result.value() == mix.weighed(values(weights), payoffs)

  var sum = Integer.from_int(0)
  for i, weight in weights {
    invariant sum.value() == mix.weighed(values(weights)[..i], payoffs)

    sum = sum.add(weight.mul_int(payoffs[i]))
  }

  sum
}

spec fn Tableau.at(self, row: Int, column: Int) -> Int {
  @cells.get(row)?.get(column)?.value() else 0
}

spec fn Tableau.improves(self, column: Int) -> Bool { @at(@row_labels.size, column) < 0 }

// Whether the row limits the column's variable, and each of the first `count` rows that does so too
// either allows it more, or allows as much and has no lower label.
spec fn Tableau.is_first_bound(self, row: Int, column: Int, count: Int) -> Bool {
  last = @column_labels.size

  @at(row, column) > 0 and every other in 0..count {
    ours = @at(row, last) * @at(other, column)
    theirs = @at(other, last) * @at(row, column)
    @at(other, column) <= 0
      or ours < theirs
      or (ours == theirs and (@row_labels.get(row) else 0) <= (@row_labels.get(other) else 0))
  }
}

pub spec fn Solution.is_best_play(self, rows: [List<Int>]) -> Bool {
  ours = values(@ours)
  theirs = values(@theirs)

  ours.size == rows.size
    and (every row in rows { row.size == theirs.size })
    and mix.is_mix(ours)
    and mix.is_mix(theirs)
    and ours.sum() == theirs.sum() == @whole.value()
    and (every reply in 0..theirs.size { mix.earned(ours, rows, reply) >= @value.value() })
    and every row in rows { mix.weighed(theirs, row) <= @value.value() }
}

pub spec fn values(numbers: [Integer]) -> [Int] { numbers.map(number => number.value()) }
