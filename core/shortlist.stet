// Looks for best play among a few of each side's actions. It solves that small game, adds some of
// the actions that would do better against its answer, and starts again, until there are none. If
// best play mixes few actions, that's far less work than pivots over the whole table.

import big { Integer }
import ./payoff_table { is_table }
import ./simplex { Search }
import ./solution { Solution }

pub type Shortlist {
  rows: [List<Int>],

  // What each action wins for its own side against all of the other's.
  our_totals: List<i128>,
  their_totals: List<i128>,

  // The rows and columns of the small game, the newest first.
  ours: List<Size>,
  theirs: List<Size>,
  search: Search,

  // The work that was done beyond what was allowed, in cells.
  overrun: i128,
}
  claim is_table(@rows)
  claim @ours.size > 0 and every i in @ours { i < @rows.size }
  claim @theirs.size > 0 and every j in @theirs { j < @rows[0].size }
  claim @our_totals.size == @rows.size and @their_totals.size == @rows[0].size
  claim @overrun >= 0

// An action that has some weight in one side's odds.
data Played { action: Size, weight: Integer }

// Best play in the small game. It lists only the actions that are played, by their positions in the
// whole table.
data SmallSolution { ours: List<Played>, theirs: List<Played>, value: Integer, whole: Integer }

// Starts with one row and one column.
pub fn Shortlist.new(rows: [List<Int>], first: (Size, Size)) -> Shortlist {
  proved require is_table(rows)
  proved require first.0 < rows.size and first.1 < rows[0].size

  ours: List<Size> = [first.0]
  theirs: List<Size> = [first.1]
  our_totals = rows.map(row => row.sum(payoff => i128(payoff)))
  their_totals = List.filled_by(rows[0].size, j => rows.sum(row => -i128(row[j])))
  Shortlist {
    rows,
    our_totals,
    their_totals,
    ours,
    theirs,
    search: search_among(rows, ours, theirs),
    overrun: 0,
  }
}

// Works for about as long as a pivot over this many cells would take, and returns best play for the
// whole table if it's found by then.
pub fn Shortlist.work_for(edit self, cells: i128) -> Solution? {
  proved require cells >= 0

  var left = cells - @overrun
  while left > 0 {
    left -= @pivot_cost()
    if @search.advance() { continue }

    small = @small_solution()
    left -= @judging_cost(small)
    (new_rows, new_columns) = @better_actions(small)
    if new_rows.is_empty() and new_columns.is_empty() { return @solution_from(small) }
    @restart_with(new_rows, new_columns)
  }

  @overrun = -left
  none
}

fn Shortlist.pivot_cost(self) -> i128 { i128(@ours.size + 1) * (@theirs.size + 1) }

// What `better_actions` costs, in cells.
fn Shortlist.judging_cost(self, small: SmallSolution) -> i128 {
  i128(@rows.size) * (small.theirs.size + 1) + i128(@rows[0].size) * (small.ours.size + 1)
}

// This is only best play once the search has ended.
fn Shortlist.small_solution(self) -> SmallSolution {
  claim result.fits(@rows)

  found = @search.solution()
  SmallSolution {
    ours: played(@ours, found.ours),
    theirs: played(@theirs, found.theirs),
    value: found.value,
    whole: found.whole,
  }
}

// Tries every row and every column against the other side's play, and picks some that do better.
fn Shortlist.better_actions(self, small: SmallSolution) -> (List<Size>, List<Size>) {
  proved require small.fits(@rows)

  claim (every i in result.0 { i < @rows.size }) and every j in result.1 { j < @rows[0].size }

  our_gains = @rows.map(row => paid(small.theirs, j => row[j]).sub(small.value))
  their_gains =
    List.filled_by(@rows[0].size, j => small.value.sub(paid(small.ours, i => @rows[i][j])))
  (newcomers(our_gains, @our_totals), newcomers(their_gains, @their_totals))
}

fn Shortlist.restart_with(edit self, take new_rows: List<Size>, take new_columns: List<Size>) {
  proved require every i in new_rows { i < @rows.size }
  proved require every j in new_columns { j < @rows[0].size }

  @ours = new_rows + @ours
  @theirs = new_columns + @theirs
  @search = search_among(@rows, @ours, @theirs)
}

fn Shortlist.solution_from(self, take small: SmallSolution) -> Solution {
  proved require small.fits(@rows)

  Solution {
    ours: weights_of(small.ours, @rows.size),
    theirs: weights_of(small.theirs, @rows[0].size),
    value: small.value,
    whole: small.whole,
  }
}

// Picks a few of the actions that would gain something. The best reply alone may be only the next
// step up a long ladder, and the action with the highest total is usually at its top. Since one
// large payoff can skew the totals, those that gain a middling amount and the least are taken too.
fn newcomers(gains: [Integer], totals: [i128]) -> List<Size> {
  proved require gains.size == totals.size

  claim every action in result { action < gains.size }

  var gainers = List<Size>.filled_by(gains.size, i => i).filter(i => gains[i].sign() > 0)
  gainers.sort_with((a, b) => gains[a].compare(gains[b]) > 0)
  strongest = gainers.max_by(action => totals[action]) else return []
  var picked: List<Size> = [strongest]
  for rank in [0, gainers.size / 2, gainers.size - 1] { picked.push_unique(gainers[rank]) }
  picked
}

fn search_among(rows: [List<Int>], ours: [Size], theirs: [Size]) -> Search {
  proved require ours.size > 0 and theirs.size > 0
  proved require is_table(rows)
  proved require (every i in ours { i < rows.size }) and every j in theirs { j < rows[0].size }

  var small = List<List<Int>>()
  for at, i in ours {
    invariant small.size == at and every row in small { row.size == theirs.size }

    var cells = List<Int>()
    for j in theirs { cells.push(rows[i][j]) }
    small.push(cells)
  }

  Search.new(small, simplex.first_pivot(small))
}

fn played(actions: [Size], weights: [Integer]) -> List<Played> {
  claim every each in result { actions.has(each.action) }

  var odds = List<Played>()
  for at, action in actions {
    weight = weights.get(at) else panic("a solution has a weight for each action")
    if not weight.is_zero() { odds.push(Played { action, weight }) }
  }

  odds
}

// The sum of weight times payoff.
fn paid(odds: [Played], payoff_of: fn(Size) -> Int) -> Integer {
  var sum = Integer.from_int(0)
  for each in odds { sum = sum.add(each.weight.mul_int(payoff_of(each.action))) }
  sum
}

// A weight for each of a side's actions in the whole table.
fn weights_of(odds: [Played], count: Size) -> List<Integer> {
  proved require every each in odds { each.action < count }

  var weights = List.filled(count, Integer.from_int(0))
  for each in odds { weights[each.action] = each.weight }
  weights
}

spec fn SmallSolution.fits(self, rows: [List<Int>]) -> Bool {
  rows.size > 0
    and (every each in @ours { each.action < rows.size })
    and every each in @theirs { each.action < rows[0].size }
}
