// A payoff table has a row for each of our actions and a column for each of the rival's, and holds
// what we're paid.

pub fn is_table(rows: [List<Int>]) -> Bool {
  not rows.is_empty() and rows.all(row => row.size == rows[0].size and not row.is_empty())
}

pub fn column_of(rows: [List<Int>], j: Size) -> List<Int> {
  proved require is_table(rows) and j < rows[0].size

  claim result.size == rows.size

  rows.map(row => row[j])
}
