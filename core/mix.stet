// The theory of zero-sum games that the claims are written in. None of it is compiled.
//
// A mix is one side's odds, as a whole-number weight for each of its actions. The weights may add
// up to any total, so a mix can be finer than shares can.

pub spec fn is_mix(weights: [Int]) -> Bool {
  weights.sum() > 0 and every weight in weights { weight >= 0 }
}

// What our mix is paid against one of the rival's actions, times the mix's total.
pub spec fn earned(ours: [Int], rows: [List<Int>], reply: Int) -> Int {
  range_list(0, ours.size).sum(i => (ours.get(i) else 0) * cell(rows, i, reply))
}

// What one of our actions is paid against the rival's mix, times the mix's total.
pub spec fn conceded(theirs: [Int], row: [Int]) -> Int {
  range_list(0, theirs.size).sum(j => (theirs.get(j) else 0) * (row.get(j) else 0))
}

spec fn cell(rows: [List<Int>], i: Int, j: Int) -> Int { rows.get(i)?.get(j) else 0 }
