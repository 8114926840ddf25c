// Lemmas about mixes.

part of mix

// If the rival has a mix that holds each available action to an amount, no mix of ours beats it.
pub proof fn rival_sets_a_limit(
  theirs: [Int],
  millionths: Int,
  available: [Bool],
  rows: [List<Int>],
) {
  require is_mix(theirs) and theirs.size == width(rows) and available.size == rows.size
  require every i, row in rows {
    not available[i] or weighed(theirs, row) * 1_000_000 <= millionths * theirs.sum()
  }

  claim not can_beat(millionths, available, rows)

  prove every ours: Mix { not beats(ours.weights, millionths, available, rows) } by {
    if beats(ours.weights, millionths, available, rows) {
      // What the two mixes pay against each other would be both above the amount and not above it.
      by_rows_or_columns(ours.weights, theirs, rows)
      mean_is_above(
        theirs,
        earnings(ours.weights, theirs.size, rows),
        millionths * ours.weights.sum(),
      )
      mean_is_at_most(ours.weights, concessions(theirs, rows), millionths * theirs.sum())
    }
  }
}

// Names the mix that `can_beat` asks for.
pub proof fn is_witness(ours: [Int], millionths: Int, available: [Bool], rows: [List<Int>]) {
  require beats(ours, millionths, available, rows)

  claim can_beat(millionths, available, rows)

  prove beats(Mix { weights: ours }.weights, millionths, available, rows)
}

spec fn earnings(ours: [Int], count: Int, rows: [List<Int>]) -> [Int] {
  range_list(0, count).map(reply => earned(ours, rows, reply))
}

spec fn concessions(theirs: [Int], rows: [List<Int>]) -> [Int] {
  rows.map(row => weighed(theirs, row))
}

proof fn by_rows_or_columns(ours: [Int], theirs: [Int], rows: [List<Int>]) {
  require ours.size == rows.size

  claim weighed(ours, concessions(theirs, rows))
    == weighed(theirs, earnings(ours, theirs.size, rows))

  actions = range_list(0, ours.size)
  replies = range_list(0, theirs.size)
  prove every i in actions {
    (ours.get(i) else 0) * (concessions(theirs, rows).get(i) else 0)
      == replies.sum(j => joint(ours, theirs, rows, i, j))
  } by {
    sum_scaled(
      replies,
      ours[i],
      j => (theirs.get(j) else 0) * (rows[i].get(j) else 0),
      j => joint(ours, theirs, rows, i, j),
    )
  }

  prove every j in replies {
    (theirs.get(j) else 0) * (earnings(ours, theirs.size, rows).get(j) else 0)
      == actions.sum(i => joint(ours, theirs, rows, i, j))
  } by {
    sum_scaled(
      actions,
      theirs[j],
      i => (ours.get(i) else 0) * cell(rows, i, j),
      i => joint(ours, theirs, rows, i, j),
    )
  }

  sum_by_rows_or_columns(
    actions,
    replies,
    (i, j) => joint(ours, theirs, rows, i, j),
    i => (ours.get(i) else 0) * (concessions(theirs, rows).get(i) else 0),
    j => (theirs.get(j) else 0) * (earnings(ours, theirs.size, rows).get(j) else 0),
  )
}

spec fn joint(ours: [Int], theirs: [Int], rows: [List<Int>], i: Int, j: Int) -> Int {
  (ours.get(i) else 0) * (theirs.get(j) else 0) * cell(rows, i, j)
}

proof fn mean_is_above(weights: [Int], amounts: [Int], limit: Int) {
  require weights.size == amounts.size and every weight in weights { weight >= 0 }
  require every amount in amounts { amount * 1_000_000 > limit }

  claim weighed(weights, amounts) * 1_000_000 >= (limit + 1) * weights.sum()

  if weights.size > 0 {
    mean_is_above(weights[..weights.size - 1], amounts[..weights.size - 1], limit)
  }
}

proof fn mean_is_at_most(weights: [Int], amounts: [Int], limit: Int) {
  require weights.size == amounts.size and every weight in weights { weight >= 0 }
  require every i, amount in amounts { weights[i] == 0 or amount * 1_000_000 <= limit }

  claim weighed(weights, amounts) * 1_000_000 <= limit * weights.sum()

  if weights.size > 0 {
    mean_is_at_most(weights[..weights.size - 1], amounts[..weights.size - 1], limit)
  }
}
