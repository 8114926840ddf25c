// Lemmas about mixes.

part of mix

// If the rival has a mix that holds each available action to an amount, no mix of ours beats it.
pub proof fn rival_sets_a_limit(
  theirs: [Int],
  millionths: Int,
  available: [Bool],
  rows: [List<Int>],
) {
  require is_mix(theirs) and theirs.size == width(rows) and available.size == rows.size
  require every i, row in rows {
    not available[i] or weighed(theirs, row) * millionths_per_unit <= millionths * theirs.sum()
  }

  claim not can_beat(millionths, available, rows)

  prove every ours: Mix { not beats(ours.weights, millionths, available, rows) } by {
    if beats(ours.weights, millionths, available, rows) {
      // What the two mixes pay against each other would be both above the amount and not above it.
      by_rows_or_columns(ours.weights, theirs, rows)
      mean_is_above(
        theirs,
        earnings(ours.weights, theirs.size, rows),
        millionths * ours.weights.sum(),
      )
      mean_is_at_most(ours.weights, concessions(theirs, rows), millionths * theirs.sum())
    }
  }
}

// Names the mix that `can_beat` asks for.
pub proof fn is_witness(ours: [Int], millionths: Int, available: [Bool], rows: [List<Int>]) {
  require beats(ours, millionths, available, rows)

  claim can_beat(millionths, available, rows)
}

spec fn earnings(ours: [Int], count: Int, rows: [List<Int>]) -> [Int] {
  range_list(0, count).map(reply => earned(ours, rows, reply))
}

spec fn concessions(theirs: [Int], rows: [List<Int>]) -> [Int] {
  rows.map(row => weighed(theirs, row))
}

proof fn by_rows_or_columns(ours: [Int], theirs: [Int], rows: [List<Int>]) {
  require ours.size == rows.size

  claim weighed(ours, concessions(theirs, rows))
    == weighed(theirs, earnings(ours, theirs.size, rows))

  actions = range_list(0, ours.size)
  replies = range_list(0, theirs.size)
  prove every i in actions {
    (ours.get(i) else 0) * (concessions(theirs, rows).get(i) else 0)
      == replies.sum(j => joint(ours, theirs, rows, i, j))
  } by {
    sum_scaled(
      replies,
      ours[i],
      j => (theirs.get(j) else 0) * (rows[i].get(j) else 0),
      j => joint(ours, theirs, rows, i, j),
    )
  }

  prove every j in replies {
    (theirs.get(j) else 0) * (earnings(ours, theirs.size, rows).get(j) else 0)
      == actions.sum(i => joint(ours, theirs, rows, i, j))
  } by {
    sum_scaled(
      actions,
      theirs[j],
      i => (ours.get(i) else 0) * cell(rows, i, j),
      i => joint(ours, theirs, rows, i, j),
    )
  }

  sum_by_rows_or_columns(
    actions,
    replies,
    (i, j) => joint(ours, theirs, rows, i, j),
    i => (ours.get(i) else 0) * (concessions(theirs, rows).get(i) else 0),
    j => (theirs.get(j) else 0) * (earnings(ours, theirs.size, rows).get(j) else 0),
  )
}

spec fn joint(ours: [Int], theirs: [Int], rows: [List<Int>], i: Int, j: Int) -> Int {
  (ours.get(i) else 0) * (theirs.get(j) else 0) * cell(rows, i, j)
}

proof fn mean_is_above(weights: [Int], amounts: [Int], limit: Int) {
  require weights.size == amounts.size and every weight in weights { weight >= 0 }
  require every amount in amounts { amount * millionths_per_unit > limit }

  claim weighed(weights, amounts) * millionths_per_unit >= (limit + 1) * weights.sum()

  if weights.size > 0 {
    mean_is_above(weights[..weights.size - 1], amounts[..weights.size - 1], limit)
  }
}

proof fn mean_is_at_most(weights: [Int], amounts: [Int], limit: Int) {
  require weights.size == amounts.size and every weight in weights { weight >= 0 }
  require every i, amount in amounts { weights[i] == 0 or amount * millionths_per_unit <= limit }

  claim weighed(weights, amounts) * millionths_per_unit <= limit * weights.sum()

  if weights.size > 0 {
    mean_is_at_most(weights[..weights.size - 1], amounts[..weights.size - 1], limit)
  }
}

// A mix of the game without the unavailable actions is one of the whole game too.
pub proof fn smaller_game_sets_a_floor(
  ours: [Int],
  millionths: Int,
  available: [Bool],
  rows: [List<Int>],
) {
  kept = kept_rows(available, rows, rows.size)

  require is_mix(ours) and ours.size == kept.size and available.size == rows.size
  require every reply in 0..width(rows) {
    earned(ours, kept, reply) * millionths_per_unit > millionths * ours.sum()
  }

  claim can_beat(millionths, available, rows)

  whole = spread(ours, available, rows.size)
  spread_is_allowed(ours, available, rows, rows.size)
  prove every reply in 0..width(rows) {
    earned(whole, rows, reply) == earned(ours, kept, reply)
  } by {
    spread_earns_the_same(ours, available, rows, rows.size, reply)
  }
}

// Puts the weights at the available actions among the first `count`, and 0 at the others.
spec fn spread(weights: [Int], available: [Bool], count: Int) -> [Int] {
  claim result.size == max(count, 0)

  if count <= 0 { return [] }
  if available.get(count - 1) == true and weights.last() is some(last) {
    spread(weights[..weights.size - 1], available, count - 1) + [last]
  } else {
    spread(weights, available, count - 1) + [0]
  }
}

proof fn spread_is_allowed(weights: [Int], available: [Bool], rows: [List<Int>], count: Int) {
  require 0 <= count <= rows.size == available.size
  require weights.size == kept_rows(available, rows, count).size
  require every weight in weights { weight >= 0 }

  claim spread(weights, available, count).sum() == weights.sum()
  claim every i, weight in spread(weights, available, count) {
    weight >= 0 and (available[i] or weight == 0)
  }

  if count > 0 {
    rest = if available[count - 1] { weights[..weights.size - 1] } else { weights }
    spread_is_allowed(rest, available, rows, count - 1)
  }
}

proof fn spread_earns_the_same(
  weights: [Int],
  available: [Bool],
  rows: [List<Int>],
  count: Int,
  reply: Int,
) {
  require 0 <= count <= rows.size == available.size
  require weights.size == kept_rows(available, rows, count).size

  claim earned(spread(weights, available, count), rows, reply)
    == earned(weights, kept_rows(available, rows, count), reply)

  if count > 0 {
    rest = if available[count - 1] { weights[..weights.size - 1] } else { weights }
    spread_earns_the_same(rest, available, rows, count - 1, reply)
    earned_by_last(
      spread(weights, available, count),
      rows,
      spread(rest, available, count - 1),
      rows,
      reply,
    )
    if available[count - 1] {
      earned_by_last(
        weights,
        kept_rows(available, rows, count),
        rest,
        kept_rows(available, rows, count - 1),
        reply,
      )
    }
  }
}

proof fn earned_by_last(
  ours: [Int],
  rows: [List<Int>],
  fewer: [Int],
  fewer_rows: [List<Int>],
  reply: Int,
) {
  require ours.size == fewer.size + 1
  require every i, weight in fewer {
    ours[i] == weight and cell(rows, i, reply) == cell(fewer_rows, i, reply)
  }

  claim earned(ours, rows, reply)
    == earned(fewer, fewer_rows, reply) + ours[fewer.size] * cell(rows, fewer.size, reply)
}
