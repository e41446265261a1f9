// What the planner's table means, and why it's right.

part of change

// A row is a set of amounts, with a bit for each.
spec fn is_set(row: [u64], amount: Int) -> Bool {
  0 <= amount < row.size * 64 and word_has(row[amount / 64], amount % 64)
}

spec fn word_has(word: u64, at: Int) -> Bool { 0 <= at < 64 and ((word >> at) & 1) == 1 }

// The amount is one of those in `without`, plus from 0 to `count` coins of `step` units.
spec fn reaches(without: [u64], step: Int, count: Int, amount: Int) -> Bool {
  decreases max(count + 1, 0)

  count >= 0
    and (is_set(without, amount - count * step) or reaches(without, step, count - 1, amount))
}

// One word of `row << distance`.
spec fn shifted_word(row: [u64], distance: Int, at: Int) -> u64 {
  require 0 <= distance and at < row.size

  from = at - distance / 64
  bits = distance % 64
  if from < 0 { return 0 }
  if from == 0 { return row[0] <<% bits }
  (row[from] <<% bits) | ((row[from - 1] >> 1) >> (63 - bits))
}

proof fn shift_adds_distance(before: [u64], after: [u64], distance: Int, amount: Int) {
  require 0 <= distance and 0 <= amount < before.size * 64 and after.size == before.size
  require after[amount / 64] == (before[amount / 64] | shifted_word(before, distance, amount / 64))
  claim is_set(after, amount) == (is_set(before, amount) or is_set(before, amount - distance))
}

// A batch leaves no number of coins out, if it's at most one more than those before it.
proof fn batch_adds_coins(without: [u64], step: Int, count: Int, batch: Int, amount: Int) {
  require 0 <= count and 0 <= batch <= count + 1
  claim reaches(without, step, count + batch, amount)
    == (reaches(without, step, count, amount)
      or reaches(without, step, count, amount - batch * step))

  reaches_splits(without, step, count, batch, amount)
}

proof fn reaches_splits(without: [u64], step: Int, count: Int, batch: Int, amount: Int) {
  require -1 <= count and 0 <= batch
  decreases count + 1
  claim reaches(without, step, count + batch, amount)
    == (reaches(without, step, batch - 1, amount)
      or reaches(without, step, count, amount - batch * step))

  if count >= 0 { reaches_splits(without, step, count - 1, batch, amount) }
}

proof fn reaches_grows(without: [u64], step: Int, fewer: Int, more: Int, amount: Int) {
  require fewer <= more
  decreases more - fewer
  claim if reaches(without, step, fewer, amount) { reaches(without, step, more, amount) }

  if fewer < more { reaches_grows(without, step, fewer, more - 1, amount) }
}

// Coins beyond those that fit in the amount are no help.
proof fn spare_coins(without: [u64], step: Int, fewer: Int, more: Int, amount: Int) {
  require step > 0 and -1 <= fewer <= more and (fewer == more or amount < (fewer + 1) * step)
  decreases more - fewer
  claim reaches(without, step, fewer, amount) == reaches(without, step, more, amount)

  if fewer < more { spare_coins(without, step, fewer + 1, more, amount) }
}

proof fn top_bit(word: u64) {
  claim word == 0 or word_has(word, word.bit_width() - 1) by bits
  claim every at in 0..64 {
    if word_has(word, at) { at < word.bit_width() }
  } by bits
}

spec fn spare(tube: Tube) -> Int {
  if tube.is_jammed or tube.is_suspect { 0 } else { tube.count }
}

// The most units that the table is filled for.
spec fn Planner.limit_for(self, wanted: Int) -> Int { min(wanted, @rows[0].size * 64 - 1) }

// From row `from` on, each row adds one tube's coins to the next, and the last has only 0.
spec fn Planner.is_filled(self, tubes: [Tube], limit: Int, from: Int) -> Bool {
  0 <= from
    and tubes.size == @order.size
    and (every amount in 0..limit + 1 { is_set(@rows[@order.size], amount) == (amount == 0) })
    and every row in from..@order.size {
      adds_tube(@rows[row], @rows[row + 1], tubes[@order[row]], @unit, limit)
    }
}

spec fn adds_tube(row: [u64], without: [u64], tube: Tube, unit: Value, limit: Int) -> Bool {
  every amount in 0..limit + 1 {
    is_set(row, amount) == reaches(without, tube.value / unit, spare(tube), amount)
  }
}

proof fn only_low_words(without: [u64], words: Int, step: Int, count: Int, amount: Int) {
  require 0 <= words <= without.size and amount < words * 64 and step > 0
  decreases max(count + 1, 0)
  claim reaches(without[..words], step, count, amount) == reaches(without, step, count, amount)

  if count >= 0 { only_low_words(without, words, step, count - 1, amount) }
}

proof fn in_units(amount: Int, value: Int, count: Int, unit: Int) {
  require amount >= 0 and value > 0 and unit > 0 and amount % unit == 0 and value % unit == 0

  spec rest = amount / unit - count * (value / unit)
  claim value / unit > 0
    and (rest >= 0) == (count <= amount / value)
    and amount - count * value == rest * unit
  claim if rest >= 0 {
    (amount - count * value) / unit == rest and (amount - count * value) % unit == 0
  }
}

// Whatever coins the tubes can give, the first row has their worth.
proof fn table_misses_nothing(planner: Planner, tubes: [Tube], coins: [Share], amount: Int) {
  spec limit = planner.limit_for(amount / planner.unit)
  spec units = worth(coins) / planner.unit

  require planner.is_for(tubes) and planner.is_filled(tubes, limit, 0)
  require can_give(tubes, coins) and worth(coins) <= amount

  claim units * planner.unit == worth(coins) and units <= limit and is_set(planner.rows[0], units)

  prove 0 <= worth(coins) <= worth_when_full(tubes)
  worth_in_any_order(coins, planner.order)
  row_misses_nothing(planner, tubes, coins, limit, 0)
}

spec fn worth_at(coins: [Share], at: Int) -> Int {
  claim result >= 0

  if 0 <= at < coins.size { coins[at].value * coins[at].count } else { 0 }
}

proof fn worth_in_any_order(coins: [Share], order: [Size]) {
  require is_permutation(order.map(at => Int(at)), range_list(0, coins.size))
  claim order.sum(at => worth_at(coins, at)) == worth(coins)

  permutation_sum(order.map(at => Int(at)), range_list(0, coins.size), at => worth_at(coins, at))
  prove range_list(0, coins.size).sum(at => worth_at(coins, at)) == worth(coins)
}

proof fn row_misses_nothing(planner: Planner, tubes: [Tube], coins: [Share], limit: Int, row: Int) {
  require planner.is_for(tubes) and planner.is_filled(tubes, limit, 0) and can_give(tubes, coins)
  require 0 <= row <= planner.order.size

  spec total = planner.order[row..].sum(at => worth_at(coins, at))

  decreases planner.order.size - row

  claim total >= 0 and total % planner.unit == 0
  claim if total / planner.unit <= limit { is_set(planner.rows[row], total / planner.unit) }

  if row < planner.order.size {
    row_misses_nothing(planner, tubes, coins, limit, row + 1)
    rest = planner.order[row + 1..].sum(at => worth_at(coins, at))
    share = coins[planner.order[row]]
    step = share.value / planner.unit
    prove total == rest + share.value * share.count
    division_is_unique(total, planner.unit, rest / planner.unit + share.count * step, 0)
    reaches_grows(
      planner.rows[row + 1],
      step,
      share.count,
      spare(tubes[planner.order[row]]),
      total / planner.unit,
    )
  }
}

pub proof fn best_plan_leaves_shortfall(tubes: [Tube], plan: List<Share>, amount: Int) {
  require can_give(tubes, plan)
    and worth(plan) <= amount
    and cannot_beat(tubes, amount, worth(plan))
  require plan.size <= 1 << 48
  decreases amount - worth(plan)
  claim shortfall(tubes, amount) == amount - worth(plan)

  if amount > worth(plan) { best_plan_leaves_shortfall(tubes, plan, amount - 1) }
}

// The box plans afresh for each coin. That loses nothing, since the rest of a best plan is one too.
pub proof fn paying_keeps_shortfall(tubes: [Tube], plan: List<Share>, amount: Int, at: Size) {
  require can_give(tubes, plan)
    and worth(plan) <= amount
    and cannot_beat(tubes, amount, worth(plan))
  require at < plan.size <= 1 << 48 and plan[at].count > 0
  claim shortfall_after(tubes, at, amount) == shortfall(tubes, amount)

  fewer = tubes.with_item_at(at, Tube { ..tubes[at], count: tubes[at].count - 1 })
  left = amount - tubes[at].value
  rest = plan.with_item_at(at, Share { ..plan[at], count: plan[at].count - 1 })
  prove every coins: List<Share> {
    if can_give(fewer, coins) and worth(coins) <= left { worth(coins) <= worth(rest) }
  } by {
    more = coins.with_item_at(at, Share { ..coins[at], count: coins[at].count + 1 })
    prove can_give(tubes, more) and worth(more) == worth(coins) + tubes[at].value
  }

  best_plan_leaves_shortfall(fewer, rest, left)
}
