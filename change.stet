// Works out which coins to pay from the change tubes.
//
// Taking the largest coin that fits isn't enough: with coins of 5 and 2, it can't pay 6. So the
// planner first finds every amount that the tubes can make, 64 amounts at a time, in a table that's
// allocated once.

part proofs/change

import ./currency { Value }

// A number of the currency's smallest unit.
pub type Amount = Int where it >= 0

pub data Tube {
  value: Value,
  capacity: u8,
  count: u8 = 0,
  is_jammed: Bool = false,
  is_suspect: Bool = false,  // A stray was heading for it, so it may hold a wrong coin.
} where count <= capacity

internal fn Tube.has_room_for(self, value: Value) -> Bool {
  @value == value and @count < @capacity and @is_working()
}

fn Tube.is_working(self) -> Bool { not @is_jammed and not @is_suspect }

// How many coins one tube is to pay.
pub data Share { value: Value, count: u8 }

pub type Planner {
  // The latest plan, with a share for each tube.
  pub readonly shares: List<Share>,

  // The tubes' positions, from the largest coin to the smallest.
  order: List<Size>,

  // The table counts in this unit, which divides every coin's value.
  unit: Value,

  // Row r has a bit set for each amount that the tubes in order[r..] can make.
  rows: List<List<u64>>,
}
  claim every i in 0..@order.size {
    every j in 0..i { @order[i] != @order[j] }
  }
  claim is_permutation(@order.map(at => Int(at)), range_list(0, @shares.size))
  claim @order.size == @shares.size and every at in @order { at < @shares.size }
  claim every share in @shares { share.value % @unit == 0 }
  claim @rows.size == @order.size + 1
    and every row in @rows { row.size > 0 and row.size == @rows[0].size }
  claim every at in 1..@rows[0].size { @rows[@order.size][at] == 0 }

// The planner is only for tubes of these values and capacities.
pub fn Planner.new(tubes: [Tube]) -> Planner {
  claim result.is_for(tubes)

  var divisor = 0, most = 0
  for at, tube in tubes {
    invariant every i in 0..at { divisor > 0 and tubes[i].value % divisor == 0 }
    invariant most == worth_when_full(tubes[..at])

    divisor = divisor.gcd(tube.value)
    most += Int(tube.value) * tube.capacity
  }

  unit = if tubes.is_empty() { 1 } else { Value(divisor) }
  var order = List.filled_by(tubes.size, at => Size(at))
  spec positions = order
  prove positions.map(at => Int(at)) == range_list(0, tubes.size)
  order.sort_by(at => -Int(tubes[at].value))
  proof permutation_map(order, positions, at => Int(at))

  Planner {
    shares: tubes.map(tube => Share { value: tube.value, count: 0 }),
    order,
    unit,
    rows: List.filled(tubes.size + 1, List.filled(most / unit / 64 + 1, u64(0))),
  }
}

// Plans to pay as much of the amount as the tubes can, and returns how much that is. Of the ways to
// pay it, the plan is the one with the most of the largest coin, then of the next, and so on.
pub fn Planner.plan(edit self, tubes: [Tube], amount: Amount) -> Amount {
  proved require @is_for(tubes)
  claim @is_for(tubes)
  claim result <= amount and result == worth(@shares) and can_give(tubes, @shares)
  claim cannot_beat(tubes, amount, result)
  claim result == amount - shortfall(tubes, amount) by {
    best_plan_leaves_shortfall(tubes, @shares, amount)
  }

  claim (result == amount) == holds_exactly(tubes, amount)
  claim never allocates
  claim never panics
  claim terminates

  best = @fill_rows(tubes, amount / @unit) * @unit
  prove every coins: List<Share> {
    if can_give(tubes, coins) and worth(coins) <= amount { worth(coins) <= best }
  } by {
    table_misses_nothing(self, tubes, coins, amount)
  }

  for edit share in @shares { share.count = 0 }

  var left = best
  for row, at in @order {
    // Each coin that's added to the plan comes off what's left.
    invariant 0 <= left and worth(@shares) + left == best
    invariant every later in row..@order.size {
      @order[later] >= @shares.size or @shares[@order[later]].count == 0
    }

    // The tubes that are still to come can make what's left.
    invariant left % @unit == 0 and left <= best and is_set(@rows[row], left / @unit)

    value = tubes[at].value
    spec step = value / @unit
    var count = min(tubes[at].usable(), left / value)
    proof in_units(left, value, count + 1, @unit)
    proof spare_coins(@rows[row + 1], step, count, spare(tubes[at]), left / @unit)
    while count > 0 and not has_bit(@rows[row + 1], (left - count * value) / @unit) {
      invariant reaches(@rows[row + 1], step, count, left / @unit)

      proof in_units(left, value, count, @unit)
      count -= 1
    }

    @shares[at].count = u8(count)
    left -= count * value
  }

  best - left
}

// Returns the tube with the largest coin in the latest plan, or none if that pays nothing.
pub fn Planner.first_tube(self) -> Size? {
  claim if result is some(at) {
    at < @shares.size and @shares[at].count > 0
  } else {
    worth(@shares) == 0
  }

  proof worth_in_any_order(@shares, @order)
  for at in @order {
    if @shares[at].count > 0 { return at }
  }

  none
}

fn Tube.usable(self) -> Int {
  if @is_working() { @count } else { 0 }
}

// Fills the table as far as `wanted` units, and returns the most units up to that which can be
// made.
fn Planner.fill_rows(edit self, tubes: [Tube], wanted: Int) -> Int {
  proved require wanted >= 0 and @is_for(tubes)
  claim @rows[0].size == old @rows[0].size and @is_filled(tubes, @limit_for(wanted), 0)
  claim result <= @limit_for(wanted) and is_set(@rows[0], result)
  claim every amount in result + 1..@limit_for(wanted) + 1 { not is_set(@rows[0], amount) }
  claim never panics
  claim terminates

  limit = min(wanted, @rows[0].size * 64 - 1)
  words = limit / 64 + 1
  @rows[@order.size][0] = 1

  for row in reverse 0..@order.size {
    invariant @is_filled(tubes, limit, row) and is_set(@rows[row], 0)

    tube = tubes[@order[row]]
    step = Int(tube.value / @unit)
    fill_row(
      edit @rows[row][..words],
      @rows[row + 1][..words],
      step,
      min(tube.usable(), limit / step),
    )
    prove every amount in 0..limit + 1 {
      is_set(@rows[row], amount) == reaches(@rows[row + 1], step, spare(tube), amount)
    } by {
      prove is_set(@rows[row], amount) == is_set(@rows[row][..words], amount)
      only_low_words(@rows[row + 1], words, step, min(spare(tube), limit / step), amount)
      spare_coins(@rows[row + 1], step, min(spare(tube), limit / step), spare(tube), amount)
    }

    proof reaches_grows(@rows[row + 1], step, 0, spare(tube), 0)
  }

  highest_bit(@rows[0], limit)
}

// Sets each amount that's in `without`, plus from 0 to `count` coins of `step` units.
fn fill_row(edit row: [u64], without: [u64], step: Int, count: Int) {
  proved require step > 0 and 0 <= count <= 255
  proved require without.size == row.size and count * step < row.size * 64
  claim never panics
  claim terminates
  claim every amount in 0..row.size * 64 {
    is_set(row, amount) == reaches(without, step, count, amount)
  }

  row.copy_from(without)

  // Any number of coins is a sum of some of the batches 1, 2, 4 and so on, and what's left over.
  var left = count, batch = 1
  while left > 0 {
    // Each batch is one more than all those before it, so no number of coins is skipped.
    invariant 0 <= left <= count and (left == 0 or batch == count - left + 1)
    invariant every amount in 0..row.size * 64 {
      is_set(row, amount) == reaches(without, step, count - left, amount)
    }

    batch = min(batch, left)
    or_shifted(edit row, batch * step)
    prove every amount in 0..row.size * 64 {
      is_set(row, amount) == reaches(without, step, count - left + batch, amount)
    } by {
      batch_adds_coins(without, step, count - left, batch, amount)
      if amount < batch * step {
        spare_coins(without, step, -1, count - left, amount - batch * step)
      }
    }

    left -= batch
    batch *= 2
  }
}

// This is `row |= row << distance`. It goes downward, so that it only reads words it hasn't
// changed.
fn or_shifted(edit row: [u64], distance: Int) {
  proved require 0 <= distance < row.size * 64
  claim never panics
  claim every amount in 0..row.size * 64 {
    is_set(row, amount) == (is_set(old row, amount) or is_set(old row, amount - distance))
  } by {
    shift_adds_distance(old row, row, distance, amount)
  }

  words = distance / 64
  bits = distance % 64
  for at in reverse words + 1..row.size {
    // The carry is shifted in two steps, since a shift by 64 isn't allowed.
    row[at] |= (row[at - words] <<% bits) | ((row[at - words - 1] >> 1) >> (63 - bits))
  }

  row[words] |= row[0] <<% bits
}

fn has_bit(row: [u64], at: Int) -> Bool { ((row[at / 64] >> (at % 64)) & 1) == 1 }

// Returns the position of the highest bit up to `limit` that's set. Bit 0 always is.
fn highest_bit(row: [u64], limit: Int) -> Int {
  proved require 0 <= limit < row.size * 64 and is_set(row, 0)
  claim never panics
  claim terminates
  claim result <= limit and is_set(row, result)
  claim every amount in result + 1..limit + 1 { not is_set(row, amount) }

  var at = limit / 64
  var word = row[at] & (u64.max_value() >> (63 - limit % 64))
  while word == 0 {
    invariant every bit in 0..64 {
      word_has(word, bit) == (at * 64 + bit <= limit and word_has(row[at], bit))
    }

    invariant every amount in at * 64 + 64..limit + 1 { not is_set(row, amount) }

    at -= 1
    word = row[at]
  }

  proof top_bit(word)
  at * 64 + word.bit_width() - 1
}

pub spec fn Planner.is_for(self, tubes: [Tube]) -> Bool {
  @shares.size == tubes.size
    and every at, share in @shares { share.value == tubes[at].value }
    and worth_when_full(tubes) / @unit < @rows[0].size * 64
}

spec fn worth_when_full(tubes: [Tube]) -> Int { tubes.sum(tube => tube.value * tube.capacity) }

pub spec fn worth(shares: [Share]) -> Int { shares.sum(share => share.value * share.count) }

// Each tube holds the coins that are its share, and no jammed or suspect tube has any to pay.
pub spec fn can_give(tubes: [Tube], shares: [Share]) -> Bool {
  shares.size == tubes.size and every at, share in shares {
    share.value == tubes[at].value
      and share.count <= tubes[at].count
      and (share.count == 0 or not (tubes[at].is_jammed or tubes[at].is_suspect))
  }
}

// No choice of coins from the tubes pays more of the amount than `paid`, without going over it.
pub spec fn cannot_beat(tubes: [Tube], amount: Int, paid: Int) -> Bool {
  every coins: List<Share> {
    if can_give(tubes, coins) and worth(coins) <= amount { worth(coins) <= paid }
  }
}

pub spec fn holds_exactly(tubes: [Tube], amount: Int) -> Bool {
  any coins: List<Share> { can_give(tubes, coins) and worth(coins) == amount }
}

// The least that has to be left unpaid, for the tubes to hold exactly the rest.
pub spec fn shortfall(tubes: [Tube], amount: Int) -> Int {
  opaque

  decreases max(amount, 0)

  if amount <= 0 or holds_exactly(tubes, amount) { 0 } else { 1 + shortfall(tubes, amount - 1) }
}

// The shortfall once a coin of the amount has been paid from this tube, if it has one.
pub spec fn shortfall_after(tubes: [Tube], at: Int, amount: Int) -> Int {
  opaque

  if tubes.get(at) is some(tube) and tube.count > 0 {
    shortfall(tubes.with_item_at(at, Tube { ..tube, count: tube.count - 1 }), amount - tube.value)
  } else {
    shortfall(tubes, amount)
  }
}
