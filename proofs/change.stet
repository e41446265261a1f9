// What the planner's table means, and why it's right.

part of change

// A row is a set of amounts, with a bit for each.
spec fn is_set(row: [u64], amount: Int) -> Bool {
  0 <= amount < row.size * 64 and word_has(row[amount / 64], amount % 64)
}

spec fn word_has(word: u64, at: Int) -> Bool { 0 <= at < 64 and ((word >> at) & 1) == 1 }

// The amount is one of those in `without`, plus from 0 to `count` coins of `step` units.
spec fn reaches(without: [u64], step: Int, count: Int, amount: Int) -> Bool {
  decreases max(count + 1, 0)

  count >= 0
    and (is_set(without, amount - count * step) or reaches(without, step, count - 1, amount))
}

// One word of `row << distance`.
spec fn shifted_word(row: [u64], distance: Int, at: Int) -> u64 {
  require 0 <= distance and at < row.size

  from = at - distance / 64
  bits = distance % 64
  if from < 0 { return 0 }
  if from == 0 { return row[0] <<% bits }
  (row[from] <<% bits) | ((row[from - 1] >> 1) >> (63 - bits))
}

proof fn bits_of_shift(word: u64, high: u64, low: u64, bits: Int, at: Int) {
  require 0 <= bits < 64 and 0 <= at < 64
  claim word_has(word | (high <<% bits), at)
    == (word_has(word, at) or word_has(high, at - bits)) by bits
  claim word_has(word | ((high <<% bits) | ((low >> 1) >> (63 - bits))), at)
    == (word_has(word, at) or word_has(high, at - bits) or word_has(low, at - bits + 64)) by bits
}

proof fn shift_adds_distance(before: [u64], after: [u64], distance: Int, amount: Int) {
  require 0 <= distance and 0 <= amount < before.size * 64 and after.size == before.size
  require after[amount / 64] == (before[amount / 64] | shifted_word(before, distance, amount / 64))
  claim is_set(after, amount) == (is_set(before, amount) or is_set(before, amount - distance))

  from = amount / 64 - distance / 64
  if from >= 0 {
    bits_of_shift(
      before[amount / 64],
      before[from],
      before[max(from - 1, 0)],
      distance % 64,
      amount % 64,
    )
  }
}

// A batch leaves no number of coins out, if it's at most one more than those before it.
proof fn batch_adds_coins(without: [u64], step: Int, count: Int, batch: Int, amount: Int) {
  require 0 <= count and 0 <= batch <= count + 1
  claim reaches(without, step, count + batch, amount)
    == (reaches(without, step, count, amount)
      or reaches(without, step, count, amount - batch * step))

  reaches_splits(without, step, count, batch, amount)
  reaches_grows(without, step, batch - 1, count, amount)
  reaches_grows(without, step, count, count + batch, amount)
}

proof fn reaches_splits(without: [u64], step: Int, count: Int, batch: Int, amount: Int) {
  require -1 <= count and 0 <= batch
  decreases count + 1
  claim reaches(without, step, count + batch, amount)
    == (reaches(without, step, batch - 1, amount)
      or reaches(without, step, count, amount - batch * step))

  if count >= 0 { reaches_splits(without, step, count - 1, batch, amount) }
}

proof fn reaches_grows(without: [u64], step: Int, fewer: Int, more: Int, amount: Int) {
  require fewer <= more
  decreases more - fewer
  claim if reaches(without, step, fewer, amount) { reaches(without, step, more, amount) }

  if fewer < more { reaches_grows(without, step, fewer, more - 1, amount) }
}

// Coins beyond those that fit in the amount are no help.
proof fn spare_coins(without: [u64], step: Int, fewer: Int, more: Int, amount: Int) {
  require step > 0 and -1 <= fewer <= more and (fewer == more or amount < (fewer + 1) * step)
  decreases more - fewer
  claim reaches(without, step, fewer, amount) == reaches(without, step, more, amount)

  if fewer < more { spare_coins(without, step, fewer + 1, more, amount) }
}

proof fn bits_of_mask(word: u64, top: Int) {
  require 0 <= top < 64
  claim every at in 0..64 {
    word_has(word & (u64.max_value() >> (63 - top)), at) == (at <= top and word_has(word, at))
  } by bits
}

proof fn top_bit(word: u64) {
  claim word == 0 or word_has(word, word.bit_width() - 1) by bits
  claim every at in 0..64 {
    if word_has(word, at) { at < word.bit_width() }
  } by bits
}
