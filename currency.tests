const threshold: Threshold = 64

// A drop whose features are `coin(core)`.
fn drop(core: u16) -> List<Sample> {
  levels: [(u16, u16); 4] = [(core, 0), (core, 500), (0, 500), (0, 0)]
  levels.map(((front, rear)) => Sample { front, rear })
}

fn coin(core: Int) -> Features { Features { core, surface: 500, width: 2000, fill: 1000 } }

// Eight drops, whose cores go up from `lowest` by `step`.
fn drops(lowest: Int, step: Int = 10) -> List<List<Sample>> {
  List.filled_by(8, i => drop(u16(lowest + i * step)))
}

fn learned(coins: [(Value, Int)]) -> Currency {
  var currency = Currency.new()
  for (value, lowest) in coins { currency.learn(value, drops(lowest), threshold) }
  currency
}

test "a window covers the samples, and a margin on each side" {
  // The samples run from 1000 to 1070, so the margin is 35 + 10 + 1.
  currency = learned([(5, 1000)])
  expect currency.recognize(coin(each(954, 1000, 1070, 1116))) == :one(5)
  expect currency.recognize(coin(each(953, 1117))) == :unknown
}

test "a coin has to match in every feature" {
  currency = learned([(5, 1000)])
  expect currency.recognize(Features { ..coin(1000), surface: 507 }) == :unknown
  expect currency.recognize(Features { ..coin(1000), width: 1978 }) == :unknown
  expect currency.recognize(Features { ..coin(1000), fill: 988 }) == :unknown
  expect currency.recognize(Features { ..coin(1000), dip: 101 }) == :unknown
}

test "a coin that matches two denominations is neither" {
  currency = learned([(5, 1000), (50, 3000), (20, 1100)])
  expect currency.recognize(coin(1000)) == :one(5)
  expect currency.recognize(coin(1085)) == :ambiguous
  expect currency.recognize(coin(1170)) == :one(20)
}

test "bad samples teach nothing" {
  var currency = learned([(5, 1000)])
  expect currency.learn(5, drops(2000), threshold) fails :already_known
  expect currency.learn(2, drops(2000)[..7], threshold) fails :too_few_drops
  expect currency.learn(2, [], threshold, Teaching { min_drops: 0 }) fails :too_few_drops
  expect currency.learn(2, drops(2000) + [drop(63)], threshold) fails :unreadable_drop(8)
  expect currency.learn(2, drops(2000) + [drop(2500)], threshold) fails :drops_disagree
  expect currency == learned([(5, 1000)])
}

// Drops that agree, on either side of the top of the window that `drops(1000)` teaches.
fn straddling(inside: Size, outside: Size) -> List<List<Sample>> {
  List.filled(inside, drop(1116)) + List.filled(outside, drop(1117))
}

test "drops are learned unless more than half of them match a known denomination" {
  var currency = learned([(5, 1000)])
  expect currency.learn(20, straddling(5, each(3, 4)), threshold) fails :looks_like(5)
  expect currency == learned([(5, 1000)])
  expect currency.learn(20, straddling(4, each(4, 5)), threshold) succeeds
}

test "drops that are split evenly between two denominations are learned" {
  var currency = learned([(5, 1000), (20, 1170)])
  split = List.filled(4, drop(1100)) + List.filled(4, drop(1140))
  expect currency.recognize(coin(1100)) == :one(5) and currency.recognize(coin(1140)) == :one(20)
  expect currency.learn(2, split, threshold) succeeds
}

test "of several denominations that the drops match, the earliest known is named" {
  // Five match the 20, and all eight match the 5.
  var currency = learned([(50, 3000), (20, 1000), (5, 1100)])
  expect currency.learn(2, straddling(5, 3), threshold) fails :looks_like(20)
}

test "the other refusals come before the one for a known coin" {
  var currency = learned([(5, 1000), (20, 2000)])
  expect currency.learn(each(5, 20), drops(1000), threshold) fails :already_known
  expect currency.learn(2, drops(1000)[..7], threshold) fails :too_few_drops
  expect currency.learn(2, drops(1000) + [drop(63)], threshold) fails :unreadable_drop(8)
  expect currency.learn(each(2, 5), drops(1000) + [drop(2500)], threshold) fails :drops_disagree
}

test "a currency can be rebuilt from its denominations" {
  original = learned([(5, 1000), (20, 2000)])
  var rebuilt = Currency.new()
  expect rebuilt.recognize(coin(1000)) == :unknown
  for denomination in original.denominations { rebuilt.add(denomination) }
  expect rebuilt == original
}

// An ordinary drop, and one with these levels.
fn two_drops(second: [(u16, u16)]) -> List<List<Sample>> {
  [drop(2000), second.map(((front, rear)) => Sample { front, rear })]
}

test "a feature may vary by just the limit, which the caller can change" {
  (teaching, lowest) =
    each((Teaching {}, u16(1700)), (Teaching { max_spread_percent: 40 }, u16(1200)))
  var currency = Currency.new()
  expect currency.learn(
    5,
    drops(2000, step: 0) + [drop(lowest - 1)],
    threshold,
    teaching,
  ) fails :drops_disagree
  expect currency.learn(5, drops(2000, step: 0) + [drop(lowest)], threshold, teaching) succeeds
}

test "drops that differ in just their surface, their width or their fill teach nothing" {
  few = Teaching { min_drops: 2 }
  odd = each(
    two_drops([(2000, 0), (2000, 900), (0, 500), (0, 0)]),
    two_drops([(2000, 0), (2000, 500), (2000, 500), (0, 500), (0, 0)]),
    two_drops([(2000, 0), (1000, 500), (0, 500), (0, 0)]),
  )

  var currency = Currency.new()
  expect currency.learn(5, odd, threshold, few) fails :drops_disagree
  expect currency.learn(5, [odd[1], odd[1]], threshold, few) succeeds
}

// A drop on a mechanism whose coils only reach 40, and of whose ten front levels this many are 39.
fn faint_drop(dips: Int) -> List<Sample> {
  List.filled_by(16, at => Sample {
    front: if at < dips { 39 } else if at < 10 { 40 } else { 0 },
    rear: if 5 <= at < 15 { 40 } else { 0 },
  })
}

test "a faint coin is still known if one sample reads one lower" {
  var currency = Currency.new()
  currency.learn(5, List.filled(8, faint_drop(0)), 8)
  expect currency.recognize(trace.features_of(faint_drop(1), 8) else panic("it's one")) == :one(5)
}

// A drop whose front level falls from 1000 by this much, too briefly to move its fill.
fn drop_with_dip(dip: u16) -> List<Sample> {
  var slow = drop(1000).flat_map(sample => List.filled(100, sample))
  slow[50].front -= dip
  slow
}

test "dips may vary by 15% of the coin's whole level" {
  var currency = Currency.new()
  solid = drops(1000, step: 0)
  expect currency.learn(5, solid + [drop_with_dip(151)], threshold) fails :drops_disagree

  currency.learn(5, solid + [drop_with_dip(150)], threshold)
  expect currency.denominations[0].dip == Window { low: -175, high: 325 }
}
