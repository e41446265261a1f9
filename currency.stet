// Learns what each denomination's coins look like, and recognizes them.

import ./trace { Features, Sample, Threshold }

// What one coin is worth, in the currency's smallest unit. It also names the denomination.
pub type Value = u16 where it > 0

// The range that one feature may have, including both ends.
pub data Window { low: Int, high: Int }

pub data Denomination {
  value: Value,
  core: Window,
  surface: Window,
  width: Window,
  fill: Window,

  // One that was saved without this takes any dip, so it can't be sure to tell a washer from its
  // coin until it's taught again.
  dip: Window? = none,
}

pub type Currency { pub readonly denominations: List<Denomination> = [] }
  claim @denominations.all_distinct(each => each.value)

pub type Match = unknown | ambiguous | one(Value)

pub data Teaching {
  // Fewer drops than this say too little about how the coins vary.
  min_drops: Int = 8,

  // How far a feature may vary among the drops, in percent of its highest reading, or for the dip,
  // of the coin's whole level. More than this suggests that a wrong coin was among them, which
  // would widen the window to let slugs in.
  max_spread_percent: u8 = 15,
}

pub type LearnError =
  | already_known
  | too_few_drops
  | unreadable_drop(Size)  // This is its position in the list.
  | drops_disagree
  | looks_like(Value)  // More than half of the drops match this denomination.

LearnError is Shown {
  fn text(self) -> Text {
    match self {
      :already_known => "the currency already has a coin of that value"
      :too_few_drops => "there are fewer drops than min_drops"
      :unreadable_drop(at) => "the drop at position {at} doesn't show exactly one coin"
      :drops_disagree => "the drops differ by more than max_spread_percent"
      :looks_like(value) => "more than half of the drops match the known coin of value {value}"
    }
  }
}

pub fn Currency.new() -> Currency { Currency {} }

pub fn Currency.has(self, value: Value) -> Bool { @denominations.any(each => each.value == value) }

// Adds a denomination that was learned earlier.
pub fn Currency.add(edit self, denomination: Denomination) fails LearnError {
  claim fails == any each in old @denominations { each.value == denomination.value }
  claim @denominations
    == if fails { old @denominations } else { old @denominations + [denomination] }

  if @has(denomination.value) { fail :already_known }
  @denominations.push(denomination)
}

// Learns a denomination from recorded drops of its coins. A failure leaves the currency as it was.
pub fn Currency.learn(
  edit self,
  value: Value,
  drops: [List<Sample>],
  threshold: Threshold,
  teaching: Teaching = Teaching {},
) fails LearnError {
  claim if succeeds {
    @denominations.last() is some(learned)
      and learned.value == value
      and @denominations == old @denominations + [learned]
  } else {
    self == old self
  }

  // A coin that's already known isn't learned again, which would make it ambiguous.
  claim if succeeds {
    every known in old @denominations { not mostly_match(drops, threshold, known) }
  }

  // That refusal names the earliest such denomination, and isn't given for a smaller overlap.
  claim if fails :looks_like(named) {
    (old @denominations).first_where(known => mostly_match(drops, threshold, known))?.value == named
  }

  if drops.size < teaching.min_drops { fail :too_few_drops }

  var seen = List<Features>()
  for at, drop in drops {
    invariant seen.size == at
      and every i in 0..at { trace.features_of(drops[i], threshold) == seen[i] }

    seen.push(trace.features_of(drop, threshold) else fail :unreadable_drop(at))
  }

  denomination = Denomination {
    value,
    core: window_around(seen.map(coin => coin.core), :highest_reading, teaching),
    surface: window_around(seen.map(coin => coin.surface), :highest_reading, teaching),
    width: window_around(seen.map(coin => coin.width), :highest_reading, teaching),
    fill: window_around(seen.map(coin => coin.fill), :highest_reading, teaching),
    dip: window_around(seen.map(coin => coin.dip), :whole_level, teaching),
  }

  if @has(value) { fail :already_known }
  for at, known in @denominations {
    invariant every i in 0..at { not mostly_match(drops, threshold, @denominations[i]) }

    prove seen.count(coin => known.admits(coin)) == matching_drops(drops, threshold, known)
    if seen.count(coin => known.admits(coin)) > seen.size / 2 { fail :looks_like(known.value) }
  }

  @add(denomination)
}

// What a feature's spread is judged against. A solid coin's dip is all noise, and grows the longer
// that it's watched. So dips are judged against the coin's whole level, and not against each other.
type Yardstick = highest_reading | whole_level

// A dip is in thousandths of the coin's whole level.
const whole_level_dip = 1000

// A dip's window only has to tell a hole from none, so it's wide enough to cost no good coin.
const dip_allowance = whole_level_dip / 10

fn window_around(readings: [Int], yardstick: Yardstick, teaching: Teaching) -> Window
    fails LearnError {
  low = readings.min() else fail :too_few_drops
  high = readings.max() else fail :too_few_drops
  (scale, allowance) = match yardstick {
    :highest_reading => (high, high / 100 + 1)
    :whole_level => (whole_level_dip, dip_allowance)
  }

  spread = high - low
  if spread * 100 > scale * teaching.max_spread_percent { fail :drops_disagree }

  // Coins in use vary more than a handful of samples do, even if those happen to be all alike.
  margin = spread / 2 + allowance
  Window { low: low - margin, high: high + margin }
}

pub fn Currency.recognize(self, coin: Features) -> Match {
  claim (result is :unknown) == (@match_count(coin) == 0)
  claim (result is :ambiguous) == (@match_count(coin) > 1)
  claim if result is :one(value) { @matches_only(coin, value) }
  claim never allocates

  var found: Match = :unknown
  for at, denomination in @denominations {
    invariant @denominations[..at].count(each => matches(coin, each)) == Int(found is not :unknown)
    invariant if found is :one(value) {
      any each in @denominations[..at] { each.value == value and matches(coin, each) }
    }

    if not denomination.admits(coin) { continue }
    if found is not :unknown { return :ambiguous }
    found = :one(denomination.value)
  }

  found
}

fn Denomination.admits(self, coin: Features) -> Bool {
  @core.has(coin.core)
    and @surface.has(coin.surface)
    and @width.has(coin.width)
    and @fill.has(coin.fill)
    and (@dip?.has(coin.dip) else true)
}

fn Window.has(self, reading: Int) -> Bool { @low <= reading <= @high }

// The coin matches exactly one denomination, and that one has this value.
pub spec fn Currency.matches_only(self, coin: Features, value: Int) -> Bool {
  @match_count(coin) == 1
    and any each in @denominations { each.value == value and matches(coin, each) }
}

pub spec fn Currency.match_count(self, coin: Features) -> Int {
  @denominations.count(each => matches(coin, each))
}

spec fn mostly_match(drops: [List<Sample>], threshold: Threshold, known: Denomination) -> Bool {
  2 * matching_drops(drops, threshold, known) > drops.size
}

spec fn matching_drops(drops: [List<Sample>], threshold: Threshold, known: Denomination) -> Int {
  drops.count(drop => trace.features_of(drop, threshold) is some(coin) and matches(coin, known))
}

spec fn matches(coin: Features, denomination: Denomination) -> Bool {
  denomination.core.low <= coin.core <= denomination.core.high
    and denomination.surface.low <= coin.surface <= denomination.surface.high
    and denomination.width.low <= coin.width <= denomination.width.high
    and denomination.fill.low <= coin.fill <= denomination.fill.high
    and if denomination.dip is some(dip) { dip.low <= coin.dip <= dip.high } else { true }
}
