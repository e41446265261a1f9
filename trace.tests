const threshold: Threshold = 64

fn samples(levels: [(u16, u16)]) -> List<Sample> {
  levels.map(((front, rear)) => Sample { front, rear })
}

fn traces(drop: [Sample]) -> List<Trace> {
  var scanner = Scanner.new(threshold), found = List<Trace>()
  for sample in drop {
    if scanner.feed(sample) is some(trace) { found.push(trace) }
  }

  found
}

const one_coin: List<Sample> = samples([(0, 0), (800, 0), (400, 500), (600, 300), (0, 500), (0, 0)])

const its_features = Features { core: 800, surface: 500, width: 3000, fill: 750, dip: 250 }

test "a coin is measured as it leaves the rear coil" {
  expect traces(one_coin) == [:coin(Coin { features: its_features, gap_ticks: 1, rear_ticks: 3 })]
  expect traces(one_coin[..one_coin.size - 1]) == []
}

test "a slower coin has the same features" {
  slowdown = each(2, 7, 1000)
  slow = one_coin.flat_map(sample => List.filled(slowdown, sample))
  expect features_of(slow, threshold) == its_features
}

// A coin of this width, in gaps between the coils, as it rolls with a steady acceleration. Its
// speed goes from `first` to `last`, in gaps for each tick.
fn rolled(width: F64, first: F64, last: F64) -> List<Sample> {
  acceleration = (last * last - first * first) / (2.0 * (width + 1.0))
  var drop = List<Sample>(), edge = 0.0, speed = first
  while edge < width + 1.0 {
    drop.push(Sample {
      front: if edge < width { 900 } else { 0 },
      rear: if edge < 1.0 { 0 } else { 900 },
    })

    edge += speed
    speed += acceleration
  }

  drop + [Sample { front: 0, rear: 0 }]
}

test "a coin reads within 1% of its true width, though its speed changes threefold" {
  width = each(1.2, 1.7, 2.3, 2.9, 4.0)
  (first, last) = (each(0.001, 0.002, 0.003), each(0.001, 0.002, 0.003))
  coin = features_of(rolled(width, first, last), threshold) else panic("it's one coin")
  expect 990.0 * width <= F64(coin.width) <= 1010.0 * width
}

test "noise neither starts a trace nor splits one" {
  expect traces(samples([(63, 63), (0, 0)])) == []
  wavering = samples([(64, 0), (32, 0), (900, 64), (900, 32), (31, 900), (63, 900), (0, 31)])
  expect traces(wavering) is [:coin(_)]
}

test "a coin that goes backward, turns back or has another behind it is unreadable" {
  expect traces(one_coin.reversed()) == [:unreadable]
  expect traces(samples([(900, 0), (0, 0)])) == [:unreadable]
  expect traces(samples([(900, 0), (900, 900), (900, 0), (0, 0)])) == [:unreadable]
  expect traces(samples([(900, 0), (900, 900), (0, 900), (900, 900), (0, 900), (0, 0)]))
    == [:unreadable]
}

test "a coin that lies on the coils for days is unreadable, and the next one is read" {
  var scanner = Scanner.new(threshold)
  for sample in one_coin[..4] { _ = scanner.feed(sample) }
  scanner.age = u32.max_value() - 1
  for _ in 0..5 { expect scanner.feed(Sample { front: 0, rear: 500 }) is none }
  expect scanner.feed(Sample { front: 0, rear: 0 }) == :unreadable
  expect scanner == Scanner.new(threshold)
}

test "a coil that's covered for centuries doesn't overflow its trace" {
  var scanner = Scanner.new(threshold)
  _ = scanner.feed(Sample { front: 900, rear: 0 })
  scanner.age = u32.max_value()
  scanner.front.area = Int.max_value()
  expect scanner.feed(Sample { front: 900, rear: 0 }) is none
  expect scanner.feed(Sample { front: 0, rear: 0 }) == :unreadable
}

test "a recorded drop has to hold one whole coin" {
  expect features_of([], threshold) is none
  expect features_of(one_coin + one_coin, threshold) is none
  expect features_of(one_coin + one_coin[..3], threshold) is none
  expect features_of(one_coin.reversed() + one_coin, threshold) is none
}

type Level = u16 where it >= 64
type Levels = List<Level> where it.size > 0

// The furthest that any level is below both an earlier one and a later one.
fn plain_dip(levels: [Int]) -> Int {
  var deepest = 0
  for at, level in levels {
    before = levels[..at].max() else continue
    after = levels[at + 1..].max() else continue
    deepest = max(deepest, min(before, after) - level)
  }

  deepest
}

// The plain version has the whole trace to look at.
test "features match a plain calculation" (lead: Levels, both: Levels, tail: Levels) {
  drop = lead.map(level => Sample { front: level, rear: 0 })
    + both.map(level => Sample { front: level, rear: level })
    + tail.map(level => Sample { front: 0, rear: level })
    + [Sample { front: 0, rear: 0 }]

  front = (lead + both).map(level => Int(level))
  rear = (both + tail).map(level => Int(level))
  core = front.max() else panic("it has a sample")
  (early, late) = (1000 * front.size / lead.size, 1000 * front.size / tail.size)
  expect features_of(drop, threshold) == Features {
    core,
    surface: rear.max() else panic("it has a sample"),
    width: early + (late - early) * (1000 * both.size / (front.size + rear.size)) / 1000,
    fill: 1000 * front.sum() / (front.size * core),
    dip: 1000 * plain_dip(front) / core,
  }
}

test "a coin's fill doesn't depend on how strong the signal is" (levels: List<u8>, gain: u8) {
  faint = [Sample { front: 64, rear: 0 }]
    + levels.map(level => Sample { front: max(level, 64), rear: 64 })
    + samples([(64, 64), (0, 64), (0, 0)])
  strong = faint.map(sample => Sample { ..sample, front: sample.front * (u16(gain) + 1) })

  coin = features_of(faint, threshold) else panic("it's one coin")
  expect features_of(strong, threshold)?.fill == coin.fill
}

test "whatever came before, a coin after a quiet tick is read" (before: List<Sample>) {
  expect traces(before + one_coin).last() == traces(one_coin).last()
}

// Each run of ticks for which one coil is covered, as its first tick and the one after its last.
fn plain_pulses(levels: [u16]) -> List<(Int, Int)> {
  var pulses = List<(Int, Int)>(), from = 0
  while levels[from..].find_where(level => level >= 64) is some(wait) {
    start = from + wait
    from = start + (levels[start..].find_where(level => level < 32) else panic("it ends quiet"))
    pulses.push((start, from))
  }

  pulses
}

// The two times of each trace's coin, or none if it's unreadable.
fn plain_times(drop: [Sample]) -> List<(Int, Int)?> {
  front = plain_pulses(drop.map(sample => sample.front))
  rear = plain_pulses(drop.map(sample => sample.rear))
  var found = List<(Int, Int)?>(), from = 0
  for now in 0..drop.size {
    if (front + rear).any(((start, end)) => start <= now < end) { continue }
    fronts = front.filter(pulse => from <= pulse.0 < now)
    rears = rear.filter(pulse => from <= pulse.0 < now)
    if fronts is [first] and rears is [second] and first.0 < second.0 < first.1 < second.1 {
      found.push((second.0 - first.0, second.1 - second.0))
    } else if from < now {
      found.push(none)
    }

    from = now + 1
  }

  found
}

fn times(drop: [Sample]) -> List<(Int, Int)?> {
  traces(drop).map(each => if each is :coin(coin) {
    some((Int(coin.gap_ticks), Int(coin.rear_ticks)))
  } else {
    none
  })
}

// One level is just low enough to uncover a coil, one changes nothing, and one just covers it.
test "every drop of five samples is read as a plain version reads it" {
  levels: [u16; 3] = [31, 32, 64]
  for code in 0..9.pow(5) {
    drop = List.filled_by(5, at => Sample {
      front: levels[code / 9.pow(at) % 3],
      rear: levels[code / 9.pow(at) / 3 % 3],
    }) + [Sample { front: 0, rear: 0 }]

    expect (drop, times(drop)) == (drop, plain_times(drop))
  }
}

test "coins that keep coming are one unreadable trace, until both coils are clear" {
  train = samples([(900, 0), (0, 900), (900, 0), (0, 900), (900, 0), (0, 900), (900, 0), (0, 0)])
  expect traces(train[..train.size - 1]) == [] and traces(train) == [:unreadable]
}
