// Reduces a coin's magnetic trace to five integers as it rolls, without storing the trace.
//
// A coin passes two coils, which are closer together than the smallest coin is wide. The front one
// runs at a low frequency and senses the coin's core. The rear one runs at a high frequency and
// senses its surface.

import ./coinbox { Ticks }

// How far each coil's level is from its resting level, at one tick.
pub data Sample { front: u16, rear: u16 }

// The level at which a coil counts as covered. It's uncovered again below half of that, so noise
// should stay under a quarter of it.
pub type Threshold = u16 where it >= 2

// `width` and `fill` come from timing. They hold at any speed for a coin that rolls freely, though
// gathering speed moves `fill` a little, but a visitor who holds a coin back can forge both. The
// others come from levels alone.
pub data Features {
  core: Int,     // The front coil's highest level.
  surface: Int,  // The rear coil's highest level.
  width: Int,    // The coin's width, in thousandths of the gap between the coils.
  fill: Int,     // The front coil's mean level, in thousandths of its highest. A hole lowers it.

  // The most that the front coil's level fell and then rose again, in thousandths of its highest.
  // It's near 0 for a solid coin.
  dip: Int = 0,
}

pub data Coin {
  features: Features,
  gap_ticks: u32,   // How long its leading edge took from the front coil to the rear one.
  rear_ticks: u32,  // How long ago its leading edge reached the rear coil.
}

// A trace is unreadable unless something rolled over the front coil and then the rear one, once.
pub type Trace = coin(Coin) | unreadable

type Stage = waiting | covered | passed | covered_again | passed_again

// What one coil has seen of the current trace. Times count from the trace's first tick.
type Pulse {
  stage: Stage = :waiting,
  start: u32 = 0,
  end: u32 = 0,
  peak: u16 = 0,
  trough: u16 = 0,  // The lowest level since the peak.
  dip: Int = 0,
  area: Int = 0,
}

pub type Scanner {
  pub readonly threshold: Threshold,

  // Whatever has lain on the coils for this long has blocked them, and is unreadable.
  pub readonly blocked_ticks: Ticks,

  // For how many ticks in a row something has been over the coils, up to `blocked_ticks`.
  pub readonly age: u32 = 0,

  front: Pulse = Pulse {},
  rear: Pulse = Pulse {},
}
  claim @age <= @blocked_ticks
  claim if @age == 0 { @front.stage is :waiting and @rear.stage is :waiting }
  claim @age == @blocked_ticks or (@front.is_within(@age) and @rear.is_within(@age))

pub fn Scanner.new(threshold: Threshold, blocked_ticks: Ticks = u32.max_value()) -> Scanner {
  Scanner { threshold, blocked_ticks }
}

// Whether something is over the coils.
pub fn Scanner.is_busy(self) -> Bool { @age > 0 }

pub fn Scanner.is_blocked(self) -> Bool { @age == @blocked_ticks }

// Takes one tick's sample, and returns a trace on the tick that both coils are uncovered again.
pub fn Scanner.feed(edit self, sample: Sample) -> Trace? {
  // Whatever covers a coil starts a trace, and every trace that ends is returned.
  claim if max(sample.front, sample.rear) >= @threshold { @is_busy() }
  claim if max(sample.front, sample.rear) < @threshold / 2 { not @is_busy() }
  claim (result is not none) == ((old self).is_busy() and not @is_busy())
  claim @age == if @is_busy() { min(old @age + 1, @blocked_ticks) } else { 0 }
  claim if (old self).is_blocked() and not @is_busy() { result == :unreadable }
  claim @threshold == old @threshold and @blocked_ticks == old @blocked_ticks
  claim never allocates
  claim never panics

  if @age == 0 and max(sample.front, sample.rear) < @threshold { return none }

  was_blocked = @is_blocked()
  @front.feed(sample.front, @age, @threshold, was_blocked)
  @rear.feed(sample.rear, @age, @threshold, was_blocked)
  if @front.is_covered() or @rear.is_covered() {
    if not was_blocked { @age += 1 }
    return none
  }

  trace: Trace = if was_blocked { :unreadable } else { measure(@front, @rear) }
  self = Scanner.new(@threshold, @blocked_ticks)
  trace
}

fn Pulse.is_covered(self) -> Bool { @stage is :covered | :covered_again }

fn Pulse.feed(edit self, level: u16, now: u32, threshold: Threshold, is_blocked: Bool) {
  match @stage {
    :waiting => if level >= threshold {
      self = Pulse { stage: :covered, start: now, peak: level, trough: level, area: level }
    }
    :covered => if level >= threshold / 2 {
      @dip = max(@dip, Int(min(level, @peak)) - @trough)
      @trough = if level > @peak { level } else { min(@trough, level) }
      @peak = max(@peak, level)
      if not is_blocked { @area += level }
    } else {
      @stage = :passed
      @end = now
    }
    :passed | :passed_again => if level >= threshold { @stage = :covered_again }
    :covered_again => if level < threshold / 2 { @stage = :passed_again }
  }
}

fn measure(front: Pulse, rear: Pulse) -> Trace {
  proved require if front.stage is :passed { front.is_within(front.end) }
  claim never panics

  if front.stage != :passed or rear.stage != :passed { return :unreadable }
  if not (front.start < rear.start < front.end < rear.end) { return :unreadable }

  front_ticks = front.end - front.start
  rear_ticks = rear.end - rear.start
  gap_ticks = rear.start - front.start
  trailing_gap_ticks = rear.end - front.end

  // The width is the time over the front coil, times the speed halfway through that time. Each
  // edge's crossing of the gap gives a speed, and `blend` is where that moment lies between the two
  // crossings, in thousandths. This cancels any steady acceleration.
  by_leading_edge = 1000 * Int(front_ticks) / gap_ticks
  by_trailing_edge = 1000 * Int(front_ticks) / trailing_gap_ticks
  blend = 1000 * Int(front_ticks - gap_ticks) / (Int(front_ticks) + rear_ticks)
  width = by_leading_edge + (by_trailing_edge - by_leading_edge) * blend / 1000

  fill = 1000 * front.area / front_ticks / front.peak
  dip = 1000 * front.dip / front.peak
  features = Features { core: front.peak, surface: rear.peak, width, fill, dip }
  :coin(Coin { features, gap_ticks, rear_ticks })
}

// Returns the features of a recorded drop, or none unless it shows exactly one readable coin.
pub fn features_of(drop: [Sample], threshold: Threshold) -> Features? {
  var scanner = Scanner.new(threshold), found: Features? = none
  for sample in drop {
    trace = scanner.feed(sample) else continue
    :coin(coin) = trace else return none
    if found is not none { return none }
    found = coin.features
  }

  if scanner.is_busy() { none } else { found }
}

// A pulse that has begun has a peak, no deeper a dip, and no more area than its ticks can add.
spec fn Pulse.is_within(self, age: Int) -> Bool {
  if @stage is not :covered | :passed { return true }
  until = if @stage is :covered { age } else { @end }
  @peak > 0 and 0 <= @dip <= @peak and 0 <= @area <= (until - @start) * u16.max_value()
}
