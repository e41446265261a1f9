// A simulated mechanism and an invented currency, for trying the driver without hardware.
//
// Distances are in millimeters from the front coil, and a tick is a tenth of a millisecond. The
// simulator panics if the driver does what would damage a real mechanism or mix up its coins.

pub module

import random
import ./coinbox { Beams, Currency, Mechanism, Reading, Route, Sample, Settings, Tube, Value }

// `core` and `surface` are the coils' levels over solid metal. `middle` is the share of that which
// the middle gives: a comma has a hole, and a folio has a middle of another metal. A washer and a
// slug are worthless, and differ from a quill in only one way each.
pub table Piece | worth: u16 | diameter: F64 | core: F64 | surface: F64 | middle: F64 {
  dot           | 2          | 17.0          | 900.0     | 1500.0       | 1.0
  comma         | 5          | 21.0          | 1400.0    | 1100.0       | 0.3
  quill         | 20         | 23.0          | 2100.0    | 1900.0       | 1.0
  folio         | 50         | 26.0          | 2100.0    | 2600.0       | 0.6
  tome          | 100        | 29.0          | 3200.0    | 2300.0       | 1.0
  washer        | 0          | 23.0          | 2100.0    | 1900.0       | 0.3
  slug          | 0          | 23.0          | 2100.0    | 1500.0       | 1.0
}

// In meters a second, at the slot. A coin that's simply let go has about 0.5.
pub type Speed = F64 where 0.0 <= it <= 3.0

pub const ticks_per_second = 10_000

pub const settings: Settings = Settings {
  threshold: 64,
  coil_gap: 10,
  gate_distance: 60,
  gate_ticks: 160,
  approach_ticks: 1500,
  passage_ticks: 3000,
  sorter_ticks: 1500,
  payout_ticks: 3000,
}

const slot_at = -25.0
const rear_coil_at = 10.0
const gate_at = 70.0
const outer_beam_at = 100.0
const inner_beam_at = 106.0
const sorter_at = 190.0

const acceleration = 0.000_015  // 1.5 m/s², in millimeters and ticks.
const noise = 12
const gate_travel_ticks = 150
const sorter_travel_ticks = 100
const stroke_ticks = 1200

// `at` is the coin's center. No two coins are quite alike, so each has its own levels.
type Rolling {
  piece: Piece,
  at: F64,
  speed: F64,
  core: F64,
  surface: F64,
  is_past_gate: Bool = false,
}

type Stack { value: Value, capacity: u8, count: Size, slide: Slide = :free, is_mixed: Bool = false }

// A sticky slide jams on its next stroke, with a coin caught in it.
type Slide = free | sticky | jammed | shaken

type Stroke { tube: Size, ticks_left: Int }

pub type Machine {
  rng: random.Rng,
  rolling: List<Rolling> = [],  // The coin that went in first comes first.
  is_lenient: Bool,
  is_upset: Bool = false,  // It's lenient, and a coin has come loose since the track was empty.
  is_gate_opening: Bool = false,
  gate_position: Int = 0,  // From 0, which is shut, to gate_travel_ticks.
  route: Route = :cashbox,
  sorter_ticks_left: Int = 0,
  stacks: List<Stack>,
  stroke: Stroke? = none,
  pub readonly cashbox: List<Piece> = [],
  pub readonly cup: List<Piece> = [],  // All that has come back from the gate.
  pub readonly paid_out: List<Value> = [],
}

// The same seed always gives the same noise and the same coins.
//
// A coin that comes loose can upset the sorting through no fault of the driver's. A lenient machine
// lets that off until its track is empty, but still panics if a tube with a wrong coin is pushed.
pub fn Machine.new(tubes: [Tube], seed: Int = 0, is_lenient: Bool = false) -> Machine {
  Machine {
    rng: random.new(seed),
    is_lenient,
    stacks: tubes.map(tube => Stack {
      value: tube.value,
      capacity: tube.capacity,
      count: tube.count,
      slide: if tube.is_jammed { :jammed } else { :free },
      is_mixed: tube.is_suspect,
    }),
  }
}

pub Machine is Mechanism {
  fn set_gate(edit self, is_open: Bool) { @is_gate_opening = is_open }

  fn set_sorter(edit self, route: Route) {
    is_occupied = @rolling.any(coin => coin.leading_edge() >= sorter_at)
    if is_occupied and not @is_upset { panic("the sorter hit a coin") }
    if route != @route { @sorter_ticks_left = sorter_travel_ticks }
    @route = route
  }

  fn push(edit self, tube: Size) {
    if @stroke is not none { panic("two slides moved at once") }
    if @stacks[tube].count == 0 { panic("an empty tube was pushed") }
    if @stacks[tube].slide is :jammed { panic("a jammed tube was pushed") }
    if @stacks[tube].is_mixed { panic("a tube that holds a wrong coin was pushed") }
    @stroke = Stroke { tube, ticks_left: stroke_ticks }
  }
}

pub fn Machine.is_moving(self) -> Bool { not @rolling.is_empty() or @stroke is not none }

pub fn Machine.coins_in(self, tube: Size) -> Size { @stacks[tube].count }

pub fn Machine.insert(edit self, piece: Piece, speed: Speed = 0.5) {
  coin = @new_coin(piece, speed)
  @rolling.push(coin)
}

// A coin that had been stuck just behind the gate rolls on.
pub fn Machine.loosen(edit self, piece: Piece) {
  coin = Rolling { ..@new_coin(piece, 0.5), at: gate_at, is_past_gate: true }
  @rolling.insert(@rolling.count(other => other.at > gate_at), coin)
  @is_upset = @is_lenient
}

fn Machine.new_coin(edit self, piece: Piece, speed: Speed) -> Rolling {
  Rolling {
    piece,
    at: slot_at,
    speed: speed * 1000.0 / F64(ticks_per_second),
    core: piece.core * (0.99 + 0.02 * @rng.float()),
    surface: piece.surface * (0.99 + 0.02 * @rng.float()),
  }
}

// The tube's next stroke will jam.
pub fn Machine.make_sticky(edit self, tube: Size) {
  if @stacks[tube].slide is :free { @stacks[tube].slide = :sticky }
}

// If a coin is caught in this tube's slide, it falls at the next tick that no other coin does.
pub fn Machine.shake(edit self, tube: Size) {
  if @stacks[tube].slide is :jammed { @stacks[tube].slide = :shaken }
}

// Clears any jam, and leaves the tube with this many coins, all of its own value.
pub fn Machine.restock(edit self, tube: Size, count: Size) {
  require count <= @stacks[tube].capacity

  @stacks[tube].count = count
  @stacks[tube].slide = :free
  @stacks[tube].is_mixed = false
}

// Moves everything on by one tick, and reads the sensors.
pub fn Machine.step(edit self) -> Reading {
  @gate_position =
    (@gate_position + if @is_gate_opening { 1 } else { -1 }).clamp(0, gate_travel_ticks)
  if @sorter_ticks_left > 0 { @sorter_ticks_left -= 1 }

  var at = 0
  while at < @rolling.size {
    @roll(at)
    if @steer(at) is :rolling { at += 1 } else { _ = @rolling.remove(at) }
  }

  if @rolling.is_empty() { @is_upset = false }
  fallen_from = @release_coin()
  Reading { coils: @read_coils(), beams: @read_beams(), fallen_from }
}

// Returns the tube that a coin has just fallen from, if one has.
fn Machine.release_coin(edit self) -> Size? {
  tube = try (@move_slide() else @stacks.find_where(stack => stack.slide is :shaken))
  edit stack = @stacks[tube]
  stack.slide = :free
  if stack.count == 0 { return none }

  stack.count -= 1
  @paid_out.push(stack.value)
  tube
}

// Returns the tube whose stroke has just freed a coin, if one has.
fn Machine.move_slide(edit self) -> Size? {
  Stroke { tube, ticks_left } = try @stroke.take()
  if ticks_left > 0 {
    @stroke = Stroke { tube, ticks_left: ticks_left - 1 }
    return none
  }

  if @stacks[tube].slide is :sticky {
    @stacks[tube].slide = :jammed
    return none
  }

  tube
}

fn Machine.roll(edit self, at: Size) {
  var coin = @rolling[at]
  coin.speed += acceleration
  coin.at += coin.speed

  // It can't overtake the coin in front.
  if @rolling.get(at - 1) is some(ahead) and coin.leading_edge() > ahead.trailing_edge() {
    coin.at = ahead.trailing_edge() - coin.radius()
    coin.speed = ahead.speed
  }

  @rolling[at] = coin
}

type Progress = rolling | landed

fn Machine.steer(edit self, at: Size) -> Progress {
  coin = @rolling[at]
  if coin.leading_edge() >= gate_at and not coin.is_past_gate {
    // A gate that's still moving may send it either way.
    if @rng.below(gate_travel_ticks) >= @gate_position {
      @cup.push(coin.piece)
      return :landed
    }

    @rolling[at].is_past_gate = true
  }

  is_sorter_late = coin.leading_edge() >= sorter_at and @sorter_ticks_left > 0
  if is_sorter_late and not @is_upset { panic("the sorter was late") }
  if coin.trailing_edge() < sorter_at { return :rolling }

  match @route {
    :cashbox => @cashbox.push(coin.piece)
    :tube(tube) => {
      edit stack = @stacks[tube]
      if coin.piece.worth != stack.value {
        if not @is_upset { panic("a coin went into the wrong tube") }
        stack.is_mixed = true
      }

      if stack.count >= stack.capacity and not @is_upset { panic("a tube overflowed") }
      if stack.slide is :jammed { panic("a coin went into a jammed tube") }
      stack.count += 1
    }
  }

  :landed
}

fn Machine.read_coils(edit self) -> Sample {
  var front = F64(@rng.between(-noise, noise)), rear = F64(@rng.between(-noise, noise))
  for coin in @rolling {
    front += coin.core * coin.cover(0.0)
    rear += coin.surface * coin.cover(rear_coil_at)
  }

  // The converter has 12 bits.
  Sample { front: u16(front.to_int_clamped(0, 4095)), rear: u16(rear.to_int_clamped(0, 4095)) }
}

fn Machine.read_beams(self) -> Beams {
  match (@is_shaded(outer_beam_at), @is_shaded(inner_beam_at)) {
    (false, false) => :neither
    (true, false) => :outer
    (true, true) => :both
    (false, true) => :inner
  }
}

fn Machine.is_shaded(self, beam_at: F64) -> Bool {
  @rolling.any(coin => coin.trailing_edge() <= beam_at <= coin.leading_edge())
}

fn Rolling.radius(self) -> F64 { @piece.diameter / 2.0 }
fn Rolling.leading_edge(self) -> F64 { @at + @radius() }
fn Rolling.trailing_edge(self) -> F64 { @at - @radius() }

// How much of the coin's full level a coil sees, from 0 to 1.
fn Rolling.cover(self, coil_at: F64) -> F64 {
  distance = (@at - coil_at).abs()
  blurred(@radius() - distance) - (1.0 - @piece.middle) * blurred(@radius() * 0.4 - distance)
}

// A coil is 4 mm wide, so it sees an edge as a slope.
fn blurred(depth: F64) -> F64 {
  x = (depth / 4.0 + 0.5).clamp(0.0, 1.0)
  x * x * (3.0 - 2.0 * x)
}

// Records the coils while one coin rolls past a shut gate.
pub fn record_drop(piece: Piece, speed: Speed, seed: Int) -> List<Sample> {
  var machine = Machine.new([], seed), drop = List<Sample>()
  machine.insert(piece, speed)
  while machine.cup.is_empty() { drop.push(machine.step().coils) }
  drop
}

// Learns the invented currency from 16 drops of each coin, at a range of speeds.
pub fn learn_currency() -> Currency {
  var learned = Currency.new()
  for piece in Piece.all {
    value = Value.of(piece.worth) else continue
    drops = List.filled_by(16, i => record_drop(piece, F64(i) / 10.0, seed: value * 16 + i))
    learned.learn(value, drops, settings.threshold) catch e { panic("{piece.name}: {e}") }
  }

  learned
}
