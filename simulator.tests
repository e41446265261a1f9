import runtime
import sim
import tasks
import ./currency { Match }
import ./trace { Features }

fn run(edit machine: Machine, ticks: Int) -> List<Reading> {
  List.filled_by(ticks, _ => machine.step())
}

test "a coin that meets a shut gate comes back" {
  var machine = Machine.new([])
  machine.insert(:quill)
  expect run(edit machine, 5000).all(reading => reading.beams == :neither)
  expect machine.cup == [:quill] and machine.cashbox == []
}

test "a coin that meets an open gate passes the beams, and goes where the sorter leads" {
  var machine = Machine.new([Tube { value: 20, capacity: 9 }])
  with Mechanism = edit machine {
    Mechanism.set_gate(true)
    Mechanism.set_sorter(:tube(0))
  }

  machine.insert(:quill)
  var beams = run(edit machine, 5000).map(reading => reading.beams)
  beams.dedup()
  expect beams == [:neither, :outer, :both, :inner, :neither]
  expect machine.coins_in(0) == 1 and machine.cup == []
}

test "a lenient machine lets a loose coin land in the wrong tube, until that's restocked" {
  var machine = Machine.new([Tube { value: 20, capacity: 9, count: each(0, 9) }], is_lenient: true)
  with Mechanism = edit machine { Mechanism.set_sorter(:tube(0)) }
  machine.loosen(:dot)
  _ = run(edit machine, 5000)
  expect machine.stacks[0].is_mixed and not machine.is_upset

  machine.restock(0, 1)
  expect not machine.stacks[0].is_mixed
}

table Slip   | message: Str {
  wrong_tube | "a coin went into the wrong tube"
  overflow   | "a tube overflowed"
  late       | "the sorter was late"
  hit        | "the sorter hit a coin"
}

fn slip_on_loose_coin(slip: Slip, take machine: Machine) -> Machine {
  machine.loosen(if slip is :wrong_tube { :dot } else { :quill })
  if slip is :overflow { machine.restock(0, 9) }
  moves_at = match slip {
    :wrong_tube | :overflow => gate_at
    :late => sorter_at - 1.0
    :hit => sorter_at
  }

  while machine.rolling[0].leading_edge() < moves_at { _ = machine.step() }
  with Mechanism = edit machine { Mechanism.set_sorter(:tube(0)) }
  _ = run(edit machine, 5000)
  machine
}

const one_quill: List<Tube> = [Tube { value: 20, capacity: 9, count: 1 }]

test "a slip in sorting a loose coin is let off only if the program asks" {
  sim.allow_panics(1)
  slip = each(Slip.all)
  expect tasks.isolated(() => slip_on_loose_coin(slip, Machine.new(one_quill))) fails _
  expect runtime.last_stop()?.message == slip.message

  lenient = slip_on_loose_coin(slip, Machine.new(one_quill, is_lenient: true))
  expect lenient.coins_in(0) == if slip is :overflow { 10 } else { 2 }
}

test "even a lenient machine panics if a mixed tube is pushed" {
  sim.allow_panics(1)
  expect tasks.isolated(() => {
    var machine = slip_on_loose_coin(:wrong_tube, Machine.new(one_quill, is_lenient: true))
    with Mechanism = edit machine { Mechanism.push(0) }
  }) fails _

  expect runtime.last_stop()?.message == "a tube that holds a wrong coin was pushed"
}

test "a tube that starts out jammed has a coin caught in it" {
  var machine = Machine.new([Tube { value: 5, capacity: 9, count: 3, is_jammed: true }])
  machine.shake(0)
  expect machine.step().fallen_from == 0 and machine.coins_in(0) == 2
}

test "a tube that's emptied during a stroke gives no coin" {
  var machine = Machine.new([Tube { value: 5, capacity: 9, count: 3 }])
  with Mechanism = edit machine { Mechanism.push(0) }
  machine.restock(0, 0)
  expect run(edit machine, 5000).all(reading => reading.fallen_from is none)
}

type Few = u8 where it <= 2
type Handling = push | make_sticky | shake | restock(Few) | wait

test "a tube gives only the coins that it holds" (
  count: Few,
  is_jammed: Bool,
  steps: List<Handling>,
) {
  var machine = Machine.new([Tube { value: 5, capacity: 2, count, is_jammed }]), held = Int(count)
  for step in steps {
    match step {
      :push => if held > 0 and not machine.is_moving() and machine.stacks[0].slide is not :jammed {
        with Mechanism = edit machine { Mechanism.push(0) }
      }
      :make_sticky => machine.make_sticky(0)
      :shake => machine.shake(0)
      :restock(coins) => {
        machine.restock(0, coins)
        held = coins
      }
      :wait => held -= run(edit machine, 700).count(reading => reading.fallen_from == 0)
    }

    expect machine.coins_in(0) == held
  }
}

test "the learned currency knows fresh coins at any usual speed, and no fakes" {
  learned = learn_currency()
  for piece in Piece.all {
    expected: Match = if Value.of(piece.worth) is some(value) { :one(value) } else { :unknown }
    for i in 0..100 {
      drop = record_drop(piece, F64(i) * 0.015, seed: 10_000 + i)
      features = trace.features_of(drop, settings.threshold) else panic("it's one coin")
      expect learned.recognize(features) == expected
    }
  }
}

test "a coin that's let go from rest is as wide as the ones that were dropped to teach it" {
  var learned = Currency.new()
  learned.learn(100, List.filled_by(8, seed => record_drop(:tome, 0.5, seed)), settings.threshold)
  taught = learned.denominations[0].width
  coin = trace.features_of(record_drop(:tome, 0.0, 8), settings.threshold) else panic("it's one")
  expect taught.low <= coin.width <= taught.high
}

// Records the coils while a piece is let past them on a thread. Every few millimeters it may stand
// still, and then it goes on at any speed from 3 cm/s to 3 m/s.
fn record_on_thread(piece: Piece, seed: Int) -> List<Sample> {
  var machine = Machine.new([], seed), hand = random.new(seed), drop = List<Sample>()
  machine.insert(piece)
  while machine.rolling[0].trailing_edge() < rear_coil_at + 3.0 {
    pause = if hand.below(4) == 0 { hand.below(3000) } else { 0 }
    speed = 0.3 * (0.01).pow(hand.float())
    until = machine.rolling[0].at + 20.0 * hand.float()
    for _ in 0..pause { drop.push(machine.read_coils()) }
    while machine.rolling[0].at < until {
      machine.rolling[0].at += speed
      drop.push(machine.read_coils())
    }
  }

  drop
}

test "however a piece pauses or changes speed, it's taken for its own worth or for nothing" {
  set_time_limit(120s)
  learned = learn_currency()
  piece = each(Piece.all)
  for seed in 0..1000 {
    drop = record_on_thread(piece, seed)
    measured = trace.features_of(drop, settings.threshold) else panic("it's one coin")

    // Chance seldom gets the timing just right, so suppose too that a practiced hand always does.
    forged = learned.denominations.map(coin => Features {
      ..measured,
      width: coin.width.low,
      fill: coin.fill.low,
    })

    for features in forged + [measured] {
      if learned.recognize(features) is :one(value) { expect value == piece.worth }
    }
  }
}
