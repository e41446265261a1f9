// Times a tick, the planning of change from full tubes, and a charge's slowest tick and
// change of price.

import coinbox {
  CoinBox, Currency, Denomination, Event, Figures, Journal, Mechanism, Reading, Route, Tube, Value,
}
import coinbox/simulator { Machine, Piece }
import extra/timing

type Nothing {}

Nothing is Mechanism {
  fn set_gate(self, _is_open: Bool) {}
  fn set_sorter(self, _route: Route) {}
  fn push(self, _tube: Size) {}
}

Nothing is Journal {
  fn record(self, _event: Event) {}
}

// What the sensors say while each kind of coin goes in, half a second apart.
fn record_readings(take box: CoinBox) -> List<Reading> {
  var machine = Machine.new([]), readings = List<Reading>()
  for piece in Piece.all {
    machine.insert(piece)
    for _ in 0..simulator.ticks_per_second / 2 {
      reading = machine.step()
      readings.push(reading)
      with Mechanism = edit machine, Journal = (Nothing {}) { box.tick(reading) }
    }
  }

  readings
}

fn replay(edit box: CoinBox, readings: [Reading]) -> Int {
  with Mechanism, Journal = (Nothing {}) {
    for reading in readings { box.tick(reading) }
  }

  box.books.accepted
}

fn full_tubes(values: [Value]) -> List<Tube> {
  values.map(value => Tube { value, capacity: 255, count: 255 })
}

// The same coins, with values near 65,535.
fn revalued(currency: Currency) -> Currency {
  var dearer = Currency.new()
  for at, each in currency.denominations {
    dearer.add(Denomination { ..each, value: Value(65_535 - at) })
  }

  dearer
}

fn stock_of(box: CoinBox) -> Int { box.tubes.sum(tube => Int(tube.value) * tube.count) }

// A plan costs most when it's for all that the tubes hold. This box's credit is a dot short of
// that.
fn with_largest_credit(fresh: CoinBox) -> CoinBox {
  credit = stock_of(fresh) - fresh.currency.denominations[0].value
  figures = Figures { ..fresh.figures(), accepted: credit, credit }
  CoinBox.restart(fresh.currency, figures, simulator.settings)
}

// The first coin is taken, the second comes back, and then a refund begins. Returns the time of
// each tick.
fn time_largest_charge(fresh: CoinBox) -> List<Duration> {
  stock = stock_of(fresh)
  var box = with_largest_credit(fresh)
  var machine = Machine.new(fresh.tubes), times = List<Duration>()

  with Mechanism = edit machine, Journal = (Nothing {}) { box.open_charge(2 * stock) }
  for _ in 0..2 {
    machine.insert(:dot)
    times.append(time_half_a_second(edit box, edit machine))
  }

  with Mechanism = edit machine, Journal = (Nothing {}) { box.refund() }
  times.append(time_half_a_second(edit box, edit machine))
  if box.books.accepted != stock or box.books.change == 0 { panic("the visit went otherwise") }
  times
}

fn time_half_a_second(edit box: CoinBox, edit machine: Machine) -> List<Duration> {
  List.filled_by(simulator.ticks_per_second / 2, _ => {
    reading = machine.step()
    start = Clock.monotonic()
    with Mechanism = edit machine, Journal = (Nothing {}) { box.tick(reading) }
    Clock.monotonic() - start
  })
}

// Each tick's time is its median over several visits, which leaves out the system's interruptions.
fn slowest_tick(fresh: CoinBox) -> Duration {
  var visits = List<List<Duration>>()
  for _ in 0..9 { visits.push(time_largest_charge(fresh)) }
  medians = List.filled_by(visits[0].size, at => visits.map(times => times[at]).sorted()[4])
  medians.max() else panic("a visit has ticks")
}

// The median time of a change to a price of 0 while a coin is due, which plans with and without it.
fn largest_change_of_price(fresh: CoinBox) -> Duration {
  var box = with_largest_credit(fresh), machine = Machine.new(fresh.tubes)
  with Mechanism = edit machine, Journal = (Nothing {}) { box.open_charge(2 * stock_of(fresh)) }
  machine.insert(:dot)
  while not box.is_busy() {
    reading = machine.step()
    with Mechanism = edit machine, Journal = (Nothing {}) { box.tick(reading) }
  }

  var times = List<Duration>()
  for _ in 0..9 {
    start = Clock.monotonic()
    with Mechanism, Journal = (Nothing {}) { box.change_price(0) }
    times.push(Clock.monotonic() - start)
  }

  times.sorted()[4]
}

fn main() {
  currency = simulator.learn_currency()
  var box = CoinBox.new(currency, [], simulator.settings)
  var usual = CoinBox.new(currency, full_tubes([2, 2, 5, 20, 50, 100]), simulator.settings)
  var huge =
    CoinBox.new(currency, full_tubes(List.filled_by(6, i => Value(65_535 - i))), simulator.settings)
  readings = timing.inputs_with_size([record_readings(box)], "ticks", each => each.size)

  report = timing.run((edit bench) => {
    bench.time("seven coins", readings, each => replay(edit box, each))
    bench.time(
      "change up to 100",
      timing.inputs(List.filled_by(100, i => i + 1)),
      amount => usual.can_pay(amount),
    )
    bench.time(
      "change of all the stock",
      timing.inputs([255 * 179]),
      amount => usual.can_pay(amount),
    )
    bench.time(
      "the same, with coins near 65,535",
      timing.inputs([255 * 393_195]),
      amount => huge.can_pay(amount),
    )
  })

  Console.print(report.text())

  one_of_each = CoinBox.new(currency, full_tubes([2, 5, 20, 50, 100]), simulator.settings)
  at_limits = CoinBox.new(revalued(currency), huge.tubes, simulator.settings)
  Console.print("the slowest tick of a charge: {slowest_tick(one_of_each)}")
  Console.print("the same, with coins near 65,535: {slowest_tick(at_limits)}")
  Console.print("the largest change of price: {largest_change_of_price(one_of_each)}")
  Console.print("the same, with coins near 65,535: {largest_change_of_price(at_limits)}")
}
