// Times a tick, and the planning of change from full tubes.

import coinbox { CoinBox, Event, Journal, Mechanism, Reading, Route, Tube, Value }
import coinbox/simulator { Machine, Piece }
import extra/timing

type Nothing {}

Nothing is Mechanism {
  fn set_gate(self, _is_open: Bool) {}
  fn set_sorter(self, _route: Route) {}
  fn push(self, _tube: Size) {}
}

Nothing is Journal {
  fn record(self, _event: Event) {}
}

// What the sensors say while each kind of coin goes in, half a second apart.
fn record_readings(take box: CoinBox) -> List<Reading> {
  var machine = Machine.new([]), readings = List<Reading>()
  for piece in Piece.all {
    machine.insert(piece)
    for _ in 0..simulator.ticks_per_second / 2 {
      reading = machine.step()
      readings.push(reading)
      with Mechanism = edit machine, Journal = (Nothing {}) { box.tick(reading) }
    }
  }

  readings
}

fn replay(edit box: CoinBox, readings: [Reading]) -> Int {
  with Mechanism, Journal = (Nothing {}) {
    for reading in readings { box.tick(reading) }
  }

  box.books.accepted
}

fn full_tubes(values: [Value]) -> List<Tube> {
  values.map(value => Tube { value, capacity: 255, count: 255 })
}

fn main() {
  currency = simulator.learn_currency()
  var box = CoinBox.new(currency, [], simulator.settings)
  var usual = CoinBox.new(currency, full_tubes([2, 2, 5, 20, 50, 100]), simulator.settings)
  var huge =
    CoinBox.new(currency, full_tubes(List.filled_by(6, i => Value(65_535 - i))), simulator.settings)
  readings = timing.inputs_with_size([record_readings(box)], "ticks", each => each.size)

  report = timing.run((edit bench) => {
    bench.time("seven coins", readings, each => replay(edit box, each))
    bench.time(
      "change up to 100",
      timing.inputs(List.filled_by(100, i => i + 1)),
      amount => usual.can_pay(amount),
    )
    bench.time(
      "change of all the stock",
      timing.inputs([255 * 179]),
      amount => usual.can_pay(amount),
    )
    bench.time(
      "the same, with coins near 65,535",
      timing.inputs([255 * 393_195]),
      amount => huge.can_pay(amount),
    )
  })

  Console.print(report.text())
}
