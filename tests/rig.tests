// A box in a simulated mechanism, with a record of what it has reported.

import coinbox { Amount, CoinBox, Currency, Event, Journal, Mechanism, Reading, Tube }
import coinbox/simulator { Machine, Piece, Speed }

pub const learned: Currency = simulator.learn_currency()

type Recorder { events: List<Event> = [] }

Recorder is Journal {
  fn record(edit self, event: Event) { @events.push(event) }
}

pub type Rig { pub box: CoinBox, pub machine: Machine, recorder: Recorder = Recorder {} }

pub fn Rig.new(tubes: [Tube], seed: Int = 0, currency: Currency = learned) -> Rig {
  Rig { box: CoinBox.new(currency, tubes, simulator.settings), machine: Machine.new(tubes, seed) }
}

// Returns what has been reported since the last call.
pub fn Rig.events(edit self) -> List<Event> { replace(edit @recorder.events, []) }

// Gives the box a reading that needn't come from the machine.
pub fn Rig.feed(edit self, reading: Reading) {
  with Mechanism = edit @machine, Journal = edit @recorder { @box.tick(reading) }
}

pub fn Rig.run(edit self, ticks: Int) {
  for _ in 0..ticks { @feed(@machine.step()) }
}

// Runs until nothing is moving, and the box is ready for another coin.
pub fn Rig.settle(edit self) {
  while @machine.is_moving() or @box.is_busy() { @run(1) }
  @run(simulator.settings.approach_ticks)
}

pub fn Rig.drop(edit self, piece: Piece, speed: Speed = 0.5) {
  @machine.insert(piece, speed)
  @settle()
}

pub fn Rig.sell(edit self, price: Amount) {
  with Mechanism = edit @machine, Journal = edit @recorder { @box.sell(price) }
}

pub fn Rig.open_charge(edit self, price: Amount) {
  with Mechanism = edit @machine, Journal = edit @recorder { @box.open_charge(price) }
}

pub fn Rig.change_price(edit self, price: Amount) {
  with Mechanism = edit @machine, Journal = edit @recorder { @box.change_price(price) }
}

pub fn Rig.refund(edit self) {
  with Mechanism = edit @machine, Journal = edit @recorder { @box.refund() }
}

pub fn Rig.repay(edit self, amount: Amount) {
  with Journal = edit @recorder { @box.repay(amount) }
}

pub fn Rig.cancel_credit(edit self, amount: Amount) {
  with Journal = edit @recorder { @box.cancel_credit(amount) }
}

pub fn Rig.restock(edit self, at: Size, count: Size) {
  @box.restock(at, count)
  @machine.restock(at, count)
}

// Returns a rig that has taken these coins, with nothing left to report.
pub fn paid_with(pieces: [Piece], tubes: [Tube]) -> Rig {
  var rig = Rig.new(tubes)
  for piece in pieces { rig.drop(piece) }
  _ = rig.events()
  rig
}
