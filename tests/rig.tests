// A box in a simulated mechanism, with a record of what it has reported.

import coinbox { CoinBox, Currency, Event, Mechanism, Tube }
import coinbox/simulator { Machine, Piece, Speed }
import ./harness { Harness, Recorder }

pub const learned: Currency = simulator.learn_currency()

pub type Rig {
  pub box: CoinBox,
  pub machine: Machine,
  recorder: Recorder = Recorder.new(),
  reported: List<Event> = [],
}

pub Rig is Harness {
  // Even a call that's refused has its outputs passed on, so that a test can see there were none.
  fn drive<E>(edit self, call: fn(edit CoinBox, edit Recorder) fails E) fails E {
    call(edit @box, edit @recorder) catch refusal {
      @pass_on_outputs()
      fail refusal
    }

    @pass_on_outputs()
  }
}

// Gives the machine the box's commands, and keeps its reports.
fn Rig.pass_on_outputs(edit self) {
  for output in @recorder.drain() {
    with Mechanism = edit @machine {
      match output {
        :gate(is_open) => Mechanism.set_gate(is_open)
        :sorter(route) => Mechanism.set_sorter(route)
        :push(tube) => Mechanism.push(tube)
        :report(event) => @reported.push(event)
      }
    }
  }
}

pub fn Rig.new(tubes: [Tube], seed: Int = 0, currency: Currency = learned) -> Rig {
  Rig { box: CoinBox.new(currency, tubes, simulator.settings), machine: Machine.new(tubes, seed) }
}

// Returns what has been reported since the last call.
pub fn Rig.events(edit self) -> List<Event> { replace(edit @reported, []) }

pub fn Rig.run(edit self, ticks: Int) {
  for _ in 0..ticks { @feed(@machine.step()) }
}

// Runs until nothing is moving, and the box is ready for another coin.
pub fn Rig.settle(edit self) {
  while @machine.is_moving() or @box.is_busy() { @run(1) }
  @run(simulator.settings.approach_ticks)
}

pub fn Rig.drop(edit self, piece: Piece, speed: Speed = 0.5) {
  @machine.insert(piece, speed)
  @settle()
}

pub fn Rig.restock(edit self, at: Size, count: Size) {
  @box.restock(at, count)
  @machine.restock(at, count)
}

// Returns a rig that has taken these coins, with nothing left to report.
pub fn paid_with(pieces: [Piece], tubes: [Tube]) -> Rig {
  var rig = Rig.new(tubes)
  for piece in pieces { rig.drop(piece) }
  _ = rig.events()
  rig
}
