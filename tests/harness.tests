// What the probe and the rig have in common: they call a box, and record what it does.

import coinbox { Amount, Beams, CoinBox, Event, Journal, Mechanism, Reading, Route }

pub type Output = gate(Bool) | sorter(Route) | push(Size) | report(Event)

pub type Recorder { outputs: List<Output> = [] }

pub fn Recorder.new() -> Recorder { Recorder {} }

// Returns what the box has done since the last call.
pub fn Recorder.drain(edit self) -> List<Output> { replace(edit @outputs, []) }

Recorder is Mechanism {
  fn set_gate(edit self, is_open: Bool) { @outputs.push(:gate(is_open)) }
  fn set_sorter(edit self, route: Route) { @outputs.push(:sorter(route)) }
  fn push(edit self, tube: Size) { @outputs.push(:push(tube)) }
}

Recorder is Journal {
  fn record(edit self, event: Event) { @outputs.push(:report(event)) }
}

pub trait Harness {
  // Lends the box and its recorder for one call.
  drive<E>(edit self, call: fn(edit CoinBox, edit Recorder) fails E) fails E

  // What the box is shown when a test feeds it this reading.
  shown(self, reading: Reading) -> Reading { reading }
}

pub fn Harness.feed(edit self, reading: Reading) {
  shown = @shown(reading)
  @drive((edit box, edit ports) => with Mechanism, Journal = edit ports { box.tick(shown) })
}

pub fn Harness.show_beams(edit self, readings: [Beams]) {
  for beams in readings { @feed(Reading { beams }) }
}

// Each of these takes four ticks.
pub fn Harness.pass_inward(edit self) { @show_beams([:outer, :both, :inner, :neither]) }
pub fn Harness.pull_back(edit self) { @show_beams([:inner, :both, :outer, :neither]) }

pub fn Harness.sell(edit self, price: Amount) {
  @drive((edit box, edit ports) => with Mechanism, Journal = edit ports { box.sell(price) })
}

pub fn Harness.open_charge(edit self, price: Amount) {
  @drive((edit box, edit ports) => with Mechanism, Journal = edit ports { box.open_charge(price) })
}

pub fn Harness.change_price(edit self, price: Amount) {
  @drive((edit box, edit ports) => with Mechanism, Journal = edit ports { box.change_price(price) })
}

pub fn Harness.refund(edit self) {
  @drive((edit box, edit ports) => with Mechanism, Journal = edit ports { box.refund() })
}

pub fn Harness.repay(edit self, amount: Amount) {
  @drive((edit box, edit ports) => with Journal = edit ports { box.repay(amount) })
}

pub fn Harness.cancel_credit(edit self, amount: Amount) {
  @drive((edit box, edit ports) => with Journal = edit ports { box.cancel_credit(amount) })
}
