// A box that's given its readings by hand, with timings of a few ticks. Unlike the rig, it shows
// each command that the box gives, and the very tick on which it does.

import coinbox {
  Amount, Beams, CoinBox, Currency, Denomination, Event, Figures, Journal, Mechanism, Reading,
  Route, Sample, Settings, Tube, Value, Window,
}

pub const settings: Settings = Settings {
  threshold: 64,
  coil_gap: 2,
  gate_distance: 12,
  gate_ticks: 3,
  approach_ticks: 7,
  passage_ticks: 9,
  sorter_ticks: 5,
  payout_ticks: 7,
}

pub type Output = gate(Bool) | sorter(Route) | push(Size) | report(Event)

type Recorder { outputs: List<Output> = [] }

Recorder is Mechanism {
  fn set_gate(edit self, is_open: Bool) { @outputs.push(:gate(is_open)) }
  fn set_sorter(edit self, route: Route) { @outputs.push(:sorter(route)) }
  fn push(edit self, tube: Size) { @outputs.push(:push(tube)) }
}

Recorder is Journal {
  fn record(edit self, event: Event) { @outputs.push(:report(event)) }
}

// Its coins are worth what the simulator's are. Only their cores differ, and read 100 times that.
fn currency() -> Currency {
  wide = Window { low: 0, high: 9999 }
  values: List<Value> = [2, 5, 20, 50, 100]
  var known = Currency.new()
  for value in values {
    core = Window { low: value * 100, high: value * 100 }
    known.add(Denomination { value, core, surface: wide, width: wide, fill: wide })
  }

  known
}

pub type Probe {
  pub box: CoinBox,
  pub held: Sample? = none,  // While something is held over the coils, every reading shows it.
  recorder: Recorder = Recorder {},
}

pub fn Probe.new(tubes: [Tube], timings: Settings = settings) -> Probe {
  Probe { box: CoinBox.new(currency(), tubes, timings) }
}

pub fn Probe.restart(figures: Figures, timings: Settings = settings) -> Probe {
  Probe { box: CoinBox.restart(currency(), figures, timings) }
}

// Returns what the box has done since the last call.
pub fn Probe.outputs(edit self) -> List<Output> { replace(edit @recorder.outputs, []) }

pub fn Probe.feed(edit self, reading: Reading) {
  coils = @held else reading.coils
  with Mechanism, Journal = edit @recorder { @box.tick(Reading { ..reading, coils }) }
}

pub fn Probe.wait(edit self, ticks: Int) {
  for _ in 0..ticks { @feed(Reading {}) }
}

pub fn Probe.show_coils(edit self, levels: [(u16, u16)]) {
  for (front, rear) in levels { @feed(Reading { coils: Sample { front, rear } }) }
}

pub fn Probe.show_beams(edit self, readings: [Beams]) {
  for beams in readings { @feed(Reading { beams }) }
}

// This takes five ticks, and leaves the coin three ticks from the gate.
pub fn Probe.roll(edit self, value: Value) {
  @show_coils([(value * 100, 0), (value * 100, 0), (value * 100, 500), (0, 500), (0, 0)])
}

// Each of these takes four ticks.
pub fn Probe.pass_inward(edit self) { @show_beams([:outer, :both, :inner, :neither]) }
pub fn Probe.pull_back(edit self) { @show_beams([:inner, :both, :outer, :neither]) }

// Takes a coin all the way in, and forgets what the box has done.
pub fn Probe.pay(edit self, value: Value) {
  @roll(value)
  @pass_inward()
  @wait(settings.sorter_ticks)
  _ = @outputs()
}

// Lets each coin of a payout fall, and returns the tubes that were pushed.
pub fn Probe.collect(edit self) -> List<Size> {
  var pushed = List<Size>()
  while @outputs().last() is some(:push(at)) {
    pushed.push(at)
    @feed(Reading { fallen_from: at })
  }

  pushed
}

pub fn Probe.sell(edit self, price: Amount) {
  with Mechanism, Journal = edit @recorder { @box.sell(price) }
}

pub fn Probe.open_charge(edit self, price: Amount) {
  with Mechanism, Journal = edit @recorder { @box.open_charge(price) }
}

pub fn Probe.change_price(edit self, price: Amount) {
  with Mechanism, Journal = edit @recorder { @box.change_price(price) }
}

pub fn Probe.refund(edit self) {
  with Mechanism, Journal = edit @recorder { @box.refund() }
}

pub fn Probe.repay(edit self, amount: Amount) {
  with Journal = edit @recorder { @box.repay(amount) }
}

pub fn Probe.cancel_credit(edit self, amount: Amount) {
  with Journal = edit @recorder { @box.cancel_credit(amount) }
}
