// A box that's given its readings by hand, with timings of a few ticks. Unlike the rig, it shows
// each command that the box gives, and the very tick on which it does.

import coinbox {
  CoinBox, Currency, Denomination, Figures, Reading, Sample, Settings, Tube, Value, Window,
}
import ./harness { Harness, Output, Recorder }

pub const settings: Settings = Settings {
  threshold: 64,
  coil_gap: 2,
  gate_distance: 12,
  gate_ticks: 3,
  approach_ticks: 7,
  passage_ticks: 9,
  sorter_ticks: 5,
  payout_ticks: 7,
}

// Its coins are worth what the simulator's are. Only their cores differ, and read 100 times that.
fn currency() -> Currency {
  wide = Window { low: 0, high: 9999 }
  values: List<Value> = [2, 5, 20, 50, 100]
  var known = Currency.new()
  for value in values {
    core = Window { low: value * 100, high: value * 100 }
    known.add(Denomination { value, core, surface: wide, width: wide, fill: wide })
  }

  known
}

pub type Probe {
  pub box: CoinBox,
  pub held: Sample? = none,  // While something is held over the coils, every reading shows it.
  recorder: Recorder = Recorder.new(),
}

pub Probe is Harness {
  fn drive<E>(edit self, call: fn(edit CoinBox, edit Recorder) fails E) fails E {
    call(edit @box, edit @recorder)
  }

  fn shown(self, reading: Reading) -> Reading {
    Reading { ..reading, coils: @held else reading.coils }
  }
}

pub fn Probe.new(tubes: [Tube], timings: Settings = settings) -> Probe {
  Probe { box: CoinBox.new(currency(), tubes, timings) }
}

pub fn Probe.restart(figures: Figures, timings: Settings = settings) -> Probe {
  Probe { box: CoinBox.restart(currency(), figures, timings) }
}

// Returns what the box has done since the last call.
pub fn Probe.outputs(edit self) -> List<Output> { @recorder.drain() }

pub fn Probe.wait(edit self, ticks: Int) {
  for _ in 0..ticks { @feed(Reading {}) }
}

pub fn Probe.show_coils(edit self, levels: [(u16, u16)]) {
  for (front, rear) in levels { @feed(Reading { coils: Sample { front, rear } }) }
}

// This takes five ticks, and leaves the coin three ticks from the gate.
pub fn Probe.roll(edit self, value: Value) {
  @show_coils([(value * 100, 0), (value * 100, 0), (value * 100, 500), (0, 500), (0, 0)])
}

// Takes a coin all the way in, and forgets what the box has done.
pub fn Probe.pay(edit self, value: Value) {
  @roll(value)
  @pass_inward()
  @wait(settings.sorter_ticks)
  _ = @outputs()
}

// Lets each coin of a payout fall, and returns the tubes that were pushed.
pub fn Probe.collect(edit self) -> List<Size> {
  var pushed = List<Size>()
  while @outputs().last() is some(:push(at)) {
    pushed.push(at)
    @feed(Reading { fallen_from: at })
  }

  pushed
}
