// This file is only here for its proofs. The package's users can't import it.

import ./coinbox { CoinBox, Event, Journal, Mechanism, Reading, Route }

type Nothing {}

Nothing is Mechanism {
  fn set_gate(self, _is_open: Bool) {}
  fn set_sorter(self, _route: Route) {}
  fn push(self, _tube: Size) {}
}

Nothing is Journal {
  fn record(self, _event: Event) {}
}

// A box that's running uses no heap, unless its providers do.
pub fn run_without_heap(edit box: CoinBox, reading: Reading, price: Size) {
  claim never allocates

  with Mechanism, Journal = (Nothing {}) {
    box.tick(reading)
    box.sell(price) catch _ {}
    box.refund() catch _ {}
  }
}
