// This file is only here for its proofs. The package's users can't import it.

import ./coinbox { CoinBox, Event, Journal, Mechanism, Reading, Route, Settings }

type Nothing {}

Nothing is Mechanism {
  fn set_gate(self, _is_open: Bool) {}
  fn set_sorter(self, _route: Route) {}
  fn push(self, _tube: Size) {}
}

Nothing is Journal {
  fn record(self, _event: Event) {}
}

// A box that's running uses no heap, unless its providers do.
pub fn run_without_heap(edit box: CoinBox, reading: Reading, price: Size) {
  claim never allocates

  with Mechanism, Journal = (Nothing {}) {
    box.tick(reading)
    box.sell(price) catch _ {}
    box.open_charge(price) catch _ {}
    box.change_price(price) catch _ {}
    box.refund() catch _ {}
  }
}

pub type Call =
  | tick(Reading)
  | sell(coinbox.Amount)
  | open_charge(coinbox.Amount)
  | change_price(coinbox.Amount)
  | refund

// No call crashes or hangs a box that's running, for as long as its takings fit in an Int.
pub fn run_without_panic(edit box: CoinBox, call: Call) {
  require if call is :tick(reading) and reading.fallen_from is some(tube) { tube < box.tubes.size }
  require box.books.accepted <= Int.max_value() - u16.max_value()
  claim never panics
  claim terminates

  with Mechanism, Journal = (Nothing {}) {
    match call {
      :tick(reading) => box.tick(reading)
      :sell(price) => box.sell(price) catch _ {}
      :open_charge(price) => box.open_charge(price) catch _ {}
      :change_price(price) => box.change_price(price) catch _ {}
      :refund => box.refund() catch _ {}
    }
  }
}

// Any box's figures are taken, whatever it was doing, and the next box owes just what it did.
pub fn restart_from(box: CoinBox, settings: Settings) -> CoinBox fails coinbox.RestartError {
  claim succeeds and result.books == box.books and result.cashbox == box.cashbox
  claim succeeds and result.tubes == box.tubes and result.is_locked == box.is_locked

  CoinBox.restart(box.currency, box.figures(), settings)
}
