// All that can happen to a probe, as steps for tests to generate.

import coinbox { Reading, Tube }
import ./harness { Harness }
import ./probe { Probe, settings }
import ./tubes { tube }

pub const stock: List<Tube> = [tube(20, 1, 4), tube(5, 3, 4), tube(2, 2, 4), tube(5, 0, 4)]

pub type Position = Size where it < 4
pub type Few = Size where it <= 4
pub type Price = Int where 0 <= it <= 25

pub type Step =
  | pay(Position, Few?)  // A coin like that tube's goes in. A stray may follow, after some ticks.
  | roll(Position)
  | pass_inward
  | pull_back
  | fall(Position)
  | wait(Few)
  | sell(Price)
  | open_charge(Price)
  | change_price(Price)
  | refund
  | repay(Price)
  | cancel_credit(Price)
  | restock(Position, Few)
  | empty_cashbox
  | unlock

pub type Steps = List<Step> where it.size <= 40

// Returns false if the box refuses.
pub fn take_step(edit probe: Probe, step: Step) -> Bool {
  match step {
    :pay(at, stray_after) => {
      probe.roll(stock[at].value)
      probe.pass_inward()
      if stray_after is some(ticks) {
        probe.wait(ticks)
        probe.pass_inward()
      }

      probe.wait(settings.sorter_ticks)
    }
    :roll(at) => probe.roll(stock[at].value)
    :pass_inward => probe.pass_inward()
    :pull_back => probe.pull_back()
    :fall(at) => probe.feed(Reading { fallen_from: at })
    :wait(ticks) => probe.wait(ticks)
    :sell(price) => probe.sell(price) catch _ { return false }
    :open_charge(price) => probe.open_charge(price) catch _ { return false }
    :change_price(price) => probe.change_price(price) catch _ { return false }
    :refund => probe.refund() catch _ { return false }
    :repay(amount) => probe.repay(amount) catch _ { return false }
    :cancel_credit(amount) => probe.cancel_credit(amount) catch _ { return false }
    :restock(at, count) => probe.box.restock(at, count) catch _ { return false }
    :empty_cashbox => _ = probe.box.empty_cashbox() catch _ { return false }
    :unlock => probe.box.unlock()
  }

  true
}
