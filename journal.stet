// What the box reports.

part of coinbox

// The program that runs the box provides this. It's called within a tick, so it has to be quick.
pub port Journal {
  record(event: Event)
}

// Only `credited`, `sold`, `paid`, `owed`, `repaid` and `credit_cancelled` move money in the books.
pub type Event =
  | credited(Value)  // A coin was taken, and added to the credit.
  | sold(Amount)  // A price was taken from the credit.
  | paid(Value)  // A coin of change or of a refund reached the visitor.
  | owed(Amount)  // The tubes couldn't pay this much of the credit, so it's now a debt.
  | repaid(Amount)  // An attendant paid this much of the debts by hand.
  | returned(Value?, Rejection)  // The gate stayed shut. A coin that was recognized has its value.
  | unconfirmed(Value)  // A coin was admitted, but wasn't seen to pass. It came back or is stuck.
  | stray_coin  // Something passed inward unexpectedly, such as a coin that had been stuck.
  | pulled_back  // Something passed outward, so the box is locked.
  | jammed(Size)  // This tube gave no coin, and is now out of use.
  | suspect(Size)  // The stray that was just reported was heading for this tube, now out of use.
  | spilled(Value)  // A coin fell unasked, such as from a jam. It's the library's loss.
  | called_off(Amount)  // The charge of this price is over, and wasn't sold.
  | price_changed(Amount, Amount)  // The open charge had the first price, and now has the second.
  | credit_cancelled(Amount)  // An attendant took this off the credit and the money accepted.
  | coils_blocked  // Something has been over the coils for too long, so every coin comes back.

pub type Rejection =
  | unreadable  // It wasn't one coin, rolling forward.
  | unknown     // It matches no denomination.
  | ambiguous   // It matches more than one.
  | locked
  | busy             // Another coin is on its way in or out.
  | crowded          // It's too close behind a coin that was turned away, or behind a stray.
  | exit_blocked     // A beam is broken, so its passage couldn't be confirmed.
  | too_fast         // The gate couldn't open in time.
  | no_exact_change  // With it, the tubes couldn't pay the charge's change, or refund the credit.
  | no_charge_open   // Its charge ended while it was over the coils, or `needs_charge` is on.

// These reports add up to the whole difference between the two sets of books.
spec fn is_reported(before: Books, after: Books, reports: [CallOf<Journal.record>]) -> Bool {
  after.accepted == before.accepted + reports.sum(call => books.accepted_by(call.args.event))
    and after.sales == before.sales + reports.sum(call => books.sold_by(call.args.event))
    and after.change == before.change + reports.sum(call => books.paid_by(call.args.event))
    and after.debts == before.debts + reports.sum(call => books.owed_by(call.args.event))
}

// Whether a tick with this reading may make this report. The books vouch for those that move money.
spec fn CoinBox.has_grounds_for(self, event: Event, reading: Reading) -> Bool {
  match event {
    :credited(_) | :paid(_) | :owed(_) => true
    :repaid(_) | :price_changed(_, _) | :credit_cancelled(_) => false
    :sold(price) => @charge == price and @is_sale_due_despite(reading.beams)
    :called_off(price) =>
      @charge == price and (@is_sale_due_despite(reading.beams) or @exit.sees_pull(reading.beams))
    :returned(value, reason) => (value is none) == (reason is :unreadable | :unknown | :ambiguous)
    :unconfirmed(value) => @phase is :admitting(_, admitted) and admitted == value
    :coils_blocked => @scanner.age + 1 == @settings.blocked_ticks
    :stray_coin => @sees_stray(reading.beams)
    :pulled_back => @exit.sees_pull(reading.beams)
    :jammed(tube) => @is_overdue(tube) and reading.fallen_from != tube
    :suspect(tube) => @sees_stray_for(tube, reading.beams) and @tubes.get(tube)?.is_suspect == false
    :spilled(value) => reading.fallen_from is some(tube)
      and @phase != :paying(tube)
      and @tubes.get(tube)?.value == value
  }
}
