// Keeps the accounts. They change only by posting an event, and every event is reported.

import ./coinbox { Amount, Event, Figures, Journal }

// A refund and a repaid debt both count as change.
pub type Books {
  pub readonly accepted: Amount = 0,
  pub readonly sales: Amount = 0,
  pub readonly change: Amount = 0,
  pub readonly credit: Amount = 0,
  pub readonly debts: Amount = 0,
}
  claim @accepted == @sales + @change + @credit + @debts

internal fn Books.new() -> Books { Books {} }

// Returns none if the accounts don't balance.
internal fn Books.from_figures(figures: Figures) -> Books? {
  claim never panics

  Figures { accepted, sales, change, credit, debts, .. } = figures
  if i128(sales) + change + credit + debts != accepted { return none }
  Books { accepted, sales, change, credit, debts }
}

internal fn Books.post(edit self, event: Event) {
  proved require sold_by(event) + paid_by(event) + owed_by(event) <= @credit + accepted_by(event)
  proved require @debts + owed_by(event) >= 0
  claim Journal.record.calls.size == 1 and Journal.record(event) called
  claim @accepted == old @accepted + accepted_by(event)
  claim @sales == old @sales + sold_by(event)
  claim @change == old @change + paid_by(event)
  claim @debts == old @debts + owed_by(event)

  match event {
    :credited(value) => {
      @accepted += value
      @credit += value
    }
    :credit_cancelled(amount) => {
      @accepted -= amount
      @credit -= amount
    }
    :sold(price) => transfer(edit @credit, edit @sales, price)
    :paid(value) => transfer(edit @credit, edit @change, value)
    :owed(amount) => transfer(edit @credit, edit @debts, amount)
    :repaid(amount) => transfer(edit @debts, edit @change, amount)
    :returned(_, _) | :unconfirmed(_) | :stray_coin | :pulled_back | :coils_blocked => {}
    :jammed(_) | :suspect(_) | :spilled(_) | :called_off(_) | :price_changed(_, _) => {}
  }

  Journal.record(event)
}

fn transfer(edit from: Amount, edit to: Amount, amount: Amount) {
  from -= amount
  to += amount
}

// What an event adds to each account. The credit takes up the difference.

pub spec fn accepted_by(event: Event) -> Int {
  match event {
    :credited(value) => value
    :credit_cancelled(amount) => -amount
    else => 0
  }
}

pub spec fn sold_by(event: Event) -> Int {
  if event is :sold(price) { price } else { 0 }
}

pub spec fn paid_by(event: Event) -> Int {
  match event {
    :paid(value) => value
    :repaid(amount) => amount
    else => 0
  }
}

pub spec fn owed_by(event: Event) -> Int {
  match event {
    :owed(amount) => amount
    :repaid(amount) => -amount
    else => 0
  }
}
