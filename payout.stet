// Sales, refunds, and a coin's way out.
//
// The box pays one coin at a time, and plans afresh for each from what the tubes hold then. So a
// jam only has to take its tube out of use.

part of coinbox

pub type Refusal =
  | locked
  | busy
  | not_enough_credit
  | no_exact_change
  | charge_open
  | no_charge_open

Refusal is Shown {
  fn text(self) -> Text {
    match self {
      :locked => "the box is locked until an attendant has looked at it"
      :busy => "a coin is on its way in or out"
      :not_enough_credit => "the price is more than the credit"
      :no_exact_change => "the tubes can't pay the exact change"
      :charge_open => "a charge is open"
      :no_charge_open => "no charge is open"
    }
  }
}

// Whether the tubes could pay exactly this amount now. It edits only the planner's scratch space.
pub fn CoinBox.can_pay(edit self, amount: Amount) -> Bool {
  claim result == change.holds_exactly(@tubes, amount)
  claim identical(self, CoinBox { ..old self, planner: @planner })
  claim if result { @has_plan_for(amount) }

  @planner.plan(@tubes, amount) == amount
}

// Takes the price from the credit, and starts to pay the rest as change, which later ticks finish.
// A refused sale moves no money.
pub fn CoinBox.sell(edit self, price: Amount) fails Refusal uses Journal, Mechanism {
  // A sale is refused for these reasons, and for no other.
  claim if old @is_locked {
    fails :locked
  } else if old @phase is not :idle {
    fails :busy
  } else if old @charge is not none {
    fails :charge_open
  } else if price > old @books.credit {
    fails :not_enough_credit
  } else if not change.holds_exactly(old @tubes, old @books.credit - price) {
    fails :no_exact_change
  } else {
    succeeds
  }

  claim if fails { identical(@books, old @books) and @tubes == old @tubes }
  claim if fails { Mechanism.push never called and Journal.record never called }

  // The price is taken. No credit is left behind, and none of it is set to become a debt.
  claim if succeeds { @books.sales == old @books.sales + price }
  claim if succeeds { @is_paying_all() and @final_debts() == old @books.debts }
  claim if succeeds { @has_pushed_once() }
  claim never uses Mechanism.push except [CoinBox.push]

  @check_ready()
  if @charge is not none { fail :charge_open }
  if not @credit_covers(price) { fail :not_enough_credit }
  if not @can_pay(@books.credit - price) { fail :no_exact_change }

  @books.post(:sold(price))
  @pay_from_plan()
}

// Calls off any charge, and starts to pay back the credit. What the tubes can't pay becomes a debt.
pub fn CoinBox.refund(edit self) fails Refusal uses Journal, Mechanism {
  claim fails == (old @is_locked or old @phase is not :idle)
  claim if fails { identical(self, old self) and Mechanism.push never called }
  claim if succeeds { @has_planned_since(old @books) }
  claim if succeeds { @charge is none and (old self).reports_called_off() }
  claim if succeeds and (old self).holds_change_or_refund() { @final_debts() == old @books.debts }
  claim if succeeds { @has_pushed_once() }
  claim never uses Mechanism.push except [CoinBox.push]

  @check_ready()
  if @charge.take() is some(price) { @books.post(:called_off(price)) }
  @pay_next_coin()
}

fn CoinBox.check_ready(self) fails Refusal {
  if @is_locked { fail :locked }
  if @is_busy() { fail :busy }
}

fn CoinBox.pay_next_coin(edit self) {
  proved require @phase is :idle and @charge is none
  claim @tubes == old @tubes and @has_planned_since(old @books)
  claim @has_pushed_once()
  claim before Journal.record(event) { event is :owed(_) }

  _ = @planner.plan(@tubes, @books.credit)
  @pay_from_plan()
}

fn CoinBox.pay_from_plan(edit self) {
  proved require @phase is :idle and @charge is none
  proved require change.can_give(@tubes, @planner.shares)
  proved require change.worth(@planner.shares) <= @books.credit
  proved require change.cannot_beat(@tubes, @books.credit, change.worth(@planner.shares))
  claim @tubes == old @tubes and @has_planned_since(old @books)
  claim @has_pushed_once()
  claim before Journal.record(event) { event is :owed(_) }

  proof change.best_plan_leaves_shortfall(@tubes, @planner.shares, @books.credit)
  if @planner.first_tube() is some(tube) {
    proof change.paying_keeps_shortfall(@tubes, @planner.shares, @books.credit, tube)
    @push(tube)
  } else if @books.credit > 0 {
    @books.post(:owed(@books.credit))
  }
}

// Every push goes through here, so each one has to prove that the coin is there and is due.
fn CoinBox.push(edit self, tube: Size) {
  proved require @phase is :idle and @allows(:paying(tube))
  claim Mechanism.push.calls.size == 1 and Mechanism.push(tube) called and @phase == :paying(tube)

  Mechanism.push(tube)
  @begin(:paying(tube), @settings.payout_ticks)
}

fn CoinBox.watch_tubes(edit self, tube: Size) {
  require tube < @tubes.size
  claim if old @phase == :paying(tube) {
    @books.change == old @books.change + @tubes[tube].value
      and @is_paying_all()
      and @final_debts() == (old self).final_debts()
  } else {
    @books == old @books
      and @phase == old @phase
      and @phase_ticks_left == old @phase_ticks_left
      and Journal.record(:spilled(@tubes[tube].value)) called
  }

  claim if old @phase == :paying(tube) { @has_pushed_once() } else { Mechanism.push never called }
  claim if old @phase == :paying(tube) and @phase is :paying(_) {
    @phase_ticks_left == @settings.payout_ticks
  }

  claim @tubes.size == old @tubes.size and every at, each in old @tubes {
    @tubes[at].count == max(0, each.count - Int(at == tube))
      and @tubes[at].is_jammed == each.is_jammed
      and @tubes[at].is_suspect == each.is_suspect
  }

  value = @tubes[tube].value
  if @phase != :paying(tube) {
    // The tube may have held more coins than the box was told.
    if @tubes[tube].count > 0 { @tubes[tube].count -= 1 }
    return @books.post(:spilled(value))
  }

  @phase = :idle
  @tubes[tube].count -= 1
  @books.post(:paid(value))
  @pay_next_coin()
}

// The tube isn't pushed again, since that could free two coins.
fn CoinBox.give_up_on_tube(edit self, tube: Size) {
  proved require @phase == :paying(tube)
  claim @has_planned_since(old @books)
  claim @has_pushed_once() and Journal.record(:jammed(tube)) called

  @phase = :idle
  @tubes[tube].is_jammed = true
  @books.post(:jammed(tube))
  @pay_next_coin()
}

// The planner's latest plan pays exactly this amount, with coins that are in tubes that work.
spec fn CoinBox.has_plan_for(self, amount: Int) -> Bool {
  change.can_give(@tubes, @planner.shares) and change.worth(@planner.shares) == amount
}

// A payout goes on for as long as there's credit.
spec fn CoinBox.is_paying_all(self) -> Bool {
  @phase is :paying(_) or (@phase is :idle and @books.credit == 0)
}

// This is the last tick on which the tube's coin could fall in time.
spec fn CoinBox.is_overdue(self, tube: Int) -> Bool {
  @phase is :paying(pushed) and pushed == tube and @phase_ticks_left == 0
}

// What the debts will be when any payout is over, if no tube jams or spills.
spec fn CoinBox.final_debts(self) -> Int {
  @books.debts
    + if @phase is :paying(tube) { change.shortfall_after(@tubes, tube, @books.credit) } else { 0 }
}

// Of the credit in those books, all will be paid but the least that the tubes can leave unpaid.
spec fn CoinBox.has_planned_since(self, before: Books) -> Bool {
  @is_paying_all()
    and @final_debts() == before.debts + change.shortfall(@tubes, before.credit)
    and (@phase is :idle or @phase_ticks_left == @settings.payout_ticks)
}

// This call pushed the tube whose coin the box is now waiting for, if there is one, and no other.
spec fn CoinBox.has_pushed_once(self) -> Bool {
  if @phase is :paying(tube) {
    Mechanism.push.calls.size == 1 and Mechanism.push(tube) called
  } else {
    Mechanism.push never called
  }
}
