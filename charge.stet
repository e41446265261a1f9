// A charge is a price that the box is told first, and then sees through as the coins go in.

part of coinbox

// Opens a charge, which a later tick sells once a coin has covered the price. If the credit covers
// it already, this is just `sell`, and no charge opens.
pub fn CoinBox.open_charge(edit self, price: Amount) fails Refusal uses Journal, Mechanism {
  spec is_sale = price <= old @books.credit
  claim if old @is_locked {
    fails :locked
  } else if old @phase is not :idle {
    fails :busy
  } else if old @charge is not none {
    fails :charge_open
  } else if is_sale and not change.holds_exactly(old @tubes, old @books.credit - price) {
    fails :no_exact_change
  } else {
    succeeds
  }

  claim @charge == if succeeds and not is_sale { price } else { old @charge }
  claim if succeeds and is_sale {
    @books.sales == old @books.sales + price
      and @is_paying_all()
      and @final_debts() == old @books.debts
      and @has_pushed_once()
  } else {
    @books == old @books
      and @phase == old @phase
      and Journal.record never called
      and Mechanism.push never called
  }

  claim never uses Mechanism.push except [CoinBox.push]

  @check_ready()
  if @charge is not none { fail :charge_open }
  if @credit_covers(price) { return @sell(price) }

  @charge = price
  @is_coin_for_charge = true  // A coin may be over the coils already.
}

// Gives the open charge a new price. If the credit covers that, it's sold at once, or by a later
// tick if a coin is on its way in. A refusal leaves the charge at its old price.
pub fn CoinBox.change_price(edit self, price: Amount) fails Refusal uses Journal, Mechanism {
  spec is_sale = old @phase is :idle and price <= old @books.credit
  claim if old @is_locked {
    fails :locked
  } else if old @charge is none {
    fails :no_charge_open
  } else if (old self).should_refuse_price(price) {
    fails :no_exact_change
  } else {
    succeeds
  }

  claim if fails { Journal.record never called and @charge == old @charge }
  claim if succeeds {
    old @charge is some(was) and Journal.record(:price_changed(was, price)) called
  }

  claim Journal.record.calls.count(call => call.args.event is :price_changed(_, _)) == Int(succeeds)
  claim if succeeds {
    @charge == if is_sale { none } else { price }
  }

  claim if succeeds and is_sale {
    Journal.record(:sold(price)) called
      and @books.sales == old @books.sales + price
      and @is_paying_all()
      and @final_debts() == old @books.debts
      and @has_pushed_once()
  } else {
    @books == old @books and @phase == old @phase and Mechanism.push never called
  }

  // No credit is lost or handed back, now or by leaving a covered charge without its change.
  claim @books.credit + @books.sales == old @books.credit + old @books.sales
  claim before Journal.record(event) { event is not :called_off(_) }
  claim if @lacks_change() { (old self).lacks_change() }

  // What the visitor was promised for each coin still holds, so no debt can come of this.
  claim if old @phase is :admitting(_, value) and (old self).passes(value) { @passes(value) }
  claim if (old self).is_safe_if_no_coin_comes() and @charge is not none {
    @is_safe_if_no_coin_comes()
  }

  claim never uses Mechanism.push except [CoinBox.push]

  if @is_locked { fail :locked }
  was = @charge else fail :no_charge_open

  admitted: Value? = if @phase is :admitting(_, value) { value } else { none }
  if @would_leave_worse_off(admitted, was, price) { fail :no_exact_change }

  // That coin may never come. A price that's covered without it then needs other change, while any
  // other leaves the refund as it was before the coin.
  if admitted is not none and @credit_covers(price) and @would_leave_worse_off(none, was, price) {
    fail :no_exact_change
  }

  @books.post(:price_changed(was, price))
  if @is_busy() or not @credit_covers(price) { @charge = price } else { @sell_at_new_price(price) }
}

// This can't be refused. An idle box's old price is never covered, so `change_price` has allowed
// the new one only if the tubes hold its change.
fn CoinBox.sell_at_new_price(edit self, price: Amount) {
  proved require @phase is :idle and @charge is not none and price <= @books.credit
  proved require change.holds_exactly(@tubes, @books.credit - price)
  claim Journal.record(:sold(price)) called and @charge is none and @tubes == old @tubes
  claim @books.sales == old @books.sales + price and @books.credit == old @books.credit - price
  claim @is_paying_all() and @final_debts() == old @books.debts and @has_pushed_once()
  claim Journal.record.calls.count(call => call.args.event is :price_changed(_, _)) == 0

  @charge = none
  @books.post(:sold(price))
  @pay_next_coin()
}

// Whether, with this coin in too, the new price would lose the visitor a sale or a whole refund
// that the old one allowed.
fn CoinBox.would_leave_worse_off(edit self, coin: Value?, was: Amount, price: Amount) -> Bool {
  claim result
    == leaves_worse_off((old self).tubes_with(coin), old @books.credit + (coin else 0), was, price)
  claim identical(self, CoinBox { ..old self, planner: @planner })

  // The old price leaves the charge open. So does a new one that isn't covered, with the same
  // refund. One that's covered ends the charge, and would call it off unless its change is there.
  if not @credit_covers(was, coin) {
    return @credit_covers(price, coin) and not @can_pay_change_or_refund(coin, price)
  }

  // The old price makes a sale, so the new one needs its change, or else the whole refund. But if
  // the old price's change has gone, there's no sale left to lose.
  not @can_pay_change_or_refund(coin, price) and @can_pay_change_or_refund(coin, was)
}

// Whether the credit is enough for the price, counting any such coin.
fn CoinBox.credit_covers(self, price: Amount, coin: Value? = none) -> Bool {
  @books.credit + (coin else 0) >= price
}

// How much more the open charge needs. It's 0 once the credit covers that, or if none is open.
pub fn CoinBox.amount_due(self) -> Amount {
  claim result == max(0, (@charge else 0) - @books.credit)

  if @charge is some(price) and not @credit_covers(price) { price - @books.credit } else { 0 }
}

// The denominations that wouldn't come back for want of change, in the currency's order. There are
// none if nothing is due or the coils are blocked. It edits only the planner's scratch space.
pub fn CoinBox.acceptable_coins(edit self) -> List<Value> {
  claim result
    == if @is_covered() or @are_coils_blocked() {
      []
    } else {
      (old self).passing(@currency.denominations)
    }

  claim identical(self, CoinBox { ..old self, planner: @planner })

  var values = List<Value>()
  if @charge is some(price) and not @credit_covers(price) and not @are_coils_blocked() {
    for at in 0..@currency.denominations.size {
      invariant identical(self, CoinBox { ..old self, planner: @planner })
      invariant values == (old self).passing(@currency.denominations[..at])

      value = @currency.denominations[at].value
      if @can_pay_change_or_refund(value, price) { values.push(value) }
    }
  }

  values
}

// Whether, with any such coin in, the tubes could pay the exact change, or short of the price,
// refund the whole credit.
fn CoinBox.can_pay_change_or_refund(edit self, coin: Value?, price: Amount) -> Bool {
  spec payout = left_to_pay(old @books.credit + (coin else 0), price)
  claim result == change.holds_exactly((old self).tubes_with(coin), payout)
  claim identical(self, CoinBox { ..old self, planner: @planner })

  // The price comes off first, since the credit with a coin that's only being judged may overflow.
  surplus = @books.credit - price + (coin else 0)
  @can_pay_with(coin, if surplus >= 0 { surplus } else { @books.credit + (coin else 0) })
}

// Whether the tubes could pay exactly this, with any such coin where it would be sent.
fn CoinBox.can_pay_with(edit self, coin: Value?, amount: Amount) -> Bool {
  claim result == change.holds_exactly((old self).tubes_with(coin), amount)
  claim identical(self, CoinBox { ..old self, planner: @planner })

  value = coin else return @can_pay(amount)
  at = @tube_for(value) else return @can_pay(amount)

  // The coin is counted in place, since a tick mustn't allocate a copy of the tubes.
  @tubes[at].count += 1
  is_payable = @can_pay(amount)
  @tubes[at].count -= 1
  is_payable
}

// The coin that was on its way in has landed or been given up on. If the credit covers the charge,
// that's now sold, or called off if its change has gone in the meantime.
fn CoinBox.go_idle_or_settle_charge(edit self) {
  proved require @phase is :sorting | :admitting(_, _) and @route is :cashbox and not @is_gate_open
  claim @tubes == old @tubes and @route is :cashbox
  claim Journal.record.calls.count(call => is_answer(call.args.event)) == 0
  claim if (old self).is_covered() {
    @has_settled(old self) and @has_pushed_once()
  } else {
    @phase is :idle
      and @phase_ticks_left == old @phase_ticks_left
      and @books == old @books
      and @charge == old @charge
      and Mechanism.push never called
  }

  covered_price = if @amount_due() == 0 { @charge } else { none }
  @phase = :idle
  price = covered_price else return

  @charge = none
  if @can_pay(@books.credit - price) {
    @books.post(:sold(price))
    @pay_from_plan()
  } else {
    @books.post(:called_off(price))
    @pay_next_coin()
  }
}

// When a charge is sold.

spec fn CoinBox.is_covered(self) -> Bool { @charge is some(price) and price <= @books.credit }

// The charge is covered, and the time is up for the last coin to land, or to pass the exit sensor.
spec fn CoinBox.is_sale_due(self) -> Bool {
  @is_covered() and @phase is :sorting | :admitting(_, _) and @phase_ticks_left == 0
}

// The sale is due, and these beams neither lock the box nor give it a coin to sort first.
spec fn CoinBox.is_sale_due_despite(self, beams: Beams) -> Bool {
  @is_sale_due()
    and not @exit.sees_pull(beams)
    and not (@phase is :admitting(_, _) and @exit.confirms(beams))
}

// What the tubes could pay for a charge.

// A charge is open, and the tubes hold exactly what ending it now would have to pay.
spec fn CoinBox.holds_change_or_refund(self) -> Bool {
  @charge is some(price) and change.holds_exactly(@tubes, left_to_pay(@books.credit, price))
}

// The tubes hold the change or the refund. While a coin is due, they can refund the credit without
// it too, since the price may yet go up.
spec fn CoinBox.is_safe_if_no_coin_comes(self) -> Bool {
  @holds_change_or_refund()
    and (@phase is not :admitting(_, _) or change.holds_exactly(@tubes, @books.credit))
}

// The charge is covered, but would be called off.
spec fn CoinBox.lacks_change(self) -> Bool { @is_covered() and not @holds_change_or_refund() }

// A charge's test: with this coin credited and in its place, the tubes hold the change or refund.
spec fn CoinBox.passes(self, value: Int) -> Bool {
  @charge is some(price)
    and change.holds_exactly(with_coin(@tubes, value), left_to_pay(@books.credit + value, price))
}

spec fn CoinBox.passing(self, denominations: [Denomination]) -> [Value] {
  denominations.map(each => each.value).filter(value => @passes(value))
}

// The change, or short of the price, the refund.
spec fn left_to_pay(credit: Int, price: Int) -> Int {
  if credit >= price { credit - price } else { credit }
}

spec fn with_coin(tubes: [Tube], value: Int) -> [Tube] {
  at = tubes.find_where(tube => can_take(tube, value)) else return tubes
  tubes.with_item_at(at, Tube { ..tubes[at], count: tubes[at].count + 1 })
}

spec fn CoinBox.tubes_with(self, coin: Value?) -> [Tube] {
  if coin is some(value) { with_coin(@tubes, value) } else { @tubes }
}

// Which new prices are refused.

// The price leaves the visitor worse off once any coin that's due has come. Or the credit covers it
// already, and it leaves them worse off if that coin never comes.
spec fn CoinBox.should_refuse_price(self, price: Int) -> Bool {
  was = @charge else return false
  if @phase is :admitting(_, value) {
    leaves_worse_off(with_coin(@tubes, value), @books.credit + value, was, price)
      or (price <= @books.credit and leaves_worse_off(@tubes, @books.credit, was, price))
  } else {
    leaves_worse_off(@tubes, @books.credit, was, price)
  }
}

// The tubes lack the new price's change or refund. Either they hold the old one's, or only the new
// one ends the charge.
spec fn leaves_worse_off(tubes: [Tube], credit: Int, was: Int, price: Int) -> Bool {
  not change.holds_exactly(tubes, left_to_pay(credit, price))
    and (change.holds_exactly(tubes, left_to_pay(credit, was)) or price <= credit < was)
}

// How a charge ends.

// That box's charge is sold if the tubes hold its change, or else called off and being refunded.
spec fn CoinBox.has_settled(self, before: CoinBox) -> Bool {
  @charge is none
    and before.charge is some(price)
    and if change.holds_exactly(@tubes, before.books.credit - price) {
      Journal.record(:sold(price)) called
        and @books.sales == before.books.sales + price
        and @is_paying_all()
        and @final_debts() == before.books.debts
        and (@phase is :idle or @phase_ticks_left == @settings.payout_ticks)
    } else {
      Journal.record(:called_off(price)) called
        and @books.sales == before.books.sales
        and @has_planned_since(before.books)
    }
}

spec fn CoinBox.reports_called_off(self) -> Bool {
  if @charge is some(price) { Journal.record(:called_off(price)) called } else { true }
}

// These reports have one sale or calling off if a charge has ended, and otherwise none.
spec fn CoinBox.reports_end_once(self, before: CoinBox, reports: [CallOf<Journal.record>]) -> Bool {
  Int(before.charge is not none)
    == Int(@charge is not none)
      + reports.count(call => call.args.event is :sold(_) | :called_off(_))
}
