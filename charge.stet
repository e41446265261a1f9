// A charge is a price that the box is told first, and then sees through as the coins go in.

part of coinbox

// Opens a charge, which a later tick sells once a coin has covered the price. If the credit covers
// it already, this is just `sell`, and no charge opens.
pub fn CoinBox.open_charge(edit self, price: Amount) fails Refusal uses Journal, Mechanism {
  @check_ready()
  if @charge is not none { fail :charge_open }
  if price <= @books.credit { return @sell(price) }

  @charge = price
}

// How much more the open charge needs. It's 0 once a coin has covered that, or if none is open.
pub fn CoinBox.amount_due(self) -> Amount {
  if @charge is some(price) and price > @books.credit { price - @books.credit } else { 0 }
}

// The denominations that wouldn't come back for want of change, in the currency's order. There are
// none unless money is due. It edits only the planner's scratch space.
pub fn CoinBox.acceptable_coins(edit self) -> List<Value> {
  var values = List<Value>()
  if @charge is some(price) and price > @books.credit {
    for at in 0..@currency.denominations.size {
      value = @currency.denominations[at].value
      if @could_settle_with(value, price) { values.push(value) }
    }
  }

  values
}

// Whether, with this coin in, the tubes could pay the exact change, or short of the price, refund
// the whole credit.
fn CoinBox.could_settle_with(edit self, value: Value, price: Amount) -> Bool {
  due = price - @books.credit
  payout = if value >= due { value - due } else { @books.credit + value }
  at = @tube_for(value) else return @can_pay(payout)

  // The coin is counted in place, since a tick mustn't allocate a copy of the tubes.
  @tubes[at].count += 1
  is_payable = @can_pay(payout)
  @tubes[at].count -= 1
  is_payable
}

// Ends a charge that the credit covers. The change may have gone since its last coin was admitted.
fn CoinBox.settle_charge(edit self, price: Amount) {
  if @can_pay(@books.credit - price) {
    @charge = none
    @books.post(:sold(price))
    @pay_from_plan()
  } else {
    @call_off_charge()
    @pay_next_coin()
  }
}

fn CoinBox.call_off_charge(edit self) {
  if @charge.take() is some(price) { @books.post(:called_off(price)) }
}
