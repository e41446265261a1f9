// A charge is a price that the box is told first, and then sees through as the coins go in.

part of coinbox

// Opens a charge, which a later tick sells once a coin has covered the price. If the credit covers
// it already, this is just `sell`, and no charge opens.
pub fn CoinBox.open_charge(edit self, price: Amount) fails Refusal uses Journal, Mechanism {
  @check_ready()
  if @charge is not none { fail :charge_open }
  if price <= @books.credit { return @sell(price) }

  @charge = price
}

// Ends a charge that the credit covers. The change may have gone since its last coin was admitted.
fn CoinBox.settle_charge(edit self, price: Amount) {
  if @can_pay(@books.credit - price) {
    @charge = none
    @books.post(:sold(price))
    @pay_from_plan()
  } else {
    @call_off_charge()
    @pay_next_coin()
  }
}

fn CoinBox.call_off_charge(edit self) {
  if @charge.take() is some(price) { @books.post(:called_off(price)) }
}
