// What an attendant does with the box open.

part of coinbox

pub type ServiceError = busy | over_capacity | more_than_owed | charge_open

ServiceError is Shown {
  fn text(self) -> Text {
    match self {
      :busy => "a coin is on its way in or out"
      :over_capacity => "the tube can't hold that many coins"
      :more_than_owed => "the amount is more than the debts"
      :charge_open => "a charge is open"
    }
  }
}

// Records that a tube has been cleared of any jam and any wrong coins, and now holds `count` coins.
pub fn CoinBox.restock(edit self, tube: Size, count: Size) fails ServiceError {
  require tube < @tubes.size
  spec was = old @tubes[tube]
  claim fails == (old @phase is not :idle or old @charge is not none or count > was.capacity)
  claim @tubes
    == if fails {
      old @tubes
    } else {
      (old @tubes).with_item_at(tube, Tube {
        ..was,
        count: u8(count),
        is_jammed: false,
        is_suspect: false,
      })
    }

  if @is_busy() { fail :busy }
  if @charge is not none { fail :charge_open }
  if count > @tubes[tube].capacity { fail :over_capacity }
  @tubes[tube].count = u8(count)
  @tubes[tube].is_jammed = false
  @tubes[tube].is_suspect = false
}

// Records that the cashbox has been emptied, and returns what it should have held.
pub fn CoinBox.empty_cashbox(edit self) -> Amount fails ServiceError {
  claim if old @phase is :idle {
    succeeds and result == old @cashbox and @cashbox == 0
  } else {
    fails and @cashbox == old @cashbox
  }

  if @is_busy() { fail :busy }
  replace(edit @cashbox, 0)
}

// Records that this much of the debts has been paid by hand.
pub fn CoinBox.repay(edit self, amount: Amount) fails ServiceError uses Journal {
  claim fails == (amount > old @books.debts)
  claim @books.debts == old @books.debts - if succeeds { amount } else { 0 }
  claim @books.credit == old @books.credit

  if amount > @books.debts { fail :more_than_owed }
  @books.post(:repaid(amount))
}

// The credit stays as it is. The coin that was pulled out may still be counted in a tube, so count
// them and call `restock`.
pub fn CoinBox.unlock(edit self) {
  claim identical(self, CoinBox { ..old self, is_locked: false })

  @is_locked = false
}
