// What an attendant does with the box open.

part of coinbox

pub type ServiceError =
  | busy
  | over_capacity
  | more_than_owed
  | charge_open
  | not_locked
  | cashbox_not_empty
  | more_than_credit

ServiceError is Shown {
  fn text(self) -> Text {
    match self {
      :busy => "a coin is on its way in or out"
      :over_capacity => "the tube can't hold that many coins"
      :more_than_owed => "the amount is more than the debts"
      :charge_open => "a charge is open"
      :not_locked => "the box isn't locked"
      :cashbox_not_empty => "the cashbox has to be emptied and counted first"
      :more_than_credit => "the amount is more than the credit"
    }
  }
}

// Records that a tube has been cleared of any jam and any wrong coins, and now holds `count` coins.
pub fn CoinBox.restock(edit self, tube: Size, count: Size) fails ServiceError {
  require tube < @tubes.size
  spec was = old @tubes[tube]
  claim fails == (old @phase is not :idle or old @charge is not none or count > was.capacity)
  claim @tubes
    == if fails {
      old @tubes
    } else {
      (old @tubes).with_item_at(tube, Tube {
        ..was,
        count: u8(count),
        is_jammed: false,
        is_suspect: false,
      })
    }

  if @is_busy() { fail :busy }
  if @charge is not none { fail :charge_open }
  if count > @tubes[tube].capacity { fail :over_capacity }
  @tubes[tube].count = u8(count)
  @tubes[tube].is_jammed = false
  @tubes[tube].is_suspect = false
}

// Records that the cashbox has been emptied, and returns what it should have held.
pub fn CoinBox.empty_cashbox(edit self) -> Amount fails ServiceError {
  claim if old @phase is :idle {
    succeeds and result == old @cashbox and @cashbox == 0
  } else {
    fails and @cashbox == old @cashbox
  }

  if @is_busy() { fail :busy }
  replace(edit @cashbox, 0)
}

// Records that this much of the debts has been paid by hand.
pub fn CoinBox.repay(edit self, amount: Amount) fails ServiceError uses Journal {
  claim fails == (amount > old @books.debts)
  claim @books.debts == old @books.debts - if succeeds { amount } else { 0 }
  claim @books.credit == old @books.credit

  if amount > @books.debts { fail :more_than_owed }
  @books.post(:repaid(amount))
}

// Takes back credit that has no coin behind it, as when one was pulled out. The cashbox has to be
// emptied first, since its total may count that coin too.
pub fn CoinBox.cancel_credit(edit self, amount: Amount) fails ServiceError uses Journal {
  claim if not old @is_locked {
    fails :not_locked
  } else if old @phase is not :idle {
    fails :busy
  } else if old @cashbox != 0 {
    fails :cashbox_not_empty
  } else if amount > old @books.credit {
    fails :more_than_credit
  } else {
    succeeds
  }

  // It takes just the amount that it reports, and changes nothing else.
  spec taken = if succeeds { amount } else { 0 }
  claim @books.credit == old @books.credit - taken
  claim @books.accepted == old @books.accepted - taken and @books.debts == old @books.debts
  claim identical(self, CoinBox { ..old self, books: @books })
  claim Journal.record.calls.size == Int(succeeds)
  claim if succeeds { Journal.record(:credit_cancelled(amount)) called }

  if not @is_locked { fail :not_locked }
  if @is_busy() { fail :busy }
  if @cashbox > 0 { fail :cashbox_not_empty }
  if amount > @books.credit { fail :more_than_credit }
  @books.post(:credit_cancelled(amount))
}

// The coin that was pulled out may still be counted, and still has its credit. So first check the
// cashbox against `empty_cashbox`, count and `restock` the tubes, and call `cancel_credit`.
pub fn CoinBox.unlock(edit self) {
  claim identical(self, CoinBox { ..old self, is_locked: false })

  @is_locked = false
}
