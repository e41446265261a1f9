// Starting a box from the figures that an earlier one showed, as after a power cut.

part of coinbox

// All that has to outlast a power cut. No field has a default, so that a saved copy which has lost
// one isn't read as owing nothing, or as unlocked.
pub data Figures {
  accepted: Amount,
  sales: Amount,
  change: Amount,
  credit: Amount,
  debts: Amount,
  cashbox: Amount,
  is_locked: Bool,
  tubes: List<Tube>,
}

pub type RestartError = unbalanced | cashbox_over_accepted

RestartError is Shown {
  fn text(self) -> Text {
    match self {
      :unbalanced => "the money accepted isn't the sum of the sales, change, credit and debts"
      :cashbox_over_accepted => "the cashbox is more than the money accepted"
    }
  }
}

// Save these after any call that reports an event, and after each of the attendant's calls.
pub fn CoinBox.figures(self) -> Figures {
  Figures {
    accepted: @books.accepted,
    sales: @books.sales,
    change: @books.change,
    credit: @books.credit,
    debts: @books.debts,
    cashbox: @cashbox,
    is_locked: @is_locked,
    tubes: @tubes,
  }
}

// The box starts idle and with no charge, so what was left of a payout or paid toward a charge is
// credit.
pub fn CoinBox.restart(take currency: Currency, figures: Figures, settings: Settings) -> CoinBox
    fails RestartError uses nothing {
  claim if figures.accepted != figures.sales + figures.change + figures.credit + figures.debts {
    fails :unbalanced
  } else if figures.cashbox > figures.accepted {
    fails :cashbox_over_accepted
  } else {
    succeeds
  }

  claim if succeeds { result.figures() == figures and result.phase is :idle }
  claim if succeeds { result.charge is none }
  claim if succeeds { result.currency == currency and result.settings == settings }

  accounts = Books.from_figures(figures) else fail :unbalanced
  if figures.cashbox > figures.accepted { fail :cashbox_over_accepted }

  CoinBox {
    ..CoinBox.new(currency, figures.tubes, settings),
    books: accounts,
    cashbox: figures.cashbox,
    is_locked: figures.is_locked,
  }
}
