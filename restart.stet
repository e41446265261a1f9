// Starting a box from the figures that an earlier one showed, as after a power cut.

part of coinbox

// All that has to outlast a power cut. A saved copy that has lost any field can't be read.
pub data Figures {
  accepted: Amount,
  sales: Amount,
  change: Amount,
  credit: Amount,
  debts: Amount,
  cashbox: Amount,
  is_locked: Bool,
  tubes: List<Tube>,
}

// How the figures are saved. No field has a default, as a Tube's do, so that a damaged copy isn't
// read as owing nothing, as unlocked, or with a tube back in use.
pub data SavedFigures {
  accepted: Amount,
  sales: Amount,
  change: Amount,
  credit: Amount,
  debts: Amount,
  cashbox: Amount,
  is_locked: Bool,
  tubes: List<SavedTube>,
}

pub data SavedTube { value: Value, capacity: u8, count: u8, is_jammed: Bool, is_suspect: Bool }
  where count <= capacity

pub Figures is StandIn {
  fn stand_in(self) -> SavedFigures {
    SavedFigures {
      accepted: @accepted,
      sales: @sales,
      change: @change,
      credit: @credit,
      debts: @debts,
      cashbox: @cashbox,
      is_locked: @is_locked,
      tubes: @tubes.map(tube => {
        Tube { value, capacity, count, is_jammed, is_suspect } = tube
        SavedTube { value, capacity, count, is_jammed, is_suspect }
      }),
    }
  }

  fn from_stand_in(take saved: SavedFigures) -> Figures? {
    Figures {
      accepted: saved.accepted,
      sales: saved.sales,
      change: saved.change,
      credit: saved.credit,
      debts: saved.debts,
      cashbox: saved.cashbox,
      is_locked: saved.is_locked,
      tubes: saved.tubes.map(tube => {
        SavedTube { value, capacity, count, is_jammed, is_suspect } = tube
        Tube { value, capacity, count, is_jammed, is_suspect }
      }),
    }
  }
}

pub type RestartError = unbalanced | cashbox_over_accepted

RestartError is Shown {
  fn text(self) -> Text {
    match self {
      :unbalanced => "the money accepted isn't the sum of the sales, change, credit and debts"
      :cashbox_over_accepted => "the cashbox is more than the money accepted"
    }
  }
}

// Save these after any call that reports an event, and after each of the attendant's calls.
pub fn CoinBox.figures(self) -> Figures {
  Figures {
    accepted: @books.accepted,
    sales: @books.sales,
    change: @books.change,
    credit: @books.credit,
    debts: @books.debts,
    cashbox: @cashbox,
    is_locked: @is_locked,
    tubes: @tubes,
  }
}

// The box starts idle and with no charge, so what was left of a payout or paid toward a charge is
// credit.
pub fn CoinBox.restart(take currency: Currency, figures: Figures, settings: Settings) -> CoinBox
    fails RestartError uses nothing {
  claim if figures.accepted != figures.sales + figures.change + figures.credit + figures.debts {
    fails :unbalanced
  } else if figures.cashbox > figures.accepted {
    fails :cashbox_over_accepted
  } else {
    succeeds
  }

  claim if succeeds { result.figures() == figures and result.phase is :idle }
  claim if succeeds { result.charge is none }
  claim if succeeds { result.currency == currency and result.settings == settings }

  accounts = Books.from_figures(figures) else fail :unbalanced
  if figures.cashbox > figures.accepted { fail :cashbox_over_accepted }

  CoinBox {
    ..CoinBox.new(currency, figures.tubes, settings),
    books: accounts,
    cashbox: figures.cashbox,
    is_locked: figures.is_locked,
  }
}

spec fn CoinBox.has_same_figures(self, other: CoinBox) -> Bool {
  @books == other.books
    and @cashbox == other.cashbox
    and @is_locked == other.is_locked
    and @tubes == other.tubes
}
