// A driver for a coin mechanism that takes payments and gives change.
//
// Call `tick` with each reading of the sensors. It never waits, and the box does one thing at a
// time: it has at most one coin on its way in or out.

pub module

part acceptor, attendant, charge, journal, mechanism, payout, restart, rules

import ./books
import ./change
import ./currency
import ./exit_sensor
import ./trace

pub type Sample = trace.Sample
pub type Threshold = trace.Threshold
pub type Features = trace.Features

pub type Currency = currency.Currency
pub type Denomination = currency.Denomination
pub type Value = currency.Value
pub type Window = currency.Window
pub type Teaching = currency.Teaching
pub type LearnError = currency.LearnError
pub type Match = currency.Match

pub type Amount = change.Amount
pub type Tube = change.Tube

pub type Beams = exit_sensor.Beams
pub type Books = books.Books

type Phase =
  | idle
  | admitting(Features, Value)  // The gate was opened for this coin, which has no credit yet.
  | sorting                     // A coin that got credit hasn't landed yet.
  | paying(Size)                // This tube was pushed, and its coin hasn't fallen yet.

// Its claims are headed by the names of README.md's rules. They say what always holds, and which
// calls may change what. How a call changes it is claimed on that call.
pub type CoinBox {
  settings: Settings,
  pub readonly currency: Currency,
  pub readonly books: Books,
  pub readonly tubes: List<Tube>,

  // The worth of the credited coins that are in the cashbox.
  pub readonly cashbox: Amount = 0,

  // A coin was pulled back out, so the credit can't be trusted until an attendant has looked.
  pub readonly is_locked: Bool = false,

  // The price of the charge that's open, if one is.
  pub readonly charge: Amount? = none,

  // The coin that's over the coils was meant for a charge, since one has been open while it was
  // there. If that has ended by the time the coin is judged, the coin comes back.
  is_coin_for_charge: Bool = false,

  scanner: trace.Scanner,
  exit: exit_sensor.ExitSensor,
  planner: change.Planner,
  is_gate_open: Bool = false,  // What the gate was last told.
  route: Route = :cashbox,     // Where the sorter was last told to lead.
  phase: Phase = :idle,
  phase_ticks_left: u32 = 0,

  // Until this runs out, a coin that was turned away may still be in front of the gate.
  approach_ticks_left: u32 = 0,

  // Until this runs out, a stray may still be on its way to the sorter.
  stray_ticks_left: u32 = 0,
}
  claim @planner.is_for(@tubes) and @scanner.threshold == @settings.threshold
  claim @scanner.blocked_ticks == @settings.blocked_ticks
  claim every method { @settings == old @settings and @currency == old @currency }

  // Credit, Paying and Ending a charge: what has to hold in each phase.
  claim @allows(@phase)

  // Books: each account has its own way in, and whatever changes one reports it.
  claim @cashbox <= @books.accepted
  claim every method { is_reported(old @books, @books, Journal.record.calls) }
  claim every method except [tick, watch_exit, take_coin, cancel_credit] {
    @books.accepted == old @books.accepted
  }
  claim every method except [tick, watch_tubes, repay] { @books.change == old @books.change }
  claim every method except [sell, open_charge, change_price, sell_at_new_price] {
    @books.sales == old @books.sales or ((old self).is_covered() and @charge is none)
  }
  claim every pub method except [tick, sell, open_charge, change_price, refund, repay] {
    @books.debts == old @books.debts
  }

  // The gate: only `decide` opens it, and it's open only while a coin is due. Nothing cuts short
  // the wait behind a coin that was turned away, or behind a stray.
  claim if @is_gate_open { @phase is :admitting(_, _) }
  claim every method {
    @is_gate_open == gate_after(old @is_gate_open, Mechanism.set_gate.calls)
  }
  claim every method except [tick, watch_coils, decide] {
    Mechanism.set_gate(true) never called and (old @is_gate_open or not @is_gate_open)
  }
  claim every pub method except [tick] { @approach_ticks_left == old @approach_ticks_left }
  claim every pub method except [tick] { @stray_ticks_left == old @stray_ticks_left }

  // Reports: whatever leaves the coils gets one. These helpers each do only part of that.
  claim every method except [decide, turn_away, begin, give_up_on_coin, go_idle_or_settle_charge] {
    @answers_each_coin(old self, Journal.record.calls)
  }

  // Blocked coils: only a reading blocks them, which is reported then, once, and at no other time.
  claim every method except [tick, watch_coils] { @scanner == old @scanner }
  claim every method { @reports_blockage(old self, Journal.record.calls) }

  // Routing, and Suspect tubes: the sorter leads to the cashbox, except for a coin that got credit.
  // The stock changes only when a coin moves, or the attendant says so.
  claim if @route is :tube(at) { @phase is :sorting and at < @tubes.size }
  claim every method {
    @route == route_after(old @route, Mechanism.set_sorter.calls)
  }
  claim every pub method except [tick] { @route == old @route }
  claim every pub method except [tick, restock] { @tubes == old @tubes }
  claim every pub method except [tick, empty_cashbox] { @cashbox == old @cashbox }

  // Opening a charge: nothing else changes its price or ends it. While it stays open, only a tick
  // changes its credit, the tubes or what's moving.
  claim every method except [open_charge, change_price] {
    @charge == old @charge or @charge is none
  }
  claim every pub method except [tick, open_charge, change_price, refund] { @charge == old @charge }
  claim every pub method except [tick] {
    if old @charge is not none and @charge is not none {
      @tubes == old @tubes and @books.credit == old @books.credit and @phase == old @phase
    }
  }

  // Ending a charge: that's reported once, and remembered for the coin that's over the coils. A
  // coin that's admitted toward a charge keeps it open for as long as it's due.
  claim every method except [sell, open_charge] {
    @reports_end_once(old self, Journal.record.calls)
  }
  claim if @charge is not none { @is_coin_for_charge }
  claim every method except [tick] {
    @is_coin_for_charge == (old @is_coin_for_charge or @charge is not none)
  }
  claim every pub method {
    if old @charge is not none and @phase is :admitting(_, _) { @charge is not none }
  }

  // Paying: nothing else pushes a tube. Only a tick ends a coin's movement, or counts down to that.
  claim every pub method except [tick, sell, open_charge, change_price, refund] {
    Mechanism.push never called
  }
  claim every pub method except [tick] {
    old @phase is :idle or (@phase == old @phase and @phase_ticks_left == old @phase_ticks_left)
  }

  // Locking: only a reading locks the box, and only `unlock` unlocks it. Meanwhile it admits
  // nothing, and has no charge open, so unlocking it can't lead to a sale.
  claim every method except [tick, watch_exit] { identical(@exit, old @exit) }
  claim every pub method except [tick, unlock] { @is_locked == old @is_locked }
  claim every method { not old @is_locked or Mechanism.set_gate(true) never called }
  claim if @is_locked { @charge is none }

  // Restarts: only an attendant changes the figures unreported, so a program knows when to save.
  claim every pub method except [restock, empty_cashbox, unlock] {
    if Journal.record never called { @has_same_figures(old self) }
  }

// Each tube's count has to be the number of coins that it really holds.
pub fn CoinBox.new(take currency: Currency, take tubes: List<Tube>, settings: Settings) -> CoinBox {
  claim result.currency == currency and result.tubes == tubes and result.settings == settings
  claim result.books.accepted == 0 and result.cashbox == 0
  claim result.phase is :idle and not result.is_locked and result.charge is none

  CoinBox {
    settings,
    currency,
    books: Books.new(),
    planner: change.Planner.new(tubes),
    tubes,
    scanner: trace.Scanner.new(settings.threshold, settings.blocked_ticks),
    exit: exit_sensor.ExitSensor.new(),
  }
}

// Whether a coin is on its way in or out.
pub fn CoinBox.is_busy(self) -> Bool { @phase is not :idle }

// Whether something has been over the coils for `blocked_ticks` in a row, and still is.
pub fn CoinBox.are_coils_blocked(self) -> Bool {
  claim result == (@scanner.age >= @settings.blocked_ticks)

  @scanner.is_blocked()
}

// Call this at a steady rate. All of the settings' times are counted in these calls.
pub fn CoinBox.tick(edit self, reading: Reading) uses Journal, Mechanism {
  require if reading.fallen_from is some(tube) { tube < @tubes.size }

  // Each of these is named for a rule in README.md, and is written out in rules.stet.
  claim @keeps_credit_rule(old self, reading)
  claim @keeps_gate_rule(old self, reading)
  claim @keeps_reports_rule(old self, reading)
  claim @keeps_blocked_coils_rule(old self)
  claim @keeps_routing_rule(old self, reading)
  claim @keeps_suspect_tubes_rule(old self, reading)
  claim @keeps_ending_a_charge_rule(old self, reading)
  claim @keeps_no_debt_from_a_charge_rule(old self, reading)
  claim @keeps_paying_rule(old self, reading)
  claim @keeps_debts_rule(old self, reading)
  claim @keeps_locking_rule(old self, reading)

  // Reports: no trouble is reported that didn't happen.
  claim before Journal.record(event) { (old self).has_grounds_for(event, reading) }

  // The gate, and Paying: nothing goes around the helpers whose claims say when those may move.
  claim never uses Mechanism.set_gate except [CoinBox.decide, CoinBox.shut_gate]
  claim never uses Mechanism.push except [CoinBox.push]

  // If the coils were clear, this reading may be a new coin's first. It's meant for any charge
  // that's open now, so that's noted before a later step can end the charge.
  if not @scanner.is_busy() { @is_coin_for_charge = @charge is not none }

  // The exit comes before the countdown, so that a stray counts on the tick that the sorter goes
  // back. The steps between the stages keep the proof from searching all four at once.
  @watch_exit(reading.beams)
  @watch_coils(reading.coils)
  prove is_reported(old @books, @books, Journal.record.calls)
  prove @answers_each_coin(old self, Journal.record.calls)
  prove @reports_end_once(old self, Journal.record.calls)
  prove @reports_blockage(old self, Journal.record.calls)
  prove @is_sale_due() == (old self).is_sale_due_despite(reading.beams)
  if reading.fallen_from is some(tube) { @watch_tubes(tube) }
  prove is_reported(old @books, @books, Journal.record.calls)
  prove @answers_each_coin(old self, Journal.record.calls)
  prove @reports_end_once(old self, Journal.record.calls)
  prove @reports_blockage(old self, Journal.record.calls)
  prove @is_sale_due() == (old self).is_sale_due_despite(reading.beams)
  @count_down()
}

fn CoinBox.begin(edit self, phase: Phase, ticks: Ticks) {
  proved require @allows(phase) and not @is_gate_open and @route is :cashbox

  @phase = phase
  @phase_ticks_left = ticks
}

fn CoinBox.count_down(edit self) {
  claim @route == old @route or old @phase_ticks_left == 0
  claim if old @phase_ticks_left == 0 { @phase is :idle | :paying(_) } else { @phase == old @phase }
  claim old @phase is :paying(_) or @tubes == old @tubes
  claim @tubes.size == old @tubes.size and every at, tube in old @tubes {
    @tubes[at] == Tube { ..tube, is_jammed: tube.is_jammed or (old self).is_overdue(at) }
  }

  claim @reports_admitted_coin(old @phase)
  claim if old @phase is :paying(tube) and old @phase_ticks_left == 0 {
    @has_pushed_once() and Journal.record(:jammed(tube)) called
  } else if (old self).is_sale_due() {
    @has_pushed_once()
  } else {
    Mechanism.push never called
  }

  claim @approach_ticks_left == max(0, old @approach_ticks_left - 1)
  claim @stray_ticks_left == max(0, old @stray_ticks_left - 1)
  claim old @phase_ticks_left == 0 or @phase_ticks_left == old @phase_ticks_left - 1
  claim old @phase_ticks_left == 0 or @is_gate_open == old @is_gate_open
  claim if old @phase is :paying(_) and old @phase_ticks_left == 0 {
    @has_planned_since(old @books)
  } else if (old self).is_sale_due() {
    @has_settled(old self)
  } else {
    @books == old @books and @phase == if old @phase_ticks_left == 0 { :idle } else { old @phase }
  }

  claim (old self).is_sale_due() or (@charge == old @charge and @books.sales == old @books.sales)

  if @approach_ticks_left > 0 { @approach_ticks_left -= 1 }
  if @stray_ticks_left > 0 { @stray_ticks_left -= 1 }
  if @phase_ticks_left > 0 {
    @phase_ticks_left -= 1
    return
  }

  match @phase {
    :idle => {}
    :admitting(_, value) => {
      @give_up_on_coin(value)
      @go_idle_or_settle_charge()
    }
    :sorting => {
      @send_sorter_back()
      @go_idle_or_settle_charge()
    }
    :paying(tube) => @give_up_on_tube(tube)
  }
}

// The coin that's being let in matches exactly one denomination, the box isn't locked, and no stray
// is ahead of it, to land in its tube. The coin that's being paid is in a tube that works, and is
// worth no more than the credit. No charge is open during a payout, and one that's covered stays
// open only while a coin is on its way in.
spec fn CoinBox.allows(self, phase: Phase) -> Bool {
  match phase {
    :idle => not @is_covered()
    :sorting => true
    :admitting(coin, value) =>
      @currency.matches_only(coin, value) and not @is_locked and @stray_ticks_left == 0
    :paying(tube) =>
      tube < @tubes.size and can_push(@tubes[tube], @books.credit) and @charge is none
  }
}

spec fn can_push(tube: Tube, credit: Int) -> Bool {
  tube.count > 0 and not tube.is_jammed and not tube.is_suspect and tube.value <= credit
}
