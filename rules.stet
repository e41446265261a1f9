// What one tick does for each rule under "What's proved" in README.md, in the same order.
//
// `tick` claims each of these. `before` is the box as that tick found it, and `self` is the box as
// it was left.

part of coinbox

// Only the coin that was admitted earns credit, as it passes inward, and only once.
spec fn CoinBox.keeps_credit_rule(self, before: CoinBox, reading: Reading) -> Bool {
  gain = before.credit_earned(reading.beams)
  @books.accepted == before.books.accepted + gain and (gain == 0 or @phase is not :admitting(_, _))
}

// When the gate opens is claimed by `decide`.
spec fn CoinBox.keeps_gate_rule(self, before: CoinBox, reading: Reading) -> Bool {
  is_shut_while_covered = @has_seen(reading.coils) and not (@scanner.is_busy() and @is_gate_open)

  // No coin is due for longer than it may take.
  times_passage = if @phase is not :admitting(_, _) {
    true
  } else if before.phase is :idle {
    @is_gate_open and @phase_ticks_left == @settings.passage_ticks - 1
  } else {
    @phase == before.phase and @phase_ticks_left == before.phase_ticks_left - 1
  }

  // Whatever is turned away has its full time to reach the gate, and a stray has its time to land.
  times_approach = @approach_ticks_left == max(0, @approach_ticks_after(before) - 1)
  times_stray = if before.sees_stray(reading.beams) {
    @stray_ticks_left == @settings.sorter_ticks - 1
  } else {
    @stray_ticks_left == max(0, before.stray_ticks_left - 1)
  }

  is_shut_while_covered and times_passage and times_approach and times_stray
}

// A coin that was due is reported with its value, whether or not it passed, and so is all trouble.
spec fn CoinBox.keeps_reports_rule(self, before: CoinBox, reading: Reading) -> Bool {
  reports_pull = not before.exit.sees_pull(reading.beams) or Journal.record(:pulled_back) called
  reports_stray = not before.sees_stray(reading.beams)
    or (Journal.record(:stray_coin) called and before.reports_suspect_tube())
  reports_jam = match before.phase {
    :paying(tube) =>
      tube < @tubes.size and (not @tubes[tube].is_jammed or Journal.record(:jammed(tube)) called)
    else => true
  }

  reports_spill = match reading.fallen_from {
    some(tube) if before.phase != :paying(tube) =>
      tube < @tubes.size and Journal.record(:spilled(@tubes[tube].value)) called
    else => true
  }

  @reports_admitted_coin(before.phase)
    and reports_pull
    and reports_stray
    and reports_jam
    and reports_spill
}

// Every tick that the coils stay covered is counted, and whatever blocked them is returned.
spec fn CoinBox.keeps_blocked_coils_rule(self, before: CoinBox) -> Bool {
  if @scanner.is_busy() {
    @scanner.age == min(before.scanner.age + 1, @settings.blocked_ticks)
  } else {
    not before.scanner.is_blocked() or Journal.record(:returned(none, :unreadable)) called
  }
}

spec fn CoinBox.keeps_routing_rule(self, before: CoinBox, reading: Reading) -> Bool {
  gain = before.credit_earned(reading.beams)
  chooses_route = if gain > 0 {
    is_first_choice(@route, before.tubes, gain)
  } else {
    @route == before.route or before.phase_ticks_left == 0
  }

  // A credited coin is counted where the sorter sends it, and nowhere else. One that falls is taken
  // off its tube.
  counts_cashbox = @cashbox == before.cashbox + if @route is :cashbox { gain } else { 0 }
  counts_tubes = @tubes.size == before.tubes.size and every at, tube in before.tubes {
    @tubes[at].count
      == max(0, tube.count + Int(gain > 0 and @route == :tube(at)) - Int(reading.fallen_from == at))
  }

  // The sorter waits for a credited coin for just as long as it may take to land.
  times_sorter = if gain > 0 {
    @phase is :sorting and @phase_ticks_left == @settings.sorter_ticks - 1
  } else if before.phase is :sorting and before.phase_ticks_left > 0 {
    @phase is :sorting and @phase_ticks_left == before.phase_ticks_left - 1
  } else {
    @phase is not :sorting
  }

  chooses_route and counts_cashbox and counts_tubes and times_sorter
}

// A tube becomes suspect just when a stray heads for it. No tick clears that.
spec fn CoinBox.keeps_suspect_tubes_rule(self, before: CoinBox, reading: Reading) -> Bool {
  @tubes.size == before.tubes.size and every at, tube in before.tubes {
    @tubes[at].is_suspect == (tube.is_suspect or before.sees_stray_for(at, reading.beams))
  }
}

spec fn CoinBox.keeps_ending_a_charge_rule(self, before: CoinBox, reading: Reading) -> Bool {
  // A covered charge is settled on the tick that the sorter goes back, or that the coin that's due
  // is given up on. Locking calls it off, and nothing else in a tick ends it.
  ends_on_time = if before.is_sale_due_despite(reading.beams) {
    @has_settled(before)
  } else if before.exit.sees_pull(reading.beams) {
    @books.sales == before.books.sales and @charge is none and before.reports_called_off()
  } else {
    @books.sales == before.books.sales and @charge == before.charge
  }

  // A coin that has been over the coils during a charge is never admitted with no charge open.
  remembers_charge = @is_coin_for_charge
    == if before.scanner.is_busy() { before.is_coin_for_charge } else { before.charge is not none }

  ends_on_time and remembers_charge and not @has_admitted_late_coin(before)
}

spec fn CoinBox.has_admitted_late_coin(self, before: CoinBox) -> Bool {
  before.phase is :idle and @phase is :admitting(_, _) and @is_coin_for_charge and @charge is none
}

spec fn CoinBox.keeps_no_debt_from_a_charge_rule(self, before: CoinBox, reading: Reading) -> Bool {
  // Nothing is promised of a tick on which a tube spills or turns suspect.
  if reading.fallen_from is not none { return true }
  if before.sees_stray(reading.beams) and before.route is :tube(_) { return true }

  // A coin that's admitted toward a charge passes its test, and goes on passing it while it's due.
  keeps_test = match @phase {
    :admitting(_, value) if @charge is not none =>
      @passes(value) == (before.phase is :idle or before.passes(value))
    else => true
  }

  // So taking it leaves the tubes able to end the charge. That lasts, and the sale leaves no debt.
  gain = before.credit_earned(reading.beams)
  settles = before.is_sale_due_despite(reading.beams)
  keeps_payout = if gain > 0 {
    not before.passes(gain) or @holds_change_or_refund()
  } else if before.holds_change_or_refund() and not before.exit.sees_pull(reading.beams) {
    if settles { @final_debts() == before.books.debts } else { @holds_change_or_refund() }
  } else {
    true
  }

  // The tick also keeps what `change_price` relies on, and takes no charge's change away.
  loses_safety = gain == 0
    and @charge is not none
    and before.is_safe_if_no_coin_comes()
    and not @is_safe_if_no_coin_comes()
  keeps_change = not settles or @tubes == before.tubes

  keeps_test and keeps_payout and not loses_safety and keeps_change
}

// Which tubes may be pushed is claimed by `push`.
spec fn CoinBox.keeps_paying_rule(self, before: CoinBox, reading: Reading) -> Bool {
  // A tube is given up on just when its coin hasn't fallen in time.
  finds_jams = @tubes.size == before.tubes.size and every at, tube in before.tubes {
    @tubes[at].is_jammed
      == (tube.is_jammed or (before.is_overdue(at) and reading.fallen_from != at))
  }

  // Change counts as paid only when it's seen to fall.
  counts_change = if before.phase is :paying(tube) and reading.fallen_from == tube {
    tube < @tubes.size and @books.change == before.books.change + @tubes[tube].value
  } else {
    @books.change == before.books.change
  }

  // A payout leaves no credit behind.
  settles = before.is_sale_due_despite(reading.beams)
  pays_all = if before.phase is :paying(_) or settles {
    @is_paying_all()
  } else {
    @phase is not :paying(_)
  }

  // Each coin gets one push, and only once the coin before it has fallen or been given up on.
  is_wait_over =
    before.phase is :paying(tube) and (reading.fallen_from == tube or before.is_overdue(tube))
  pushes_once = if settles or is_wait_over {
    @has_pushed_once()
  } else {
    Mechanism.push never called
  }

  finds_jams and counts_change and pays_all and pushes_once
}

// A debt is only what the tubes couldn't pay. Nothing adds to it but a jam or a spill.
spec fn CoinBox.keeps_debts_rule(self, before: CoinBox, reading: Reading) -> Bool {
  match before.phase {
    :paying(tube) if reading.fallen_from == tube => @final_debts() == before.final_debts()
    :paying(tube) if before.is_overdue(tube) => @has_planned_since(before.books)
    :paying(_) => @books == before.books
      and @phase == before.phase
      and @phase_ticks_left == before.phase_ticks_left - 1
    else => before.is_sale_due_despite(reading.beams) or @books.debts == before.books.debts
  }
}

// The exit sensor is given every reading, a passage outward locks the box, and a locked box gives
// no credit.
spec fn CoinBox.keeps_locking_rule(self, before: CoinBox, reading: Reading) -> Bool {
  @exit.seen == (if reading.beams == :neither { [] } else { before.exit.seen + [reading.beams] })
    and @is_locked == (before.is_locked or before.exit.sees_pull(reading.beams))
    and (not before.is_locked or @books.accepted == before.books.accepted)
}

// The value of the coin that's due, if these beams show that it has passed inward, or else 0.
spec fn CoinBox.credit_earned(self, beams: Beams) -> Int {
  if @phase is :admitting(_, value) and @exit.confirms(beams) { value } else { 0 }
}
