// A coin's way in: decide before it reaches the gate, confirm that it passed, and then route it.

part of coinbox

fn CoinBox.watch_coils(edit self, sample: Sample) {
  claim @books == old @books and @tubes == old @tubes
  claim if @phase == old @phase {
    @phase_ticks_left == old @phase_ticks_left
  } else {
    @has_just_admitted(old self)
  }

  claim @has_seen(sample) and not (@scanner.is_busy() and @is_gate_open)
  claim @approach_ticks_left == @approach_ticks_after(old self)
  claim @keeps_blocked_coils_rule(old self)

  // What's judged is the coin that was measured, and each one is.
  claim before CoinBox.decide(_, coin) { trace.Scanner.feed returned some(:coin(coin)) }
  claim after trace.Scanner.feed(_, _) returned some(:coin(_)) { CoinBox.decide called }

  was_blocked = @are_coils_blocked()
  match @scanner.feed(sample) {
    some(:coin(coin)) => @decide(coin)
    some(:unreadable) => @turn_away(none, :unreadable)
    none => if @scanner.is_busy() {
      // Whatever is over the coils mustn't follow another coin in, even if that one comes back too.
      @shut_gate()
      if @are_coils_blocked() and not was_blocked { @books.post(:coils_blocked) }
    }
  }
}

fn CoinBox.decide(edit self, coin: trace.Coin) {
  // The gate opens for just the coins that should be admitted.
  claim before Mechanism.set_gate(_) { (old self).should_admit(coin) }
  claim if (old self).should_admit(coin) {
    @has_just_admitted(old self) and @phase is :admitting(features, _) and features == coin.features
  } else {
    @phase == old @phase
      and @phase_ticks_left == old @phase_ticks_left
      and @approach_ticks_left == @settings.approach_ticks
  }

  claim @books == old @books and @tubes == old @tubes

  // Any other is reported once as returned, with its value if it matches exactly one denomination.
  claim Journal.record.calls.count(call => is_answer(call.args.event)) == Int(@phase == old @phase)
  claim before Journal.record(event) {
    event is :returned(worth, _)
      and if worth is some(known) {
        (old @currency).matches_only(coin.features, known)
      } else {
        (old @currency).match_count(coin.features) != 1
      }
  }

  // A coin that passes a charge's test isn't turned away for want of change.
  claim before Journal.record(event) {
    if event is :returned(some(known), :no_exact_change) {
      old @charge is not none and not (old self).passes(known)
    }
  }

  value = match @currency.recognize(coin.features) {
    :one(only) => only
    :unknown => return @turn_away(none, :unknown)
    :ambiguous => return @turn_away(none, :ambiguous)
  }

  if @reason_to_reject(value, coin) is some(reason) { return @turn_away(value, reason) }

  Mechanism.set_gate(true)
  @begin(:admitting(coin.features, value), @settings.passage_ticks)
  @is_gate_open = true
}

fn CoinBox.reason_to_reject(edit self, value: Value, coin: trace.Coin) -> Rejection? {
  if @is_locked { return :locked }
  if @is_busy() { return :busy }
  if @approach_ticks_left > 0 or @stray_ticks_left > 0 { return :crowded }
  if not @exit.is_clear() { return :exit_blocked }
  if ticks_to_gate(coin, @settings) < @settings.gate_ticks { return :too_fast }
  if @charge is some(price) and not @can_pay_change_or_refund(value, price) {
    return :no_exact_change
  }

  if @charge is none and (@settings.needs_charge or @is_coin_for_charge) { return :no_charge_open }
  none
}

// The least time that the coin's leading edge can take to reach the gate, at the speed that it had.
// It may have reached the rear coil up to a tick before it was seen there, which would make it both
// faster and further on.
fn ticks_to_gate(coin: trace.Coin, settings: Settings) -> Int {
  (Int(coin.gap_ticks) - 1) * settings.gate_distance / settings.coil_gap - coin.rear_ticks - 1
}

fn CoinBox.turn_away(edit self, value: Value?, reason: Rejection) {
  @approach_ticks_left = @settings.approach_ticks
  @books.post(:returned(value, reason))
}

fn CoinBox.watch_exit(edit self, beams: Beams) {
  spec is_pulled = (old @exit).sees_pull(beams)
  claim @exit.seen == if beams == :neither { [] } else { old @exit.seen + [beams] }
  claim @is_locked == (old @is_locked or is_pulled)
  claim @reports_admitted_coin(old @phase)
  claim if (old self).sees_stray(beams) {
    Journal.record(:stray_coin) called and @stray_ticks_left == @settings.sorter_ticks
  } else {
    @stray_ticks_left == old @stray_ticks_left
  }

  claim if (old self).sees_stray(beams) { (old self).reports_suspect_tube() }
  claim if is_pulled {
    Journal.record(:pulled_back) called and (old self).reports_called_off()
  }

  claim @charge == if is_pulled { none } else { old @charge }
  claim if old @phase is :admitting(_, value) and (old @exit).confirms(beams) {
    @books.accepted == old @books.accepted + value
      and @books.credit == old @books.credit + value
      and @books.debts == old @books.debts
      and @has_stored(value, old self)
  } else {
    @books == old @books
      and (@tubes == old @tubes or ((old self).sees_stray(beams) and old @route is :tube(_)))
      and @tubes.size == old @tubes.size
      and (every at, tube in old @tubes {
        @tubes[at]
          == Tube { ..tube, is_suspect: tube.is_suspect or (old self).sees_stray_for(at, beams) }
      })
      and @cashbox == old @cashbox
      and @route == old @route
      and @phase_ticks_left == old @phase_ticks_left
      and @phase == if old @phase is :admitting(_, _) and is_pulled { :idle } else { old @phase }
  }

  match @exit.feed(beams) {
    none => {}
    some(:inward) => if @phase is :admitting(_, value) { @take_coin(value) } else { @note_stray() }
    some(:outward) => @lock()
  }
}

fn CoinBox.note_stray(edit self) {
  proved require @phase is not :admitting(_, _)

  @stray_ticks_left = @settings.sorter_ticks
  @books.post(:stray_coin)
  if @route is :tube(at) and not @tubes[at].is_suspect {
    @tubes[at].is_suspect = true
    @books.post(:suspect(at))
  }
}

// A coin that's being sorted or paid carries on, but one that's due can no longer earn credit.
fn CoinBox.lock(edit self) {
  if @phase is :admitting(_, value) {
    @give_up_on_coin(value)
    @phase = :idle
  }

  @books.post(:pulled_back)
  if @charge.take() is some(price) { @books.post(:called_off(price)) }
  @is_locked = true
}

fn CoinBox.take_coin(edit self, value: Value) {
  proved require @phase is :admitting(_, admitted) and admitted == value
  claim @books.accepted == old @books.accepted + value and Journal.record(:credited(value)) called
  claim @has_stored(value, old self)

  @shut_gate()
  @begin(:sorting, @settings.sorter_ticks)
  if @tube_for(value) is some(at) {
    Mechanism.set_sorter(:tube(at))
    @route = :tube(at)
    @tubes[at].count += 1
  } else {
    @cashbox += value
  }

  @books.post(:credited(value))
}

// The tube that such a coin would be sent to, or none for the cashbox.
fn CoinBox.tube_for(self, value: Value) -> Size? {
  @tubes.find_where(tube => tube.has_room_for(value))
}

// The sorter rests on the cashbox, to keep stray coins out of the tubes.
fn CoinBox.send_sorter_back(edit self) {
  proved require @phase is :sorting
  claim identical(self, CoinBox { ..old self, route: :cashbox })
  claim Journal.record never called and Mechanism.push never called

  Mechanism.set_sorter(:cashbox)
  @route = :cashbox
}

fn CoinBox.give_up_on_coin(edit self, value: Value) {
  proved require @phase is :admitting(_, admitted) and admitted == value
  claim Journal.record.calls.size == 1 and Journal.record(:unconfirmed(value)) called
  claim identical(self, CoinBox { ..old self, is_gate_open: false })

  @shut_gate()
  @books.post(:unconfirmed(value))
}

fn CoinBox.shut_gate(edit self) {
  if @is_gate_open { Mechanism.set_gate(false) }
  @is_gate_open = false
}

// The coin is known and wanted, nothing is in its way, and the gate will have opened when it gets
// there. The last line compares distances for the fastest coin that could have given these times.
spec fn CoinBox.should_admit(self, coin: trace.Coin) -> Bool {
  @currency.match_count(coin.features) == 1
    and @currency.recognize(coin.features) is :one(value)
    and (if @charge is none {
      not @settings.needs_charge and not @is_coin_for_charge
    } else {
      @passes(value)
    })
    and @phase is :idle
    and not @is_locked
    and @approach_ticks_left == 0
    and @stray_ticks_left == 0
    and @exit.seen.is_empty()
    and (coin.rear_ticks + 1 + @settings.gate_ticks) * @settings.coil_gap
      <= (coin.gap_ticks - 1) * @settings.gate_distance
}

spec fn CoinBox.has_just_admitted(self, before: CoinBox) -> Bool {
  before.phase is :idle
    and @phase is :admitting(_, value)
    and (if before.charge is none { not before.is_coin_for_charge } else { before.passes(value) })
    and @is_gate_open
    and @phase_ticks_left == @settings.passage_ticks
}

// Something has passed inward, and no coin was due.
spec fn CoinBox.sees_stray(self, beams: Beams) -> Bool {
  @exit.confirms(beams) and @phase is not :admitting(_, _)
}

// A stray has passed while the sorter leads to this tube.
spec fn CoinBox.sees_stray_for(self, tube: Int, beams: Beams) -> Bool {
  @sees_stray(beams) and @route is :tube(at) and at == tube
}

// Any tube that the sorter leads to is reported as suspect, unless it already was.
spec fn CoinBox.reports_suspect_tube(self) -> Bool {
  match @route {
    :tube(at) => @tubes[at].is_suspect or Journal.record(:suspect(at)) called
    :cashbox => true
  }
}

// A trace begins when either coil is covered, and is over when both are clearly uncovered.
spec fn CoinBox.has_seen(self, sample: Sample) -> Bool {
  level = max(sample.front, sample.rear)
  if @scanner.is_busy() { level >= @settings.threshold / 2 } else { level < @settings.threshold }
}

spec fn CoinBox.reports_blockage(self, before: CoinBox, reports: [CallOf<Journal.record>]) -> Bool {
  reports.count(call => call.args.event is :coils_blocked)
    == Int(@scanner.is_blocked() and not before.scanner.is_blocked())
}

// Each coin that was due, or has just left the coils, is now either due or in one of these reports.
spec fn CoinBox.answers_each_coin(
  self,
  before: CoinBox,
  reports: [CallOf<Journal.record>],
) -> Bool {
  Int(before.phase is :admitting(_, _)) + Int(@has_ended_trace(before))
    == Int(@phase is :admitting(_, _)) + reports.count(call => is_answer(call.args.event))
}

spec fn is_answer(event: Event) -> Bool {
  event is :credited(_) | :returned(_, _) | :unconfirmed(_)
}

// A coin that's no longer due is never said to have come back, since the box can't be sure of that.
spec fn CoinBox.reports_admitted_coin(self, before: Phase) -> Bool {
  if before is :admitting(_, value) and @phase != before {
    Journal.record(:credited(value)) called or Journal.record(:unconfirmed(value)) called
  } else {
    true
  }
}

// The coin is counted in the one place that the sorter leads to, and has its full time to land.
spec fn CoinBox.has_stored(self, value: Int, before: CoinBox) -> Bool {
  @phase is :sorting
    and @phase_ticks_left == @settings.sorter_ticks
    and is_first_choice(@route, before.tubes, value)
    and @cashbox == before.cashbox + (if @route is :cashbox { value } else { 0 })
    and @tubes == with_coin(before.tubes, value)
    and @tubes.size == before.tubes.size
    and every at, tube in before.tubes {
      @tubes[at].count == tube.count + Int(@route == :tube(at))
        and @tubes[at].is_jammed == tube.is_jammed
        and @tubes[at].is_suspect == tube.is_suspect
    }
}

// The route is to the first tube that can take the coin, or to the cashbox if none can.
spec fn is_first_choice(route: Route, tubes: [Tube], value: Int) -> Bool {
  match route {
    :tube(at) => at < tubes.size
      and can_take(tubes[at], value)
      and every i in 0..at { not can_take(tubes[i], value) }
    :cashbox => every tube in tubes { not can_take(tube, value) }
  }
}

spec fn can_take(tube: Tube, value: Int) -> Bool {
  tube.value == value and tube.count < tube.capacity and not tube.is_jammed and not tube.is_suspect
}

// The wait starts again whenever something leaves the coils and isn't admitted.
spec fn CoinBox.approach_ticks_after(self, before: CoinBox) -> Int {
  is_admitted = before.phase is :idle and @phase is :admitting(_, _)
  if @has_ended_trace(before) and not is_admitted {
    @settings.approach_ticks
  } else {
    before.approach_ticks_left
  }
}

spec fn CoinBox.has_ended_trace(self, before: CoinBox) -> Bool {
  before.scanner.is_busy() and not @scanner.is_busy()
}
