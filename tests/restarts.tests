// Starting a box again after a power cut.

import coinbox { Figures, Reading, Tube }
import json { Json }
import ./harness { Harness }
import ./probe { Probe }
import ./steps { Steps, stock, take_step }
import ./tubes { nine_fives, tube }

data Saved { figures: Figures }
Saved is Json { is_saved = true }

// Saves a box's figures as a program would, and starts a second box from what it reads back.
fn restarted(first: Probe) -> Probe {
  text = json.encode(Saved { figures: first.box.figures() })
  Probe.restart(json.decode<Saved>(text).figures)
}

test "the credit, the lock and yesterday's debt outlast a restart" {
  var first = Probe.new([])
  first.pay(5)
  first.refund()
  first.pay(20)
  first.pull_back()

  var second = restarted(first)
  expect second.box.books.credit == 20 and second.box.is_locked
  expect second.repay(5) succeeds
}

const yesterday: Figures = Figures {
  accepted: 200,
  sales: 90,
  change: 50,
  credit: 20,
  debts: 40,
  cashbox: 100,
  is_locked: true,
  tubes: [Tube { ..tube(5, 2, 50), is_suspect: true }, nine_fives],
}

test "a box carries on from the figures that it's given" {
  var probe = Probe.restart(yesterday)
  expect probe.outputs() == [] and probe.box.figures() == yesterday
  expect probe.refund() fails :locked
  probe.repay(40)

  probe.box.unlock()
  probe.sell(15)
  expect probe.collect() == [1]
  books = probe.box.books
  expect (books.accepted, books.sales, books.change) == (200, 105, 95)
  expect books.credit == 0 and books.debts == 0
  expect probe.box.empty_cashbox() == 100
}

test "figures that were saved before there were charges still load" {
  text = `{"figures":{"accepted":200,"sales":90,"change":50,"credit":20,"debts":40,"cashbox":100,`
    + `"is_locked":true,"tubes":[`
    + `{"value":5,"capacity":50,"count":2,"is_jammed":false,"is_suspect":true},`
    + `{"value":5,"capacity":50,"count":9,"is_jammed":false,"is_suspect":false}]}}`
  expect json.decode<Saved>(text).figures == yesterday
}

test "a saved tube stays suspect, and is refused if it has lost any field" {
  text = `{"figures":{"accepted":0,"sales":0,"change":0,"credit":0,"debts":0,"cashbox":0,`
    + `"is_locked":false,"tubes":[`
    + `{"value":5,"capacity":50,"count":9,"is_jammed":false,"is_suspect":true}]}}`
  figures = Probe.new([Tube { ..nine_fives, is_suspect: true }]).box.figures()
  expect json.encode(Saved { figures }) == text
  expect Probe.restart(json.decode<Saved>(text).figures).box.figures() == figures

  lost =
    each(`"value":5,`, `"capacity":50,`, `"count":9,`, `"is_jammed":false,`, `,"is_suspect":true`)
  expect json.decode<Saved>(text.replace(lost, "")) fails json.Error { .. }
}

test "figures are refused if they don't balance, or else if the cashbox is too much" {
  expect Probe.restart(Figures { ..yesterday, accepted: each(199, 201) }) fails :unbalanced
  expect Probe.restart(Figures { ..yesterday, accepted: 201, cashbox: 202 }) fails :unbalanced
  expect Probe.restart(Figures { ..yesterday, cashbox: 201 }) fails :cashbox_over_accepted
  expect Probe.restart(Figures { ..yesterday, cashbox: 200 }) succeeds
}

test "accounts that would balance only by overflowing are refused" {
  most = Int.max_value()
  huge = Figures { ..yesterday, accepted: 58, sales: most, change: most, cashbox: 0 }
  expect Probe.restart(huge) fails :unbalanced
}

test "the largest credit can be refunded" {
  most = Int.max_value()
  var probe = Probe.restart(Figures { ..yesterday, accepted: most, credit: most - 180 })
  probe.box.unlock()
  probe.refund()
  expect probe.collect().size == 9 and probe.box.books.debts == most - 185
}

test "a payout that was cut off isn't resumed, and the rest of it is credit" {
  var first = Probe.new([nine_fives])
  first.pay(20)
  first.sell(5)
  first.feed(Reading { fallen_from: 0 })

  var second = restarted(first)
  second.wait(1000)
  expect second.outputs() == []
  expect second.box.books.credit == 10 and second.box.tubes == [tube(5, 8, 50)]

  second.refund()
  expect second.collect() == [0, 0] and second.box.books.debts == 0
}

test "whenever the power is cut, the next box shows the same figures and keeps still" (day: Steps) {
  var first = Probe.new(stock)
  for step in day {
    _ = take_step(edit first, step)

    var second = restarted(first)
    expect not second.box.is_busy()
    second.wait(20)
    expect second.outputs() == []
    expect second.box.books == first.box.books and second.box.cashbox == first.box.cashbox
    expect second.box.tubes == first.box.tubes and second.box.is_locked == first.box.is_locked
  }
}

test "any figures read back whole, and not at all without one of their fields" (figures: Figures) {
  text = json.encode(Saved { figures })
  expect json.decode<Saved>(text).figures == figures

  // The reader skips a field whose name is misspelled, so this loses each one, at any depth.
  for at in 0..text.size {
    if not text[at..].starts_with(`":`) { continue }
    damaged = "{text[..at]}_lost{text[at..]}"
    expect json.decode<Saved>(damaged) fails json.Error { .. }
  }
}
