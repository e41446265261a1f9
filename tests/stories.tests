// Visits in which several of the box's rules meet.

import coinbox { CoinBox, Event, Figures, Reading, Sample }
import json { Json }
import coinbox/simulator { Piece }
import ./harness { Harness }
import ./rig { Rig }
import ./tubes { fives_paid, nine_fives, tube }

// The coins go in a second apart.
fn put_in(edit rig: Rig, pieces: [Piece]) {
  for piece in pieces {
    rig.machine.insert(piece)
    rig.run(simulator.ticks_per_second)
  }
}

fn restart(edit rig: Rig, figures: Figures) {
  rig.box = CoinBox.restart(rig.box.currency, figures, simulator.settings)
}

test "a pulled coin's credit is cancelled in parts after a restart, and the rest is refunded" {
  var rig = Rig.new([tube(20, 3, 50)])
  rig.open_charge(75)
  put_in(edit rig, [:quill, :quill])
  rig.pull_back()
  expect rig.events() == [:credited(20), :credited(20), :pulled_back, :called_off(75)]

  restart(edit rig, rig.box.figures())
  rig.restock(0, 4)
  for amount in [15, 5] { rig.cancel_credit(amount) }
  expect rig.cancel_credit(21) fails :more_than_credit
  expect rig.events() == [:credit_cancelled(15), :credit_cancelled(5)]

  rig.box.unlock()
  rig.refund()
  rig.settle()
  expect rig.events() == [:paid(20)] and rig.box.tubes == [tube(20, 3, 50)]
  expect rig.box.books.accepted == 20 and rig.box.books.change == 20
}

test "a price at which no coin passes is allowed, and can be changed back" {
  var rig = Rig.new([nine_fives])
  rig.open_charge(45)
  put_in(edit rig, [:quill, :quill])
  rig.change_price(41)
  expect rig.events() == [:credited(20), :credited(20), :price_changed(45, 41)]
  expect rig.box.amount_due() == 1 and rig.box.acceptable_coins() == []

  for piece in [Piece.dot, :comma, :quill, :folio, :tome] {
    put_in(edit rig, [piece])
    expect rig.events() == [:returned(piece.worth, :no_exact_change)]
  }

  rig.change_price(45)
  put_in(edit rig, [:comma])
  expect rig.events() == [:price_changed(41, 45), :credited(5), :sold(45)]
}

test "a sale with no charge open doesn't send back the coin that's over the coils" {
  var rig = Rig.new([nine_fives])
  put_in(edit rig, [:quill])
  rig.machine.insert(:tome)
  rig.run(500)
  rig.sell(20)
  rig.settle()
  expect rig.events() == [:credited(20), :sold(20), :credited(100)]
}

test "a charge that opens and ends between two ticks sends that coin back" {
  var rig = Rig.new([nine_fives])
  rig.machine.insert(:tome)
  rig.run(500)
  rig.open_charge(75)
  rig.refund()
  rig.settle()
  expect rig.events() == [:called_off(75), :returned(100, :no_charge_open)]
}

test "a price that's given while the coils are blocked counts once they clear" {
  var rig = Rig.new([nine_fives])
  rig.open_charge(30)
  put_in(edit rig, [:quill])
  for _ in 0..20_000 { rig.feed(Reading { coils: Sample { front: 100, rear: 0 } }) }
  rig.change_price(75)
  expect rig.events() == [:credited(20), :coils_blocked, :price_changed(30, 75)]
  expect rig.box.amount_due() == 55 and rig.box.acceptable_coins() == []

  rig.feed(Reading {})
  expect rig.events() == [:returned(none, :unreadable)]
  expect rig.box.acceptable_coins() == [5, 20, 100]

  put_in(edit rig, [:tome, :tome])
  rig.settle()
  expect rig.events() == [Event.returned(100, :crowded), :credited(100), :sold(75)] + fives_paid(9)
}

test "a debt that's repaid during a charge leaves the charge as it was" {
  var rig = Rig.new([nine_fives])
  put_in(edit rig, [:folio])
  rig.refund()
  rig.settle()
  expect rig.events() == [Event.credited(50)] + fives_paid(9) + [:owed(5)]

  rig.open_charge(20)
  rig.repay(5)
  expect rig.box.charge == 20 and rig.box.amount_due() == 20
  expect rig.box.acceptable_coins() == [5, 20]

  put_in(edit rig, [:quill])
  expect rig.events() == [:repaid(5), :credited(20), :sold(20)]
  books = rig.box.books
  expect (books.accepted, books.sales, books.change, books.credit, books.debts)
    == (70, 20, 50, 0, 0)
}

data Saved { figures: Figures }
Saved is Json { is_saved = true }

test "a jam outlasts a restart from saved text, in which a tube can't be overfull" {
  var rig = Rig.new([nine_fives, tube(2, 9, 50)])
  rig.machine.make_sticky(0)
  put_in(edit rig, [:quill])
  rig.sell(10)
  rig.settle()
  expect rig.events() == [:credited(20), :sold(10), :jammed(0)] + List.filled(5, Event.paid(2))

  text = json.encode(Saved { figures: rig.box.figures() })
  restart(edit rig, json.decode<Saved>(text).figures)
  put_in(edit rig, [:comma])
  expect rig.events() == [:credited(5)] and rig.machine.cashbox == [:quill, :comma]

  // The machine would panic if the jammed tube were pushed.
  rig.refund()
  rig.settle()
  expect rig.events() == [:paid(2), :paid(2), :owed(1)]

  restart(edit rig, json.decode<Saved>(text.replace(`"count":9`, `"count":50`)).figures)
  expect rig.box.tubes[0].count == 50
  expect json.decode<Saved>(text.replace(`"count":9`, `"count":51`)) fails json.Error { .. }
}
