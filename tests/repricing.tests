// Changing the price of an open charge.

import coinbox { Amount, Event, Reading }
import coinbox/simulator { Piece }
import ./probe { Probe }
import ./rig { Rig, tube }

// A rig with nine 5s, which has taken these coins toward a charge, and has nothing left to report.
fn charged(price: Amount, pieces: [Piece]) -> Rig {
  var rig = Rig.new([tube(5, 9, 50)])
  rig.open_charge(price)
  for piece in pieces { rig.drop(piece) }
  _ = rig.events()
  rig
}

fn fives_paid(count: Size) -> List<Event> { List.filled(count, Event.paid(5)) }

test "the new price is what's due, and what coins are judged by" {
  var rig = charged(30, [:quill])
  expect rig.box.amount_due() == 10 and rig.box.acceptable_coins() == [5, 20, 50]

  rig.change_price(75)
  expect rig.events() == [:price_changed(30, 75)] and not rig.machine.is_moving()
  expect rig.box.amount_due() == 55 and rig.box.acceptable_coins() == [5, 20, 100]

  rig.drop(:tome)
  expect rig.events() == [Event.credited(100), :sold(75)] + fives_paid(9)
}

test "an idle box sells at once at a price that the credit covers" {
  (price, fives) = each((30, 2), (40, 0), (0, 8))
  var rig = charged(45, [:quill, :quill])
  rig.change_price(price)
  expect rig.events() == [:price_changed(45, price), :sold(price)] and rig.box.charge is none
  expect rig.machine.is_moving() == (fives > 0)

  rig.settle()
  expect rig.events() == fives_paid(fives)
}

test "each change is reported, even to the same price, and the last price is called off" {
  var rig = charged(30, [:quill])
  for price in [45, 60, 60] { rig.change_price(price) }
  expect rig.events() == [:price_changed(30, 45), :price_changed(45, 60), :price_changed(60, 60)]

  rig.refund()
  rig.settle()
  expect rig.events() == [Event.called_off(60)] + fives_paid(4)
}

test "a change is refused if the box is locked, or else has no charge open" {
  var probe = Probe.new([tube(5, 9, 50)])
  expect probe.change_price(30) fails :no_charge_open
  expect probe.outputs() == []

  probe.open_charge(45)
  for _ in 0..2 { probe.pay(20) }
  var restarted = Probe.restart(probe.box.figures())
  expect restarted.change_price(30) fails :no_charge_open
  expect restarted.outputs() == []

  probe.change_price(30)
  expect probe.outputs().last() == :push(0)
  expect probe.change_price(35) fails :no_charge_open
  expect probe.outputs() == []

  for _ in 0..2 { probe.feed(Reading { fallen_from: 0 }) }
  probe.open_charge(45)
  probe.pull_back()
  _ = probe.outputs()
  expect probe.change_price(30) fails :locked
  expect probe.outputs() == []
}

test "a price whose change the tubes couldn't pay is refused, and the charge goes on" {
  var rig = charged(45, [:quill, :quill])
  expect rig.change_price(33) fails :no_exact_change
  expect rig.events() == [] and not rig.machine.is_moving() and rig.box.amount_due() == 5

  rig.drop(:comma)
  expect rig.events() == [:credited(5), :sold(45)]
}

test "credit from before the charge needn't be refundable for the price to change" {
  var probe = Probe.new([])
  probe.pay(20)
  probe.open_charge(35)
  probe.change_price(Int.max_value())
  probe.change_price(25)
  probe.pay(5)
  expect probe.box.books.sales == 25
}
