// Changing the price of an open charge.

import coinbox { Amount, Event, Reading, Value }
import coinbox/simulator { Piece }
import ./harness { Harness }
import ./probe { Probe, settings }
import ./rig { Rig }
import ./tubes { fives_paid, nine_fives, tube }

// A rig with nine 5s, which has taken these coins toward a charge, and has nothing left to report.
fn charged(price: Amount, pieces: [Piece]) -> Rig {
  var rig = Rig.new([nine_fives])
  rig.open_charge(price)
  for piece in pieces { rig.drop(piece) }
  _ = rig.events()
  rig
}

test "the new price is what's due, and what coins are judged by" {
  var rig = charged(30, [:quill])
  expect rig.box.amount_due() == 10 and rig.box.acceptable_coins() == [5, 20, 50]

  rig.change_price(75)
  expect rig.events() == [:price_changed(30, 75)] and not rig.machine.is_moving()
  expect rig.box.amount_due() == 55 and rig.box.acceptable_coins() == [5, 20, 100]

  rig.drop(:tome)
  expect rig.events() == [Event.credited(100), :sold(75)] + fives_paid(9)
}

test "an idle box sells at once at a price that the credit covers" {
  (price, fives) = each((30, 2), (40, 0), (0, 8))
  var rig = charged(45, [:quill, :quill])
  rig.change_price(price)
  expect rig.events() == [:price_changed(45, price), :sold(price)] and rig.box.charge is none
  expect rig.machine.is_moving() == (fives > 0)

  rig.settle()
  expect rig.events() == fives_paid(fives)
}

test "each change is reported, even to the same price, and the last price is called off" {
  var rig = charged(30, [:quill])
  for price in [45, 60, 60] { rig.change_price(price) }
  expect rig.events() == [:price_changed(30, 45), :price_changed(45, 60), :price_changed(60, 60)]

  rig.refund()
  rig.settle()
  expect rig.events() == [Event.called_off(60)] + fives_paid(4)
}

test "a change is refused if the box is locked, or else has no charge open" {
  var probe = Probe.new([nine_fives])
  expect probe.change_price(30) fails :no_charge_open
  expect probe.outputs() == []

  probe.open_charge(45)
  for _ in 0..2 { probe.pay(20) }
  var restarted = Probe.restart(probe.box.figures())
  expect restarted.change_price(30) fails :no_charge_open
  expect restarted.outputs() == []

  probe.change_price(30)
  expect probe.outputs().last() == :push(0)
  expect probe.change_price(35) fails :no_charge_open
  expect probe.outputs() == []

  for _ in 0..2 { probe.feed(Reading { fallen_from: 0 }) }
  probe.open_charge(45)
  probe.pull_back()
  _ = probe.outputs()
  expect probe.change_price(30) fails :locked
  expect probe.outputs() == []
}

test "a price whose change the tubes couldn't pay is refused, and the charge goes on" {
  var rig = charged(45, [:quill, :quill])
  expect rig.change_price(33) fails :no_exact_change
  expect rig.events() == [] and not rig.machine.is_moving() and rig.box.amount_due() == 5

  rig.drop(:comma)
  expect rig.events() == [:credited(5), :sold(45)]
}

test "credit from before the charge needn't be refundable for the price to change" {
  var probe = Probe.new([])
  probe.pay(20)
  probe.open_charge(35)
  probe.change_price(Int.max_value())
  probe.change_price(25)
  probe.pay(5)
  expect probe.box.books.sales == 25
}

test "a coin that covered the old price makes no sale at a higher one" {
  var rig = charged(15, [])
  rig.machine.insert(:quill)
  while rig.box.books.credit == 0 { rig.run(1) }
  rig.change_price(30)
  rig.settle()
  expect rig.events() == [:credited(20), :price_changed(15, 30)] and rig.box.amount_due() == 10

  for _ in 0..2 { rig.drop(:comma) }
  expect rig.events() == [:credited(5), :credited(5), :sold(30)] and rig.machine.paid_out == []
}

// A 20 has landed toward a charge of 45, and the gate has opened for a second. The price is now 15.
fn lowered_with_a_coin_due() -> Probe {
  var probe = Probe.new([nine_fives])
  probe.open_charge(45)
  probe.pay(20)
  probe.roll(20)
  probe.change_price(15)
  expect probe.outputs() == [:gate(true), :report(:price_changed(45, 15))]
  expect probe.box.amount_due() == 0 and probe.box.acceptable_coins() == []
  probe
}

test "a sale waits for the coin that's due, which counts toward the new price" {
  var probe = lowered_with_a_coin_due()
  probe.wait(each(0..=settings.passage_ticks - 4))
  probe.pass_inward()
  probe.wait(settings.sorter_ticks - 1)
  expect probe.outputs() == [:gate(false), :report(:credited(20))]

  probe.wait(1)
  expect probe.outputs() == [:sorter(:cashbox), :report(:sold(15)), :push(0)]
  probe.feed(Reading { fallen_from: 0 })
  expect probe.collect().size == 4 and probe.box.books.change == 25 and probe.box.books.debts == 0
}

test "if that coin never comes, the sale is right after it's reported as unconfirmed" {
  var probe = lowered_with_a_coin_due()
  probe.wait(settings.passage_ticks - 1)
  expect probe.outputs() == []

  probe.wait(1)
  expect probe.outputs() == [:gate(false), :report(:unconfirmed(20)), :report(:sold(15)), :push(0)]
  probe.feed(Reading { fallen_from: 0 })
  probe.wait(100)
  expect probe.outputs() == [:report(:paid(5))]
}

test "a passage outward makes no sale, though it leaves that coin unconfirmed too" {
  var probe = lowered_with_a_coin_due()
  probe.wait(each(0..=settings.passage_ticks - 4))
  probe.pull_back()
  probe.wait(100)
  expect probe.outputs()
    == [:gate(false), :report(:unconfirmed(20)), :report(:pulled_back), :report(:called_off(15))]
  expect probe.box.books.credit == 20
}

test "the price can change until the last tick before the sale" {
  var probe = lowered_with_a_coin_due()
  probe.pass_inward()
  probe.wait(settings.sorter_ticks - 1)
  probe.change_price(40)
  expect probe.outputs().last() == :report(:price_changed(15, 40))

  probe.wait(1)
  expect probe.change_price(35) fails :no_charge_open
  expect probe.outputs() == [:sorter(:cashbox), :report(:sold(40))]
}

// A box with nine 5s, whose last coin is due at the exit sensor, or else has just been credited.
fn with_coin_on_its_way(price: Amount, landed: [Value], coin: Value, is_credited: Bool) -> Probe {
  var probe = Probe.new([nine_fives])
  probe.open_charge(price)
  for value in landed { probe.pay(value) }
  probe.roll(coin)
  expect probe.outputs() == [:gate(true)]
  if is_credited { probe.pass_inward() }
  _ = probe.outputs()
  probe
}

test "a price is refused if the coin on its way would then lack its change, or its refund" {
  is_credited = each(false, true)
  var probe = with_coin_on_its_way(30, [], 50, is_credited)
  for price in [0, 33, 75] { expect probe.change_price(price) fails :no_exact_change }
  expect probe.outputs() == [] and probe.box.charge == 30

  if not is_credited { probe.pass_inward() }
  probe.wait(settings.sorter_ticks)
  expect probe.outputs().has(:report(:sold(30)))
}

test "the coin on its way counts toward its own refund" {
  var probe = Probe.new([tube(5, 0, 50)])
  probe.open_charge(5)
  probe.roll(5)
  probe.change_price(100)
  probe.pass_inward()
  probe.wait(settings.sorter_ticks)
  probe.refund()
  expect probe.collect() == [0] and probe.box.books.debts == 0
}

test "a price whose change needs a coin that may never come is refused until that's credited" {
  var probe = with_coin_on_its_way(22, [20], 2, is_credited: false)
  expect probe.change_price(17) fails :no_exact_change

  probe.pass_inward()
  probe.change_price(17)
  probe.wait(settings.sorter_ticks)
  expect probe.outputs().last_items(2) == [:report(:sold(17)), :push(0)]
}

test "a price can go down and up again while a coin is due, if no refund was promised" {
  var probe = Probe.new([tube(5, 1, 50)])
  probe.pay(20)
  probe.open_charge(25)
  probe.roll(5)
  probe.change_price(20)
  probe.change_price(25)
  probe.wait(settings.passage_ticks)
  expect probe.outputs().last() == :report(:unconfirmed(5)) and probe.box.amount_due() == 5
}

test "once the old price's change has gone, no new price is refused" {
  price = each(5, 6, 10, 75)
  var probe = with_coin_on_its_way(5, [], 50, is_credited: true)
  probe.feed(Reading { fallen_from: 0 })
  probe.change_price(price)
  probe.wait(settings.sorter_ticks)

  outputs = probe.outputs()
  expect outputs.has(:report(:called_off(price))) == (price < 10)
  expect outputs.has(:report(:sold(price))) == (price == 10)
  expect (probe.box.charge == price) == (price == 75)
}

test "if the change is spilled while a coin that never comes is due, the charge is called off" {
  var probe = Probe.new([tube(5, 1, 50), tube(20, 0, 50)])
  probe.open_charge(40)
  probe.pay(20)
  probe.roll(20)
  probe.change_price(15)
  _ = probe.outputs()

  probe.feed(Reading { fallen_from: 0 })
  probe.wait(settings.passage_ticks)
  expect probe.outputs().last_items(3)
    == [:report(:unconfirmed(20)), :report(:called_off(15)), :push(1)]
}
