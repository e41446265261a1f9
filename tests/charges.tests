// Opening a charge, and each way that it can end.

import coinbox { Reading }
import ./harness { Harness }
import ./probe { Probe, settings }
import ./tubes { nine_fives, tube }

test "a charge is sold on the tick that the sorter goes back behind the coin that covers it" {
  var probe = Probe.new([nine_fives, tube(20, 0, 50)])
  probe.open_charge(30)
  expect probe.outputs() == [] and probe.box.charge == 30
  probe.pay(20)

  probe.roll(20)
  probe.pass_inward()
  probe.wait(settings.sorter_ticks - 1)
  expect probe.outputs().last() == :report(:credited(20)) and probe.box.charge == 30

  probe.wait(1)
  expect probe.outputs() == [:sorter(:cashbox), :report(:sold(30)), :push(0)]
  expect probe.box.charge is none
  for _ in 0..2 { probe.feed(Reading { fallen_from: 0 }) }
  probe.wait(100)
  expect probe.outputs() == [:report(:paid(5)), :push(0), :report(:paid(5))]
  books = probe.box.books
  expect (books.accepted, books.sales, books.change) == (40, 30, 10)
}

test "an open charge refuses another, a sale and restocking, until a refund calls it off" {
  var probe = Probe.new([nine_fives])
  probe.open_charge(100)
  probe.pay(20)
  probe.roll(20)
  probe.pass_inward()
  expect probe.refund() fails :busy
  expect probe.open_charge(50) fails :busy
  expect probe.sell(40) fails :busy
  expect probe.box.restock(0, 9) fails :busy
  probe.wait(settings.sorter_ticks)
  _ = probe.outputs()

  for price in [39, 40, 50] {
    expect probe.open_charge(price) fails :charge_open
    expect probe.sell(price) fails :charge_open
  }

  for count in [9, 51] { expect probe.box.restock(0, count) fails :charge_open }
  expect probe.box.empty_cashbox() == 40 and probe.box.charge == 100

  probe.refund()
  expect probe.outputs() == [:report(:called_off(100)), :push(0)] and probe.box.charge is none
  probe.feed(Reading { fallen_from: 0 })
  expect probe.collect().size == 7 and probe.box.books.change == 40 and probe.box.books.debts == 0
}

test "a charge whose change is spilled before the sale is called off and refunded" {
  ticks = each(0..Int(settings.sorter_ticks))
  var probe = Probe.new([tube(5, 1, 50), tube(20, 0, 50)])
  probe.open_charge(15)
  probe.roll(20)
  probe.pass_inward()
  expect probe.outputs().last() == :report(:credited(20))

  probe.wait(ticks)
  probe.feed(Reading { fallen_from: 0 })
  probe.wait(settings.sorter_ticks - ticks - 1)
  expect probe.outputs()
    == [:report(:spilled(5)), :sorter(:cashbox), :report(:called_off(15)), :push(1)]
  probe.feed(Reading { fallen_from: 1 })
  expect probe.outputs() == [:report(:paid(20))]
  expect probe.box.books.sales == 0 and probe.box.books.debts == 0
}

test "locking calls a charge off, even on the tick of its sale, and the credit stays" {
  var probe = Probe.new([nine_fives])
  probe.open_charge(15)
  probe.roll(20)
  probe.pass_inward()
  _ = probe.outputs()
  probe.wait(settings.sorter_ticks - 4)
  probe.pull_back()
  expect probe.outputs() == [:report(:pulled_back), :report(:called_off(15)), :sorter(:cashbox)]
  expect probe.open_charge(30) fails :locked

  probe.box.unlock()
  probe.wait(1000)
  expect probe.open_charge(17) fails :no_exact_change
  expect probe.outputs() == [] and probe.box.books.credit == 20 and probe.box.charge is none

  probe.open_charge(15)
  expect probe.outputs() == [:report(:sold(15)), :push(0)] and probe.box.charge is none
  probe.feed(Reading { fallen_from: 0 })
  expect probe.outputs() == [:report(:paid(5))]
}

test "a refund calls a charge off even with no credit, and coins are then taken as ever" {
  var probe = Probe.new([])
  probe.open_charge(100)
  probe.refund()
  expect probe.outputs() == [:report(:called_off(100))]

  probe.pay(100)
  probe.refund()
  expect probe.outputs() == [:report(:owed(100))]
}

test "credit that's already there counts toward a charge" {
  var probe = Probe.new([])
  probe.pay(20)
  probe.open_charge(25)
  probe.pay(5)
  expect probe.box.books.sales == 25

  probe.open_charge(0)
  expect probe.outputs() == [:report(:sold(0))] and probe.box.charge is none
}

test "a charge stays open past a coin that isn't seen to pass, and past a stray" {
  var probe = Probe.new([])
  probe.open_charge(20)
  probe.roll(20)
  probe.wait(settings.passage_ticks)
  probe.pass_inward()
  probe.wait(1000)
  expect probe.outputs()
    == [:gate(true), :gate(false), :report(:unconfirmed(20)), :report(:stray_coin)]
  expect probe.box.charge == 20
}
