import coinbox { CoinBox, Figures }
import coinbox/simulator
import ./harness { Harness }
import ./rig { Rig, paid_with }
import ./tubes { nine_fives, tube }

test "a restocked tube is back in use" {
  var rig = paid_with([:folio], [tube(20, 1)])
  rig.machine.make_sticky(0)
  rig.sell(30)
  expect rig.restock(0, 5) fails :busy
  rig.settle()

  expect rig.restock(0, 11) fails :over_capacity
  expect rig.box.tubes[0].is_jammed
  rig.restock(0, 10)
  rig.drop(:folio)
  rig.sell(10)
  rig.settle()
  expect rig.machine.paid_out == [20, 20] and rig.box.tubes == [tube(20, 8)]
}

test "a debt that's repaid becomes change" {
  var rig = paid_with([:folio], [])
  rig.refund()
  expect rig.repay(51) fails :more_than_owed
  rig.repay(30)
  expect rig.events() == [:owed(50), :repaid(30)]
  expect rig.box.books.debts == 20 and rig.box.books.change == 30
}

test "the cashbox is emptied between coins" {
  var rig = paid_with([:folio, :dot], [tube(2, 0)])
  expect rig.box.empty_cashbox() == 50

  rig.machine.insert(:tome)
  while rig.box.cashbox == 0 { rig.run(1) }
  expect rig.box.empty_cashbox() fails :busy
  rig.settle()
  expect rig.box.empty_cashbox() == 100 and rig.box.books.accepted == 152
}

test "an unlocked box takes coins and sells again" {
  var rig = paid_with([:quill], [])
  rig.pull_back()
  rig.box.unlock()
  rig.drop(:comma)
  rig.sell(25)
  expect rig.events() == [:pulled_back, :credited(5), :sold(25)]
}

test "a coin that was pulled back isn't refunded, once its credit is cancelled" {
  var rig = paid_with([:quill, :tome], [tube(5, 20, 50)])
  for amount in [100, 121] { expect rig.cancel_credit(amount) fails :not_locked }
  rig.pull_back()
  for amount in [100, 121] { expect rig.cancel_credit(amount) fails :cashbox_not_empty }
  expect rig.box.empty_cashbox() == 120

  before = rig.box.figures()
  expect rig.cancel_credit(121) fails :more_than_credit
  expect rig.events() == [:pulled_back] and rig.box.figures() == before

  rig.cancel_credit(100)
  expect rig.events() == [:credit_cancelled(100)] and rig.box.is_locked
  expect rig.box.figures() == Figures { ..before, accepted: 20, credit: 20 }
  expect CoinBox.restart(rig.box.currency, rig.box.figures(), simulator.settings) succeeds

  rig.box.unlock()
  rig.refund()
  rig.settle()
  expect rig.machine.paid_out == [5, 5, 5, 5]
}

test "credit that's being paid out can't be cancelled" {
  var rig = paid_with([:quill], [nine_fives])
  rig.sell(10)
  expect rig.cancel_credit(5) fails :not_locked
  rig.pull_back()
  expect rig.cancel_credit(5) fails :busy
  rig.settle()
  expect rig.events() == [:sold(10), :pulled_back, :paid(5), :paid(5)]
}

test "all of the credit can be cancelled, or none of it" {
  amount = each(0, 20)
  var rig = paid_with([:quill], [tube(20, 0)])
  rig.pull_back()
  rig.cancel_credit(amount)
  expect rig.events() == [:pulled_back, :credit_cancelled(amount)]
  expect rig.box.books.credit == 20 - amount and rig.box.tubes == [tube(20, 1)]
}
