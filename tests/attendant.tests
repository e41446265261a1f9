import coinbox { Beams, Reading }
import ./rig { paid_with, tube }

test "a restocked tube is back in use" {
  var rig = paid_with([:folio], [tube(20, 1)])
  rig.machine.make_sticky(0)
  rig.sell(30)
  expect rig.restock(0, 5) fails :busy
  rig.settle()

  expect rig.restock(0, 11) fails :over_capacity
  expect rig.box.tubes[0].is_jammed
  rig.restock(0, 10)
  rig.drop(:folio)
  rig.sell(10)
  rig.settle()
  expect rig.machine.paid_out == [20, 20] and rig.box.tubes == [tube(20, 8)]
}

test "a debt that's repaid becomes change" {
  var rig = paid_with([:folio], [])
  rig.refund()
  expect rig.repay(51) fails :more_than_owed
  rig.repay(30)
  expect rig.events() == [:owed(50), :repaid(30)]
  expect rig.box.books.debts == 20 and rig.box.books.change == 30
}

test "the cashbox is emptied between coins" {
  var rig = paid_with([:folio, :dot], [tube(2, 0)])
  expect rig.box.empty_cashbox() == 50

  rig.machine.insert(:tome)
  while rig.box.cashbox == 0 { rig.run(1) }
  expect rig.box.empty_cashbox() fails :busy
  rig.settle()
  expect rig.box.empty_cashbox() == 100 and rig.box.books.accepted == 152
}

test "an unlocked box takes coins and sells again" {
  var rig = paid_with([:quill], [])
  for beams in [Beams.inner, :both, :outer, :neither] { rig.feed(Reading { beams }) }
  rig.box.unlock()
  rig.drop(:comma)
  rig.sell(25)
  expect rig.events() == [:pulled_back, :credited(5), :sold(25)]
}
