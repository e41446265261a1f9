import ./harness { Harness }
import ./rig { paid_with }
import ./tubes { tube }

test "a sale pays its change a coin at a time" {
  var rig = paid_with([:tome], [tube(2, 5), tube(5, 5), tube(20, 5)])
  rig.sell(69)
  expect rig.box.books.sales == 69 and rig.box.books.credit == 31

  rig.settle()
  expect rig.events() == [:sold(69), :paid(20), :paid(5), :paid(2), :paid(2), :paid(2)]
  expect rig.machine.paid_out == [20, 5, 2, 2, 2]
  expect rig.box.books.change == 31 and rig.box.books.credit == 0
  expect rig.box.tubes == [tube(2, 2), tube(5, 4), tube(20, 4)]
}

test "exact money needs no tubes" {
  var rig = paid_with([:quill, :comma], [])
  rig.sell(25)
  expect rig.events() == [:sold(25)] and not rig.box.is_busy()
}

test "a refused sale leaves the credit, and more coins can mend it" {
  var rig = paid_with([:quill], [tube(5, 1)])
  expect rig.sell(21) fails :not_enough_credit
  expect rig.sell(17) fails :no_exact_change
  expect rig.events() == [] and rig.box.books.credit == 20
  expect rig.box.can_pay(5) and not rig.box.can_pay(3)

  rig.drop(:dot)
  rig.sell(17)
  rig.settle()
  expect rig.machine.paid_out == [5]
}

test "the visitor's own coins can be their change" {
  var rig = paid_with([:comma, :quill], [tube(5, 0)])
  rig.sell(20)
  rig.settle()
  expect rig.machine.paid_out == [5]
}

test "a refund pays what it can, and the rest is owed" {
  var rig = paid_with([:folio], [tube(20, 2), tube(2, 1)])
  rig.refund()
  rig.settle()
  expect rig.events() == [:paid(20), :paid(20), :paid(2), :owed(8)]
  expect rig.box.books.debts == 8 and rig.box.books.credit == 0

  rig.refund()
  expect rig.events() == []
}

test "nothing is sold or refunded while a coin is on its way in" {
  var rig = paid_with([:quill], [tube(20, 0)])
  rig.machine.insert(:quill)
  while not rig.box.is_busy() { rig.run(1) }
  while rig.machine.is_moving() {
    expect rig.sell(20) fails :busy
    expect rig.refund() fails :busy
    rig.run(1)
  }
}

test "while change is paid, a second sale is refused and a new coin comes back" {
  var rig = paid_with([:tome], [tube(20, 5)])
  rig.sell(40)
  expect rig.sell(20) fails :busy
  expect rig.refund() fails :busy

  rig.drop(:dot)
  expect rig.events() == [:sold(40), :returned(2, :busy), :paid(20), :paid(20), :paid(20)]
  expect rig.machine.cup == [:dot]
}

test "a coin that was pulled back buys nothing" {
  var rig = paid_with([:tome], [tube(20, 5)])
  rig.pull_back()
  expect rig.sell(100) fails :locked
  expect rig.refund() fails :locked
}
