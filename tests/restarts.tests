// Starting a box again after a power cut.

import ./probe { Probe }
import ./steps { Steps, stock, take_step }

test "the credit, the lock and yesterday's debt outlast a restart" {
  var first = Probe.new([])
  first.pay(5)
  first.refund()
  first.pay(20)
  first.pull_back()

  var second = first.restarted()
  expect second.box.books.credit == 20 and second.box.is_locked
  expect second.repay(5) succeeds
}

test "whenever the power is cut, the next box shows the same figures and keeps still" (day: Steps) {
  var first = Probe.new(stock)
  for step in day {
    _ = take_step(edit first, step)

    var second = first.restarted()
    expect not second.box.is_busy()
    second.wait(20)
    expect second.outputs() == []
    expect second.box.books == first.box.books and second.box.cashbox == first.box.cashbox
    expect second.box.tubes == first.box.tubes and second.box.is_locked == first.box.is_locked
  }
}
