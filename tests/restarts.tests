// Starting a box again after a power cut.

import ./probe { Probe }

test "the credit, the lock and yesterday's debt outlast a restart" {
  var first = Probe.new([])
  first.pay(5)
  first.refund()
  first.pay(20)
  first.pull_back()

  var second = first.restarted()
  expect second.box.books.credit == 20 and second.box.is_locked
  expect second.repay(5) succeeds
}
