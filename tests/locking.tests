import coinbox { Reading }
import ./harness { Harness }
import ./probe { Probe, settings }
import ./tubes { tube }

test "a payout that has begun is finished, though the box is locked" {
  var probe = Probe.new([tube(5, 9)])
  probe.pay(20)
  probe.sell(10)
  probe.pull_back()
  expect probe.outputs() == [:report(:sold(10)), :push(0), :report(:pulled_back)]

  for _ in 0..2 { probe.feed(Reading { fallen_from: 0 }) }
  expect probe.outputs() == [:report(:paid(5)), :push(0), :report(:paid(5))]
  expect probe.box.is_locked and probe.box.books.debts == 0
}

test "a locked box still replans around a jam" {
  var probe = Probe.new([tube(5, 0), tube(2, 1)])
  probe.pay(5)
  probe.refund()
  probe.pull_back()
  probe.wait(settings.payout_ticks)
  expect probe.outputs() == [:push(0), :report(:pulled_back), :report(:jammed(0)), :push(1)]

  probe.feed(Reading { fallen_from: 1 })
  expect probe.outputs() == [:report(:paid(2)), :report(:owed(3))]
}

test "nothing but unlocking unlocks the box, and the credit waits" {
  var probe = Probe.new([tube(5, 0)])
  probe.pay(2)
  probe.refund()
  probe.pay(20)
  probe.pull_back()

  probe.box.restock(0, 4)
  _ = probe.box.empty_cashbox()
  probe.repay(2)
  probe.pass_inward()
  probe.wait(100)
  expect probe.box.can_pay(20)
  expect probe.sell(20) fails :locked
  expect probe.refund() fails :locked

  probe.box.unlock()
  expect probe.sell(20) succeeds
}
