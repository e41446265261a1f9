// What becomes of a tube that a stray may have landed in.

import coinbox { Route, Settings, Tube }
import coinbox/simulator { Machine }
import ./harness { Harness, Output }
import ./probe { Probe, settings }
import ./rig { Rig }
import ./steps { Steps, stock, take_step }
import ./tubes { nine_fives, tube }

test "a 2 that comes loose ahead of a 20 isn't paid out as a 20" {
  var rig = Rig.new([tube(20, 3, 50), nine_fives])
  rig.machine = Machine.new(rig.box.tubes, is_lenient: true)
  rig.machine.insert(:quill, 0.5)
  rig.run(600)
  rig.machine.loosen(:dot)
  rig.settle()
  expect rig.events() == [:credited(20), :stray_coin, :suspect(0)]
  expect rig.machine.cashbox == [:quill]

  rig.refund()
  rig.settle()
  expect rig.machine.paid_out == [5, 5, 5, 5]
}

// Takes a 20, and then a stray that ends `gap` ticks after the 20 did. Returns what the box did
// after the 20.
fn pay_before_stray(edit probe: Probe, gap: Int) -> List<Output> {
  probe.roll(20)
  probe.pass_inward()
  expect probe.outputs().last() == :report(:credited(20))
  probe.wait(gap - 4)
  probe.pass_inward()
  probe.wait(settings.sorter_ticks)
  probe.outputs()
}

test "a suspect tube neither pays nor takes coins until it's restocked" {
  var probe = Probe.new([tube(20, 3, 50), nine_fives])
  expect pay_before_stray(edit probe, gap: 4)
    == [:report(:stray_coin), :report(:suspect(0)), :sorter(:cashbox)]
  expect probe.box.tubes[0] == Tube { ..tube(20, 4, 50), is_suspect: true }
  probe.refund()
  expect probe.collect() == [1, 1, 1, 1]

  probe.pay(20)
  expect probe.box.cashbox == 20 and probe.box.tubes[0].count == 4

  probe.box.restock(0, 4)
  probe.refund()
  expect probe.collect() == [0] and probe.box.books.change == 40
}

test "two strays report their tube once, and its coins aren't change" {
  var probe = Probe.new([tube(20, 3, 50)], Settings { ..settings, sorter_ticks: 9 })
  probe.roll(20)
  probe.pass_inward()
  _ = probe.outputs()
  for _ in 0..2 { probe.pass_inward() }
  probe.wait(1)
  expect probe.outputs()
    == [:report(:stray_coin), :report(:suspect(0)), :report(:stray_coin), :sorter(:cashbox)]
  expect not probe.box.is_locked and not probe.box.can_pay(20)

  expect probe.sell(0) fails :no_exact_change
  probe.refund()
  expect probe.outputs() == [:report(:owed(20))]
}

test "a stray counts on the tick that the sorter is sent back, and not on the next" {
  var probe = Probe.new([tube(20, 3, 50)])
  expect pay_before_stray(edit probe, gap: settings.sorter_ticks + 1)
    == [:sorter(:cashbox), :report(:stray_coin)]
  expect not probe.box.tubes[0].is_suspect

  expect pay_before_stray(edit probe, gap: settings.sorter_ticks)
    == [:report(:stray_coin), :report(:suspect(0)), :sorter(:cashbox)]
  expect probe.box.tubes[0].is_suspect
}

test "a stray behind a coin that goes to the cashbox makes no tube suspect" {
  tubes = [tube(20, 50, 50), nine_fives]
  var probe = Probe.new(tubes)
  expect pay_before_stray(edit probe, gap: 4) == [:report(:stray_coin), :sorter(:cashbox)]
  expect probe.box.tubes == tubes
}

// This goes by the box's commands and reports alone, as someone watching the mechanism would.
test "a tube that a stray was heading for isn't used until it's restocked" (day: Steps) {
  var probe = Probe.new(stock), sorter: Route = :cashbox, mixed = stock.map(_ => false)
  for step in day {
    if take_step(edit probe, step) and step is :restock(at, _) { mixed[at] = false }
    for output in probe.outputs() {
      if output is :push(at) | :sorter(:tube(at)) { expect not mixed[at] }
      if output is :sorter(route) { sorter = route }
      if output is :report(:stray_coin) and sorter is :tube(at) { mixed[at] = true }
    }

    expect probe.box.tubes.map(each => each.is_suspect) == mixed
  }
}
