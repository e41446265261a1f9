// What becomes of a tube that a stray may have landed in.

import coinbox { Route }
import ./probe { Probe }
import ./rig { Rig, tube }
import ./steps { Steps, stock, take_step }

test "a 2 that comes loose ahead of a 20 isn't paid out as a 20" {
  var rig = Rig.new([tube(20, 3, 50), tube(5, 9, 50)])
  rig.machine.insert(:quill, 0.5)
  rig.run(600)
  rig.machine.loosen(:dot)
  rig.settle()
  expect rig.events() == [:credited(20), :stray_coin] and rig.machine.cashbox == [:quill]

  rig.refund()
  rig.settle()
  expect rig.machine.paid_out == [5, 5, 5, 5]
}

// This goes by the box's commands and reports alone, as someone watching the mechanism would.
test "a tube that a stray was heading for isn't used until it's restocked" (day: Steps) {
  var probe = Probe.new(stock), sorter: Route = :cashbox, mixed = stock.map(_ => false)
  for step in day {
    if take_step(edit probe, step) and step is :restock(at, _) { mixed[at] = false }
    for output in probe.outputs() {
      if output is :push(at) | :sorter(:tube(at)) { expect not mixed[at] }
      if output is :sorter(route) { sorter = route }
      if output is :report(:stray_coin) and sorter is :tube(at) { mixed[at] = true }
    }
  }
}
