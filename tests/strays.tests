// What becomes of a tube that a stray may have landed in.

import ./rig { Rig, tube }

test "a 2 that comes loose ahead of a 20 isn't paid out as a 20" {
  var rig = Rig.new([tube(20, 3, 50), tube(5, 9, 50)])
  rig.machine.insert(:quill, 0.5)
  rig.run(600)
  rig.machine.loosen(:dot)
  rig.settle()
  expect rig.events() == [:credited(20), :stray_coin] and rig.machine.cashbox == [:quill]

  rig.refund()
  rig.settle()
  expect rig.machine.paid_out == [5, 5, 5, 5]
}
