// Coils that don't return to rest.

import coinbox { Reading, Sample }
import ./rig { Rig, tube }

test "a front coil that has drifted is reported, and no coin is shown as passing" {
  var rig = Rig.new([tube(5, 9, 50)])
  rig.open_charge(30)
  for _ in 0..5 {
    rig.machine.insert(:quill)
    for _ in 0..10_000 {
      var reading = rig.machine.step()
      reading.coils.front += 50
      rig.feed(reading)
    }
  }

  expect rig.machine.cup.size == 5
  expect rig.events().size == 1 and rig.box.acceptable_coins() == []
}
