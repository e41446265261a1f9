// Teaching the simulator's currency a coin that it already knows.

import coinbox { Sample }
import coinbox/simulator { Piece, Speed }
import ./rig { Rig, learned }

fn eight_drops(piece: Piece, speed: Speed = 0.5) -> List<List<Sample>> {
  List.filled_by(8, seed => simulator.record_drop(piece, speed, seed))
}

test "a 20 is still credited after its drops were taught as a 25" {
  var currency = copy learned
  currency.learn(25, eight_drops(:quill), simulator.settings.threshold) catch _ {}

  var rig = Rig.new([], currency: currency)
  rig.drop(:quill)
  expect rig.events() == [:credited(20)]
}
