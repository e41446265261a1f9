// Teaching the simulator's currency a coin that it already knows.

import coinbox { Sample }
import coinbox/simulator { Piece, Speed }
import ./rig { Rig, learned }

fn eight_drops(piece: Piece, speed: Speed = 0.5) -> List<List<Sample>> {
  List.filled_by(8, seed => simulator.record_drop(piece, speed, seed))
}

test "a 20 is still credited after its drops were taught as a 25" {
  var currency = copy learned
  expect currency.learn(25, eight_drops(:quill), simulator.settings.threshold) fails :looks_like(20)
  expect currency.learn(20, eight_drops(:quill), simulator.settings.threshold) fails :already_known
  expect currency.denominations == learned.denominations

  var rig = Rig.new([], currency: currency)
  rig.drop(:quill)
  expect rig.events() == [:credited(20)]
}

test "no known coin is turned away for being taught again, at any speed" {
  piece = each(Piece.dot, Piece.comma, Piece.quill, Piece.folio, Piece.tome)
  for step in 0..=12 {
    var currency = copy learned
    drops = eight_drops(piece, F64(step) / 4.0)
    currency.learn(25, drops, simulator.settings.threshold) catch _ {}

    var rig = Rig.new([], seed: step, currency: currency)
    for speed in [0.0, 0.5, 1.5] { rig.drop(piece, speed) }
    expect rig.box.books.credit == 3 * piece.worth
  }
}
