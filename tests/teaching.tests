// Teaching the simulator's currency a coin that it already knows, and loading one that was saved.

import coinbox { Currency, Denomination, Sample }
import json { Json }
import coinbox/simulator { Piece, Speed }
import ./rig { Rig, learned }

fn eight_drops(piece: Piece, speed: Speed = 0.5) -> List<List<Sample>> {
  List.filled_by(8, seed => simulator.record_drop(piece, speed, seed))
}

test "a 20 is still credited after its drops were taught as a 25" {
  var currency = copy learned
  expect currency.learn(25, eight_drops(:quill), simulator.settings.threshold) fails :looks_like(20)
  expect currency.learn(20, eight_drops(:quill), simulator.settings.threshold) fails :already_known
  expect currency.denominations == learned.denominations

  var rig = Rig.new([], currency: currency)
  rig.drop(:quill)
  expect rig.events() == [:credited(20)]
}

test "no known coin is turned away for being taught again, at any speed" {
  piece = each(Piece.dot, Piece.comma, Piece.quill, Piece.folio, Piece.tome)
  for step in 0..=12 {
    var currency = copy learned
    drops = eight_drops(piece, F64(step) / 4.0)
    currency.learn(25, drops, simulator.settings.threshold) catch _ {}

    var rig = Rig.new([], seed: step, currency: currency)
    for speed in [0.0, 0.5, 1.5] { rig.drop(piece, speed) }
    expect rig.box.books.credit == 3 * piece.worth
  }
}

data Taught is Json { denominations: List<Denomination> }

test "denominations read back as they were saved" {
  taught = Taught { denominations: learned.denominations }
  expect json.decode<Taught>(json.encode(taught)) == taught
}

test "denominations that were saved without a dip still load, and take their coins" {
  text = `{"denominations":[`
    + `{"value":2,"core":{"low":886,"high":934},"surface":{"low":1467,"high":1556},`
    + `"width":{"low":1940,"high":2071},"fill":{"low":824,"high":862}},`
    + `{"value":5,"core":{"low":1376,"high":1450},"surface":{"low":1082,"high":1143},`
    + `"width":{"low":2331,"high":2470},"fill":{"low":607,"high":633}},`
    + `{"value":20,"core":{"low":2049,"high":2173},"surface":{"low":1855,"high":1968},`
    + `"width":{"low":2547,"high":2718},"fill":{"low":848,"high":887}},`
    + `{"value":50,"core":{"low":2049,"high":2174},"surface":{"low":2544,"high":2679},`
    + `"width":{"low":2853,"high":3006},"fill":{"low":726,"high":754}},`
    + `{"value":100,"core":{"low":3116,"high":3306},"surface":{"low":2246,"high":2379},`
    + `"width":{"low":3157,"high":3312},"fill":{"low":862,"high":908}}]}`
  var currency = Currency.new()
  for denomination in json.decode<Taught>(text).denominations { currency.add(denomination) }

  var rig = Rig.new([], currency: currency)
  speed = each(0.0, 0.5, 1.5)
  for piece in Piece.all { rig.drop(piece, speed) }
  expect rig.box.books.credit == 177 and rig.machine.cup == [:washer, :slug]
}
