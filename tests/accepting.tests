import coinbox { Beams, Denomination, Event, Reading }
import coinbox/simulator { Piece }
import ./harness { Harness }
import ./rig { Rig, learned }
import ./tubes { tube }

// Shows the coils a quill, and nothing more.
fn show_quill(edit rig: Rig, beams: Beams = :neither) {
  for coils in simulator.record_drop(:quill, 0.5, seed: 1) { rig.feed(Reading { coils, beams }) }
}

test "each coin earns its value" {
  var rig = Rig.new([])
  for piece in [Piece.dot, :comma, :quill, :folio, :tome] { rig.drop(piece, each(0.0, 0.5, 1.5)) }
  expect rig.events() == [:credited(2), :credited(5), :credited(20), :credited(50), :credited(100)]
  expect rig.box.books.credit == 177 and rig.box.cashbox == 177 and rig.machine.cup == []
}

test "a fake comes back" {
  var rig = Rig.new([tube(20, 0)])
  fake = each(Piece.washer, Piece.slug)
  rig.drop(fake)
  expect rig.events() == [:returned(none, :unknown)]
  expect rig.machine.cup == [fake] and rig.box.books.accepted == 0
}

test "a coin that matches two denominations comes back" {
  var confused = copy learned
  confused.add(Denomination { ..learned.denominations[2], value: 25 })
  var rig = Rig.new([], currency: confused)
  rig.drop(:quill)
  expect rig.events() == [:returned(none, :ambiguous)] and rig.machine.cup == [:quill]
}

test "coins fill the tubes of their value that work, and then go to the cashbox" {
  var jammed = tube(20, 0)
  jammed.is_jammed = true
  var rig = Rig.new([tube(5, 0), jammed, tube(20, 9), tube(20, 9)])
  for _ in 0..3 { rig.drop(:quill) }
  expect rig.box.tubes.map(each => Int(each.count)) == [0, 0, 10, 10]
  expect List.filled_by(4, at => rig.machine.coins_in(at)) == [0, 0, 10, 10]
  expect rig.box.cashbox == 20 and rig.machine.cashbox == [:quill]
}

test "at any speed, the gate is either open in time or not opened" {
  piece = each(Piece.dot, Piece.tome)
  var too_fast = 0
  for step in 0..=60 {
    var rig = Rig.new([], seed: step)
    rig.drop(piece, 1.5 + F64(step) / 40.0)
    [event] = rig.events() else panic("one coin makes one event")
    expect event is :credited(_) | :returned(_, :too_fast | :unknown)
    expect rig.machine.cup.size == Int(event is :returned(_, _))
    too_fast += Int(event is :returned(_, :too_fast))
  }

  expect too_fast > 0
}

test "a slug never gets in beside a good coin, however close they are" {
  (first, second) = each((Piece.slug, Piece.quill), (Piece.quill, Piece.slug))
  (first_speed, second_speed) = each((0.5, 0.5), (0.0, 1.5), (0.0, 3.0), (1.5, 1.5))
  for gap in 0..4000 by 125 {
    var rig = Rig.new([tube(20, 0)], seed: gap)
    rig.machine.insert(first, first_speed)
    rig.run(gap)
    rig.drop(second, second_speed)
    expect rig.machine.cup.has(:slug) and rig.machine.cashbox == []
    expect rig.box.books.credit == if rig.machine.cup.has(:quill) { 0 } else { 20 }
  }
}

test "a coin that comes too soon says why it was turned away" {
  (first, events) = each(
    (Piece.slug, List<Event>() + [:returned(none, :unknown), :returned(20, :crowded)]),
    (Piece.dot, List<Event>() + [:returned(20, :busy), :credited(2)]),
  )

  var rig = Rig.new([])
  rig.machine.insert(first)
  rig.run(1150)
  rig.drop(:quill)
  expect rig.events() == events
}

test "a coin that never passes the exit earns nothing, even if it turns up later" {
  var rig = Rig.new([tube(20, 0)])
  show_quill(edit rig)
  rig.show_beams([:outer, :both, :inner, :both, :outer, :neither])
  rig.settle()
  rig.pass_inward()
  expect rig.events() == [:unconfirmed(20), :stray_coin]
  expect rig.box.books.accepted == 0 and rig.box.tubes[0].count == 0

  rig.drop(:slug)
  expect rig.machine.cup == [:slug]
}

test "a coin that comes loose goes to the cashbox, and isn't counted" {
  var rig = Rig.new([tube(2, 0)])
  rig.machine.loosen(:dot)
  rig.settle()
  expect rig.events() == [:stray_coin] and rig.machine.cashbox == [:dot] and rig.box.cashbox == 0
}

test "a stray goes to the cashbox, however soon a good coin follows it" {
  for gap in 0..2000 by 100 {
    var rig = Rig.new([tube(20, 0)], seed: gap)
    rig.machine.loosen(:dot)
    while not rig.events().has(:stray_coin) { rig.run(1) }
    rig.run(gap)
    rig.drop(:quill, 1.5)
    expect rig.machine.cashbox == [:dot]
    expect rig.box.books.credit == if rig.machine.cup.has(:quill) { 0 } else { 20 }
  }
}

test "a coin that passes the wrong way earns nothing" {
  var rig = Rig.new([])
  show_quill(edit rig)
  rig.pull_back()
  rig.pass_inward()
  expect rig.events() == [:unconfirmed(20), :pulled_back, :stray_coin]
  expect rig.box.books.accepted == 0
}

test "a coin on a string earns credit once, and locks the box" {
  var rig = Rig.new([])
  show_quill(edit rig)
  for _ in 0..2 {
    rig.pass_inward()
    rig.pull_back()
  }

  rig.drop(:dot)
  expect rig.events()
    == [:credited(20), :pulled_back, :stray_coin, :pulled_back, :returned(2, :locked)]
}

test "the gate stays shut while the exit sensor is blocked" {
  var rig = Rig.new([])
  show_quill(edit rig, :outer)
  expect rig.events() == [:returned(20, :exit_blocked)]
}
