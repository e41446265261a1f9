import coinbox { Reading }
import coinbox/simulator
import ./harness { Harness }
import ./rig { paid_with }
import ./tubes { fives_paid, tube }

test "the other tubes make up for one that jams" {
  var rig = paid_with([:tome], [tube(20, 5), tube(5, 5), tube(2, 5)])
  rig.sell(55)
  while rig.machine.paid_out.is_empty() { rig.run(1) }
  rig.machine.make_sticky(0)
  rig.settle()

  expect rig.events() == [:sold(55), :paid(20), :jammed(0)] + fives_paid(5)
  expect rig.box.books.change == 45 and rig.box.books.debts == 0
  expect rig.box.tubes[0].count == 4 and rig.box.tubes[0].is_jammed
}

test "what the other tubes can't pay is owed" {
  var rig = paid_with([:folio], [tube(5, 5), tube(2, 5)])
  rig.machine.make_sticky(0)
  rig.sell(45)
  rig.settle()
  expect rig.events() == [:sold(45), :jammed(0), :paid(2), :paid(2), :owed(1)]
}

test "if every tube jams, all of the change is owed, and later sales need exact money" {
  var rig = paid_with([:folio], [tube(20, 5), tube(5, 5)])
  for at in 0..2 { rig.machine.make_sticky(at) }
  rig.sell(30)
  rig.settle()
  expect rig.events() == [:sold(30), :jammed(0), :jammed(1), :owed(20)]

  rig.drop(:quill)
  expect rig.sell(15) fails :no_exact_change
  expect rig.sell(20) succeeds
  expect rig.machine.cashbox == [:folio, :quill]
}

test "a coin that falls after its tube was given up on isn't taken for another" {
  var rig = paid_with([:folio], [tube(20, 5), tube(5, 5)])
  rig.machine.make_sticky(0)
  rig.sell(30)
  while not rig.box.tubes[0].is_jammed { rig.run(1) }
  rig.machine.shake(0)
  rig.settle()

  expect rig.events() == [:sold(30), :jammed(0), :spilled(20)] + fives_paid(4)
  expect rig.box.tubes[0].count == 4 and rig.box.books.change == 20
}

test "a jam that frees itself in time is an ordinary payment" {
  var rig = paid_with([:folio], [tube(20, 5)])
  rig.machine.make_sticky(0)
  rig.sell(30)
  rig.run(simulator.settings.payout_ticks)
  rig.machine.shake(0)
  rig.settle()
  expect rig.events() == [:sold(30), :paid(20)]
}

test "a coin from a tube that was thought empty is reported" {
  var rig = paid_with([], [tube(20, 0)])
  rig.feed(Reading { fallen_from: 0 })
  expect rig.events() == [:spilled(20)] and rig.box.tubes[0].count == 0
}
