// Which coins are taken toward a charge.

import coinbox { CoinBox, Figures, Settings, Tube }
import coinbox/simulator
import ./harness { Harness }
import ./probe { Probe, settings }
import ./rig { Rig }
import ./tubes { nine_fives, tube }

test "a coin whose change the tubes couldn't pay comes back" {
  var rig = Rig.new([nine_fives, tube(20, 0, 50)])
  rig.open_charge(30)
  expect rig.box.amount_due() == 30 and rig.box.acceptable_coins() == [5, 20, 50]

  rig.drop(:tome)
  rig.drop(:quill)
  expect rig.events() == [:returned(100, :no_exact_change), :credited(20)]
  expect rig.box.amount_due() == 10

  rig.drop(:quill)
  expect rig.events() == [:credited(20), :sold(30), :paid(5), :paid(5)]
  expect rig.machine.cup == [:tome] and rig.machine.paid_out == [5, 5]
}

test "the gate never opens for such a coin, and it crowds the next one" {
  var probe = Probe.new([nine_fives, tube(20, 0, 50)])
  probe.open_charge(30)
  probe.roll(100)
  probe.roll(20)
  expect probe.outputs()
    == [:report(:returned(100, :no_exact_change)), :report(:returned(20, :crowded))]
}

test "a coin counts toward its own refund only if its tube has room" {
  var rig = Rig.new([tube(5, 0, 2)])
  rig.open_charge(20)
  for _ in 0..3 { rig.drop(:comma) }
  expect rig.events() == [:credited(5), :credited(5), :returned(5, :no_exact_change)]
  rig.drop(:quill)
  expect rig.events() == [:credited(20), :sold(20), :paid(5), :paid(5)]
}

test "a coin that covers the price needn't be refundable" {
  var rig = Rig.new([tube(5, 0, 2)])
  rig.open_charge(15)
  for _ in 0..3 { rig.drop(:comma) }
  expect rig.events() == [:credited(5), :credited(5), :credited(5), :sold(15)]
  expect rig.machine.cashbox == [:comma] and rig.machine.paid_out == []
}

test "a coin comes back if the whole credit couldn't then be refunded" {
  var rig = Rig.new([nine_fives])
  rig.open_charge(100)
  for _ in 0..3 { rig.drop(:quill) }
  expect rig.events() == [:credited(20), :credited(20), :returned(20, :no_exact_change)]

  rig.refund()
  expect rig.events() == [:called_off(100)]
  rig.settle()
  expect rig.machine.paid_out == [5, 5, 5, 5, 5, 5, 5, 5] and rig.box.books.debts == 0
}

test "the change for a coin may pass over a larger one" {
  twos = each(u8(3), u8(2))
  var rig = Rig.new([tube(5, 1, 50), tube(2, twos, 50)])
  rig.open_charge(14)
  rig.drop(:quill)
  if twos == 3 {
    expect rig.events() == [:credited(20), :sold(14), :paid(2), :paid(2), :paid(2)]
  } else {
    expect rig.events() == [:returned(20, :no_exact_change)]
  }
}

test "a charge's sale stands if its change jams" {
  var rig = Rig.new([tube(5, 1, 50), tube(2, 3, 50)])
  rig.machine.make_sticky(1)
  rig.open_charge(14)
  rig.drop(:quill)
  expect rig.events() == [:credited(20), :sold(14), :jammed(1), :paid(5), :owed(1)]
}

test "with no tubes, only the exact coin is acceptable, and none is once nothing is due" {
  var probe = Probe.new([])
  expect probe.box.amount_due() == 0 and probe.box.acceptable_coins() == []
  probe.open_charge(100)
  expect probe.box.acceptable_coins() == [100]

  probe.roll(100)
  expect probe.box.amount_due() == 100 and probe.box.acceptable_coins() == [100]
  probe.pass_inward()
  expect probe.box.amount_due() == 0 and probe.box.acceptable_coins() == []
}

test "a tube that's out of use neither gives change nor takes the coin" {
  is_jammed = each(true, false)
  var probe = Probe.new([Tube { ..nine_fives, is_jammed, is_suspect: not is_jammed }])
  probe.open_charge(15)
  expect probe.box.acceptable_coins() == []
}

test "credit from before the charge has to be refundable too" {
  var probe = Probe.new([tube(5, 1, 50)])
  probe.pay(20)
  probe.open_charge(35)
  expect probe.box.acceptable_coins() == [20]
}

test "a box can take coins only toward a charge, which doesn't outlast a restart" {
  strict = Settings { ..simulator.settings, needs_charge: true }
  var rig = Rig.new([nine_fives])
  rig.box = CoinBox.new(rig.box.currency, rig.box.tubes, strict)
  rig.drop(:quill)
  rig.drop(:washer)
  rig.open_charge(30)
  rig.drop(:quill)
  expect rig.events() == [:returned(20, :no_charge_open), :returned(none, :unknown), :credited(20)]

  rig.box = CoinBox.restart(rig.box.currency, rig.box.figures(), strict)
  expect rig.box.books.credit == 20 and rig.box.charge is none
  rig.drop(:comma)
  expect rig.events() == [:returned(5, :no_charge_open)]

  rig.open_charge(30)
  expect rig.box.amount_due() == 10
  for _ in 0..3 { rig.drop(:comma) }
  expect rig.events() == [:credited(5), :credited(5), :sold(30), :returned(5, :no_charge_open)]
}

test "want of change or of a charge is the last reason for a coin to come back" {
  var probe = Probe.new([], Settings { ..settings, gate_ticks: 99, needs_charge: true })
  if each(true, false) { probe.open_charge(30) }
  probe.roll(100)
  expect probe.outputs() == [:report(:returned(100, :too_fast))]
}

test "coins are judged against the largest price and credit" {
  most = Int.max_value()
  fresh = Probe.new([nine_fives]).box.figures()
  var probe = Probe.restart(Figures { ..fresh, accepted: most - 10, credit: most - 10 })
  probe.open_charge(most)
  expect probe.box.acceptable_coins() == [20, 50]
  probe.roll(100)
  expect probe.outputs() == [:report(:returned(100, :no_exact_change))]
}
