// What the gate and the sorter are told, and on which tick.

import coinbox { Settings }
import ./harness { Harness }
import ./probe { Probe, settings }
import ./tubes { tube }

test "the gate shuts behind a coin, and the sorter goes back when that has landed" {
  var probe = Probe.new([tube(5, 0), tube(20, 0)])
  probe.roll(20)
  expect probe.outputs() == [:gate(true)]
  probe.pass_inward()
  expect probe.outputs() == [:gate(false), :sorter(:tube(1)), :report(:credited(20))]

  probe.wait(settings.sorter_ticks - 1)
  expect probe.outputs() == [] and probe.box.is_busy()
  probe.wait(1)
  expect probe.outputs() == [:sorter(:cashbox)] and not probe.box.is_busy()
}

test "the gate shuts when its coin is overdue" {
  var probe = Probe.new([])
  probe.roll(20)
  probe.wait(settings.passage_ticks - 1)
  expect probe.outputs() == [:gate(true)]
  probe.wait(1)
  expect probe.outputs() == [:gate(false), :report(:unconfirmed(20))] and not probe.box.is_busy()
}

test "a coin that passes on its last tick earns credit" {
  var probe = Probe.new([])
  probe.roll(20)
  probe.wait(settings.passage_ticks - 4)
  probe.pass_inward()
  expect probe.outputs() == [:gate(true), :gate(false), :report(:credited(20))]
}

test "the gate shuts when something is pulled back" {
  var probe = Probe.new([])
  probe.roll(20)
  probe.pull_back()
  expect probe.outputs()
    == [:gate(true), :gate(false), :report(:unconfirmed(20)), :report(:pulled_back)]
}

test "the gate shuts as soon as something follows, and a coin that was through still counts" {
  var probe = Probe.new([])
  probe.roll(20)
  probe.show_coils([(900, 0)])
  expect probe.outputs() == [:gate(true), :gate(false)]
  probe.pass_inward()
  expect probe.outputs() == [:report(:returned(none, :unreadable)), :report(:credited(20))]
}

test "an unreadable coin is reported, and crowds the next one" {
  var probe = Probe.new([])
  probe.show_coils([(900, 0), (0, 0)])
  expect probe.outputs() == [:report(:returned(none, :unreadable))]
  probe.roll(20)
  expect probe.outputs() == [:report(:returned(20, :crowded))]
}

test "the gate stays shut until a coin that was turned away has had time to reach it" {
  early = each(0, 1)
  var probe = Probe.new([])
  probe.roll(7)
  expect probe.outputs() == [:report(:returned(none, :unknown))]
  probe.wait(settings.approach_ticks - 5 - early)
  probe.roll(20)
  expect probe.outputs() == [if early > 0 { :report(:returned(20, :crowded)) } else { :gate(true) }]
}

test "the gate stays shut until a stray has had time to land" {
  early = each(0, 1)
  var probe = Probe.new([], Settings { ..settings, sorter_ticks: 20 })
  probe.pass_inward()
  expect probe.outputs() == [:report(:stray_coin)]
  probe.wait(20 - 5 - early)
  probe.roll(20)
  expect probe.outputs() == [if early > 0 { :report(:returned(20, :crowded)) } else { :gate(true) }]
}

test "the gate stays shut if it would be one tick late" {
  late = each(0, 1)
  var probe = Probe.new([], Settings { ..settings, gate_ticks: u32(2 + late) })

  // If it crossed the gap in just over a tick, the gate is 6 from the rear coil, and 4 have gone.
  probe.show_coils([(500, 0), (500, 0), (500, 500), (0, 500), (0, 500), (0, 0)])
  expect probe.outputs() == [if late > 0 { :report(:returned(5, :too_fast)) } else { :gate(true) }]
}

test "a coin that's turned away while the box is busy still crowds the next one" {
  var probe = Probe.new([tube(5, 0)])
  probe.roll(20)
  probe.pass_inward()
  probe.wait(settings.sorter_ticks - 3)
  _ = probe.outputs()
  probe.show_coils([(900, 0), (0, 0), (0, 0)])
  expect probe.outputs() == [:report(:returned(none, :unreadable)), :sorter(:cashbox)]

  probe.sell(20)
  probe.box.restock(0, 1)
  probe.roll(5)
  expect probe.outputs() == [:report(:sold(20)), :report(:returned(5, :crowded))]
}

test "during a payout, each coin comes back as busy, and a stray is reported" {
  var probe = Probe.new([tube(5, 0)], Settings { ..settings, payout_ticks: 99 })
  probe.pay(5)
  probe.refund()
  for _ in 0..2 { probe.roll(2) }
  probe.pass_inward()
  expect probe.outputs()
    == [:push(0), :report(:returned(2, :busy)), :report(:returned(2, :busy)), :report(:stray_coin)]
}
