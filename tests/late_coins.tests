// A coin that has been put in, but not yet judged, when its charge ends.

import coinbox { Event, Sample, Settings }
import ./harness { Harness }
import ./probe { Probe, settings }
import ./rig { Rig }
import ./steps { Steps, stock, take_step }
import ./tubes { fives_paid, nine_fives }

// A 20 has landed toward 75, and the price drops to 20 this long after a 100 goes in.
fn sold_after(ticks: Int) -> Rig {
  var rig = Rig.new([nine_fives])
  rig.open_charge(75)
  rig.drop(:quill)
  rig.machine.insert(:tome)
  rig.run(ticks)
  rig.change_price(20)
  expect rig.events() == [:credited(20), :price_changed(75, 20), :sold(20)]
  rig
}

test "a coin that's over the coils when a new price makes the sale comes back" {
  var rig = sold_after(500)
  rig.run(10_000)
  expect rig.events() == [:returned(100, :no_charge_open)] and rig.machine.cup == [:tome]

  rig.drop(:quill)
  expect rig.events() == [:credited(20)]
}

test "it's judged by a new charge, if one is open by then" {
  var rig = sold_after(500)
  rig.open_charge(75)
  rig.settle()
  expect rig.events() == [Event.credited(100), :sold(75)] + fives_paid(5)

  rig = sold_after(500)
  rig.open_charge(30)
  rig.settle()
  expect rig.events() == [:returned(100, :no_exact_change)]
}

test "a coin that hadn't reached the coils is taken with no charge open" {
  var rig = sold_after(100)
  rig.settle()
  expect rig.events() == [:credited(100)]
}

test "a coin that's over the coils when the one before it makes the sale comes back" {
  var rig = Rig.new([nine_fives])
  rig.open_charge(20)
  rig.machine.insert(:quill)
  rig.run(3100)
  rig.drop(:tome)
  expect rig.events() == [:credited(20), :sold(20), :returned(100, :no_charge_open)]
}

test "a coin that's over the coils when a refund calls the charge off comes back" {
  var rig = Rig.new([nine_fives])
  rig.open_charge(75)
  rig.machine.insert(:tome)
  rig.run(500)
  rig.refund()
  rig.settle()
  expect rig.events() == [:called_off(75), :returned(100, :no_charge_open)]
}

test "a coin that reaches the coils on the very tick that its charge ends comes back" {
  (is_pulled, is_in_time) = (each(false, true), each(false, true))
  var probe = Probe.new([])
  probe.open_charge(20)
  probe.roll(20)
  probe.pass_inward()
  if is_pulled {
    probe.show_beams([:inner, :both, :outer])
  } else {
    probe.wait(settings.sorter_ticks - 1)
  }

  expect probe.box.charge == 20
  probe.show_coils([(if is_in_time { 500 } else { 0 }, 0)])
  expect probe.box.charge is none

  probe.box.unlock()
  probe.roll(5)
  expect probe.outputs().last()
    == if is_in_time { :report(:returned(5, :no_charge_open)) } else { :gate(true) }
}

test "the other reasons for such a coin to come back come first" {
  var probe = Probe.new([], Settings { ..settings, gate_ticks: 99 })
  probe.open_charge(20)
  probe.show_coils([(500, 0)])
  probe.refund()
  probe.roll(5)
  expect probe.outputs() == [:report(:called_off(20)), :report(:returned(5, :too_fast))]
}

test "with no charge open, a coin is unwanted just if one ended while it was over the coils" (
  before: Steps,
  during: Steps,
) {
  var probe = Probe.new(stock), has_ended = false
  for step in before { _ = take_step(edit probe, step) }
  probe.held = Sample { front: 2000, rear: 0 }
  probe.wait(1)

  for step in during {
    had_charge = probe.box.charge is not none
    _ = take_step(edit probe, step)
    if probe.box.charge is not none { continue }
    if had_charge { has_ended = true }

    // See what would become of the coin, once every other reason to return it had gone.
    var judge = copy probe
    judge.box.unlock()
    judge.wait(100)
    judge.held = none
    judge.roll(20)
    expect judge.outputs().last()
      == if has_ended { :report(:returned(20, :no_charge_open)) } else { :gate(true) }
  }
}
