// Coils that don't return to rest.

import coinbox { Event, Reading, Sample, Settings }
import ./harness { Harness, Output }
import ./probe { Probe, settings }
import ./rig { Rig }
import ./tubes { fives_paid, nine_fives }

test "a front coil that has drifted is reported, and no coin is shown as passing" {
  var rig = Rig.new([nine_fives])
  rig.open_charge(30)
  for _ in 0..5 {
    rig.machine.insert(:quill)
    for _ in 0..10_000 {
      var reading = rig.machine.step()
      reading.coils.front += 50
      rig.feed(reading)
    }
  }

  expect rig.machine.cup.size == 5
  expect rig.events() == [:coils_blocked] and rig.box.acceptable_coins() == []
}

fn cover_front_coil(edit rig: Rig, ticks: Int) {
  for _ in 0..ticks {
    rig.feed(Reading { ..rig.machine.step(), coils: Sample { front: 100, rear: 0 } })
  }
}

test "each blockage is reported once, on its 20,000th tick, and doesn't stop a refund" {
  var rig = Rig.new([nine_fives])
  rig.open_charge(30)
  rig.drop(:quill)
  expect rig.events() == [:credited(20)]

  for is_first in [true, false] {
    cover_front_coil(edit rig, 19_999)
    expect rig.events() == [] and rig.box.acceptable_coins() == [5, 20, 50]
    cover_front_coil(edit rig, 1)
    expect rig.events() == [:coils_blocked]
    cover_front_coil(edit rig, 30_000)
    expect rig.events() == [] and rig.box.are_coils_blocked()
    expect rig.box.amount_due() == 10 and rig.box.acceptable_coins() == []

    if is_first {
      rig.feed(Reading {})
      expect rig.events() == [:returned(none, :unreadable)]
      expect rig.box.acceptable_coins() == [5, 20, 50]
    }
  }

  rig.refund()
  cover_front_coil(edit rig, 10_000)
  expect rig.events() == [Event.called_off(30)] + fives_paid(4)
}

test "blocked coils refuse no charge or sale, and don't outlast a restart" {
  var probe = Probe.new([], Settings { ..settings, blocked_ticks: 9 })
  probe.pay(20)
  figures = probe.box.figures()
  probe.held = Sample { front: 0, rear: 100 }
  probe.wait(9)
  expect probe.box.are_coils_blocked() and probe.box.figures() == figures
  expect not Probe.restart(figures).box.are_coils_blocked()

  probe.sell(20)
  probe.open_charge(5)
  probe.change_price(0)
  expect probe.outputs().last() == :report(:sold(0))
}

test "even a good coin is unreadable if it has blocked the coils" {
  blocked_ticks = each(u32(4), u32(5))
  var probe = Probe.new([], Settings { ..settings, blocked_ticks })
  probe.roll(20)
  if blocked_ticks == 4 {
    expect probe.outputs() == [:report(:coils_blocked), :report(:returned(none, :unreadable))]
  } else {
    expect probe.outputs() == [:gate(true)]
  }
}

// One level is just low enough to uncover a coil, one changes nothing, and one is a 5's.
table Level | reading: u16 {
  clear     | 31
  faint     | 32
  covered   | 500
}

type Limit = u32 where 1 <= it <= 12

test "whatever stays too long is reported then, and returned as unreadable when it goes" (
  limit: Limit,
  levels: List<(Level, Level)>,
) {
  var probe = Probe.new([], Settings { ..settings, blocked_ticks: limit })
  probe.open_charge(5)

  var is_over_front = false, is_over_rear = false, ticks = 0
  for (front, rear) in levels {
    was_blocked = ticks >= limit
    if front is not :faint { is_over_front = front is :covered }
    if rear is not :faint { is_over_rear = rear is :covered }
    ticks = if is_over_front or is_over_rear { ticks + 1 } else { 0 }

    probe.show_coils([(front.reading, rear.reading)])
    outputs = probe.outputs()
    expect outputs.count(output => output == :report(:coils_blocked)) == Int(ticks == limit)
    expect probe.box.are_coils_blocked() == (ticks >= limit)
    expect probe.box.acceptable_coins().is_empty() == (ticks >= limit)
    if was_blocked {
      expect outputs.filter(output => output is :report(:returned(_, _)))
        == List.filled(Int(ticks == 0), Output.report(:returned(none, :unreadable)))
    }
  }
}
