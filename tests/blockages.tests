// Coils that don't return to rest.

import coinbox { Sample, Settings }
import ./probe { Output, Probe, settings }
import ./rig { Rig, tube }

test "a front coil that has drifted is reported, and no coin is shown as passing" {
  var rig = Rig.new([tube(5, 9, 50)])
  rig.open_charge(30)
  for _ in 0..5 {
    rig.machine.insert(:quill)
    for _ in 0..10_000 {
      var reading = rig.machine.step()
      reading.coils.front += 50
      rig.feed(reading)
    }
  }

  expect rig.machine.cup.size == 5
  expect rig.events().size == 1 and rig.box.acceptable_coins() == []
}

// One level is just low enough to uncover a coil, one changes nothing, and one is a 5's.
table Level | reading: u16 {
  clear     | 31
  faint     | 32
  covered   | 500
}

type Limit = u32 where 1 <= it <= 12

test "whatever stays too long is reported then, and returned as unreadable when it goes" (
  limit: Limit,
  levels: List<(Level, Level)>,
) {
  var probe = Probe.new([], Settings { ..settings, blocked_ticks: limit })
  probe.open_charge(5)

  var is_over_front = false, is_over_rear = false, ticks = 0
  for (front, rear) in levels {
    was_blocked = ticks >= limit
    if front is not :faint { is_over_front = front is :covered }
    if rear is not :faint { is_over_rear = rear is :covered }
    ticks = if is_over_front or is_over_rear { ticks + 1 } else { 0 }

    probe.show_coils([(front.reading, rear.reading)])
    outputs = probe.outputs()
    expect outputs.count(output => output == :report(:coils_blocked)) == Int(ticks == limit)
    expect probe.box.acceptable_coins().is_empty() == (ticks >= limit)
    if was_blocked {
      expect outputs.filter(output => output is :report(:returned(_, _)))
        == List.filled(Int(ticks == 0), Output.report(:returned(none, :unreadable)))
    }
  }
}
