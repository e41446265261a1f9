// Coins whose true position is known between ticks, to see whether the gate really opens in time.

import coinbox { Settings }
import ./probe { Probe, settings }

// Rolls a 5 over the coils at a steady speed, in distance for each tick. At the first tick, its
// leading edge is `start` past the front coil. Returns the whole ticks that it then is from the
// gate.
fn glide(edit probe: Probe, track: Settings, width: Int, start: Int, speed: Int) -> Int {
  var edge = start
  loop {
    front: u16 = if edge < width { 500 } else { 0 }
    rear: u16 = if 0 <= edge - track.coil_gap < width { 500 } else { 0 }
    probe.show_coils([(front, rear)])
    if front == 0 and rear == 0 {
      return (Int(track.coil_gap) + track.gate_distance - edge) / speed
    }

    edge += speed
  }
}

test "the gate stays shut for a coin that's faster than whole ticks make it seem" {
  // It takes 4.2 ticks from coil to coil, which is read as 5.
  track = Settings { ..settings, coil_gap: 100, gate_distance: 600, gate_ticks: 16 }
  var probe = Probe.new([], track)
  expect glide(edit probe, track, width: 230, start: 0, speed: 24) == 15
  expect probe.outputs() == [:report(:returned(5, :too_fast))]
}

// Every speed that the coils can read, starting at every point between two ticks.
test "the gate is never late, and opens whenever rounding leaves no doubt that it won't be" {
  (coil_gap, gate_distance) = each((u16(20), u16(120)), (u16(17), u16(250)), (u16(30), u16(100)))
  track = Settings { ..settings, coil_gap, gate_distance }
  width = each(Int(coil_gap) * 2, 61)
  doubt = 2 * gate_distance / coil_gap + 2

  for speed in 1..=Int(coil_gap) {
    for start in 0..speed {
      var probe = Probe.new([], track)
      ticks = glide(edit probe, track, width, start, speed)

      probe = Probe.new([], Settings { ..track, gate_ticks: u32(ticks + 1) })
      _ = glide(edit probe, track, width, start, speed)
      expect probe.outputs() == [:report(:returned(5, :too_fast))]

      if ticks <= doubt { continue }
      probe = Probe.new([], Settings { ..track, gate_ticks: u32(ticks - doubt) })
      _ = glide(edit probe, track, width, start, speed)
      expect probe.outputs() == [:gate(true)]
    }
  }
}
