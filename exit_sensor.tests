fn passages(readings: [Beams]) -> List<Passage> {
  var sensor = ExitSensor.new(), found = List<Passage>()
  for beams in readings {
    if sensor.feed(beams) is some(passage) { found.push(passage) }
  }

  found
}

test "a passage counts once the beams are clear" {
  expect passages([:outer, :both, :inner]) == []
  expect passages([:outer, :both, :inner, :neither, :neither]) == [:inward]
  expect passages([:inner, :both, :outer, :neither, :neither]) == [:outward]
}

test "a coin that rocks on its way in passes once" {
  expect passages([:outer, :neither, :outer, :both, :outer, :both, :inner, :both, :inner, :neither])
    == [:inward]
}

test "a coin that turns back hasn't passed" {
  expect passages([:outer, :both, :inner, :both, :outer, :neither]) == []
  expect passages([:inner, :both, :outer, :both, :inner, :neither]) == []
}

test "flashes that no coin could make aren't a passage inward" {
  expect passages([:outer, :inner, :neither]) == []
  expect passages([:both, :inner, :neither]) == []
  expect passages([:outer, :both, :neither]) == []
  expect passages([:outer, :inner, :neither, :outer, :both, :inner, :neither]) == [:inward]
}

test "a tug that's too sharp to follow is still a passage outward" {
  expect passages([:inner, :outer, :neither]) == [:outward]
}

// What the beams, 6 mm apart, show as a coin of 17 mm moves this far outward at each tick.
fn tug(start: Int, speed: Int) -> List<Beams> {
  List.filled_by(50, tick => match start + tick * speed {
    0..=5 => Beams.inner
    6..=16 => :both
    17..=22 => :outer
    else => :neither
  })
}

test "a tug at any speed is a passage outward, if two readings show which way it went" {
  for speed in 1..=23 {
    for start in 0..speed {
      readings = tug(start, speed)
      is_seen_to_move = readings.any(beams => beams != readings[0] and beams != :neither)
      expect (speed, passages(readings))
        == (speed, List.filled(Int(is_seen_to_move), Passage.outward))
    }
  }
}
