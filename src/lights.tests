fn eaves(door: Int, time: Int) -> List<Hue?> {
  List.filled_by(7, across => Bulb { along: door * 8 + across, across, height: 0 }.hue(time))
}

test "a chase rolls along the street, a house every 400 ms" {
  time = each(0, 1234, 5000)
  expect eaves(3, time) == eaves(4, time + 400)
}

test "houses on the beat twinkle alike" { expect eaves(0, 9000) == eaves(7, 9000) }

test "in every pattern, a house that's half a beat late looks wrong some of the time" {
  start = each(0..Pattern.all.size) * beats_per_pattern * beat + beat
  times = List.filled_by(20, frame => start + frame * 50)
  expect times.count(time => eaves(2, time) != eaves(2, time - 500)) >= 10
}

test "a house that's late at the very start is still finishing the last pattern" {
  expect eaves(0, -100) == eaves(0, 39_900)
}
