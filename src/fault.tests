import ./game { Game }
import ./helpers { act, numbered, reset_house, screen_of, wait }
import ./season { Level, Seed }
import ./timing { Trace, trace_length }

test "every fault starts small, and then swings widely" {
  fault = each(Fault.all)
  slips = List.filled_by(50, age => fault.slip_at(age))
  expect slips[0] <= 2 and slips.max() == some(12)
}

test "a fault keeps changing shape after its start has scrolled away" (age: u16) {
  fault = each(Fault.all)
  slips = List.filled_by(64, later => fault.slip_at(Int(age) + later))
  expect slips.any(slip => slip <= 2) and slips.has(12)
}

// At how many of their 32 ticks two stretches of a fault differ by 150 ms or more.
fn clear_differences(slips: [Slip], first: Int, second: Int) -> Int {
  var count = 0
  for tick in 0..32 {
    if slip_step * (slips[first + tick] - slips[second + tick]).abs() >= 150ms { count += 1 }
  }

  count
}

test "at any age, eight-second stretches that begin 4 to 16 seconds apart clearly differ" (
  age: u32,
) {
  fault = each(Fault.all)
  slips = List.filled_by(96, later => fault.slip_at(Int(age) + later))
  for gap in 16..=64 { expect clear_differences(slips, 0, gap) >= 8 }
}

// That takes in the whole of each shape, and its starting again. The gaps go past the rule's 16 to
// 64 ticks, since a follower can be 33 ticks behind, and so show a stretch from 65 ticks before.
test "every stretch of every fault clearly differs from those that can share the screen with it" {
  fault = each(Fault.all)
  ages = max(creeps.size, max(wobbles.size, stumbles.size * 5))
  slips = List.filled_by(ages + 65 + 32, age => fault.slip_at(age))
  for age in 0..ages {
    for gap in 8..=65 { expect clear_differences(slips, age, age + gap) >= 8 }
  }
}

test "no eight seconds of a fault come twice in two minutes" {
  fault = each(Fault.all)
  var last_seen = Map<List<Slip>, Int>()
  for age in 0..1200 {
    stretch = List.filled_by(32, later => fault.slip_at(age + later))
    if last_seen.get(stretch) is some(earlier) { expect age - earlier >= 480 }
    last_seen[stretch] = age
  }
}

// Whether `trace` is `other` moved this many ticks to the right, wherever both are on the screen.
fn repeats(trace: Trace, other: Trace, ticks: Int) -> Bool {
  trace[..trace_length - ticks] == other[ticks..]
}

// With seed 9 the source is house 13, and its error takes 6.25 seconds to reach house 4.
test "a distant follower doesn't seem to be ahead of the source after 30 seconds" {
  var game = Game.new(9)
  act(edit game, [:proceed])
  wait(edit game, 30100ms)
  (source, follower) =
    (game.night.timing.traces[numbered(13)], game.night.timing.traces[numbered(4)])
  expect repeats(follower, source, 25)
  expect not repeats(source, follower, 11)
  expect game.night.crowd() == 29

  reset_house(edit game, 13)
  expect screen_of(game).message() == "Found it! House 13 had a creeping timer. You score 1,025."
}

// The timing goes on after the crowd has left, so this watches for three minutes.
test "however long I take, the source never seems to repeat eight seconds of any trace" (
  seed: Seed,
) {
  var night = each(Level.all).night(seed)
  for second in 10..=180 by 10 {
    night.run_until(second * 4)
    source = night.timing.traces[night.timing.secret.sources[0].house]
    for trace in night.timing.traces {
      for lead in 1..=32 { expect not repeats(source, trace, lead) }
    }
  }
}

// People pass seeds to each other, so think twice before you change these.
test "each fault's first eight seconds are the same from one build to the next" {
  (fault, hex_digits) = each(
    (Fault.creep, "111222333444555666777888999aaabb"),
    (Fault.wobble, "11233455677899abbcbba99877655433"),
    (Fault.stumble, "222226666633333aaaaa77777ccccc44"),
  )
  expect List.filled_by(32, age => fault.slip_at(age).hex(1)).join("") == hex_digits
}

// How much later the house gets at each tick of five minutes.
fn changes(fault: Fault) -> List<Int> {
  List.filled_by(1200, age => fault.slip_at(age + 1) - fault.slip_at(age))
}

test "a creep gets later a step at a time, for two seconds or more, and then snaps back" {
  for climb in changes(:creep).split_where(change => change <= -4)[..60] {
    expect climb.size >= 8 and climb.all(change => change is 0 | 1) and climb.sum() >= 4
  }
}

test "a wobble never jumps, and goes both ways in any eight seconds" {
  steps = changes(:wobble)
  expect steps.all(change => change.abs() <= 1)
  for end in 32..=steps.size {
    expect steps[end - 32..end].has(1) and steps[end - 32..end].has(-1)
  }
}

test "a stumble stands still, and jumps at every fifth tick" {
  for age, change in changes(:stumble) {
    expect if age % 5 == 4 { change.abs() >= 3 } else { change == 0 }
  }
}
