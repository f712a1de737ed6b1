import random

const onset = 5

fn timing_for(seed: u32, source: House, fault: Fault, lag: Lag, quirk: Quirk = 0) -> Timing {
  var rng = random.new(seed)
  quirks = [quirk; house_count]
  sources: Sources = [Source { house: source, fault, onset }]
  Timing.new(Secret { street: Street.new(edit rng), sources, lag, quirks })
}

// How many times the beat is handed on between the source and this house, if it comes that way.
fn hops(secret: Secret, house: House) -> Int? {
  if house == secret.sources[0].house { return 0 }
  1 + (try hops(secret, try secret.street.leaders[house]))
}

test "a follower repeats the fault one lag later for each house between them" (
  seed: u32,
  source: House,
  fault: Fault,
) {
  lag: Lag = each(1, 4)
  var timing = timing_for(seed, source, fault, lag)
  for now in 0..90 {
    timing.tick()
    for house in 0..house_count {
      age = hops(timing.secret, house).map(count => now - onset - count * lag)
      expected = if age is some(ticks) and ticks >= 0 { fault.slip_at(ticks) } else { 0 }
      expect timing.slip(house) == expected
    }
  }
}

test "each follower adds its own quirk to what it copies, and hands that on" (
  seed: u32,
  quirks: [Quirk; house_count],
) {
  secret = all_astray(seed).secret
  sources: Sources = [Source { ..secret.sources[0], fault: :stumble }]
  var timing = Timing.new(Secret { ..secret, sources, lag: 3, quirks })
  for _ in 0..onset + 3 * house_count { timing.tick() }

  for house, leader in timing.secret.street.leaders {
    if leader is some(other) {
      expect timing.slip(house) == min(max(timing.traces[other][3] + quirks[house], 1), 16)
    }
  }
}

test "a trace keeps the latest ticks, newest first" {
  var timing = timing_for(1, 7, :stumble, 2)
  for _ in 0..onset + 7 { timing.tick() }
  expect timing.traces[7][..9] == [6, 6, 2, 2, 2, 2, 2, 0, 0]
}

// A street on which the timekeeper has drifted, and every house has caught it.
pub fn all_astray(seed: u32) -> Timing {
  leaders = timing_for(seed, 0, :creep, 1).secret.street.leaders
  timekeeper: House = leaders.find(none) else panic("every street has a timekeeper")
  var timing = timing_for(seed, timekeeper, :creep, 1)
  for _ in 0..onset + house_count { timing.tick() }
  timing
}

test "the whole street comes back to the beat once the source is reset" (seed: u32) {
  var timing = all_astray(seed)
  timing.reset(timing.secret.sources[0].house)
  for _ in 0..house_count + trace_length { timing.tick() }
  expect timing.traces.all(trace => trace.all(slip => slip == 0))
}

expect copied(0, 2) == 0 and copied(5, 2) == 7 and copied(1, -2) == 1 and copied(15, 2) == 16
