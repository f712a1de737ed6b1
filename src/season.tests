test "a fault that's left alone reaches every follower, and the night is lost in 40 to 90 seconds" (
  seed: Seed,
) {
  level = each(Level.all)
  var night = level.night(seed)
  for _ in 0..40 * 4 { night.tick() }
  expect night.outcome() is none and night.houses_astray() == level.followers + 1
  for _ in 0..50 * 4 { night.tick() }
  expect night.outcome() == :lost
}

test "resetting the first trace to leave the beat wins any night, with a full crowd" (seed: Seed) {
  level = each(Level.all)
  var night = level.night(seed)
  while night.houses_astray() == 0 { night.tick() }
  for _ in 0..15 { night.tick() }

  earliest: House = night.timing.traces.find_max_by(trace => trace.count(slip => slip > 0))
    else panic("there are twenty traces")
  expect night.reset(earliest) == :found_source and night.crowd() == 40
}

test "the source could be any house" {
  var sources = Set<House>()
  for seed in 0..100 {
    sources.add(Level.finale.night(Seed(seed)).timing.secret.source)
  }

  expect sources.size == house_count
}

test "the first house goes late anywhere from 4 to 8 seconds in" {
  var times = List<Duration>()
  for seed in 0..100 {
    var night = Level.opening.night(Seed(seed))
    while night.houses_astray() == 0 { night.tick() }
    times.push(250ms * night.timing.ticks)
  }

  expect (times.min(), times.max()) == (some(4s), some(8s))
}

expect Level.opening.next() == :carols and Level.finale.next() is none
