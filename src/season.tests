import ./helpers { houses_astray }
import ./night { patience_of }

test "a fault that's left alone reaches every follower, and the night is lost in 40 to 90 seconds" (
  seed: Seed,
) {
  level = each(Level.all)
  var night = level.night(seed)
  for _ in 0..40 * 4 { night.tick() }
  expect night.outcome() is none and houses_astray(night) == level.followers + 1
  for _ in 0..50 * 4 { night.tick() }
  expect night.outcome() == :lost
}

test "resetting the first trace to leave the beat wins any night, with a full crowd" (seed: Seed) {
  level = each(Level.all)
  var night = level.night(seed)
  while houses_astray(night) == 0 { night.tick() }
  for _ in 0..15 { night.tick() }

  earliest: House = night.timing.traces.find_max_by(trace => trace.count(slip => slip > 0))
    else panic("there are twenty traces")
  expect night.reset(earliest) == :found_source and night.crowd() == 40
}

test "the source could be any house" {
  var sources = Set<House>()
  for seed in 0..100 {
    sources.add(Level.finale.night(Seed(seed)).timing.secret.sources[0].house)
  }

  expect sources.size == house_count
}

test "the first house goes late anywhere from 4 to 8 seconds in" {
  var times = List<Duration>()
  for seed in 0..100 {
    var night = Level.opening.night(Seed(seed))
    while houses_astray(night) == 0 { night.tick() }
    times.push(250ms * night.timing.ticks)
  }

  expect (times.min(), times.max()) == (some(4s), some(8s))
}

test "from the second night on, some followers enlarge an error and some shrink it" {
  (level, most) = each(
    (Level.opening, 0),
    (Level.carols, 1),
    (Level.solstice, 1),
    (Level.news, 2),
    (Level.finale, 2),
  )
  quirks = List
    .filled_by(10, seed => level.night(Seed(seed)))
    .flat_map(night => copy night.timing.secret.quirks[..])
  expect (quirks.min(), quirks.max()) == (some(-most), some(most))
}

test "every kind of fault turns up" {
  faults =
    List.filled_by(30, seed => Level.opening.night(Seed(seed)).timing.secret.sources[0].fault)
  expect Fault.all.all(fault => faults.has(fault))
}

// People pass seeds to each other, so think twice before you change these.
test "seed 3 deals the same five nights from one build to the next" {
  nights = Level.all.map(level => {
    var night = level.night(3)
    while night.outcome() is none { night.tick() }
    secret = night.timing.secret
    "house {secret.sources[0].house + 1}, {secret.sources[0].fault.name}, lost at {250ms * night.timing.ticks}"
  })

  expect nights == [
    "house 16, wobble, lost at 78.75s",
    "house 8, creep, lost at 70.25s",
    "house 14, wobble, lost at 60.75s",
    "house 18, stumble, lost at 51.5s",
    "house 18, stumble, lost at 47.75s",
  ]
}

test "a storm night is the ordinary one, with more faults and a reset for each" (seed: u64) {
  (level, extras) = each(
    (Level.opening, 1),
    (Level.carols, 1),
    (Level.solstice, 1),
    (Level.news, 2),
    (Level.finale, 2),
  )
  storm = level.night(seed, :storm)
  secret = storm.timing.secret
  expect secret.sources.size == 1 + extras
  expect level.night(seed) == Night.new(
    Secret { ..secret, sources: [secret.sources[0]] },
    storm.resets_left - extras,
    patience_of(storm),
  )
}

// A storm night's sources, each with its kind and when it begins.
fn storm_deal(level: Level, seed: Seed) -> Text {
  night = level.night(seed, :storm)
  faults = night.timing.secret.sources.map(
    source => "{source.house + 1} {source.fault.name} {250ms * (source.onset + 1)}"
  )
  "{night.resets_left} resets: {faults.join(", ")}"
}

test "seed 3 deals the same storm from one build to the next" {
  expect Level.all.map(level => storm_deal(level, 3)) == [
    "5 resets: 16 wobble 5s, 13 creep 9.75s",
    "5 resets: 8 creep 6.25s, 5 stumble 11.75s",
    "4 resets: 14 wobble 7s, 11 creep 11.25s",
    "5 resets: 18 stumble 7.75s, 7 wobble 12.25s, 19 creep 16.75s",
    "4 resets: 18 stumble 4s, 14 wobble 8.25s, 10 creep 14.25s",
  ]
}

test "later faults begin at any gap from 3 to 8 seconds, above, below or apart from the first" {
  var gaps = Set<Duration>(), relations = Set<(Bool, Bool)>()
  for seed in 0..200 {
    secret = Level.carols.night(Seed(seed), :storm).timing.secret
    (first, second, street) = (secret.sources[0], secret.sources[1], secret.street)
    gaps.add(250ms * (second.onset - first.onset))
    relations.add(
      (street.follows(first.house, second.house), street.follows(second.house, first.house))
    )
  }

  expect gaps.keys().sorted() == List.filled_by(21, step => 3s + 250ms * step)
  expect relations.keys().sorted() == [(false, false), (false, true), (true, false)]
}

// Few streets run short by themselves, so this takes all the busy houses first.
test "when no house that's left has three followers, a later source has the most" (seed: Seed) {
  var secret = Level.finale.ordinary_secret(seed), rng = random.new(seed)
  street = copy secret.street
  houses = List.filled_by(house_count, house => House(house))
  busy = houses.filter(house => street.follower_count(house) >= 3)
  quiet = houses.filter(house => not busy.has(house))
  secret.sources = busy.map(house => Source { house, fault: :creep, onset: 20 })
  next = later_source(edit rng, secret)
  expect quiet.has(next.house)
  expect street.follower_count(next.house) == quiet.map(house => street.follower_count(house)).max()
}

expect Level.all.map(level => level.next()) == [:carols, :solstice, :news, :finale, none]
