import ./fault { Fault }
import ./helpers {
  Play, act, mend_all, numbered, playing, reach, reset_source, screen_of, wait, waste_resets,
  watch_for_fault,
}
import ./timing { Secret, Source }

test "the selection crosses the road, and wraps around at the ends" {
  var game = Game.new(1)
  act(edit game, [:proceed, :left])
  expect game.selected == numbered(19)
  act(edit game, [:down, :down])
  expect game.selected == numbered(20)
  act(edit game, [:right, :right, :up])
  expect game.selected == numbered(3)
}

test "a fourth pin replaces the oldest, and pinning again unpins" {
  var game = Game.new(1)
  act(edit game, [:proceed, :pin, :right, :pin, :right, :pin, :right, :pin])
  expect game.pins == [3, 5, 7].map(numbered)
  act(edit game, [:left, :pin])
  expect game.pins == [3, 7].map(numbered)
}

test "the night stands still during the briefing and a pause, and can't be played" {
  var game = Game.new(1)
  wait(edit game, 10m)
  watch_for_fault(edit game)
  before = copy game.night
  act(edit game, [:pause, :right, :reset])
  wait(edit game, 10m)
  act(edit game, [:pause])
  expect game.night == before and game.selected == numbered(1) and game.phase == :watching
}

test "a perfect season scores 6,100" (seed: Seed) {
  var game = Game.new(seed)
  for _ in Level.all {
    watch_for_fault(edit game)
    reset_source(edit game)
    act(edit game, [:proceed])
  }

  expect game.phase == :season_over and game.total() == 6100
}

test "a storm season scores 6,100 too, if each fault is mended within its warning" (seed: Seed) {
  var game = Game.new(seed, :storm)
  delay = each(0s, 1s, 3999ms)
  for _ in Level.all {
    act(edit game, [:proceed])
    mend_all(edit game, delay)
    act(edit game, [:proceed])
  }

  expect game.phase == :season_over and game.total() == 6100
}

test "f does nothing once a night is saved, or on the last screen" {
  var game = reach(3, :finale, each(Weather.all))
  act(edit game, [:proceed])
  mend_all(edit game)
  if each(false, true) { act(edit game, [:proceed]) }
  before = copy game
  act(edit game, [:skip])
  expect game == before
}

test "f works on a night that can't be saved, and the last reset's message stays" {
  var game = Game.new(3)
  watch_for_fault(edit game)
  waste_resets(edit game)
  ticks = game.night.timing.ticks
  act(edit game, [:skip])
  expect game.night.timing.ticks == ticks + 20
  expect screen_of(game).message() == "That was a follower, and your last reset."
}

test "what was skipped on one night doesn't carry over to the next" {
  var game = Game.new(3)
  act(edit game, [:proceed, :skip, :skip])
  mend_all(edit game)
  act(edit game, [:proceed, :proceed])
  wait(edit game, 1s)
  expect game.night.timing.ticks == 4 and game.past_scores == [1300]
}

type Millis = Int where 0 <= it <= 6000
type FrameMillis = Int where 1 <= it <= 700

// `aims` moves to the source first, since random keys would seldom win a night.
data Press { after: Millis, action: Action, aims: Bool }

fn played(seed: Seed, weather: Weather, presses: [Press], frame: Duration) -> Game {
  var game = Game.new(seed, weather)
  act(edit game, [:proceed])
  for press in presses {
    at = game.now + Duration.from_ms(press.after)
    while game.now + frame < at { wait(edit game, frame) }
    game.press(press.action, at)
    if press.aims and game.phase is :watching { reset_source(edit game) }
  }

  game
}

test "the same seed and timed keys give the same game, at any frame rate" (
  seed: Seed,
  presses: List<Press>,
  frame: FrameMillis,
) {
  weather = each(Weather.all)
  expect played(seed, weather, presses, Duration.from_ms(frame))
    == played(seed, weather, presses, 1h)
}

test "skipping shows what waiting would have, and never leaves a smaller crowd" (play: Play) {
  for game in play.search_moments() {
    if game.night.outcome() is not none { return }

    var skipped = copy game, waited = copy game
    act(edit skipped, [:skip])
    wait(edit waited, 5s)
    expect skipped.night.timing == waited.night.timing
    expect skipped.night.resets_left == game.night.resets_left
    expect skipped.night.crowd() >= waited.night.crowd()

    // Once every fault has had its warning, there's no difference at all.
    timing = game.night.timing
    if timing.unmended.all(source => timing.ticks > source.onset + 16) {
      expect skipped.night.crowd() == waited.night.crowd()
      expect skipped.night.traces == waited.night.traces
    }
  }
}

// When each source was first seen with its fault, on the player's own clock.
type Sightings { first_seen: Map<House, Duration> = Map() }

fn Sightings.expect_fair(edit self, game: Game) {
  timing = game.night.timing
  for source in timing.unmended {
    if timing.is_faulty(source.house) { _ = @first_seen.get_or_insert(source.house, game.now) }
  }

  if game.night.crowd() < 40 or game.night.is_losing_crowd() {
    expect @first_seen.any((_, time) => game.now - time >= 4s)
  }
}

type Skips = Int where 0 <= it <= 3

test "whenever I skip, nobody minds a fault until four seconds after I could first see it" (
  seed: Seed,
  level: Level,
  weather: Weather,
  turns: List<(Millis, Skips)>,
) {
  var game = reach(seed, level, weather), sightings = Sightings {}
  act(edit game, [:proceed])
  for (millis, skips) in turns {
    for _ in 0..millis / 10 {
      wait(edit game, 10ms)
      sightings.expect_fair(game)
    }

    for _ in 0..skips {
      act(edit game, [:skip])
      sightings.expect_fair(game)
    }
  }
}

// Seed 3's first storm night, just started, with this second fault in place of the one that's
// dealt. House 16 wobbles from 5 s. Only this module can build a Game, so other tests import this.
pub fn storm_with(number: Int, fault: Fault, start: Duration) -> Game {
  secret = Level.opening.night(3).timing.secret
  second = Source { house: numbered(number), fault, onset: start.ms() / 250 - 1 }
  tonight = Night.new(Secret { ..secret, sources: secret.sources + [second] }, 5, patience: 42)
  Game { seed: 3, weather: :storm, level: :opening, night: tonight, phase: :watching }
}

test "a reset of a source that's only copying looks just as it would if the fault were elsewhere" {
  var source = playing(storm_with(17, :creep, 10s))
  var follower = playing(storm_with(8, :stumble, 12s))
  for time in [8100ms, 9900ms] {
    expect source.reset_at(time, 17).cells() == follower.reset_at(time, 17).cells()
  }
}
