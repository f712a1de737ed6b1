// What f does. app.tests has bursts of it.
import ./game { Game, storm_with }
import ./helpers {
  Play, Player, act, mend_all, numbered, reach, screen_of, wait, waste_resets, watch_for_fault,
  watching,
}
import ./night { Night, as_if_watched, run, wait_until, wear_of }
import ./season { Level, Seed, Weather }
import ./street { House }

fn Night.skip_to(edit self, time: Duration) { @skip_until(time.ms() / 250) }

// ---- When f works

// With seed 12, house 15 stumbles from 8 s.
test "f brings the fault five seconds nearer, and costs nothing" {
  var player = watching(12)
  _ = player.go_to(15)
  screen = player.press_at(1100ms, each("f", "F"))
  expect screen.contains("Spectators 40") and screen.count("◆") == 4
  expect player.app.game.night.traces.all(trace => trace.all(slip => slip == 0))
  expect not player.wait_until(2950ms).contains("ms late")
  expect player.wait_until(3s).contains("ms late")
  expect player.reset_at(3600ms, 15).contains("You score 1,300.")
}

// With seed 5, houses 12 and 14 go wrong at 4.75 s and 11 s.
test "f brings a storm's next fault nearer" {
  var player = watching(5, :storm)
  _ = player.reset_at(5100ms, 12)
  _ = player.press_at(5600ms, "f")
  _ = player.go_to(14)
  expect not player.wait_until(5950ms).contains("ms late")
  expect player.wait_until(6s).contains("ms late")
  expect player.reset_at(7100ms, 14)
    .contains("Found them! Houses 12 and 14 were at fault. You score 1,300.")
}

test "f skips nothing before the show, or in a pause" {
  var player = Player.new(3)
  expect player.press("f").contains("Enter start the show")
  _ = player.press("\rhhhj")
  for (time, key) in [(1100ms, "p"), (1600ms, "f"), (2100ms, "p")] {
    _ = player.press_at(time, key)
  }

  expect not player.wait_until(5950ms).contains("ms late")
  expect player.wait_until(6s).contains("ms late")
}

test "f does nothing once a night is saved, or on the last screen" {
  var game = reach(3, :finale, each(Weather.all))
  act(edit game, [:proceed])
  mend_all(edit game)
  if each(false, true) { act(edit game, [:proceed]) }
  before = copy game
  act(edit game, [:skip])
  expect game == before
}

test "f works on a night that can't be saved, and the last reset's message stays" {
  var game = Game.new(3)
  watch_for_fault(edit game)
  waste_resets(edit game)
  ticks = game.night.timing.ticks
  act(edit game, [:skip])
  expect game.night.timing.ticks == ticks + 20
  expect screen_of(game).message() == "That was a follower, and your last reset."
}

test "what was skipped on one night doesn't carry over to the next" {
  var game = Game.new(3)
  act(edit game, [:proceed, :skip, :skip])
  mend_all(edit game)
  act(edit game, [:proceed, :proceed])
  wait(edit game, 1s)
  expect game.night.timing.ticks == 4 and game.past_scores == [1300]
}

// ---- A skip is like waiting

test "a hold wears off during a skip, and so does its message" {
  var player = watching(12)
  _ = player.reset_at(600ms, 1)
  expect player.press_at(1100ms, "f").contains("Tonight is worth 1,200.")
  screen = player.reset_at(1600ms, 1)
  expect screen.contains("House 1 was on the beat, and that reset is gone.")
  expect screen.count("◆") == 2
  expect player.reset_at(3600ms, 15).contains("You score 1,100.")
}

test "the crowd leaves and the traces fill in during a skip, and the pin and the choice stay" {
  var player = watching(3), waiter = watching(3)
  _ = (player.press("hhhj lk"), waiter.press("hhhj lk"))
  expect player.wait_until(20100ms).contains("Spectators 34")
  expect player.press("f").contains("Spectators 31")
  screen = player.press("f")
  expect screen.contains("Spectators 28")
  expect player.app.game.pins == [numbered(16)] and player.app.game.selected == numbered(17)
  expect screen.cells()[13..] == waiter.wait_until(30100ms).cells()[13..]
  expect player.reset_at(20600ms, 16).contains("You score 1,000.")
}

test "a night that's lost during a skip stands still from that moment, and f then does nothing" {
  var player = watching(3), waiter = watching(3)
  expect player.wait_until(75100ms).contains("Spectators 3 ")
  expect player.press("f").contains("Everyone went home. House 16 had a wobbly timer.")
  expect not waiter.wait_until(78700ms).contains("went home")
  expect waiter.wait_until(78750ms).contains("went home")
  expect player.app.game.night.traces == waiter.app.game.night.traces

  before = copy player.app.game
  _ = player.press("f")
  expect player.app.game == before
}

test "a skip that covers no part of a warning is just like waiting" {
  (from, to) = each((0s, 4750ms), (14s, 19s), (45s, 50s))
  var skipped = storm_with(8, :stumble, 10s).night
  wait_until(edit skipped, from)
  var waited = copy skipped

  skipped.skip_to(to)
  wait_until(edit waited, to)
  expect as_if_watched(skipped) == waited
}

test "skipping shows what waiting would have, and never leaves a smaller crowd" (play: Play) {
  for game in play.search_moments() {
    if game.night.outcome() is not none { return }

    var skipped = copy game, waited = copy game
    act(edit skipped, [:skip])
    wait(edit waited, 5s)
    expect skipped.night.timing == waited.night.timing
    expect skipped.night.resets_left == game.night.resets_left
    expect skipped.night.crowd() >= waited.night.crowd()

    // Once every fault has had its warning, there's no difference at all.
    timing = game.night.timing
    if timing.unmended.all(source => timing.ticks > source.onset + 16) {
      expect skipped.night.crowd() == waited.night.crowd()
      expect skipped.night.traces == waited.night.traces
    }
  }
}

// ---- A skip uses up none of a warning

test "however far f goes past a fault's start, it's on the screen for four seconds at no cost" {
  var player = watching(3)
  _ = player.go_to(16)
  expect player.press_at(1100ms, "f".repeat(each(1, 3, 50))).contains("ms late")
  expect player.wait_until(5200ms).contains("beat first? Tonight is worth 1,300.")
  expect player.wait_until(5250ms).contains("People are leaving!")
}

test "the part of a warning that's skipped is still to come" {
  // Before the skip, the fault has shown at none, 1, 8 or 16 of the 17 ticks that start the wear.
  (from, ticks_left) = each((4750ms, 17), (5s, 16), (6750ms, 9), (8750ms, 1))
  var night = Level.opening.night(3)
  wait_until(edit night, from)
  night.skip_to(each(10s, 10m))
  run(edit night, ticks_left - 1)
  expect wear_of(night) == 0 and not night.is_losing_crowd()
  night.tick()
  expect wear_of(night) > 0 and night.is_losing_crowd()
}

test "a fault that begins during a skip costs nothing yet, while one that's had its warning does" {
  var storm = storm_with(8, :stumble, 10s).night, ordinary = Level.opening.night(3)
  wait_until(edit storm, 9s)
  storm.skip_to(29s)
  wait_until(edit ordinary, 29s)
  expect storm.timing.is_late(numbered(8))
    and storm.crowd() == ordinary.crowd()
    and storm.crowd() < 40
}

// When each source was first seen with its fault, on the player's own clock.
type Sightings { first_seen: Map<House, Duration> = Map() }

fn Sightings.expect_fair(edit self, game: Game) {
  timing = game.night.timing
  for source in timing.unmended {
    if timing.is_faulty(source.house) { _ = @first_seen.get_or_insert(source.house, game.now) }
  }

  if game.night.crowd() < 40 or game.night.is_losing_crowd() {
    expect @first_seen.any((_, time) => game.now - time >= 4s)
  }
}

type Millis = Int where 0 <= it <= 6000
type Skips = Int where 0 <= it <= 3

test "whenever I skip, nobody minds a fault until four seconds after I could first see it" (
  seed: Seed,
  level: Level,
  weather: Weather,
  turns: List<(Millis, Skips)>,
) {
  var game = reach(seed, level, weather), sightings = Sightings {}
  act(edit game, [:proceed])
  for (millis, skips) in turns {
    for _ in 0..millis / 10 {
      wait(edit game, 10ms)
      sightings.expect_fair(game)
    }

    for _ in 0..skips {
      act(edit game, [:skip])
      sightings.expect_fair(game)
    }
  }
}
