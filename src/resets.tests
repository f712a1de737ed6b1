// What a reset costs, and how long it holds a house. messages.tests has what's said of one.
import ./game { Game }
import ./helpers {
  Player, act, houses_astray, numbered, screen_of, wait, waste_resets, watch_for_fault, watching,
}
import ./night { Night, follower_of, night_for, onset, run, source_of, wear_of, with_resets }
import ./season { Level, Seed, Weather }
import ./street { House }
import ./timing { all_astray }

// ---- What a guess costs

// With seed 3 the source is house 16, which is first late at 5 s, and house 17 follows it.
test "a wrong guess costs a reset, and so 100 points" {
  var player = watching(3)
  screen = player.reset_at(1100ms, 1)
  expect screen.count("◆") == 3
  expect screen.contains("House 1 was on the beat, and that reset is gone.")
  expect player.reset_at(6100ms, 16).contains("You score 1,200.")
}

test "a house that's on the beat costs a reset, and one that was just reset doesn't" {
  var night = night_for(1)
  expect night.reset(source_of(night)) == :on_beat and night.resets_left == 2
  run(edit night, 40)
  expect night.reset(follower_of(night, 1)) == :follower
  expect night.reset(follower_of(night, 1)) == :just_reset and night.resets_left == 1
}

test "a late follower costs a reset, even if its leader's reset was about to reach it" {
  var night = night_for(1)
  run(edit night, 40)
  leaders = night.timing.secret.street.leaders
  house: House = leaders.find_where(leader => leader is not none and leader != source_of(night))
    else panic("the street is more than one house deep")
  expect night.reset(leaders[house] else panic("it's a follower")) == :follower
  night.tick()

  var left_alone = copy night
  expect night.reset(house) == :follower and night.resets_left == 1
  run(edit night, 30)
  run(edit left_alone, 30)
  expect night.timing.traces == left_alone.timing.traces
}

// ---- Running out of resets

test "the resets run out, even for the source" {
  var night = night_for(1, resets: 2)
  run(edit night, 40)
  for nth in 1..=2 { expect night.reset(follower_of(night, nth)) == :follower }
  expect night.reset(source_of(night)) == :none_left and night.is_hopeless()
  night.give_up()
  expect night.outcome() == :lost and night.score() == 0
}

test "the last reset can save the night" {
  var night = night_for(1, resets: 1)
  run(edit night, onset + 1)
  expect night.reset(source_of(night)) == :found_source and night.score() == 1000
}

// With seed 5 the source is house 12.
test "a sweep spends every reset on its first four houses, and says so until the night ends" {
  var player = watching(5)
  message = "House 7 was on the beat, and that was your last reset."
  _ = player.wait(100ms)
  expect player.press("rl".repeat(10)).contains(message)
  for house in 0..20 {
    expect player.app.game.night.timing.is_held(house) == (house + 1 is 1 | 3 | 5 | 7)
  }

  _ = player.wait_until(5100ms)
  before = copy player.app.game.night
  expect player.go_to(12).contains("ms late")
  expect player.press("r").contains(message) and player.app.game.night == before
  expect player.press("\r").contains("Everyone went home. House 12 had")
}

test "resetting every house ten times a second wins nothing" {
  var game = Game.new(5, each(Weather.all))
  while game.phase is not :season_over {
    wait(edit game, 100ms)
    for _ in 0..10 { act(edit game, [:up, :reset, :down, :reset, :right]) }
    act(edit game, [:proceed])
  }

  expect game.total() == 0
}

test "Enter doesn't end a night that can still be saved, but ends one that can't" {
  var game = Game.new(1)
  watch_for_fault(edit game)
  act(edit game, [:proceed])
  expect game.level == :opening and game.night.outcome() is none

  waste_resets(edit game)
  act(edit game, [:proceed])
  expect game.level == :opening and game.night.outcome() == :lost
  act(edit game, [:pin, :proceed])
  expect game.level == :carols and game.past_scores == [0] and game.pins.is_empty()
}

// ---- Resetting a source too early

test "an early reset of the source changes nothing of its fault, or of the crowd" {
  var early = night_for(1)
  run(edit early, each(0..=onset))
  var left_alone = copy early
  expect early.reset(source_of(early)) == :on_beat

  run(edit early, 40)
  run(edit left_alone, 40)
  expect early == with_resets(left_alone, 2)
}

test "a source that's reset too early still slips on time, and can be mended while it's held" {
  var player = watching(3)
  screen = player.reset_at(4100ms, 16)
  expect screen.count("◆") == 3
  expect screen.contains("House 16 was on the beat, and that reset is gone.")
  expect player.reset_at(4600ms, 16).contains("House 16 was just reset, so you keep that reset.")
  expect not player.wait_until(4950ms).contains("ms late")
  expect player.wait_until(5s).contains("ms late")
  expect player.reset_at(5100ms, 16).contains("You score 1,200.")
}

// ---- Holds

test "a follower that's reset is back astray after three seconds" (seed: u32, house: House) {
  var timing = all_astray(seed)
  if house == timing.secret.sources[0].house { return }

  timing.reset(house)
  for _ in 0..12 {
    timing.tick()
    expect timing.slip(house) == 0
  }

  timing.tick()
  expect timing.slip(house) > 0 and timing.unmended.size == 1
}

test "a follower that's reset while it's on the beat is held too" {
  var player = watching(3)
  (resets, first_late) = each((false, 6250ms), (true, 8250ms))
  _ = player.go_to(17)
  if resets { expect player.reset_at(5100ms, 17).count("◆") == 3 }
  _ = player.wait_until(first_late - 50ms)
  expect player.app.game.night.timing.traces[numbered(17)].all(slip => slip == 0)
  expect player.wait_until(first_late).contains("ms late")
}

test "r on a house is free for about three seconds after a reset of it" {
  var player = watching(3)
  for tenths in 11..=39 { expect player.reset_at(100ms * tenths, 1).count("◆") == 3 }
  expect player.reset_at(4100ms, 1).count("◆") == 2
}

test "the rules say that a hold is about three seconds, since it can be a little less" {
  var player = Player.new(3)
  expect player.screen()
    .contains("A follower that's reset only holds the beat for about three seconds.")
  _ = player.press("\r")
  _ = player.reset_at(1100ms, 1)
  screen = player.reset_at(3850ms, 1)
  expect screen.contains("House 1 was just reset, so you keep that reset.")
  expect screen.count("◆") == 3 and player.reset_at(4150ms, 1).count("◆") == 2
  expect player.reset_at(6100ms, 16).contains("You score 1,100.")
}

type Millis = Int where 0 <= it <= 3999

test "whenever it begins, a hold lasts 2.75 to 3 seconds, and the rules promise no more" (
  start: Millis,
) {
  var game = Game.new(3)
  rules_card = screen_of(game)
  act(edit game, [:proceed])
  wait(edit game, Duration.from_ms(start))
  act(edit game, [:reset])

  var held = 0s
  while game.night.resets_left == 3 {
    wait(edit game, 1ms)
    held += 1ms
    act(edit game, [:reset])
  }

  expect 2750ms < held <= 3s
  expect held == 3s or rules_card.count("three seconds") == rules_card.count("about three seconds")
}

test "resetting a follower slows the crowd's leaving, but only for a while" (seed: u32) {
  var helped = night_for(seed)
  run(edit helped, 40)
  var ignored = copy helped
  expect helped.reset(follower_of(helped, 1)) == :follower

  run(edit helped, 40)
  run(edit ignored, 40)
  expect wear_of(helped) < wear_of(ignored) and houses_astray(helped) == 20
}

type Tick = Int where 0 <= it <= 300

fn ticks_until_lost(take night: Night, resets: [(Tick, House)]) -> (Int, Int) {
  var spent = 0
  while night.outcome() is none {
    night.tick()
    for (tick, house) in resets {
      if tick == night.timing.ticks and house != night.timing.secret.sources[0].house {
        if night.reset(house) is :follower | :on_beat { spent += 1 }
      }
    }
  }

  (night.timing.ticks, spent)
}

test "each reset of a follower keeps the crowd for three more seconds at most" (
  seed: Seed,
  level: Level,
  resets: List<(Tick, House)>,
) {
  (left_alone, _) = ticks_until_lost(level.night(seed), [])
  (helped, spent) = ticks_until_lost(level.night(seed), resets)
  expect left_alone <= helped <= left_alone + 12 * spent
}
