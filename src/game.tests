import ./helpers { act, mend_all, reset_source, wait, waste_resets, watch_for_fault }

test "the selection crosses the road, and wraps around at the ends" {
  var game = Game.new(1)
  act(edit game, [:proceed, :left])
  expect game.selected == 18
  act(edit game, [:down, :down])
  expect game.selected == 19
  act(edit game, [:right, :right, :up])
  expect game.selected == 2
}

test "a fourth pin replaces the oldest, and pinning again unpins" {
  var game = Game.new(1)
  act(edit game, [:proceed, :pin, :right, :pin, :right, :pin, :right, :pin])
  expect game.pins == [2, 4, 6]
  act(edit game, [:left, :pin])
  expect game.pins == [2, 6]
}

test "the night stands still during the briefing and a pause, and can't be played" {
  var game = Game.new(1)
  wait(edit game, 10m)
  watch_for_fault(edit game)
  before = copy game.night
  act(edit game, [:pause, :right, :reset])
  wait(edit game, 10m)
  act(edit game, [:pause])
  expect game.night == before and game.selected == 0 and game.phase == :watching
}

test "Enter doesn't end a night that can still be saved, but ends one that can't" {
  var game = Game.new(1)
  watch_for_fault(edit game)
  act(edit game, [:proceed])
  expect game.level == :opening and game.night.outcome() is none

  waste_resets(edit game)
  act(edit game, [:proceed])
  expect game.level == :opening and game.night.outcome() == :lost
  act(edit game, [:pin, :proceed])
  expect game.level == :carols and game.past_scores == [0] and game.pins.is_empty()
}

test "a perfect season scores 6,100" (seed: Seed) {
  var game = Game.new(seed)
  for _ in Level.all {
    watch_for_fault(edit game)
    reset_source(edit game)
    act(edit game, [:proceed])
  }

  expect game.phase == :season_over and game.total() == 6100
}

test "a storm season scores 6,100 too, if each fault is mended within its warning" (seed: Seed) {
  var game = Game.new(seed, :storm)
  delay = each(0s, 1s, 3999ms)
  for _ in Level.all {
    act(edit game, [:proceed])
    mend_all(edit game, delay)
    act(edit game, [:proceed])
  }

  expect game.phase == :season_over and game.total() == 6100
}

test "resetting every house ten times a second wins nothing" {
  var game = Game.new(5, each(Weather.all))
  while game.phase is not :season_over {
    wait(edit game, 100ms)
    for _ in 0..10 { act(edit game, [:up, :reset, :down, :reset, :right]) }
    act(edit game, [:proceed])
  }

  expect game.total() == 0
}

type Millis = Int where 0 <= it <= 6000
type FrameMillis = Int where 1 <= it <= 700

// `aims` moves to the source first, since random keys would seldom win a night.
data Press { after: Millis, action: Action, aims: Bool }

fn played(seed: Seed, weather: Weather, presses: [Press], frame: Duration) -> Game {
  var game = Game.new(seed, weather)
  act(edit game, [:proceed])
  for press in presses {
    at = game.now + Duration.from_ms(press.after)
    while game.now + frame < at { wait(edit game, frame) }
    game.press(press.action, at)
    if press.aims and game.phase is :watching { reset_source(edit game) }
  }

  game
}

test "the same seed and timed keys give the same game, at any frame rate" (
  seed: Seed,
  presses: List<Press>,
  frame: FrameMillis,
) {
  weather = each(Weather.all)
  expect played(seed, weather, presses, Duration.from_ms(frame))
    == played(seed, weather, presses, 1h)
}
