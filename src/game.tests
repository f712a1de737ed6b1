// The choice, the pins, the clock and whole seasons. resets.tests and skips.tests have r and f.
import ./fault { Fault }
import ./helpers { act, mend_all, numbered, reset_source, wait, watch_for_fault }
import ./timing { Secret, Source }

// Seed 3's first storm night, just started, with this second fault in place of the one that's
// dealt. House 16 wobbles from 5 s. Only this module can build a Game, so other tests import this.
pub fn storm_with(number: Int, fault: Fault, start: Duration) -> Game {
  secret = Level.opening.night(3).timing.secret
  second = Source { house: numbered(number), fault, onset: start.ms() / 250 - 1 }
  tonight = Night.new(Secret { ..secret, sources: secret.sources + [second] }, 5, patience: 42)
  Game { seed: 3, weather: :storm, level: :opening, night: tonight, phase: :watching }
}

test "the selection crosses the road, and wraps around at the ends" {
  var game = Game.new(1)
  act(edit game, [:proceed, :left])
  expect game.selected == numbered(19)
  act(edit game, [:down, :down])
  expect game.selected == numbered(20)
  act(edit game, [:right, :right, :up])
  expect game.selected == numbered(3)
}

test "a fourth pin replaces the oldest, and pinning again unpins" {
  var game = Game.new(1)
  act(edit game, [:proceed, :pin, :right, :pin, :right, :pin, :right, :pin])
  expect game.pins == [3, 5, 7].map(numbered)
  act(edit game, [:left, :pin])
  expect game.pins == [3, 7].map(numbered)
}

test "the night stands still during the briefing and a pause, and can't be played" {
  var game = Game.new(1)
  wait(edit game, 10m)
  watch_for_fault(edit game)
  before = copy game.night
  act(edit game, [:pause, :right, :reset])
  wait(edit game, 10m)
  act(edit game, [:pause])
  expect game.night == before and game.selected == numbered(1) and game.phase == :watching
}

test "a perfect season scores 6,100" (seed: Seed) {
  var game = Game.new(seed)
  for _ in Level.all {
    watch_for_fault(edit game)
    reset_source(edit game)
    act(edit game, [:proceed])
  }

  expect game.phase == :season_over and game.total() == 6100
}

test "a storm season scores 6,100 too, if each fault is mended within its warning" (seed: Seed) {
  var game = Game.new(seed, :storm)
  delay = each(0s, 1s, 3999ms)
  for _ in Level.all {
    act(edit game, [:proceed])
    mend_all(edit game, delay)
    act(edit game, [:proceed])
  }

  expect game.phase == :season_over and game.total() == 6100
}

type Millis = Int where 0 <= it <= 6000
type FrameMillis = Int where 1 <= it <= 700

// `aims` moves to the source first, since random keys would seldom win a night.
data Press { after: Millis, action: Action, aims: Bool }

fn played(seed: Seed, weather: Weather, presses: [Press], frame: Duration) -> Game {
  var game = Game.new(seed, weather)
  act(edit game, [:proceed])
  for press in presses {
    at = game.now + Duration.from_ms(press.after)
    while game.now + frame < at { wait(edit game, frame) }
    game.press(press.action, at)
    if press.aims and game.phase is :watching { reset_source(edit game) }
  }

  game
}

test "the same seed and timed keys give the same game, at any frame rate" (
  seed: Seed,
  presses: List<Press>,
  frame: FrameMillis,
) {
  weather = each(Weather.all)
  expect played(seed, weather, presses, Duration.from_ms(frame))
    == played(seed, weather, presses, 1h)
}
