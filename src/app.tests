// When a press counts, and how a burst of them is spread over frames. main.tests has the same for a
// terminal that's slow.
import ./helpers { Pause, Player, source_number, watching }
import ./keys { Keyboard }
import ./season { Seed, Weather }

// The show starts between two frames, so the fault's first tick does too.
test "a key counts from the moment when it's pressed, and not from the last frame" {
  var player = Player.new(3)
  secret = player.app.game.night.timing.secret
  _ = player.wait(1020ms)
  _ = player.press("\r")
  _ = player.go_to(source_number(player.app.game))
  _ = player.wait(250ms * (secret.sources[0].onset + 1) - 1ms)
  expect player.press("r").contains("House 16 was on the beat")
  _ = player.wait(1ms)
  expect player.press("r").contains("Found it!")
}

test "the fault is drawn within 50 ms of its first tick, with no key pressed" {
  var player = Player.new(3)
  secret = player.app.game.night.timing.secret
  _ = player.wait(each(0ms, 10ms, 120ms))
  _ = player.press("\r")
  var screen = player.go_to(source_number(player.app.game)), waited = 0s
  while not screen.contains("ms late") {
    screen = player.wait(10ms)
    waited += 10ms
  }

  expect 0ms <= waited - 250ms * (secret.sources[0].onset + 1) <= 50ms
}

test "whatever keys are pressed, the screen is drawn and the score never falls" (
  seed: u64,
  weather: Weather,
  presses: List<(u8, Pause)>,
) {
  keys = ["h", "j", "k", "l", " ", "r", "r", "\r", "\r", "p", "f", "x", "\x1b[C"]
  var player = Player.new(seed, weather: weather), best = 0
  for (choice, pause) in presses {
    _ = player.wait(Duration.from_ms(pause))
    expect player.press(keys[choice % keys.size]).contains("q quit")
    expect player.app.game.total() >= best and player.app.game.pins.size <= 3
    best = player.app.game.total()
  }
}

test "the first frame after a burst of skips shows the fault, at a house that's chosen behind it" {
  var player = watching(3)
  screen = player.press_at(100ms, "f".repeat(2000) + each("", "r", "\r", "pp", "p\r") + "hhhj lk")
  expect player.app.game.night.timing.ticks < 1000 * 20
  expect screen.line(14).contains("House 17") and screen.line(16).contains("House 16")
  expect screen.line(17).contains("ms late") and player.session.next_timeout() == some(1ms)
}

test "skips that do nothing don't hold up the keys behind them" {
  var player = Player.new(3)
  expect player.press("f".repeat(20_000) + "\rhhhjfr").contains("You score 1,300.")
}

type Copies = Int where 1 <= it <= 600
type Bursts = List<(u8, Copies, u8)> where it.size <= 5

test "however a burst is spread over frames, the game ends up as if each key were played at once" (
  seed: Seed,
  weather: Weather,
  bursts: Bursts,
) {
  keys = ["f", "f", "f", "l", "j", " ", "r", "\r", "p"]
  var player = watching(seed, weather)
  var expected = copy player.app.game
  for (choice, copies, millis) in bursts {
    _ = player.wait(Duration.from_ms(millis))
    burst = keys[choice % keys.size].repeat(copies)
    var keyboard = Keyboard.new()
    for action in keyboard.push(burst).actions { expected.press(action, player.app.now) }
    _ = player.press(burst)
  }

  for _ in 0..10 { _ = player.wait(100ms) }
  expected.advance_to(player.app.now)
  expect player.app.game == expected and player.app.shown == expected
}
