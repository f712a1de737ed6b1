// The keys that each window names, and that they do what it says.
import ./game { Action }
import ./helpers { Columns, Pause, Play, Player, Rows, act, screen_of, small_windows, watching }
import ./season { Seed, Weather }

// ---- The wording in each window

test "the keys line of the show offers f" {
  var player = watching(3, each(Weather.all))
  expect player.screen().line(23)
    == "arrows choose   Space pin   r reset   f skip   p pause   q quit"
}

test "a pause over a saved night names its keys, keeps the reveal, and Enter only resumes it" {
  var player = watching(3)
  expect player.press("p").line(23) == "p resume   q quit"
  expect not player.press("\r").contains("Paused")
  saved = player.press("hhhjffr")
  expect saved.message().ends_with("You score 1,300.")
  expect saved.line(23) == "4←7 means that 4 followed 7   Enter go on   q quit"

  paused = player.press("p")
  expect paused.contains("Paused") and paused.contains("*16←13*")
  expect player.press("\r").cells() == saved.cells()
}

test "a small window stops naming r when the resets run out, and wraps its keys and its message" {
  var player = Player.new(5, (40, 16), :storm)
  screen = player.press("\rrlrlrlr")
  expect player.app.game.night.resets_left == 1
  expect screen.line(11) == "Too few resets are left to save tonight."
  expect [13, 14, 15].map(row => screen.line(row))
    == ["arrows choose   Space pin   r reset", "f skip   p pause   Enter end the night", "q quit"]

  expect player.press("lr").words(top: 13)
    == "arrows choose Space pin f skip p pause Enter end the night q quit"
  lost = player.press("\r")
  expect lost.line(11) == "Everyone went home. Houses 12 and 14"
    and lost.line(12) == "were at fault."
}

test "a tiny window names only p and q, and has no message" {
  var player = Player.new(3, (39, 16))
  expect player.screen().line(0) == "Enlarge to 80x24" and player.screen().line(1) == "q quits"
  expect player.press("\r").line(1) == "p pauses, q quits"
  expect player.press("p").line(1) == "p resumes, q quits"
  saved = player.press("phhhjffr")
  expect saved.line(1) == "p pauses, q quits" and saved.words(top: 4) == ""
  expect player.app.game.total() == 1300
}

test "a tiny window says that p resumes a night that's paused" {
  var player = Player.new(3, (30, 10))
  expect player.press("\r").contains("p pauses")
  expect player.press("p").contains("p resumes")
}

// ---- That a named key works

fn after_action(take game: Game, action: Action) -> Game {
  act(edit game, [action])
  game
}

test "in any window, p and Enter do what the screen says that they will" (
  seed: Seed,
  weather: Weather,
  window: u8,
  presses: List<(u8, Pause)>,
) {
  keys = ["j", "l", "r", "r", "\r", "\r", "p", "f"]
  var player = Player.new(seed, [(33, 4), (40, 16), (80, 24)][window % 3], weather)
  for (choice, pause) in presses {
    _ = player.wait(Duration.from_ms(pause))
    screen = player.press(keys[choice % keys.size])
    game = player.app.game
    (after_p, after_enter) = (after_action(game, :pause), after_action(game, :proceed))
    if screen.contains("p pause") { expect game.phase is :watching and after_p.phase is :paused }
    expect screen.contains("p resume") == (game.phase is :paused and after_p.phase is :watching)
    if screen.contains("Enter start") { expect after_enter.phase is :watching }
    if screen.contains("Enter end") { expect after_enter.night.outcome() == :lost }
    if screen.contains("Enter go on") { expect after_enter.phase is :briefing | :season_over }
  }
}

test "a small window of at least 40 by 16 names a key just when it works" (
  play: Play,
  columns: Columns,
  rows: Rows,
) {
  for game in play.moments() {
    // A house that's held is refused, so r is tried on each that isn't.
    var guessed = copy game
    for _ in 0..10 { act(edit guessed, [:right, :reset]) }

    for size in small_windows(columns, rows) {
      screen = screen_of(game, size).words()
      names = screen.words().list()
      expect names.has("arrows") == (after_action(game, :right) != game)
      expect names.has("Space") == (after_action(game, :pin) != game)
      expect names.has("r") == (guessed.night != game.night)
      expect names.has("f") == (after_action(game, :skip) != game)
      expect names.has("p") == (after_action(game, :pause) != game)
      expect names.has("Enter") == (after_action(game, :proceed) != game)
      expect names.has("q")
    }
  }
}
