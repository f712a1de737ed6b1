import ./helpers {
  Cell, Columns, Play, Player, Rows, act, mend_all, reach, reset_follower, screen_of, select,
  small_windows, source_number, text_of, wait, watching, words_in,
}
import ./season { Level, Seed, Weather }
import ./street { House }

test "the screen shows twenty houses, forty spectators and the resets" {
  var player = Player.new(1)
  screen = player.screen()
  expect screen.count("▟█▙") == 20 and screen.count("▲") == 40
  expect screen.contains("Spectators 40") and screen.contains("Resets ◆◆◆◆")
}

test "a window that's too small doesn't stop the night, or the keys" {
  var small = Player.new(3, (30, 10)), large = Player.new(3)
  for (keys, time) in [("\rhhhj", 20s), ("p", 5s), ("p", 1s), ("f", 1s), ("r", 1s)] {
    _ = (small.press(keys), large.press(keys))
    _ = (small.wait(time), large.wait(time))
  }

  expect small.app.game == large.app.game and small.app.game.total() > 0
}

// That's what's left of an 80 by 24 terminal inside tmux.
test "a window that's one row short still shows the fault before anyone leaves" {
  var player = Player.new(3, (80, 23)), ticks_shown = 0
  var screen = player.press("\rhhhj")
  while player.app.game.night.crowd() == 40 {
    if screen.contains("ms late") { ticks_shown += 1 }
    screen = player.wait(250ms)
  }

  expect ticks_shown >= 16
}

test "a window that's one row short says what each reset did, and what Enter does" {
  var player = Player.new(3, (80, 23))
  expect player.screen().contains("Enter start the show")
  _ = player.press("\r")
  var screen = player.press_at(600ms, "r")
  expect screen.contains("House 1 was on the beat, and that reset is gone.")
  expect screen.contains("Resets ◆◆◆◇") and screen.contains("Spectators 40")

  screen = player.press_at(1100ms, "lrlrlr")
  expect screen.contains("House 7 was on the beat, and that was your last reset.")
  expect screen.contains("Resets ◇◇◇◇") and screen.contains("Enter end the night")
}

test "a window of 40 by 16 has four traces, the crowd, the resets, the score and the message" {
  var player = Player.new(3, (40, 16))
  _ = player.press("\r l l ")
  _ = player.go_to(16)
  var screen = player.wait_until(20100ms).words()
  expect [1, 3, 5, 16].all(number => screen.contains("House {number} "))
  expect screen.contains("Spectators 34 Resets ◆◆◆◆ Score 0")
  expect screen.contains("People are leaving! Tonight is worth 1,150.")

  screen = player.press("r").words()
  expect screen.contains("Found it! House 16 had a wobbly timer. You score 1,150.")
  expect screen.contains("Score 1,150") and screen.contains("Enter go on")
}

test "a window of 33 by 4 has room for the chosen house's trace" {
  var player = Player.new(3, (33, 4))
  _ = player.press("\rhhhj")
  expect player.wait_until(4950ms).contains("on the beat")
  expect player.wait_until(5s).contains("ms late")
  _ = player.press_at(6100ms, "r")
  expect player.app.game.total() == 1300
}

test "spectators leave the road until the source is reset" {
  var player = Player.new(1)
  _ = player.press("\r")
  _ = player.wait(30s)
  crowd = player.app.game.night.crowd()
  expect crowd < 40 and player.screen().count("▲") == crowd

  _ = player.go_to(source_number(player.app.game))
  expect player.press("r").contains("Resets ◆◆◆◇")
  expect player.wait(1m).contains("Spectators {crowd}")
}

test "the header has the night, the crowd, the resets and the season's total" (play: Play) {
  (level, weather) = (play.level, play.weather)
  for game in play.search_moments() {
    (header, tonight) = (screen_of(game).cells()[0], game.night)
    resets =
      "◆".repeat(tonight.resets_left) + "◇".repeat(level.resets_in(weather) - tonight.resets_left)
    expect words_in(header)
      == "Night {Int(level) + 1}: {level.title} Spectators {tonight.crowd()} Resets {resets} Score {game.total().with_commas()}"
    expect (header[32].style == ink.bad) == tonight.is_losing_crowd()
  }
}

test "nothing is drawn in the color of its background" (play: Play) {
  for game in play.search_moments() {
    expect screen_of(game)
      .cells()
      .all(row => row.all(cell => cell.glyph == ' ' or cell.style.color != cell.style.background))
  }
}

test "a larger window shows the same picture, in its middle" {
  var usual = Player.new(3), large = Player.new(3, (100, 30))
  _ = (usual.press("\r l l "), large.press("\r l l "))
  expected = usual.wait(20s).frame
    .text()
    .lines()
    .map(line => if line.is_empty() { "" } else { " ".repeat(10) + line })
  expect large.wait(20s).frame.text().lines()[3..27].join("\n") == expected.join("\n")
}

test "a window of any size shows the game, or asks for more room" (columns: u8, rows: u8) {
  var player = Player.new(1, (Int(columns), Int(rows)))
  screen = player.screen()
  expect screen.contains("▟█▙") == (columns >= 80 and rows >= 24)
  expect screen.contains("Spectators") == (columns >= 40 and rows >= 16)
  if 20 <= columns < 80 and rows >= 2 { expect screen.contains("Enlarge to 80x24") }
}

test "a pinned trace stays while another house is chosen" {
  var player = Player.new(1)
  screen = player.press("\r l l")
  expect ["House 5", "House 3", "House 1", "[1]", "[3]"].all(text => screen.contains(text))
  expect not player.press("hh l").contains("House 1")
}

test "the fault is on the screen for four seconds before anyone leaves" (seed: u64) {
  var player = Player.new(seed), ticks_shown = 0
  _ = player.press("\r")
  var screen = player.go_to(source_number(player.app.game))
  while screen.contains("Spectators 40") {
    if screen.contains("ms late") { ticks_shown += 1 }
    screen = player.wait(250ms)
  }

  expect ticks_shown >= 16
}

test "a pause hides the traces and the lights" {
  var player = Player.new(1)
  expect player.screen().contains("Enter start the show")
  _ = player.press("\r")
  expect player.wait(9s).contains("House 1")
  screen = player.press("p")
  expect screen.contains("Paused") and not screen.contains("House 1") and not screen.contains("●")
}

test "a pause shows nothing of any house's timing" (play: Play) {
  for game in play.search_moments() {
    var paused = copy game
    act(edit paused, [:pause])
    cells = screen_of(paused).cells()
    expect cells.all(row => row.all(cell => cell.glyph != '●'))
    expect cells[13..].all(
      row => row.all(cell => cell.bar_height() == 0) and not text_of(row).contains("ms late")
    )
    expect screen_of(paused, (79, 23)).words(top: 2) == "Paused Enter or p resume q quit"
    for size in [(39, 23), (79, 15)] { expect screen_of(paused, size).words(top: 2) == "" }
  }
}

test "a reset of the source before its fault looks like one of any house that's on the beat" (
  seed: Seed,
  other_seed: Seed,
) {
  var player = watching(seed), other = watching(other_seed)
  number = source_number(player.app.game)
  for time in [100ms, 600ms, 3100ms, 3900ms] {
    _ = (player.reset_at(time, number), other.reset_at(time, number))
    expect screen_of(player.app.game).cells() == screen_of(other.app.game).cells()
  }
}

test "who followed whom is shown only when the night is decided" {
  var player = Player.new(1)
  _ = player.press("\r")
  expect not player.wait(20s).contains("←")

  source = source_number(player.app.game)
  screen = player.wait(2m)
  expect screen.contains("Everyone went home. House {source} had a ")
  expect screen.contains("*{source}←") and screen.count("←") == 19 + 1
}

// What a night tells the player openly, besides the lights and the traces.
fn open_facts(game: Game) -> (Int, Bool, Int, House?) {
  tonight = game.night
  just_reset = if game.last_reset is some(report) and game.now - report.at < 4s {
    some(report.house)
  } else {
    none
  }

  (tonight.crowd(), tonight.is_losing_crowd(), tonight.resets_left, just_reset)
}

// A lit bulb, a bar, or the reading beside a trace. scene.tests and traces.tests check those.
fn shows_timing(cell: Cell, row: Int, column: Int) -> Bool {
  cell.glyph == '●'
    or (row >= 14 and cell.bar_height() > 0)
    or (row is 15 | 17 | 19 | 21 and column < 15)
}

fn expect_alike(first: [List<Cell>], second: [List<Cell>]) {
  for row, line in first {
    for column, cell in line {
      other = second[row][column]
      expect cell == other or shows_timing(cell, row, column) or shows_timing(other, row, column)
    }
  }
}

// One second of a night in which the player looks around, pins, pauses, and wastes every reset.
fn search_in_vain(edit game: Game, second: Int) {
  if game.phase is not :watching and second > 0 { act(edit game, [:proceed]) }
  wait(edit game, 1s)
  if game.phase is not :watching { return }

  if second >= 14 and second % 5 == 4 { reset_follower(edit game) }
  select(edit game, second * 7 % 20 + 1)
  if second % 3 == 0 { act(edit game, [:pin]) }
  if second % 10 == 6 { act(edit game, [:pause]) }
}

test "until a night is decided, only the lights and the traces tell one seed from another" {
  level = each(Level.all)
  weather = each(Weather.all)
  var games = List.filled_by(12, seed => reach(u64(seed), level, weather))
  for edit game in games { game.advance_to(2m) }

  var compared = List<(Int, Bool, Int, House?)>()
  for second in 0..45 {
    for edit game in games { search_in_vain(edit game, second) }
    undecided = games.filter(game => game.night.outcome() is none)
    for facts, alike in undecided.group_by(open_facts) {
      if alike.size < 2 { continue }
      screens = alike.map(game => screen_of(game).cells())
      for screen in screens[1..] { expect_alike(screens[0], screen) }
      compared.push(facts)
    }
  }

  // The seeds were compared before the crowd noticed, as it left, and with no resets left.
  expect compared.size >= 30
  expect compared.any(facts => not facts.1)
    and compared.any(facts => facts.1)
    and compared.any(facts => facts.2 == 0)
}

test "a window of at least 40 by 16 gives a full one's figures, message and traces" (
  play: Play,
  columns: Columns,
  rows: Rows,
) {
  for game in play.moments() {
    full = screen_of(game).cells()
    for size in small_windows(columns, rows) {
      small = screen_of(game, size).words()
      expect small.contains(words_in(full[0][32..])) and small.contains(words_in(full[22]))
      if game.phase is not :watching { continue }
      for row in 14..16 + game.pins.size * 2 { expect small.contains(words_in(full[row][..15])) }
    }
  }
}

test "a small window says that the season is over, with its score and its seed" {
  var game = reach(18_446_744_073_709_551_615, :finale, :storm)
  act(edit game, [:proceed])
  mend_all(edit game)
  act(edit game, [:proceed])
  expect screen_of(game, (40, 16)).words(top: 1)
    == "Spectators 40 Resets ◆◇◇◇ Score 6,100 The season is over "
      + "--storm --seed 18446744073709551615 plays these nights again. q quit"
}
