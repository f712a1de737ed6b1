// What each size of window shows. hints.tests has the keys that it names.
import ./helpers {
  Columns, Play, Player, Rows, act, mend_all, reach, screen_of, small_windows, text_of, words_in,
}

// ---- A full window

test "the screen shows twenty houses, forty spectators and the resets" {
  var player = Player.new(1)
  screen = player.screen()
  expect screen.count("▟█▙") == 20 and screen.count("▲") == 40
  expect screen.contains("Spectators 40") and screen.contains("Resets ◆◆◆◆")
}

test "the header has the night, the crowd, the resets and the season's total" (play: Play) {
  (level, weather) = (play.level, play.weather)
  for game in play.search_moments() {
    (header, tonight) = (screen_of(game).cells()[0], game.night)
    resets =
      "◆".repeat(tonight.resets_left) + "◇".repeat(level.resets_in(weather) - tonight.resets_left)
    expect words_in(header)
      == "Night {Int(level) + 1}: {level.title} Spectators {tonight.crowd()} Resets {resets} Score {game.total().with_commas()}"
    expect (header[32].style == ink.bad) == tonight.is_losing_crowd()
  }
}

test "nothing is drawn in the color of its background" (play: Play) {
  for game in play.search_moments() {
    expect screen_of(game)
      .cells()
      .all(row => row.all(cell => cell.glyph == ' ' or cell.style.color != cell.style.background))
  }
}

test "a larger window shows the same picture, in its middle" {
  var usual = Player.new(3), large = Player.new(3, (100, 30))
  _ = (usual.press("\r l l "), large.press("\r l l "))
  expected = usual.wait(20s).frame
    .text()
    .lines()
    .map(line => if line.is_empty() { "" } else { " ".repeat(10) + line })
  expect large.wait(20s).frame.text().lines()[3..27].join("\n") == expected.join("\n")
}

// ---- A window of any size

test "a window of any size shows the game, or asks for more room" (columns: u8, rows: u8) {
  var player = Player.new(1, (Int(columns), Int(rows)))
  screen = player.screen()
  expect screen.contains("▟█▙") == (columns >= 80 and rows >= 24)
  expect screen.contains("Spectators") == (columns >= 40 and rows >= 16)
  if 20 <= columns < 80 and rows >= 2 { expect screen.contains("Enlarge to 80x24") }
}

test "a window that's too small doesn't stop the night, or the keys" {
  var small = Player.new(3, (30, 10)), large = Player.new(3)
  for (keys, time) in [("\rhhhj", 20s), ("p", 5s), ("p", 1s), ("f", 1s), ("r", 1s)] {
    _ = (small.press(keys), large.press(keys))
    _ = (small.wait(time), large.wait(time))
  }

  expect small.app.game == large.app.game and small.app.game.total() > 0
}

test "a window of 33 by 4 has room for the chosen house's trace" {
  var player = Player.new(3, (33, 4))
  _ = player.press("\rhhhj")
  expect player.wait_until(4950ms).contains("on the beat")
  expect player.wait_until(5s).contains("ms late")
  _ = player.press_at(6100ms, "r")
  expect player.app.game.total() == 1300
}

// 33 columns hold a house's name and four seconds of its trace, and the notice takes two rows.
type TraceColumns = Int where 33 <= it <= 100
type TraceRows = Int where 4 <= it <= 30

test "a small or tiny window shows the newest part of each trace that fits, and no more of the street" (
  play: Play,
  columns: TraceColumns,
  rows: TraceRows,
) {
  if columns >= 80 and rows >= 24 { return }

  width = min(columns, 80)
  left = (columns - width) / 2
  has_words = columns >= 40 and rows >= 16  // They go under the traces.
  for game in play.search_moments() {
    (full, small) = (screen_of(game).cells(), screen_of(game, (columns, rows)).cells())
    traces_shown = min(1 + game.pins.size, (rows - 2) / 2)
    for row, line in small[2..] {
      if row < traces_shown * 2 {
        expect line[left..left + 15] == full[14 + row][..15]
        expect line[left + 15..left + width] == full[14 + row][80 - (width - 15)..]
      } else if has_words and 9 <= row < 14 {
        expect line.all(cell => cell.bar_height() == 0)
      } else {
        expect text_of(line).is_blank()
      }
    }
  }
}

// ---- A small window

// That's what's left of an 80 by 24 terminal inside tmux.
test "a window that's one row short still shows the fault before anyone leaves" {
  var player = Player.new(3, (80, 23)), ticks_shown = 0
  var screen = player.press("\rhhhj")
  while player.app.game.night.crowd() == 40 {
    if screen.contains("ms late") { ticks_shown += 1 }
    screen = player.wait(250ms)
  }

  expect ticks_shown >= 16
}

test "a window that's one row short says what each reset did, and what Enter does" {
  var player = Player.new(3, (80, 23))
  expect player.screen().contains("Enter start the show")
  _ = player.press("\r")
  var screen = player.press_at(600ms, "r")
  expect screen.contains("House 1 was on the beat, and that reset is gone.")
  expect screen.contains("Resets ◆◆◆◇") and screen.contains("Spectators 40")

  screen = player.press_at(1100ms, "lrlrlr")
  expect screen.contains("House 7 was on the beat, and that was your last reset.")
  expect screen.contains("Resets ◇◇◇◇") and screen.contains("Enter end the night")
}

test "a window of 40 by 16 has four traces, the crowd, the resets, the score and the message" {
  var player = Player.new(3, (40, 16))
  _ = player.press("\r l l ")
  _ = player.go_to(16)
  var screen = player.wait_until(20100ms).words()
  expect [1, 3, 5, 16].all(number => screen.contains("House {number} "))
  expect screen.contains("Spectators 34 Resets ◆◆◆◆ Score 0")
  expect screen.contains("People are leaving! Tonight is worth 1,150.")

  screen = player.press("r").words()
  expect screen.contains("Found it! House 16 had a wobbly timer. You score 1,150.")
  expect screen.contains("Score 1,150") and screen.contains("Enter go on")
}

test "a window of at least 40 by 16 gives a full one's figures, message and traces" (
  play: Play,
  columns: Columns,
  rows: Rows,
) {
  for game in play.moments() {
    full = screen_of(game).cells()
    for size in small_windows(columns, rows) {
      small = screen_of(game, size).words()
      expect small.contains(words_in(full[0][32..])) and small.contains(words_in(full[22]))
      if game.phase is not :watching { continue }
      for row in 14..16 + game.pins.size * 2 { expect small.contains(words_in(full[row][..15])) }
    }
  }
}

test "a small window says that the season is over, with its score and its seed" {
  var game = reach(18_446_744_073_709_551_615, :finale, :storm)
  act(edit game, [:proceed])
  mend_all(edit game)
  act(edit game, [:proceed])
  expect screen_of(game, (40, 16)).words(top: 1)
    == "Spectators 40 Resets ◆◇◇◇ Score 6,100 The season is over "
      + "--storm --seed 18446744073709551615 plays these nights again. q quit"
}
