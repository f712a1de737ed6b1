// Until a night is decided, nothing but the lights and the traces gives a source away.
import ./game { Game, storm_with }
import ./helpers {
  Cell, Play, Player, act, playing, reach, reset_follower, screen_of, select, source_number,
  text_of, wait, watching,
}
import ./season { Level, Seed, Weather }
import ./street { House }

test "who followed whom is shown only when the night is decided" {
  var player = Player.new(1)
  _ = player.press("\r")
  expect not player.wait(20s).contains("←")

  source = source_number(player.app.game)
  screen = player.wait(2m)
  expect screen.contains("Everyone went home. House {source} had a ")
  expect screen.contains("*{source}←") and screen.count("←") == 19 + 1
}

test "a pause hides the traces and the lights" {
  var player = Player.new(1)
  expect player.screen().contains("Enter start the show")
  _ = player.press("\r")
  expect player.wait(9s).contains("House 1")
  screen = player.press("p")
  expect screen.contains("Paused") and not screen.contains("House 1") and not screen.contains("●")
}

test "a pause shows nothing of any house's timing" (play: Play) {
  for game in play.search_moments() {
    var paused = copy game
    act(edit paused, [:pause])
    cells = screen_of(paused).cells()
    expect cells.all(row => row.all(cell => cell.glyph != '●'))
    expect cells[13..].all(
      row => row.all(cell => cell.bar_height() == 0) and not text_of(row).contains("ms late")
    )
    expect screen_of(paused, (79, 23)).words(top: 2) == "Paused Enter or p resume q quit"
    for size in [(39, 23), (79, 15)] { expect screen_of(paused, size).words(top: 2) == "" }
  }
}

test "a reset of the source before its fault looks like one of any house that's on the beat" (
  seed: Seed,
  other_seed: Seed,
) {
  var player = watching(seed), other = watching(other_seed)
  number = source_number(player.app.game)
  for time in [100ms, 600ms, 3100ms, 3900ms] {
    _ = (player.reset_at(time, number), other.reset_at(time, number))
    expect screen_of(player.app.game).cells() == screen_of(other.app.game).cells()
  }
}

test "a reset of a source that's only copying looks just as it would if the fault were elsewhere" {
  var source = playing(storm_with(17, :creep, 10s))
  var follower = playing(storm_with(8, :stumble, 12s))
  for time in [8100ms, 9900ms] {
    expect source.reset_at(time, 17).cells() == follower.reset_at(time, 17).cells()
  }
}

// What a night tells the player openly, besides the lights and the traces.
fn open_facts(game: Game) -> (Int, Bool, Int, House?) {
  tonight = game.night
  just_reset = if game.last_reset is some(report) and game.now - report.at < 4s {
    some(report.house)
  } else {
    none
  }

  (tonight.crowd(), tonight.is_losing_crowd(), tonight.resets_left, just_reset)
}

// A lit bulb, a bar, or the reading beside a trace. scene.tests and traces.tests check those.
fn shows_timing(cell: Cell, row: Int, column: Int) -> Bool {
  cell.glyph == '●'
    or (row >= 14 and cell.bar_height() > 0)
    or (row is 15 | 17 | 19 | 21 and column < 15)
}

fn expect_alike(first: [List<Cell>], second: [List<Cell>]) {
  for row, line in first {
    for column, cell in line {
      other = second[row][column]
      expect cell == other or shows_timing(cell, row, column) or shows_timing(other, row, column)
    }
  }
}

// One second of a night in which the player looks around, pins, pauses, and wastes every reset.
fn search_in_vain(edit game: Game, second: Int) {
  if game.phase is not :watching and second > 0 { act(edit game, [:proceed]) }
  wait(edit game, 1s)
  if game.phase is not :watching { return }

  if second >= 14 and second % 5 == 4 { reset_follower(edit game) }
  select(edit game, second * 7 % 20 + 1)
  if second % 3 == 0 { act(edit game, [:pin]) }
  if second % 10 == 6 { act(edit game, [:pause]) }
}

test "until a night is decided, only the lights and the traces tell one seed from another" {
  level = each(Level.all)
  weather = each(Weather.all)
  var games = List.filled_by(12, seed => reach(u64(seed), level, weather))
  for edit game in games { game.advance_to(2m) }

  var compared = List<(Int, Bool, Int, House?)>()
  for second in 0..45 {
    for edit game in games { search_in_vain(edit game, second) }
    undecided = games.filter(game => game.night.outcome() is none)
    for facts, alike in undecided.group_by(open_facts) {
      if alike.size < 2 { continue }
      screens = alike.map(game => screen_of(game).cells())
      for screen in screens[1..] { expect_alike(screens[0], screen) }
      compared.push(facts)
    }
  }

  // The seeds were compared before the crowd noticed, as it left, and with no resets left.
  expect compared.size >= 30
  expect compared.any(facts => not facts.1)
    and compared.any(facts => facts.1)
    and compared.any(facts => facts.2 == 0)
}
