import ./helpers {
  Cell, Play, Player, act, mend_all, numbered, reach, reset_source, screen_of, select,
  source_number, spreading, text_of, wait, watching,
}
import ./season { Level, Seed, Weather }

// Each bulb of a house, as its distance from the house's left side and its height above the eaves.
const bulbs = [(0, 0), (1, 0), (2, 0), (3, 0), (4, 0), (5, 0), (6, 0), (1, 1), (5, 1), (3, 2)]

// How a house's bulbs look on the screen, with none for each that's off.
fn lights_seen(cells: [List<Cell>], house: House) -> List<Style?> {
  eaves = if house % 2 == 0 { 3 } else { 10 }
  bulbs.map(((across, height)) => {
    cell = cells[eaves - height][house / 2 * 8 + across]
    if cell.glyph == '●' { some(cell.style) } else { none }
  })
}

// How the show wants those bulbs to look, this many milliseconds in.
fn lights_due(house: House, time: Int) -> List<Style?> {
  bulbs.map(((across, height)) => {
    bulb = Bulb { along: house / 2 * 8 + across, across, height }
    background = if height == 0 { eaves_color } else { ink.plain.background }
    bulb.hue(time).map(hue => Style { color: :numbered(bulb_color(hue)), background, bold: true })
  })
}

fn expect_own_lights(game: Game) {
  cells = screen_of(game).cells()
  for house in 0..house_count {
    late = 50 * game.night.timing.traces[house][0]
    expect lights_seen(cells, house) == lights_due(house, game.now.ms() - late)
  }
}

test "each house's lights are as late as its own trace says" (play: Play) {
  for game in play.search_moments() { expect_own_lights(game) }
}

test "through the whole show, the houses that look wrong are the source and its followers" {
  var game = reach(3, :opening), looked_wrong = Set<House>()
  act(edit game, [:proceed])
  for _ in 0..100 {
    wait(edit game, 410ms)
    expect_own_lights(game)
    cells = screen_of(game).cells()
    for house in 0..house_count {
      if lights_seen(cells, house) != lights_due(house, game.now.ms()) { looked_wrong.add(house) }
    }
  }

  secret = game.night.timing.secret
  for house in 0..house_count {
    expect looked_wrong.has(house)
      == (house == secret.sources[0].house or secret.street.follows(house, secret.sources[0].house))
  }
}

expect Set.of(Hue.all.map(bulb_color)).size == Hue.all.size

test "snow falls on every row of the street but those of the house numbers" {
  var game = Game.new(1), snowy_rows = Set<Int>()
  for _ in 0..30 {
    wait(edit game, 500ms)
    for row, line in screen_of(game).cells()[..13] {
      if text_of(line).contains(".") { snowy_rows.add(row) }
    }
  }

  expect snowy_rows.keys().sorted() == [1, 2, 3, 4, 6, 7, 8, 9, 10, 11]
}

// The cells under a house, apart from blanks.
fn label_seen(cells: [List<Cell>], house: House) -> List<Cell> {
  left = house / 2 * 8
  cells[if house % 2 == 0 { 5 } else { 12 }][left..left + 8].filter(cell => cell.glyph != ' ')
}

fn pinned_trace_style(cells: [List<Cell>], house: House) -> Style? {
  row = try [16, 18, 20].first_where(top => text_of(cells[top][..15]).trim() == "House {house + 1}")
  cells[row][2].style
}

test "until the night is decided, a label shows only the number, the pin and the choice" (
  play: Play,
) {
  for game in play.search_moments() {
    if game.night.outcome() is not none { return }

    cells = screen_of(game).cells()
    for house in 0..house_count {
      pinned = pinned_trace_style(cells, house)
      seen = label_seen(cells, house)
      expect text_of(seen) == if game.pins.has(house) { "[{house + 1}]" } else { "{house + 1}" }
      for cell in seen {
        expect cell.style
          == if house != game.selected {
            pinned else ink.quiet
          } else if pinned is some(style) and cell.glyph.is_digit() {
            Style { ..style, reverse: true }
          } else {
            Style { ..ink.selected, reverse: true }
          }
      }
    }
  }
}

test "a pinned house's number has its trace's color, as pins come and go, and in the reveal" {
  var game = spreading(3, :opening)
  if each(false, true) { reset_source(edit game) }

  for number in [16, 17, 1, 8, 1] {
    select(edit game, number)
    act(edit game, [:pin])
    cells = screen_of(game).cells()
    for pin in game.pins {
      digits = label_seen(cells, pin).filter(cell => cell.glyph.is_digit())[.."{pin + 1}".size]
      expect digits.all(cell => cell.style.color == pinned_trace_style(cells, pin)?.color)
    }
  }
}

test "in the reveal, the rest of a pinned label still marks the source" {
  var game = spreading(3, :opening)
  reset_source(edit game)
  act(edit game, [:pin, :right])
  expect text_of(
    label_seen(screen_of(game).cells(), numbered(16)).filter(cell => cell.style == ink.bad)
  ) == "*←13*"
}

test "once it's decided, the labels say who followed whom, and mark the sources and their followers" (
  seed: Seed,
  level: Level,
  weather: Weather,
  is_saved: Bool,
) {
  var game = spreading(seed, level, weather)
  if is_saved { mend_all(edit game) } else { wait(edit game, 2m) }

  cells = screen_of(game).cells()
  secret = game.night.timing.secret
  for house, leader in secret.street.leaders {
    name = "{house + 1}" + (leader.map(other => "←{other + 1}") else "")
    (text, style) = if secret.sources.any(source => source.house == house) {
      ("*{name}*", ink.bad)
    } else {
      is_misled = secret.sources.any(source => secret.street.follows(house, source.house))
      (name, if is_misled { ink.misled } else { ink.quiet })
    }

    seen = label_seen(cells, house)
    expect text_of(seen) == text
    expect house == game.selected or seen.all(cell => cell.style == style)
  }
}

test "the road has each spectator who's left, and some look puzzled once they've noticed" (
  play: Play,
) {
  for game in play.search_moments() {
    (cells, crowd) = (screen_of(game).cells(), game.night.crowd())
    expect cells[7].count(cell => cell.glyph is '▲' | 'Y') == crowd
    expect cells[6].count(cell => cell.glyph == '?')
      == if game.night.is_losing_crowd() { min(crowd, 3) } else { 0 }
  }
}

test "spectators leave the road until the source is reset" {
  var player = Player.new(1)
  _ = player.press("\r")
  _ = player.wait(30s)
  crowd = player.app.game.night.crowd()
  expect crowd < 40 and player.screen().count("▲") == crowd

  _ = player.go_to(source_number(player.app.game))
  expect player.press("r").contains("Resets ◆◆◆◇")
  expect player.wait(1m).contains("Spectators {crowd}")
}

test "the crowd stands until the night is saved, and then half of it jumps at a time" {
  var player = watching(3)
  expect player.press("hhhjff").count("▲") == 40
  _ = player.press("r")
  for _ in 0..10 {
    road = player.wait(150ms).line(7)
    expect road.count("Y") == 20 and road.count("▲") == 20
  }
}
