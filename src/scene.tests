import ./helpers { Cell, Moves, act, cells_of, moments, reach, wait }
import ./season { Level, Seed }

// Each bulb of a house, as its distance from the house's left side and its height above the eaves.
const bulbs = [(0, 0), (1, 0), (2, 0), (3, 0), (4, 0), (5, 0), (6, 0), (1, 1), (5, 1), (3, 2)]

// The colors of a house's bulbs on the screen, with none for each that's off.
fn lights_seen(cells: [List<Cell>], house: House) -> List<Color?> {
  eaves = if house % 2 == 0 { 3 } else { 10 }
  bulbs.map(((across, height)) => {
    cell = cells[eaves - height][house / 2 * 8 + across]
    if cell.glyph == '●' { some(cell.style.color) } else { none }
  })
}

// The colors that the show gives those bulbs, this many milliseconds in.
fn lights_due(house: House, time: Int) -> List<Color?> {
  bulbs.map(((across, height)) => {
    bulb = Bulb { along: house / 2 * 8 + across, across, height }
    bulb.hue(time).map(hue => Color.numbered(bulb_color(hue)))
  })
}

fn expect_own_lights(game: Game) {
  cells = cells_of(game)
  for house in 0..house_count {
    late = 50 * game.night.timing.traces[house][0]
    expect lights_seen(cells, house) == lights_due(house, game.now.ms() - late)
  }
}

test "each house's lights are as late as its own trace says" (
  seed: Seed,
  level: Level,
  moves: Moves,
) {
  for game in moments(seed, level, moves) { expect_own_lights(game) }
}

test "through the whole show, the houses that look wrong are the source and its followers" {
  var game = reach(3, :opening), looked_wrong = Set<House>()
  act(edit game, [:proceed])
  for _ in 0..100 {
    wait(edit game, 410ms)
    expect_own_lights(game)
    cells = cells_of(game)
    for house in 0..house_count {
      if lights_seen(cells, house) != lights_due(house, game.now.ms()) { looked_wrong.add(house) }
    }
  }

  secret = game.night.timing.secret
  for house in 0..house_count {
    expect looked_wrong.has(house)
      == (house == secret.source or secret.street.follows(house, secret.source))
  }
}

expect Set.of(Hue.all.map(bulb_color)).size == Hue.all.size
