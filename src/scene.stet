// The picture of the street: two rows of houses, and the spectators on the road between them.
import random
import extra/tui { Color, Frame, Style }
import ./fault { slip_step }
import ./game { Game }
import ./ink
import ./layout { divider_row, north_row, road_row, south_row }
import ./lights { Bulb, Hue }
import ./night { full_crowd }
import ./street { House, door_of, house_count, number_of, side_of }
import ./timing { Secret }
import ./traces

const plot_width = 8

// Each o is a bulb, and each ▀ has a window under it. The house's number goes on the row below.
const house_art = [
  "   o   ",
  " o▟█▙o ",
  "ooooooo",
  " █▀█▀█ ",
]

const eaves_row = 2

const wall_colors: [u8; 7] = [95, 60, 66, 101, 96, 59, 137]
const eaves_color = Color.numbered(236)
const window_color = Color.numbered(222)
const coat_colors: [u8; 6] = [167, 74, 179, 108, 140, 173]

// Where each spectator stands. The last in the list is the first to leave.
const spots: List<Int> = shuffled_spots()

fn shuffled_spots() -> List<Int> {
  var rng = random.new(12)
  rng.sample(List.filled_by(layout.full_columns - 4, column => column + 2), full_crowd)
}

table bulb_color(hue: Hue) -> u8 {
  :red    => 196
  :green  => 46
  :gold   => 220
  :ice    => 123
  :violet => 177
}

pub fn draw(edit frame: Frame, game: Game) {
  draw_snow(edit frame, game.now)
  for house in 0..house_count { draw_house(edit frame, game, house) }
  draw_crowd(edit frame, game)
}

// A flake skips the rows of house numbers, where it would look like part of one.
fn draw_snow(edit frame: Frame, now: Duration) {
  for flake in 0..16 {
    fallen = now.ms() / (600 + flake * 37) + flake * 5
    (laps, row) =
      (fallen / (divider_row - north_row), north_row + fallen % (divider_row - north_row))
    if row == north_row + house_art.size or row == south_row + house_art.size { continue }
    frame.put((flake * 29 + laps * 17 + row / 3) % layout.full_columns, row, ".", ink.quiet)
  }
}

fn draw_house(edit frame: Frame, game: Game, house: House) {
  left = door_of(house) * plot_width
  top = if side_of(house) == 0 { north_row } else { south_row }
  time = (game.now - slip_step * game.night.timing.slip(house)).ms()
  is_dark = game.phase is :paused
  wall = ink.on_sky(wall_colors[house % wall_colors.size])

  for row, line in house_art {
    for across, cell in line.char_list() {
      column = left + across
      match cell {
        ' ' => {}
        'o' => {
          bulb = Bulb { along: column, across, height: eaves_row - row }
          draw_bulb(
            edit frame,
            column,
            top + row,
            bulb,
            if is_dark { none } else { bulb.hue(time) },
          )
        }
        '▀' => frame.put(column, top + row, "▀", Style { ..wall, background: window_color })
        else => frame.put(column, top + row, "{cell}", wall)
      }
    }
  }

  draw_label(edit frame, left, top + house_art.size, game, house)
}

fn draw_bulb(edit frame: Frame, column: Int, row: Int, bulb: Bulb, hue: Hue?) {
  var style = if hue is some(lit) { ink.on_sky(bulb_color(lit), bold: true) } else { ink.faint }
  if bulb.height == 0 { style.background = eaves_color }
  frame.put(column, row, if hue is none { "·" } else { "●" }, style)
}

fn draw_label(edit frame: Frame, left: Int, row: Int, game: Game, house: House) {
  (number, is_chosen) = ("{number_of(house)}", house == game.selected)
  pin_style = traces.pin_style(game, house)
  (text, style) = if game.night.outcome() is not none {
    revealed_label(game.night.timing.secret, house)
  } else if pin_style is some(pinned) {
    ("[{number}]", pinned)
  } else {
    (" {number} ", ink.quiet)
  }

  column = left + (plot_width - text.char_count()) / 2
  frame.put(
    column,
    row,
    text,
    if is_chosen { Style { ..ink.selected, reverse: true } } else { style },
  )

  // Whatever the rest of the label marks, the number matches the pinned trace.
  if pin_style is some(pinned) {
    (opening, _) = text.cut_text(number)
    frame.put(column + opening.char_count(), row, number, Style { ..pinned, reverse: is_chosen })
  }
}

// Once the night is decided, each label says whom the house followed, and marks the sources.
fn revealed_label(secret: Secret, house: House) -> (Text, Style) {
  link = if secret.street.leaders[house] is some(leader) { "←{number_of(leader)}" } else { "" }
  text = "{number_of(house)}{link}"
  if secret.is_source(house) { return ("*{text}*", ink.bad) }
  is_misled = secret.sources.any(source => secret.street.follows(house, source.house))
  (text, if is_misled { ink.misled } else { ink.quiet })
}

fn draw_crowd(edit frame: Frame, game: Game) {
  crowd = game.night.crowd()
  is_cheering = game.night.outcome() == :saved
  for person, column in spots[..crowd] {
    // Those who are next to leave look puzzled first.
    is_puzzled = game.night.is_losing_crowd() and person >= crowd - 3
    is_jumping = is_cheering and (game.now.ms() / 300 + person) % 2 == 0
    coat = ink.on_sky(coat_colors[person % coat_colors.size])
    (head, style) = if is_puzzled { ("?", ink.bad) } else { ("o", ink.on_sky(223)) }
    frame.put(column, road_row, head, style)
    frame.put(column, road_row + 1, if is_jumping { "Y" } else { "▲" }, coat)
  }
}
