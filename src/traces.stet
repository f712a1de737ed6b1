// The timing traces: the selected house's, and the pinned ones under it on the same time axis.
import extra/tui { Frame, Style }
import ./fault { Slip, slip_step }
import ./game { Game, max_pins }
import ./ink
import ./layout { divider_row, traces_row }
import ./street { House, number_of }
import ./timing { Trace, tick_length, trace_length }

const first_column = 15
const rows_per_trace = 2
const ticks_per_gridline = 8

// Two rows of these give each step of slip its own height, so no error is too small to see.
const bars: [Str; 9] = ["", "▁", "▂", "▃", "▄", "▅", "▆", "▇", "█"]

// Neighboring traces differ in shade, since a tall one touches the one above.
const pin_colors: [u8; max_pins] = [117, 68, 152]

pub fn draw(edit frame: Frame, game: Game) {
  draw_axis(edit frame)
  draw_rows(edit frame, traces_row, game)
  if game.pins.size < max_pins {
    hint = "Space pins the chosen house here, to compare with others."
    frame.put(first_column, traces_row + (game.pins.size + 1) * rows_per_trace + 1, hint, ink.faint)
  }
}

// Draws as many of the traces as fit below `top`. A narrow frame gets the newest part of each.
pub fn draw_rows(edit frame: Frame, top: Int, game: Game) {
  // The newest pin is next to the selected house, where it's easiest to compare.
  for slot, house in [game.selected] + game.pins.reversed() {
    row = top + slot * rows_per_trace
    if row + rows_per_trace > frame.rows { return }
    style = if slot == 0 { ink.selected } else { ink.on_sky(pin_colors[slot - 1]) }
    draw_trace(edit frame, row, house, game.night.traces[house], style)
  }
}

// The style of this house's pinned trace, if it has one.
pub fn pin_style(game: Game, house: House) -> Style? {
  ink.on_sky(pin_colors[try game.pins.reversed().find(house)])
}

fn now_column(frame: Frame) -> Int { frame.columns - 2 }

fn draw_axis(edit frame: Frame) {
  frame.put(0, divider_row, "─".repeat(layout.full_columns), ink.faint)
  frame.put(1, divider_row, " Timing ", ink.plain)
  for ago in 0..trace_length by ticks_per_gridline * 2 {
    text = if ago == 0 { " now " } else { " {tick_length * ago} ago " }
    frame.put(now_column(frame) - ago - text.size / 2 - 1, divider_row, text, ink.quiet)
  }
}

fn draw_trace(edit frame: Frame, top: Int, house: House, trace: Trace, style: Style) {
  frame.put(2, top, "House {number_of(house)}", style)
  frame.put(2, top + 1, reading(trace[0]), ink.quiet)
  for ago, slip in trace {
    column = now_column(frame) - ago
    if column < first_column { return }

    is_gridline = ago % ticks_per_gridline == 0
    if is_gridline { frame.put(column, top, "┊", ink.faint) }

    if slip == 0 {
      frame.put(column, top + 1, if is_gridline { "┊" } else { "." }, ink.faint)
    } else {
      frame.put(column, top + 1, bars[min(slip, 8)], style)
      if slip > 8 { frame.put(column, top, bars[slip - 8], style) }
    }
  }
}

fn reading(slip: Slip) -> Text {
  if slip == 0 { "on the beat" } else { "{(slip_step * slip).ms()} ms late" }
}
