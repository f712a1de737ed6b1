// Puts the parts of the screen together, in a window of any size.
import extra/tui { Frame }
import ./cards
import ./game { Game }
import ./hints
import ./ink
import ./layout { Layout }
import ./messages
import ./scene
import ./traces

pub fn draw_window(edit frame: Frame, game: Game) {
  frame.put_frame(0, 0, ink.sky((frame.columns, frame.rows)))
  size = (min(frame.columns, layout.full_columns), frame.rows)
  picture = match Layout.for_window(frame.columns, frame.rows) {
    :full => full_picture(game)
    :small => small_picture(game, size)
    :tiny => tiny_picture(game, size)
  }

  frame.put_frame((frame.columns - picture.columns) / 2, (frame.rows - picture.rows) / 2, picture)
}

fn full_picture(game: Game) -> Frame {
  var frame = ink.sky((layout.full_columns, layout.full_rows))
  draw_header(edit frame, game)
  scene.draw(edit frame, game)
  match game.phase {
    :briefing | :paused => cards.draw_rules(edit frame, game)
    :season_over => cards.draw_results(edit frame, game)
    :watching => {
      traces.draw(edit frame, game)
      if game.weather is :storm { draw_mended_count(edit frame, game) }
    }
  }

  if messages.current(game) is some(message) {
    ink.centered(edit frame, layout.message_row, message.text, message.style)
  }

  ink.centered(edit frame, layout.keys_row, hints.text(:full, game), ink.quiet)
  frame
}

fn small_picture(game: Game, size: (Int, Int)) -> Frame {
  var frame = notice_and_traces(game, size)
  left = (frame.columns - Layout.small.min_columns) / 2
  columns = layout.small_figure_columns.map(column => left + column)
  draw_figures(edit frame, layout.small_figures_row, columns, game)
  if game.phase is not :watching {
    ink.centered(edit frame, layout.small_title_row, cards.title(game.phase), ink.heading)
  }

  if messages.current(game) is some(message) {
    pieces = message.text.words().list()
    ink.wrapped(edit frame, layout.small_message_row, pieces, " ", message.style)
  }

  keys = hints.text(:small, game).split_text(hints.gap).list()
  ink.wrapped(edit frame, layout.small_keys_row, keys, hints.gap, ink.quiet)
  frame
}

fn tiny_picture(game: Game, size: (Int, Int)) -> Frame {
  var frame = notice_and_traces(game, size)
  ink.centered(edit frame, layout.tiny_keys_row, hints.text(:tiny, game), ink.plain)
  frame
}

// The night goes on in a window that's too small for the street, so its fault still has to show.
fn notice_and_traces(game: Game, size: (Int, Int)) -> Frame {
  var frame = ink.sky(size)
  notice = "Enlarge to {layout.full_columns}x{layout.full_rows}"
  ink.centered(edit frame, layout.notice_row, notice, ink.heading)
  if game.phase is :watching { traces.draw_rows(edit frame, layout.small_traces_row, game) }
  frame
}

fn draw_header(edit frame: Frame, game: Game) {
  frame.put(1, layout.header_row, "Night {game.level.number()}: {game.level.title}", ink.heading)
  draw_figures(edit frame, layout.header_row, layout.figure_columns, game)
}

// The spectators, the resets and the score each begin at their own column.
fn draw_figures(edit frame: Frame, row: Int, columns: [Int], game: Game) {
  tonight = game.night
  spent = game.level.resets_in(game.weather) - tonight.resets_left
  resets = "◆".repeat(tonight.resets_left) + "◇".repeat(spent)
  crowd_style = if tonight.is_losing_crowd() { ink.bad } else { ink.plain }
  frame.put(columns[0], row, "Spectators {tonight.crowd()}", crowd_style)
  frame.put(columns[1], row, "Resets {resets}", ink.plain)
  frame.put(columns[2], row, "Score {game.total().with_commas()}", ink.plain)
}

fn draw_mended_count(edit frame: Frame, game: Game) {
  timing = game.night.timing
  faults = timing.secret.sources.size
  count = " Mended {faults - timing.unmended.size} of {faults} "
  frame.put(layout.mended_column, layout.divider_row, count, ink.heading)
}
