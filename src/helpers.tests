// Ways for a test to play the game, and to look at it.
import extra/term_ui as ui
import extra/tui { Frame, Style }
import ./game { Action, Game }
import ./ink
import ./season { Level, Seed, Weather }
import ./street { House, door_of, house_count, side_of }
import ./view

pub fn wait(edit game: Game, time: Duration) { game.advance_to(game.now + time) }

pub fn act(edit game: Game, actions: [Action]) {
  for action in actions { game.press(action, game.now) }
}

pub fn select(edit game: Game, house: House) {
  act(edit game, [if side_of(house) == 0 { :up } else { :down }])
  while door_of(game.selected) != door_of(house) { act(edit game, [:right]) }
}

// Starts the night, and watches until the fault has been showing for a moment.
pub fn watch_for_fault(edit game: Game) {
  act(edit game, [:proceed])
  while game.night.houses_astray() == 0 { wait(edit game, 250ms) }
}

// Resets the first source that's still unmended, or else the night's first.
pub fn reset_source(edit game: Game) {
  timing = game.night.timing
  select(edit game, (timing.unmended.first() else timing.secret.sources[0]).house)
  act(edit game, [:reset])
}

// Mends each fault that's left, this long after it begins, or at once if that's past.
pub fn mend_all(edit game: Game, delay: Duration = 0s) {
  for source in copy game.night.timing.unmended {
    wait(edit game, max(250ms * (source.onset + 1 - game.night.timing.ticks) + delay, 0s))
    select(edit game, source.house)
    act(edit game, [:reset])
  }
}

// Resets the first follower that's late by copying and isn't held, if there is one.
pub fn reset_follower(edit game: Game) {
  timing = game.night.timing
  for house in 0..house_count {
    if not timing.is_faulty(house) and timing.is_late(house) and not timing.is_held(house) {
      select(edit game, house)
      return act(edit game, [:reset])
    }
  }
}

// Resets followers until there are no resets left.
pub fn waste_resets(edit game: Game) {
  while game.night.resets_left > 0 {
    wait(edit game, 100ms)
    reset_follower(edit game)
  }
}

// Wins each night before this one, and stops at its briefing.
pub fn reach(seed: Seed, level: Level, weather: Weather = :ordinary) -> Game {
  var game = Game.new(seed, weather)
  while game.level != level {
    act(edit game, [:proceed])
    mend_all(edit game)
    act(edit game, [:proceed])
  }

  game
}

type Millis = Int where 0 <= it <= 5000

// The player waits, chooses a house, and then pins it or resets it.
pub data Move { after: Millis, house: House, resets: Bool }

pub type Moves = List<Move> where it.size <= 8

// The game after each move, on a night whose first fault has had three seconds to spread.
pub fn moments(seed: Seed, level: Level, weather: Weather, moves: [Move]) -> List<Game> {
  var game = reach(seed, level, weather)
  watch_for_fault(edit game)
  wait(edit game, 3s)
  var games: List<Game> = [game]
  for move in moves {
    wait(edit game, Duration.from_ms(move.after))
    select(edit game, move.house)
    act(edit game, [if move.resets { :reset } else { :pin }])
    games.push(game)
  }

  games
}

// What the player sees in the window. Its rows and columns count from 0.
pub data Snapshot { frame: Frame }

pub fn screen_of(game: Game, size: (Int, Int) = (80, 24)) -> Snapshot {
  var app = view.App.new(game), session = ui.Session.new(size)
  Snapshot {
    frame: session.render((edit provider) => with ui.View = edit provider { view.show(edit app) }),
  }
}

pub fn Snapshot.contains(self, text: Str) -> Bool { @frame.text().contains(text) }
pub fn Snapshot.count(self, text: Str) -> Int { @frame.text().count(text) }

pub fn Snapshot.line(self, row: Int) -> Text { text_of(@cells()[row]).trim() }

// The message of a full window.
pub fn Snapshot.message(self) -> Text { @line(22) }

// The rows from `top` down as one line, so that a message reads the same however it's wrapped.
pub fn Snapshot.words(self, top: Int = 0) -> Text {
  words_in(@cells()[top..].flat_map(row => row + [blank]))
}

// By row, and then by column.
pub fn Snapshot.cells(self) -> List<List<Cell>> {
  @frame.runs().map(runs => {
    var row =
      runs.flat_map(run => run.text.char_list().map(glyph => Cell { glyph, style: run.style }))
    row.grow_to(@frame.columns, blank)
    row
  })
}

pub data Cell { glyph: Char, style: Style }

const blank = Cell { glyph: ' ', style: ink.plain }

pub fn text_of(cells: [Cell]) -> Text { cells.map(cell => "{cell.glyph}").join("") }

// The same, with one space between words and none around them.
pub fn words_in(cells: [Cell]) -> Text { text_of(cells).words().list().join(" ") }

// How many eighths of the cell a bar of a trace fills.
pub fn Cell.bar_height(self) -> Int { ("▁▂▃▄▅▆▇█".char_list().find(@glyph) else -1) + 1 }
