// Ways for a test to play the game, and to look at it.
//
// A helper that chooses or resets a house takes the number on its door, from 1 to 20. The game's
// own Houses count from 0, so `number_of` and `numbered` convert.
import extra/term_ui as ui
import extra/tui { Frame, Style }
import ./app { App }
import ./game { Action, Game }
import ./inbox { Delivery, Press }
import ./ink
import ./keys { Keyboard }
import ./night { Night }
import ./season { Level, Seed, Weather }
import ./street { House, door_of, doors, house_count, number_of, side_of }

pub fn numbered(number: Int) -> House { number - 1 }

// The number of the house whose fault begins first tonight.
pub fn source_number(game: Game) -> Int { number_of(game.night.timing.secret.sources[0].house) }

pub fn houses_astray(night: Night) -> Size { night.timing.traces.count(trace => trace[0] > 0) }

pub fn wait(edit game: Game, time: Duration) { game.advance_to(game.now + time) }

pub fn act(edit game: Game, actions: [Action]) {
  for action in actions { game.press(action, game.now) }
}

// The actions that move the choice from one house to another.
pub fn walk(from: Int, to: Int) -> List<Action> {
  steps = (door_of(numbered(to)) - door_of(numbered(from))).floor_mod(doors)
  across: Action = if side_of(numbered(to)) == 0 { :up } else { :down }
  List.filled(steps, Action.right) + [across]
}

pub fn select(edit game: Game, number: Int) {
  act(edit game, walk(number_of(game.selected), number))
}

pub fn reset_house(edit game: Game, number: Int) {
  select(edit game, number)
  act(edit game, [:reset])
}

// Starts the night, and watches until the fault has been showing for a moment.
pub fn watch_for_fault(edit game: Game) {
  act(edit game, [:proceed])
  while houses_astray(game.night) == 0 { wait(edit game, 250ms) }
}

// Resets the first source that's still unmended, or else the night's first.
pub fn reset_source(edit game: Game) {
  timing = game.night.timing
  reset_house(edit game, number_of((timing.unmended.first() else timing.secret.sources[0]).house))
}

// Mends each fault that's left, this long after it begins, or at once if that's past.
pub fn mend_all(edit game: Game, delay: Duration = 0s) {
  for source in copy game.night.timing.unmended {
    wait(edit game, max(250ms * (source.onset + 1 - game.night.timing.ticks) + delay, 0s))
    reset_house(edit game, number_of(source.house))
  }
}

// Resets the first follower that's late by copying and isn't held, if there is one.
pub fn reset_follower(edit game: Game) {
  timing = game.night.timing
  for house in 0..house_count {
    if not timing.is_faulty(house) and timing.is_late(house) and not timing.is_held(house) {
      return reset_house(edit game, number_of(house))
    }
  }
}

// Resets followers until there are no resets left.
pub fn waste_resets(edit game: Game) {
  while game.night.resets_left > 0 {
    wait(edit game, 100ms)
    reset_follower(edit game)
  }
}

// Wins each night before this one, and stops at its briefing.
pub fn reach(seed: Seed, level: Level, weather: Weather = :ordinary) -> Game {
  var game = Game.new(seed, weather)
  while game.level != level {
    act(edit game, [:proceed])
    mend_all(edit game)
    act(edit game, [:proceed])
  }

  game
}

// A night whose first fault has had three seconds to spread.
pub fn spreading(seed: Seed, level: Level, weather: Weather = :ordinary) -> Game {
  var game = reach(seed, level, weather)
  watch_for_fault(edit game)
  wait(edit game, 3s)
  game
}

type Millis = Int where 0 <= it <= 5000
pub type Pause = Int where 0 <= it <= 20_000

// Random keys would seldom reach a far house, mend a fault or run out of resets, so a step can aim
// to.
pub type Step =
  | pin(after: Millis, house: House)
  | reset(after: Millis, house: House)
  | press(Action)
  | wait(Pause)
  | mend
  | guess_wrong

type Steps = List<Step> where it.size <= 24

// A night and what the player does in it. Take one as a test's parameter to have it drawn at
// random.
pub data Play { seed: Seed, level: Level, weather: Weather, steps: Steps }

// The game at the night's briefing, at the start of its show, and after each step. The player then
// mends what's left and presses Enter, so that the ends of nights and seasons come up often.
pub fn Play.moments(self) -> List<Game> {
  games_along(
    reach(@seed, @level, @weather),
    [Step.press(:proceed)] + @steps + [Step.mend, :press(:proceed)],
  )
}

// The same for just the pins, the resets and the mending, once the first fault has spread. The show
// is then on the screen at every moment.
pub fn Play.search_moments(self) -> List<Game> {
  search = @steps.filter(step => step is :pin(_, _) | :reset(_, _))
  games_along(spreading(@seed, @level, @weather), search + [Step.mend])
}

fn games_along(take game: Game, steps: [Step]) -> List<Game> {
  var games: List<Game> = [game]
  for step in steps {
    match step {
      :pin(after, house) | :reset(after, house) => {
        wait(edit game, Duration.from_ms(after))
        select(edit game, number_of(house))
        act(edit game, [if step is :pin(_, _) { :pin } else { :reset }])
      }
      :press(action) => act(edit game, [action])
      :wait(millis) => wait(edit game, Duration.from_ms(millis))
      :mend => if game.phase is :watching { mend_all(edit game) }
      :guess_wrong => act(edit game, [:right, :reset, :right, :reset])
    }

    games.push(game)
  }

  games
}

// The sizes of a window that has words as well as traces.
pub type Columns = Int where 40 <= it <= 100
pub type Rows = Int where 16 <= it <= 30

// Such windows that aren't full. The smallest is the tightest, so it's always tried.
pub fn small_windows(columns: Columns, rows: Rows) -> List<(Int, Int)> {
  [(40, 16), (min(columns, 79), rows), (columns, min(rows, 23))]
}

// What the player sees in the window. Its rows and columns count from 0.
pub data Snapshot { frame: Frame }

pub fn screen_of(game: Game, size: (Int, Int) = (80, 24)) -> Snapshot {
  var player = Player { app: App.new(game), session: ui.Session.new(size) }
  player.screen()
}

pub fn Snapshot.contains(self, text: Str) -> Bool { @frame.text().contains(text) }
pub fn Snapshot.count(self, text: Str) -> Int { @frame.text().count(text) }

pub fn Snapshot.line(self, row: Int) -> Text { text_of(@cells()[row]).trim() }

// The message of a full window.
pub fn Snapshot.message(self) -> Text { @line(22) }

// The rows from `top` down as one line, so that a message reads the same however it's wrapped.
pub fn Snapshot.words(self, top: Int = 0) -> Text {
  words_in(@cells()[top..].flat_map(row => row + [blank]))
}

// By row, and then by column.
pub fn Snapshot.cells(self) -> List<List<Cell>> {
  @frame.runs().map(runs => {
    var row =
      runs.flat_map(run => run.text.char_list().map(glyph => Cell { glyph, style: run.style }))
    row.grow_to(@frame.columns, blank)
    row
  })
}

pub data Cell { glyph: Char, style: Style }

const blank = Cell { glyph: ' ', style: ink.plain }

pub fn text_of(cells: [Cell]) -> Text { cells.map(cell => "{cell.glyph}").join("") }

// The same, with one space between words and none around them.
pub fn words_in(cells: [Cell]) -> Text { text_of(cells).words().list().join(" ") }

// How many eighths of the cell a bar of a trace fills.
pub fn Cell.bar_height(self) -> Int { ("▁▂▃▄▅▆▇█".char_list().find(@glyph) else -1) + 1 }

table key_for(action: Action) -> Str {
  :left    => "\x1b[D"
  :right   => "l"
  :up      => "k"
  :down    => "\x1b[B"
  :pin     => " "
  :reset   => "r"
  :skip    => "f"
  :proceed => "\r"
  :pause   => "p"
}

// What a terminal sends for these actions.
pub fn keys_for(actions: [Action]) -> Text { actions.map(action => key_for(action)).join("") }

// A Session runs the view with no terminal, and a Player delivers its keys as the inbox would.
pub data Player { app: App, session: ui.Session }

pub fn Player.new(seed: Seed, size: (Int, Int) = (80, 24), weather: Weather = :ordinary) -> Player {
  playing(Game.new(seed, weather), size)
}

pub fn playing(game: Game, size: (Int, Int) = (80, 24)) -> Player {
  var player = Player { app: App.new(game), session: ui.Session.new(size) }
  _ = player.screen()
  player
}

// A player who has just started the first night.
pub fn watching(seed: Seed, weather: Weather = :ordinary) -> Player {
  var player = Player.new(seed, weather: weather)
  _ = player.press("\r")
  player
}

pub fn Player.screen(edit self) -> Snapshot {
  edit app = @app
  frame = @session.render((edit provider) => with ui.View = edit provider { app.show() })
  Snapshot { frame }
}

// These return the screen that follows.
pub fn Player.press(edit self, keys: Str) -> Snapshot {
  var keyboard = Keyboard.new()
  (typed, now) = (keyboard.push(keys), @app.now)
  @app.receive(Delivery { presses: typed.actions.map(action => Press { action, at: now }), now })
  @session.send_keys(typed.controls.utf8_lossy())
  @screen()
}

pub fn Player.wait(edit self, time: Duration) -> Snapshot {
  @session.advance(time)
  @app.receive(Delivery { presses: [], now: @app.now + time })
  @screen()
}

pub fn Player.wait_until(edit self, time: Duration) -> Snapshot { @wait(time - @app.game.now) }

pub fn Player.go_to(edit self, number: Int) -> Snapshot {
  @press(keys_for(walk(number_of(@app.game.selected), number)))
}

pub fn Player.press_at(edit self, time: Duration, keys: Str) -> Snapshot {
  _ = @wait_until(time)
  @press(keys)
}

pub fn Player.reset_at(edit self, time: Duration, number: Int) -> Snapshot {
  _ = @wait_until(time)
  _ = @go_to(number)
  @press("r")
}
