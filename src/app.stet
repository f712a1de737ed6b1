// Plays the presses that have arrived, and keeps the picture up to date.
import extra/term_ui as ui
import ./game { Game }
import ./inbox { Delivery, Press }
import ./keys { Control }
import ./outbox { Window }
import ./view

const frame_time = 50ms

// A skip is the only action that takes long, so a burst of them is played in batches, with frames
// in between. The smallest batch takes a few milliseconds, and goes past the start of every fault.
const min_skips_per_batch = 100
const time_between_batches = 1ms

pub type App {
  pub game: Game,
  // The game as it was last drawn.
  shown: Game,
  // The presses that the game hasn't had yet, and the time up to which that's all of them.
  waiting: Deque<Press> = Deque(),
  pub readonly now: Duration,
}

pub fn App.new(game: Game) -> App { App { game, shown: game, now: game.now } }

pub fn App.receive(edit self, delivery: Delivery) {
  for press in delivery.presses { @waiting.push_back(press) }
  @now = delivery.now
}

pub fn App.has_room(self) -> Bool { @waiting.size < inbox.max_waiting }

// Plays the presses that are waiting, and then the time since, unless it reaches `max_skips` first.
pub fn App.catch_up(edit self, max_skips: Int = Int.max_value()) {
  var skips = 0
  while @waiting.pop_front() is some(press) {
    ticks = @game.night.timing.ticks
    @game.press(press.action, press.at)
    if press.action is :skip and @game.night.timing.ticks > ticks { skips += 1 }
    if skips == max_skips { return }
  }

  @game.advance_to(@now)
}

// A batch has one more for each millisecond that the game is behind, so that slow frames can't drag
// a burst out.
fn App.skips_per_batch(self) -> Int { min_skips_per_batch + (@now - @game.now).ms() }

// The choice, the pins and a pause don't depend on the night, so they show without waiting for it.
// Otherwise a burst could keep the trace that the player asked for off the screen.
fn App.game_to_show(self) -> Game {
  var game = @game
  for press in @waiting {
    needs_night = press.action is :skip | :reset | :proceed and game.phase is :watching
    if not needs_night { game.press(press.action, game.now) }
  }

  game
}

// This runs several times for each frame, which is harmless, since each press is played once. While
// the terminal `is_behind`, the game goes on but its picture stands still, so there's no more to
// send.
pub fn App.show(edit self, is_behind: Bool = false) {
  ui.intercept_keys(event => keys.control_for(event) is some(control) and obey(control))
  if ui.every("frame", frame_time) or not @waiting.is_empty() { @catch_up(@skips_per_batch()) }

  // This timer is only there to have term_ui call again soon. Without it, the rest of a burst would
  // wait for the next frame.
  if not @waiting.is_empty() { _ = ui.every("burst", time_between_batches) }

  if not is_behind { @shown = @game_to_show() }
  ui.canvas((edit frame) => view.draw_window(edit frame, @shown))
}

// Returns false for a key that's left to term_ui.
fn obey(control: Control) -> Bool {
  match control {
    :quit => ui.quit()

    // This waits its turn as a resize does, so it can't put a slow terminal further behind.
    :redraw => Window.set_needs_redraw(true)
    :interrupt | :suspend => return false
  }

  true
}
