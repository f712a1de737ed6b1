// Notes when each key arrives from the reader's thread, and holds it until the main thread takes
// it. The app takes the presses, and term_ui the control keys.
import screen_io { ScreenIo }
import tasks
import ./game { Action }
import ./keys { Typed }
import ./stopwatch { Stopwatch }

// While this many actions are waiting, the terminal keeps any more, so a flood can't fill memory.
pub const max_waiting = 100_000

// Woken when there's something for the main thread.
pub const filled = tasks.Notify.new()

// Woken when the inbox may want keys again.
pub const reopened = tasks.Notify.new()

pub data Press { action: Action, at: Duration }

// The presses since the last delivery. None that's still to come is earlier than `now`.
pub data Delivery { presses: List<Press>, now: Duration }

pub locked port Inbox = Unread {
  wants_keys,
  add,
  end_input,
  deliver,
  has_news,
  take_controls,
  resume,
}

pub type Unread {
  presses: List<Press> = [],
  controls: List<u8> = [],
  // Whether the terminal has no more keys to give, as when it's been closed.
  has_input_ended: Bool = false,
  // It's kept here so that it's read under the inbox's lock. Otherwise a frame could pass a key
  // that had been timed, but not yet added.
  stopwatch: Stopwatch,
}

pub fn Unread.new() -> Unread { Unread { stopwatch: Stopwatch.new() } }

// From Ctrl-Z until the game is back, the keyboard is the shell's.
fn Unread.wants_keys(self) -> Bool { @presses.size < max_waiting and @stopwatch.is_running() }

fn Unread.add(edit self, typed: Typed) {
  if typed.suspends { @stopwatch.stop() }
  at = @stopwatch.now()
  for action in typed.actions { @presses.push(Press { action, at }) }
  @controls.extend(typed.controls)
  filled.wake_all()
}

fn Unread.end_input(edit self) {
  @has_input_ended = true
  filled.wake_all()
}

fn Unread.deliver(edit self) -> Delivery {
  reopened.wake_all()
  Delivery { presses: replace(edit @presses, []), now: @stopwatch.now() }
}

// Whether a read of the screen has anything to return.
fn Unread.has_news(self) -> Bool { @has_input_ended or not @controls.is_empty() }

fn Unread.take_controls(edit self, max_bytes: Size) -> List<u8>? {
  if @controls.is_empty() { return none }
  rest = @controls.split_off(min(max_bytes, @controls.size))
  replace(edit @controls, rest)
}

fn Unread.resume(edit self) {
  @stopwatch.resume()
  reopened.wake_all()
}

// A screen whose only keys are the inbox's control keys. It restarts the clock after Ctrl-Z.
pub data ControlKeyScreen {}

pub ControlKeyScreen is ScreenIo {
  forward size, palette, is_full_screen, hold, release, draw, write, wait_for_resize

  fn read(self, max_bytes: Size) -> ScreenIo.read {
    if not filled.wait_until(() => Inbox.has_news()) { return :canceled }
    if Inbox.take_controls(max_bytes) is some(bytes) { :bytes(bytes) } else { :closed }
  }

  fn suspend(self) -> ScreenIo.suspend {
    outcome = ScreenIo.suspend()
    Inbox.resume()
    outcome
  }
}
