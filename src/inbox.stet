// Notes when each key arrives, and holds it until the view takes it. The keyboard has a thread of
// its own, so that neither a frame nor the keys before it can make a key late.
import cores
import screen_io { ScreenIo }
import tasks
import ./game { Action }
import ./keys { Keyboard, Typed }

// While this many actions are waiting, the terminal keeps any more, so a flood can't fill memory.
pub const max_waiting = 100_000

const read_size = 4096

// Woken when there's something for the view.
pub const filled = tasks.Notify.new()

// Woken when the keyboard's thread may have to go on, or to stop.
const changed = tasks.Notify.new()

pub data Press { action: Action, at: Duration }

// The presses since the last delivery. None that's still to come is earlier than `now`.
pub data Delivery { presses: List<Press>, now: Duration }

// The game's clock is here too. It's read under the lock, so a frame can't pass a key.
pub locked port Inbox = Unread {
  add,
  deliver,
  wants_keys,
  resume,
  has_news,
  take_controls,
  close,
  finish,
  is_finished,
}

pub type Unread {
  presses: List<Press> = [],
  controls: List<u8> = [],
  has_closed: Bool = false,
  has_finished: Bool = false,
  // The time on the clock when it last stopped, and since when it's been running, if it is.
  counted: Duration = 0s,
  running_since: MonotonicTime?,
}

pub fn Unread.new() -> Unread { Unread { running_since: Clock.monotonic() } }

fn Unread.now(self) -> Duration {
  since = @running_since else return @counted
  @counted + (Clock.monotonic() - since)
}

fn Unread.resume(edit self) {
  (@counted, @running_since) = (@now(), Clock.monotonic())
  changed.wake_all()
}

fn Unread.add(edit self, typed: Typed) {
  at = @now()
  for action in typed.actions { @presses.push(Press { action, at }) }
  @controls.extend(typed.controls)
  if typed.suspends { (@counted, @running_since) = (at, none) }
  filled.wake_all()
}

fn Unread.deliver(edit self) -> Delivery {
  changed.wake_all()
  Delivery { presses: replace(edit @presses, []), now: @now() }
}

// From Ctrl-Z until the game is back, the keyboard is the shell's.
fn Unread.wants_keys(self) -> Bool { @presses.size < max_waiting and @running_since is not none }

// Whether a read of the screen has anything to return.
fn Unread.has_news(self) -> Bool { @has_closed or not @controls.is_empty() }

fn Unread.take_controls(edit self, max_bytes: Size) -> List<u8>? {
  if @controls.is_empty() { return none }
  rest = @controls.split_off(min(max_bytes, @controls.size))
  replace(edit @controls, rest)
}

fn Unread.close(edit self) {
  @has_closed = true
  filled.wake_all()
}

fn Unread.finish(edit self) {
  @has_finished = true
  changed.wake_all()
}

fn Unread.is_finished(self) -> Bool { @has_finished }

// A screen whose keys come from the inbox, and that restarts the game's clock after Ctrl-Z.
pub data Screen {}

pub Screen is ScreenIo {
  forward size, palette, is_full_screen, hold, release, draw, write, wait_for_resize

  fn read(self, max_bytes: Size) -> ScreenIo.read {
    if not filled.wait_until(() => Inbox.has_news()) { return :canceled }
    if Inbox.take_controls(max_bytes) is some(bytes) { :bytes(bytes) } else { :closed }
  }

  fn suspend(self) -> ScreenIo.suspend {
    outcome = ScreenIo.suspend()
    Inbox.resume()
    outcome
  }
}

locked port Threads = cores.Crew<Keyboard>

// Fills the inbox from the terminal while `run` runs.
pub fn collect_during<R: Copy + Owned>(run: concurrent fn() -> R) -> R {
  with Threads = cores.Crew<Keyboard>.new(1) {
    cores.with_threads(
      Threads,
      () => {
        if not Threads.start(Keyboard.new()) { panic("the keyboard's thread didn't start") }
        result = run()
        Inbox.finish()
        result
      },
      keyboard => tasks.cancel_when(
        () => collect(keyboard),
        () => _ = changed.wait_until(() => Inbox.is_finished()),
      ),
    )
  }
}

fn collect(take keyboard: Keyboard) {
  while changed.wait_until(() => Inbox.wants_keys()) {
    match tasks.limit_waits(keyboard.timeout(), () => ScreenIo.read(read_size)) {
      :bytes(bytes) => Inbox.add(keyboard.push(bytes))
      :timed_out => Inbox.add(keyboard.flush())
      :closed | :canceled | :malformed => break
    }
  }

  Inbox.close()
}
