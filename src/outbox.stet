// Holds what's drawn until the terminal takes it. term_ui does nothing else while it waits to draw,
// so without this a slow terminal would hold up q, and leave keys to pile up in the inbox.
import screen_io { ScreenIo }
import tasks

const changed = tasks.Notify.new()

pub shared port Outbox = Unsent { add, peek, remove, is_empty }

pub data Unsent { text: Text = "" }

fn Unsent.add(edit self, text: Str) {
  @text.add(text)
  changed.wake_all()
}

fn Unsent.peek(self) -> Text { @text }

fn Unsent.remove(edit self, bytes: Size) {
  @text = copy @text[bytes..]
  changed.wake_all()
}

fn Unsent.is_empty(self) -> Bool { @text.is_empty() }

// What term_ui knows of the window. It sends the whole screen whenever that changes, so news of a
// change is kept here until the outbox is empty.
pub shared port Window = KnownWindow { size, set_size, needs_redraw, set_needs_redraw }

pub data KnownWindow { last_size: (Int, Int), is_stale: Bool = false }

fn KnownWindow.size(self) -> (Int, Int) { @last_size }
fn KnownWindow.set_size(edit self, size: (Int, Int)) { @last_size = size }
fn KnownWindow.needs_redraw(self) -> Bool { @is_stale }
fn KnownWindow.set_needs_redraw(edit self, is_stale: Bool) { @is_stale = is_stale }

// A screen that never makes its caller wait to draw.
pub data BufferedScreen {}

pub BufferedScreen is ScreenIo {
  forward palette, is_full_screen, hold, release, read

  fn size(self) -> (Int, Int) {
    if Outbox.is_empty() { Window.set_size(ScreenIo.size()) }
    Window.size()
  }

  // term_ui cancels this wait and begins it again at every key and timer.
  fn wait_for_resize(self) -> ScreenIo.wait_for_resize {
    if not Window.needs_redraw() {
      outcome = ScreenIo.wait_for_resize()
      if outcome is not :resized { return outcome }
      Window.set_needs_redraw(true)
    }

    if not changed.wait_until(() => Outbox.is_empty()) { return :canceled }
    Window.set_needs_redraw(false)
    :resized
  }

  fn draw(self, text: Str) -> ScreenIo.draw {
    Outbox.add(text)
    :done
  }

  fn write(self, text: Str) { Outbox.add(text) }

  // Nothing may be left to land on the shell's screen.
  fn suspend(self) -> ScreenIo.suspend {
    if not changed.wait_until(() => Outbox.is_empty()) { return :unavailable }
    ScreenIo.suspend()
  }
}

// Sends what's in the outbox to the terminal while `run` runs, and then whatever is left.
pub fn send_during<R>(run: fn() -> R) -> R {
  result = tasks.cancel_when(run, () => {
    while changed.wait_until(() => not Outbox.is_empty()) {
      text = Outbox.peek()
      if ScreenIo.draw(text) is not :done { return }
      Outbox.remove(text.size)
    }
  })

  ScreenIo.write(Outbox.peek())
  result
}
