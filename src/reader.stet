// Reads the terminal's keys into the inbox. It has a thread of its own, so that neither a frame nor
// the keys before it can make a key late.
import cores
import screen_io { ScreenIo }
import tasks
import ./inbox { Inbox }
import ./keys { Keyboard }

const read_size = 4096

locked port Threads = cores.Crew<Keyboard>

// How the main thread tells the reader's that the game is over.
locked port StopSignal = Flag { raise, is_raised }

type Flag { is_up: Bool = false }

const raised = tasks.Notify.new()

fn Flag.raise(edit self) {
  @is_up = true
  raised.wake_all()
}

fn Flag.is_raised(self) -> Bool { @is_up }

// Fills the inbox from the terminal while `run` runs.
pub fn read_during<R: Copy + Owned>(run: concurrent fn() -> R) -> R {
  with Threads = cores.Crew<Keyboard>.new(1), StopSignal = Flag {} {
    cores.with_threads(
      Threads,
      () => {
        if not Threads.start(Keyboard.new()) { panic("the keyboard's thread didn't start") }
        result = run()
        StopSignal.raise()
        result
      },
      keyboard => tasks.cancel_when(
        () => read_keys(keyboard),
        () => _ = raised.wait_until(() => StopSignal.is_raised()),
      ),
    )
  }
}

fn read_keys(take keyboard: Keyboard) {
  while inbox.reopened.wait_until(() => Inbox.wants_keys()) {
    match tasks.limit_waits(keyboard.timeout(), () => ScreenIo.read(read_size)) {
      :bytes(bytes) => Inbox.add(keyboard.push(bytes))
      :timed_out => Inbox.add(keyboard.flush())
      :closed | :canceled | :malformed => break
    }
  }

  Inbox.end_input()
}
