// The game's only clock. It starts with the program, and stands still from Ctrl-Z until the game is
// back.

pub type Stopwatch {
  // The time that it showed when it last stopped, and since when it's been running, if it is.
  counted: Duration = 0s,
  running_since: MonotonicTime?,
}

pub fn Stopwatch.new() -> Stopwatch { Stopwatch { running_since: Clock.monotonic() } }

pub fn Stopwatch.now(self) -> Duration {
  since = @running_since else return @counted
  @counted + (Clock.monotonic() - since)
}

pub fn Stopwatch.is_running(self) -> Bool { @running_since is not none }

pub fn Stopwatch.stop(edit self) { (@counted, @running_since) = (@now(), none) }
pub fn Stopwatch.resume(edit self) { (@counted, @running_since) = (@now(), Clock.monotonic()) }
