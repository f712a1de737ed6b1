// These tests run the real main on a fake terminal. Time is simulated, so waiting takes no time.
import sim
import sockets { FakeSignals }
import system { FakeEnv, FakeLog, FakeStdin, FakeStdout }
import tasks
import unix { FakeTerminal }
import ./helpers { keys_for, walk }

with Env = FakeEnv { vars: Map(), arguments: ["--seed", "7"] },
  Log = FakeLog.new(),
  Signals = FakeSignals.new(),
  Stdin = FakeStdin { input: [], stays_open: true },
  Stdout, Console = FakeStdout.new(),
  Terminal = FakeTerminal.new()

fn resize_after(time: Duration, columns: Int, rows: Int) {
  Terminal.after(time, columns, rows)
  Signals.after(time, :winch)
}

// A terminal that takes this long over each frame.
type SlowStdout { delay: Duration }

SlowStdout is Stdout {
  forward write, flush

  fn write_unbuffered(self, data: [u8], more_ms: Int) -> Stdout.write_unbuffered {
    _ = tasks.sleep(@delay)
    Stdout.write_unbuffered(data, more_ms)
  }
}

// A terminal at the end of a link that carries 20 KB a second, which is less than the show draws.
type SlowLink {}

SlowLink is Stdout {
  forward write, flush

  fn write_unbuffered(self, data: [u8], more_ms: Int) -> Stdout.write_unbuffered {
    _ = tasks.sleep(50us * data.size)
    Stdout.write_unbuffered(data, more_ms)
  }
}

// Plays seed 3 over that link, and returns what the terminal has been sent by this time.
fn sent_by(time: Duration) -> List<u8> {
  Env.arguments = ["--seed", "3"]
  Stdin.after(time + 1s, "q")
  (_, sent) = tasks.all(
    () => with Stdout = SlowLink {} { main() },
    () => {
      _ = tasks.sleep(time)
      Stdout.out
    },
  )

  sent
}

// ---- Starting

test "it says so if there's no terminal" {
  Terminal.attached = false
  expect main() == 1 and Log.lines.any(line => line.contains("can't use the terminal"))
}

test "a seed that isn't a whole number is refused" {
  Env.arguments = ["--seed", each("-1", "soon", "18446744073709551616")]
  expect main() == 2
}

test "without --seed, the game picks one and says which" {
  run_as_written()
  Env.arguments = []
  Stdin.after(1s, "q")
  expect main() == 0 and Stdout.out.ends_with(": 0 points\n")
}

test "without --seed, each run has its own" {
  run_as_written()
  Env.arguments = []
  var endings = Set<List<u8>>()
  for run in 1..=3 {
    Stdin.after(1s * run, "q")
    expect main() == 0
    endings.add(Stdout.out.cut_last('S').1 else [])
  }

  expect endings.size > 1
}

test "--storm works without --seed" {
  run_as_written()
  Env.arguments = ["--storm"]
  Stdin.after(1s, "q")
  expect main() == 0 and Stdout.out.ends_with(", storm: 0 points\n")
}

// ---- Stopping

test "q quits, and the terminal is put back" {
  // If the q were lost, the program would rightly keep running.
  run_as_written()
  Stdin.after(1s, "\r")
  Stdin.after(2s, "q")
  expect main() == 0 and Terminal.mode is :normal
  expect Stdout.out.contains("Opening Night") and Stdout.out.ends_with("Seed 7: 0 points\n")
}

test "Ctrl-C isn't a success" {
  run_as_written()
  Stdin.after(1s, "\x03")
  expect main() == 130
}

test "the terminal is put back after SIGTERM" {
  run_as_written()  // If the signal were lost, the program would rightly keep running.
  Signals.after(1s, :term)
  _ = main()
  expect Terminal.mode is :normal and Signals.exit_signal == :term
}

test "a slow terminal is put back too, after q or SIGTERM" {
  run_as_written()
  if each(true, false) { Stdin.after(1s, "q") } else { Signals.after(1s, :term) }
  with Stdout = SlowStdout { delay: 3s } { _ = main() }
  (on_screen, some(after)) =
    Stdout.out.cut_bytes("\x1b[?1049l") else panic("it left the full screen")
  expect Terminal.mode is :normal and on_screen.contains("Opening Night")
  expect after.ends_with("Seed 7: 0 points\n") and not after.contains("Opening Night")
}

test "a key before q or Ctrl-C counts, and one after it doesn't" {
  run_as_written()
  Env.arguments = ["--seed", "3"]
  (key, code) = each(("q", 0), ("\x03", 130))
  (typed, points) = each(("r{key}", 1300), ("{key}r", 0))
  Stdin.after(1s, "\rhhhjf" + typed)
  expect main() == code and Stdout.out.ends_with("Seed 3: {points} points\n")
}

test "the game ends when its input does, and the last keys count" {
  run_as_written()
  Env.arguments = ["--seed", "3"]
  Stdin.stays_open = false
  Stdin.after(1s, "\rhhhjfr")
  expect main() == 130 and Stdout.out.ends_with("Seed 3: 1300 points\n")
}

// ---- The score that's printed

test "the score that's printed is the season's total, in any window and either season" {
  run_as_written()
  (is_storm, columns, rows, keys, ending) = each(
    (false, 39, 16, "\rhhhjffr", "Seed 3: 1300 points"),
    (true, 80, 24, "\rffhhhjrhkr\r", "Seed 3, storm: 1300 points"),
    (
      false,
      80,
      24,
      "\rrlrlrlr\r\r\rffllljr\r\rffhhhhjr\r\rffhhjr\r\rffhhjr\r\rfpr",
      "Seed 3: 4800 points",
    ),
  )
  Env.arguments = if is_storm { ["--storm", "--seed", "3"] } else { ["--seed", "3"] }
  resize_after(500ms, columns, rows)
  Stdin.after(1s, keys)
  Stdin.after(2s, "q")
  expect main() == 0 and Stdout.out.ends_with("{ending}\n")
}

test "README.md's example prints its score, however its five seconds are used" {
  run_as_written()
  Env.arguments = ["--seed", "3"]
  Stdin.after(1s, "\r")
  Stdin.after(each(1s, 3s, 6s), "ff")
  Stdin.after(6s + 1ms, "hhhjr")
  Stdin.after(20s, " lkq")
  expect main() == 0 and Stdout.out.ends_with("Seed 3: 1300 points\n")
}

test "leaving during a later night keeps the points that were won" {
  run_as_written()
  Env.arguments = ["--seed", "3"]
  (key, code) = each(("q", 0), ("\x03", 130))
  Stdin.after(1s, "\rhhhj")
  Stdin.after(10s, "r\r\r")
  Stdin.after(30s, key)
  expect main() == code and Stdout.out.contains("Carol Night")
  expect Stdout.out.ends_with("Seed 3: 1300 points\n")
}

test "mending each of seed 3's storm faults a second after it begins prints a perfect score" {
  set_time_limit(120s)
  run_as_written()
  Env.arguments = ["--storm", "--seed", "3"]
  var start = 1s
  for level in season.Level.all {
    Stdin.after(start, "\r")
    var chosen = 1
    for source in level.night(3, :storm).timing.secret.sources {
      number = source.house + 1
      Stdin.after(start + 250ms * (source.onset + 1) + 1s, keys_for(walk(chosen, number)) + "r")
      chosen = number
    }

    Stdin.after(start + 19s, "\r")
    start += 20s
  }

  Stdin.after(start, "q")
  expect main() == 0 and Stdout.out.ends_with("Seed 3, storm: 6100 points\n")
}

// ---- Each key counts once, from when it arrives

// With seed 3, the first night's source is house 16.
test "the same seed and timed keys print the same score, whenever the show is started" {
  run_as_written()
  Env.arguments = ["--seed", "3"]
  start = each(100ms, 1037ms, 20s)
  Terminal.after(start + 3s, each(40, 200), 50)
  Signals.after(start + 3s, :winch)

  Stdin.after(start, "\r")
  Stdin.after(start + 5s, "hhhj")
  Stdin.after(start + 20100ms, "r")
  Stdin.after(start + 25s, "q")
  expect main() == 0 and Stdout.out.ends_with("Seed 3: 1150 points\n")
}

// With seed 3, house 16 first slips five seconds in, and a reset before that is wasted.
test "the same timed keys print the same score, however slowly the terminal draws" {
  set_time_limit(120s)
  run_as_written()
  sim.set_max_delay(0ms)
  Env.arguments = ["--seed", "3"]
  (reset_at, points) = each((4990ms, 0), (5010ms, 1300), (20100ms, 1150))
  Stdin.after(10s, "\rhhhj")
  Stdin.after(10s + reset_at, "r")
  Stdin.after(40s, "q")
  with Stdout = SlowStdout { delay: each(0ms, 70ms, 330ms, 3s) } { expect main() == 0 }
  expect Stdout.out.ends_with("Seed 3: {points} points\n")
}

test "the same timed keys with f among them print the same score, however slowly it draws" {
  set_time_limit(120s)
  run_as_written()
  sim.set_max_delay(0ms)
  Env.arguments = ["--seed", "3"]
  Stdin.after(1s, "\rhhhj")
  Stdin.after(21100ms, "fF")
  Stdin.after(21600ms, "rq")
  with Stdout = SlowStdout { delay: each(0ms, 330ms, 3s) } { expect main() == 0 }
  expect Stdout.out.ends_with("Seed 3: 1000 points\n")
}

type Millis = Int where 0 <= it <= 3000
type Copies = Int where 1 <= it <= 300

data Flood { after: Millis, action: game.Action, copies: Copies, resizes: Bool }

type Floods = List<Flood> where it.size <= 4

// The reset comes at the last moment before seed 3's fault, or the first after, unless a flood has
// moved the fault. So a key that counts a millisecond early or late changes the score.
test "whatever keys and resizes come with it, each key counts once, and from its arrival" (
  floods: Floods,
  delay: u8,
  is_early: Bool,
) {
  set_time_limit(120s)
  run_as_written()
  sim.set_max_delay(0ms)
  Env.arguments = ["--seed", "3"]
  var expected = Game.new(3), presses = List<(Duration, game.Action)>(), time = 1s
  for action in [game.Action.proceed, :left, :left, :left, :down] { presses.push((time, action)) }
  presses.push((time + if is_early { 4999ms } else { 5s }, :reset))
  for flood in floods {
    time += Duration.from_ms(flood.after)
    if flood.resizes { resize_after(time, 40 + flood.copies % 50, 24) }
    presses.grow_by(flood.copies, (time, flood.action))
  }

  presses.sort_by(press => press.0)
  for at, together in presses.group_by(press => press.0) {
    Stdin.after(at, keys_for(together.map(press => press.1)))
    for (_, action) in together { expected.press(action, at) }
  }

  Stdin.after(expected.now + 1ms, "q")
  with Stdout = SlowStdout { delay: 300ms + Duration.from_ms(delay) } { expect main() == 0 }
  expect Stdout.out.ends_with("Seed 3: {expected.total()} points\n")
}

test "more keys than the inbox holds all count, in order" {
  set_time_limit(120s)
  run_as_written()
  Env.arguments = ["--seed", "3"]
  Stdin.after(1s, "\rhhh" + "kj".repeat(inbox.max_waiting) + "frq")
  expect main() == 0 and Stdout.out.ends_with("Seed 3: 1300 points\n")
}

test "an arrow that arrives in two parts is one key, unless its Esc is left alone too long" {
  run_as_written()
  sim.set_max_delay(0ms)
  Env.arguments = ["--seed", "3"]
  (gap, points) = each((40ms, 1300), (60ms, 0))
  Stdin.after(1s, "\rhhh\x1b")
  Stdin.after(1s + gap, "[Bfrq")
  expect main() == 0 and Stdout.out.ends_with("Seed 3: {points} points\n")
}

test "a stray Esc doesn't swallow the key after it" {
  run_as_written()
  Env.arguments = ["--seed", "3"]
  Stdin.after(1s, "\rhhhj")
  Stdin.after(10s, "\x1br")
  Stdin.after(11s, "q")
  expect main() == 0 and Stdout.out.ends_with("Seed 3: 1300 points\n")
}

// ---- The screen keeps up

test "a key is on the screen at once, and doesn't wait for the next frame" {
  run_as_written()
  sim.set_max_delay(0ms)
  Stdin.after(1010ms, "\r")
  Stdin.after(2s, "q")
  (_, sent) = tasks.all(main, () => {
    _ = tasks.sleep(1012ms)
    Stdout.out
  })

  expect sent.contains("Timing")
}

test "frames don't pile up for a terminal that's behind" {
  run_as_written()
  Stdin.after(1s, "\r")
  Stdin.after(60s, "q")
  with Stdout = SlowStdout { delay: 10s } { expect main() == 0 }
  expect Stdout.out.size < 100_000
}

// House 16 first slips five seconds in, and the crowd notices four seconds after that.
test "holding an arrow on a slow link doesn't keep the fault off the screen" {
  run_as_written()
  sim.set_max_delay(0ms)
  Stdin.after(1s, "\rj")
  for step in 1..=137 { Stdin.after(1s + 33ms * step, "l") }
  expect sent_by(7s).contains("ms late")
}

type Gap = Int where 10 <= it <= 100
type Repeats = Int where 1 <= it <= 40

// Everything that can make the game draw, besides its timer.
type Prod = move | pin | reset | skip | unused_key | ctrl_l | resize

data Burst { prod: Prod, repeats: Repeats, gap: Gap }

type Bursts = List<Burst> where it.size <= 3

test "whatever came before, a slow link shows a key or a resize within a second" (
  bursts: Bursts,
  ends_with_key: Bool,
) {
  set_time_limit(120s)
  run_as_written()
  sim.set_max_delay(0ms)
  var time = 1s
  Stdin.after(time, "\r")
  for burst in bursts {
    for step in 0..burst.repeats {
      time += Duration.from_ms(burst.gap)
      match burst.prod {
        :move => Stdin.after(time, "l")
        :pin => Stdin.after(time, " ")
        :reset => Stdin.after(time, "r")
        :skip => Stdin.after(time, "f")
        :unused_key => Stdin.after(time, "x")
        :ctrl_l => Stdin.after(time, "\x0c")
        :resize => resize_after(time, 81 - step % 2, 24)
      }
    }
  }

  time += 10ms
  if ends_with_key { Stdin.after(time, "p") } else { resize_after(time, 30, 10) }
  expect sent_by(time + 1s).contains(if ends_with_key { "Paused" } else { "Enlarge" })
}

test "Ctrl-L on a slow link draws the whole screen again, and doesn't move the clock" {
  run_as_written()
  sim.set_max_delay(0ms)
  (reset_at, points) = each((4999ms, 0), (5000ms, 1300))
  Stdin.after(1s, "\rhhhj")
  Stdin.after(each(1010ms, 2025ms, 3333ms), "\x0c")
  Stdin.after(1s + reset_at, "r")
  expect sent_by(7s).utf8_lossy().count("\x1b[2J") == 2
  expect Stdout.out.ends_with("Seed 3: {points} points\n")
}
