// street [--storm] [--seed N]
//
// Plays Keep the Street Together on the terminal, and then prints the seed and the score.
//
// A key reaches the game in four steps. reader.stet reads its bytes, keys.stet says what they mean,
// inbox.stet notes the time and holds it, and app.stet plays it. The picture goes back from
// view.stet through term_ui and outbox.stet.
import cli
import io
import screen_io { ScreenIo }
import terminal
import extra/term_ui as ui
import ./app { App }
import ./game { Game }
import ./inbox { Inbox }
import ./outbox { Outbox, Window }
import ./reader
import ./season { Seed }

// Keep the Street Together: find the house that's leading the light show astray.
data Options {
  storm: Bool,  // play a storm season, with two or three overlapping faults a night
  seed: Seed?,  // play the same five nights again
}

Options is cli.Cli { seed as "--seed N" }

// A seed that the game picks is short enough to tell a friend.
const fresh_seeds = 1_000_000

// How long the program has to finish after a signal such as SIGTERM.
const time_to_stop = 5s

// Runs term_ui until the game ends. It gets the terminal through two screens, each of which wraps
// the one before it:
//
// 1. BufferedScreen puts what's drawn in the outbox, so that term_ui never waits for the terminal.
// 2. ControlKeyScreen takes its keys from the inbox, so that term_ui never reads the terminal.
//
// They're in that order for Ctrl-Z. The first may refuse to suspend before the call gets to the
// terminal, and the second has to restart the clock even then.
fn run_app(take app: App) -> (App, ui.Ending) {
  options = ui.Options { uses_mouse: false, redraw_on: inbox.filled, frame_interval: 0s }
  with ScreenIo = outbox.BufferedScreen {} {
    with ScreenIo = inbox.ControlKeyScreen {} {
      ending = ui.run(
        edit app,
        options,
        (edit draft, edit provider) => with ui.View = edit provider {
          if draft.has_room() { draft.receive(Inbox.deliver()) }
          draft.show(is_behind: not Outbox.is_empty())
        },
      )

      (app, ending)
    }
  }
}

// Takes over the terminal, runs the app until it ends, and then puts the terminal back. The screen
// here is the real one, which the outbox writes to and the reader reads from. The reader stops
// first, since what's left in the outbox may take a while to send.
fn run_on_screen(edit app: App) -> ui.Ending {
  (ending, received) = terminal.full_screen(
    time_to_stop,
    screen => with ScreenIo = screen.io(),
        Inbox = inbox.Unread.new(),
        Outbox = outbox.Unsent {},
        Window = outbox.KnownWindow { last_size: screen.size() } {
      (played, ending) = outbox.send_during(() => reader.read_during(() => run_app(copy app)))
      app = played
      app.receive(Inbox.deliver())
      ending
    },
  )

  // If a signal stopped the program, it exits by that signal once main has returned.
  if received is some(signal) { Signals.exit_with_signal(signal) }
  ending
}

fn main() -> u8 {
  options = cli.read<Options>("street") catch e { return cli.report(e) }
  seed = options.seed else Seed(Random.below(fresh_seeds))
  var app = App.new(Game.new(seed, if options.storm { :storm } else { :ordinary }))
  ending = run_on_screen(edit app) catch e {
    return io.report(1, "street: can't use the terminal: {e}")
  }

  // The keys that came before the end count, even if no frame showed them.
  app.catch_up()
  Console.print(
    "Seed {seed}{if options.storm { ", storm" } else { "" }}: {app.game.total()} points"
  )
  match ending {
    :quit => 0
    :interrupted => 130  // as a shell reports Ctrl-C
  }
}
