// A Session runs the view with no terminal.
import ./street { House, door_of, side_of }

type Player { game: Game, session: ui.Session }

fn Player.new(seed: u64, size: (Int, Int) = (80, 24)) -> Player {
  var player = Player { game: Game.new(seed), session: ui.Session.new(size) }
  _ = player.screen()
  player
}

fn Player.frame(edit self) -> Frame {
  edit game = @game
  @session.render((edit provider) => with ui.View = edit provider { show(edit game) })
}

fn Player.screen(edit self) -> Text { @frame().text() }

// These return the screen that follows.
fn Player.press(edit self, keys: Str) -> Text {
  @session.send_keys(keys)
  @screen()
}

fn Player.wait(edit self, time: Duration) -> Text {
  @session.advance(time)
  @screen()
}

fn Player.go_to(edit self, house: House) -> Text {
  steps = (door_of(house) - door_of(@game.selected)).floor_mod(10)
  @press("l".repeat(steps) + if side_of(house) == 0 { "k" } else { "j" })
}

test "the screen shows twenty houses, forty spectators and the resets" {
  var player = Player.new(1)
  screen = player.screen()
  expect screen.count("▟█▙") == 20 and screen.count("▲") == 40
  expect screen.contains("Spectators 40") and screen.contains("Resets ◆◆◆◆")
}

test "arrows and letters both move the highlight" {
  var player = Player.new(1)
  _ = player.press("\r" + each("\x1b[C\x1b[C\x1b[B\x1b[D", "lljh"))
  expect ui.highlighted_text(player.frame()).trim() == "4"
}

test "spectators leave the road until the source is reset" {
  var player = Player.new(1)
  _ = player.press("\r")
  _ = player.wait(30s)
  crowd = player.game.night.crowd()
  expect crowd < 40 and player.screen().count("▲") == crowd

  _ = player.go_to(player.game.night.timing.secret.source)
  expect player.press("r").contains("Resets ◆◆◆◇")
  expect player.wait(1m).contains("Spectators {crowd}")
}

test "a window of any size shows the game, or asks for more room" (columns: u8, rows: u8) {
  var player = Player.new(1, (Int(columns), Int(rows)))
  screen = player.screen()
  expect screen.contains("Spectators") == (columns >= 80 and rows >= 24)
  if 20 <= columns < 80 and rows >= 2 { expect screen.contains("Enlarge to 80x24") }
}

test "a pinned trace stays while another house is chosen" {
  var player = Player.new(1)
  screen = player.press("\r l l")
  expect ["House 5", "House 3", "House 1", "[1]", "[3]"].all(text => screen.contains(text))
  expect not player.press("hh l").contains("House 1")
}

test "the fault is on the screen for four seconds before anyone leaves" (seed: u64) {
  var player = Player.new(seed), ticks_shown = 0
  _ = player.press("\r")
  var screen = player.go_to(player.game.night.timing.secret.source)
  while screen.contains("Spectators 40") {
    if screen.contains("ms late") { ticks_shown += 1 }
    screen = player.wait(250ms)
  }

  expect ticks_shown >= 16
}
