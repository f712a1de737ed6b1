import extra/term_ui as ui
import ./helpers { Player }

test "arrows and letters both move the highlight" {
  var player = Player.new(1)
  _ = player.press("\r" + each("\x1b[C\x1b[C\x1b[B\x1b[D", "lljh"))
  expect ui.highlighted_text(player.screen().frame).trim() == "4"
}

test "each key does what README.md says, and any other does nothing" {
  (keys, action) = each(
    ("h", some(Action.left)),
    ("\x1b[D", some(Action.left)),
    ("l", some(Action.right)),
    ("\x1b[C", some(Action.right)),
    ("k", some(Action.up)),
    ("\x1b[A", some(Action.up)),
    ("j", some(Action.down)),
    ("\x1b[B", some(Action.down)),
    (" ", some(Action.pin)),
    ("r", some(Action.reset)),
    ("R", some(Action.reset)),
    ("f", some(Action.skip)),
    ("F", some(Action.skip)),
    ("\r", some(Action.proceed)),
    ("p", some(Action.pause)),
    ("P", some(Action.pause)),
    ("?", some(Action.pause)),
    ("x", none),
    ("\t", none),
    ("\x12", none),
    ("\x1b[200~r\x1b[201~", none),
  )

  // It's tried in the briefing, on each side of the road, and in a pause.
  var player = Player.new(1)
  _ = player.press(each("", "\r", "\rj", "\rp"))
  var expected = copy player.app.game
  if action is some(taken) { expected.press(taken, expected.now) }
  _ = player.press(keys)
  expect player.app.game == expected and not player.session.has_quit()
}

test "q quits at any point" {
  var player = Player.new(1, each((80, 24), (30, 10)))
  _ = player.press(each("", "\r", "\rp"))
  _ = player.press(each("q", "Q"))
  expect player.session.has_quit()
}

test "term_ui gets only the keys that quit or redraw, and one Ctrl-L for many" {
  var keyboard = Keyboard.new()
  typed = keyboard.push("x\x0cr\x0c\t\x1b[200~q\x1b[201~\x0cfQ")
  expect typed.actions == [:reset, :skip] and typed.controls == "\x0cQ".bytes
}

test "no action follows q, even in a later read, but Ctrl-C still gets through" {
  var keyboard = Keyboard.new()
  expect keyboard.push("fqr").actions == [:skip]
  expect keyboard.push("r\x03") == Typed { controls: [3] }
}

test "the keys that come with Ctrl-Z, and behind it, are dropped" {
  var keyboard = Keyboard.new()
  expect keyboard.push("f\x1afg\r\x1a")
    == Typed { actions: [:skip], controls: [26], suspends: true }
  expect keyboard.push("r") == Typed { actions: [:reset] }
}
