test "term_ui gets only the keys that quit or redraw, and one Ctrl-L for many" {
  var keyboard = Keyboard.new()
  typed = keyboard.push("x\x0cr\x0c\t\x1b[200~q\x1b[201~\x0cfQ")
  expect typed.actions == [:reset, :skip] and typed.controls == "\x0cQ".bytes
}

test "no action follows q, even in a later read, but Ctrl-C still gets through" {
  var keyboard = Keyboard.new()
  expect keyboard.push("fqr").actions == [:skip]
  expect keyboard.push("r\x03") == Typed { controls: [3] }
}

test "the keys that come with Ctrl-Z, and behind it, are dropped" {
  var keyboard = Keyboard.new()
  expect keyboard.push("f\x1afg\r\x1a")
    == Typed { actions: [:skip], controls: [26], suspends: true }
  expect keyboard.push("r") == Typed { actions: [:reset] }
}
