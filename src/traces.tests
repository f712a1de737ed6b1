import ./fault { max_slip }

// Reads a column back as a player would, by the height of its bar.
fn height_at(frame: Frame, column: Size) -> Int {
  frame.text().lines().sum(line => {
    cell = line.char_list().get(column) else return 0
    ("▁▂▃▄▅▆▇█".char_list().find(cell) else -1) + 1
  })
}

test "every slip in a trace is drawn at its own time and height" (trace: Trace) {
  var frame = Frame.new((80, 2))
  draw_trace(edit frame, 0, 0, trace, ink.plain)
  for ago, slip in trace { expect height_at(frame, 78 - ago) == slip }
}

expect reading(0) == "on the beat" and reading(max_slip) == "800 ms late"
