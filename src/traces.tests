import ./fault { max_slip }
import ./helpers {
  Play, Player, Snapshot, act, houses_astray, numbered, reach, reset_source, screen_of, select,
  text_of, wait, waste_resets, watch_for_fault, watching,
}

test "every slip in a trace is drawn at its own time and height" (trace: Trace) {
  var frame = Frame.new((80, 2))
  draw_trace(edit frame, 0, 0, trace, ink.plain)
  cells = Snapshot { frame }.cells()
  for ago, slip in trace { expect cells.sum(row => row[78 - ago].bar_height()) == slip }
}

// The chosen house comes first, and then the pins from the newest, with two rows for each.
fn expect_own_traces(game: Game) {
  cells = screen_of(game).cells()
  for slot, house in [game.selected] + game.pins.reversed() {
    (upper, lower) = (cells[14 + slot * 2], cells[15 + slot * 2])
    trace = game.night.traces[house]
    expect text_of(upper[..15]).trim() == "House {house + 1}"
    expect text_of(lower[..15]).trim()
      == if trace[0] == 0 { "on the beat" } else { "{trace[0] * 50} ms late" }
    expect lower[..15].all(cell => cell.glyph == ' ' or cell.style == ink.quiet)

    for ago, slip in trace {
      bars = [upper[78 - ago], lower[78 - ago]].filter(cell => cell.bar_height() > 0)
      expect bars.sum(cell => cell.bar_height()) == slip
      expect bars.all(cell => cell.style == upper[2].style)
    }
  }
}

test "four houses whose traces all differ each get their own, under their own name" {
  var game = reach(3, :finale)
  act(edit game, [:proceed])
  wait(edit game, 20s)
  numbers: List<Int> = [1, 7, 13, 18]
  for number in numbers {
    select(edit game, number)
    if game.pins.size < 3 { act(edit game, [:pin]) }
  }

  expect Set.of(numbers.map(number => game.night.timing.traces[numbered(number)])).size == 4
  expect_own_traces(game)
}

test "whatever is chosen, pinned or reset, each row shows the trace of the house that it names" (
  play: Play,
) {
  for game in play.search_moments() { expect_own_traces(game) }
}

// With seed 3, house 16 is first late at 5 s, and house 17 would copy it at 6.25 s.
test "a saved night's traces stand still, while the lights go on and I choose and pin" {
  var game = Game.new(3)
  act(edit game, [:proceed])
  wait(edit game, 6100ms)
  reset_source(edit game)
  expect screen_of(game).message() == "Found it! House 16 had a wobbly timer. You score 1,300."
  expect screen_of(game).line(15).ends_with(".▁▁▂▃▃")

  wait(edit game, 24s)
  act(edit game, [:pin])
  select(edit game, 17)
  cells = screen_of(game).cells()
  expect text_of(cells[14]).contains("House 17") and cells[15].all(cell => cell.bar_height() == 0)
  expect text_of(cells[16]).contains("House 16") and text_of(cells[17]).trim().ends_with(".▁▁▂▃▃")
  expect houses_astray(game.night) == 0
}

test "a lost night's traces stand still from its last tick, in a window of any size" {
  var game = Game.new(3)
  watch_for_fault(edit game)
  if each(false, true) {
    waste_resets(edit game)
    act(edit game, [:proceed])
  }

  select(edit game, 16)
  while game.night.outcome() is none { wait(edit game, 250ms) }
  expect game.night.traces == game.night.timing.traces

  var later = copy game
  wait(edit later, 7s)
  expect later.night.timing.traces != game.night.timing.traces
  expect screen_of(later).cells()[13..] == screen_of(game).cells()[13..]
  expect screen_of(later, (40, 10)).cells() == screen_of(game, (40, 10)).cells()
}

test "README.md's example draws the traces that it shows" {
  var player = watching(3)
  screen = player.press("ffhhhjr lk")
  expect screen.message() == "Found it! House 16 had a wobbly timer. You score 1,300."
  expect screen.frame.text().lines()[13..18] == [
    "─ Timing ──────────────── 12s ago ─────── 8s ago ──────── 4s ago ────────── now",
    "  House 17            ┊       ┊       ┊       ┊       ┊       ┊       ┊    ▁▁▂▃",
    "  550 ms late  .......┊.......┊.......┊.......┊.......┊.......┊▁▁▂▃▃▄▅▅▆▇▇█████",
    "  House 16            ┊       ┊       ┊       ┊       ┊       ┊       ▁▁▂▃▃▄▃▃▂",
    "  500 ms late  .......┊.......┊.......┊.......┊.......┊...▁▁▂▃▃▄▅▅▆▇▇██████████",
  ]
}

test "the axis says how long ago each bar was" {
  var game = Game.new(1)
  act(edit game, [:proceed])
  axis = screen_of(game).cells()[13]
  (column, label) = each((78, "now"), (62, "4s ago"), (46, "8s ago"), (30, "12s ago"))
  expect text_of(axis[column - 5..min(column + 4, 80)]).contains(label)
}

expect reading(0) == "on the beat" and reading(max_slip) == "800 ms late"

test "a pinned trace stays while another house is chosen" {
  var player = Player.new(1)
  screen = player.press("\r l l")
  expect ["House 5", "House 3", "House 1", "[1]", "[3]"].all(text => screen.contains(text))
  expect not player.press("hh l").contains("House 1")
}

test "the hint about pins is where the next pin would go, while there's room for one" {
  hint = "Space pins the chosen house here, to compare with others."
  var player = watching(3)
  for row in [17, 19, 21] {
    expect player.screen().line(row) == hint
    _ = player.press("l ")
  }

  expect not player.screen().contains(hint)
  expect player.press(" ").line(21) == hint
}
