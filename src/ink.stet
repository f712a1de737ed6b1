// The colors of the screen. Each style has the night sky behind it, so a light terminal works too.
import extra/tui { Frame, Style }

pub fn on_sky(color: u8, bold: Bool = false) -> Style {
  Style { color: :numbered(color), background: :numbered(233), bold }
}

pub const plain = on_sky(252)
pub const quiet = on_sky(245)
pub const faint = on_sky(239)
pub const heading = on_sky(231, bold: true)
pub const good = on_sky(84, bold: true)
pub const bad = on_sky(203, bold: true)
pub const selected = on_sky(221, bold: true)
pub const misled = on_sky(215)

pub fn sky(size: (Int, Int)) -> Frame {
  var frame = Frame.new(size)
  blank = " ".repeat(frame.columns)
  for row in 0..frame.rows { frame.put(0, row, blank, plain) }
  frame
}

pub fn centered(edit frame: Frame, row: Int, text: Str, style: Style) {
  frame.put((frame.columns - text.char_count()) / 2, row, text, style)
}

// Centers as many of the pieces as fit on each row from `top` down, with `gap` between them.
pub fn wrapped(edit frame: Frame, top: Int, pieces: [Str], gap: Str, style: Style) {
  var lines = List<Text>()
  for piece in pieces {
    if edit lines.last() is some(line) and "{line}{gap}{piece}".char_count() <= frame.columns {
      line.add(gap + piece)
    } else {
      lines.push(piece)
    }
  }

  for row, line in lines { centered(edit frame, top + row, line, style) }
}
