// The colors, and small helpers for drawing. Nothing is told by color alone.
import extra/tui { Color, Frame, Run, Style }

// The game is drawn at this size, in the middle of the terminal.
pub const columns = 80
pub const rows = 24

pub const night = Color.numbered(233)

pub const plain = Style { color: :numbered(252), background: night }
pub const faint = Style { color: :numbered(245), background: night }
pub const heading = Style { color: :numbered(222), background: night, bold: true }
pub const good = Style { color: :numbered(114), background: night }
pub const warning = Style { color: :numbered(215), background: night }
pub const bad = Style { color: :numbered(203), background: night }
pub const past = Style { color: :numbered(239), background: night }
pub const chosen = Style { ..heading, reverse: true }
pub const bar = Style { color: :numbered(230), background: :numbered(58) }

pub fn blank(width: Size, height: Size, style: Style = plain) -> Frame {
  var frame = Frame.new((width, height))
  for row in 0..height { frame.put(0, row, " ".repeat(width), style) }
  frame
}

pub fn right(edit frame: Frame, end: Int, row: Int, text: Str, style: Style) {
  frame.put(end - tui.display_width(text), row, text, style)
}

pub fn centered(edit frame: Frame, row: Int, text: Str, style: Style) {
  frame.put((frame.columns - tui.display_width(text)) / 2, row, text, style)
}

pub fn padded(text: Str, width: Int) -> Text {
  text + " ".repeat(max(width - tui.display_width(text), 0))
}

// Wraps the text to the frame, with the same margin on each side.
pub fn paragraph(edit frame: Frame, margin: Size, top: Int, text: Str, style: Style) {
  for row, runs in tui.wrap([Run { text, style }], frame.columns - 2 * margin) {
    frame.put_row(margin, top + row, runs)
  }
}

pub fn for_edge(percent: Int) -> Style {
  if percent > 40 { good } else if percent > 15 { warning } else { bad }
}

// Lists keys and what they do, along the last row. They're written as in "r: rest, q: quit".
pub fn key_help(edit frame: Frame, keys: Str) {
  // The entries are two spaces apart if there's room, and otherwise one.
  gap = if tui.display_width(keys.replace(":", "")) < columns { " " } else { "" }
  var runs = List<Run>()
  for entry in keys.split_text(", ") {
    (key, some(action)) = entry.cut_text(": ") else panic("each key has an action")
    runs.push(Run { text: " {key} ", style: Style { ..bar, bold: true } })
    runs.push(Run { text: "{action}{gap}", style: Style { ..bar, color: :numbered(187) } })
  }

  frame.put(0, rows - 1, " ".repeat(columns), bar)
  frame.put_row(0, rows - 1, runs)
}
