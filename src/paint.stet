// The game's colors, and small aids to drawing. It paints its own background, so the colors suit
// light and dark terminals alike.
import extra/tui { Frame, Run, Style }
import ./evidence/cast { Person }

fn ink(color: u8) -> Style {
  Style { color: :numbered(color), background: :numbered(233) }
}

pub const plain = ink(253)
pub const faint = ink(245)
pub const wall = ink(95)
pub const gold = ink(222)
pub const good = ink(114)
pub const blood = ink(203)

table person_color(person: Person) -> u8 {
  :ashby  => 215
  :blythe => 218
  :crane  => 116
  :dacre  => 149
  :ellis  => 183
  :frost  => 111
  :vane   => 203
}

pub fn person(who: Person) -> Style { bold(ink(person_color(who))) }

pub fn bold(style: Style) -> Style { Style { ..style, bold: true } }

pub fn run(text: Str, style: Style = plain) -> Run { Run { text, style } }

// Fills a row with a band that's lighter than the background, and writes on it.
pub fn band(edit frame: Frame, row: Int, runs: [Run]) {
  padded = runs.list() + [run(" ".repeat(frame.columns))]
  frame.put_row(0, row, padded.map(piece => {
    Run { ..piece, style: Style { ..piece.style, background: :numbered(236) } }
  }))
}

// Rules off a pane that scrolls, and says whether there's more of it above and below.
pub fn heading(edit frame: Frame, row: Int, title: Run, has_earlier: Bool, has_more: Bool) {
  frame.put_row(0, row, [title, run(" {"─".repeat(frame.columns)}", wall)])
  if has_earlier { frame.put(frame.columns - 18, row, " [ back ", faint) }
  if has_more {
    frame.put(frame.columns - 9, row, " ] more ▼", Style { ..gold, reverse: true })
  }
}

pub fn clear(edit frame: Frame) {
  for row in 0..frame.rows { frame.put(0, row, " ".repeat(frame.columns), plain) }
}

// Lets `draw` paint a box of the frame, as if that were the whole frame.
pub fn pane(edit frame: Frame, at: (Size, Size), size: (Int, Int), draw: fn(edit Frame)) {
  var inner = Frame.new(size)
  clear(edit inner)
  draw(edit inner)
  frame.put_frame(at.0, at.1, inner)
}

// Pads or cuts a row to this width.
pub fn fit(runs: [Run], width: Size) -> List<Run> {
  var fitted = List<Run>(), left = width
  for piece in runs {
    text = tui.truncate(piece.text, left)
    left -= tui.display_width(text)
    fitted.push(Run { ..piece, text })
  }

  fitted + [run(" ".repeat(left))]
}

// A row of keys, each with what it does.
pub fn keys(hints: [(Str, Str)]) -> List<Run> {
  hints.flat_map(((key, action)) => [run(" {key}", bold(gold)), run(" {action} ", faint)])
}

// Writes a paragraph, and returns the row below it.
pub fn paragraph(edit frame: Frame, left: Size, top: Int, runs: [Run]) -> Int {
  rows = tui.wrap(runs, frame.columns - 2 * left)
  for offset, row in rows { frame.put_row(left, top + offset, row) }
  top + rows.size
}

pub fn centered(edit frame: Frame, row: Int, runs: [Run]) {
  frame.put_row((frame.columns - tui.row_width(runs)) / 2, row, runs)
}
