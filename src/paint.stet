// The game's colors. It paints its own background, so they suit light and dark terminals alike.
import extra/tui { Frame, Style }

pub fn ink(color: u8) -> Style {
  Style { color: :numbered(color), background: :numbered(233) }
}

pub const plain = ink(253)
pub const faint = ink(245)
pub const wall = ink(95)

pub fn clear(edit frame: Frame) {
  for row in 0..frame.rows { frame.put(0, row, " ".repeat(frame.columns), plain) }
}
