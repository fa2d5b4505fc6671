// Draws the floor plan.
import extra/tui { Frame, Run }
import ./evidence/cast { Person }
import ./evidence/house { Room }
import ./paint { run }

// The plan's share of a screen this wide.
pub fn width_within(columns: Int) -> Int { (columns * 47 / 100 - 1) / 3 * 3 + 1 }

// Fills the frame with the plan. `contents` gives the lines to write in a room, from the width and
// the number of lines that there's space for.
pub fn draw(edit frame: Frame, contents: fn(Room, Int, Int) -> List<List<Run>>) {
  // Each room's size includes one of its walls.
  width = (frame.columns - 1) / 3
  height = (frame.rows - 1) / 3
  if width < 4 or height < 2 { return }

  draw_walls(edit frame, width, height)
  for door in house.ordinary_doors {
    draw_door(edit frame, door, run(" ", paint.wall), width, height)
  }

  draw_door(edit frame, house.baize_door, run("░", paint.good), width, height)

  for room in Room.all {
    (left, top) = corner(room, width, height)
    for row, runs in contents(room, width - 1, height - 1).first_items(height - 1) {
      var trimmed = copy runs
      tui.trim_row_end(edit trimmed)
      frame.put_row(left + 1, top + 1 + row, paint.fit(trimmed, width - 1))
    }
  }
}

// Somebody on the plan. The mark follows their name.
pub data Token { person: Person, mark: Str = "" }

// The lines that show who's in a room: their surnames if those fit, or else their initials.
pub fn roster(tokens: [Token], width: Int, height: Int) -> List<List<Run>> {
  if tokens.is_empty() { return [] }

  named = tui.wrap(
    tokens.map(token => run("{token.person.surname}{token.mark} ", paint.person(token.person))),
    width - 1,
  )
  if height > 1 and named.size <= height { return named.map(row => [run(" ")] + row) }

  [initials(tokens, width)]
}

// The lines that show who claims a room that was empty. A mark stands in where the word won't fit.
pub fn empty_roster(tokens: [Token], width: Int, height: Int) -> List<List<Run>> {
  word = run(" empty", paint.faint)
  var rows = roster(tokens, width, height)
  if rows.size < height { return rows + [[word]] }

  rows[rows.size - 1].push(word)
  if tui.row_width(rows[rows.size - 1]) <= width { return rows }
  if height > 1 { return roster(tokens, width, height - 1) + [[word]] }

  row = initials(tokens, width - 1)
  [row + [run(if tui.row_width(row) + 2 <= width { " ∅" } else { "∅" }, paint.faint)]]
}

// In a crowd, the gaps go first, and then those who are marked share one mark, as in [ABC]?.
fn initials(tokens: [Token], width: Int) -> List<Run> {
  needed = tokens.sum(token => 1 + token.mark.char_count())
  marked = tokens.filter(token => not token.mark.is_empty())
  if needed > width and marked.first() is some(first) {
    return tokens.filter(token => token.mark.is_empty()).map(token => initial(token.person))
      + [run("[")]
      + marked.map(token => initial(token.person))
      + [run("]{first.mark}")]
  }

  gap = if needed + tokens.size < width { " " } else { "" }
  tokens.map(token => run("{gap}{token.person.initial()}{token.mark}", paint.person(token.person)))
}

fn initial(person: Person) -> Run { run(person.initial(), paint.person(person)) }

fn corner(room: Room, width: Int, height: Int) -> (Int, Int) {
  (Int(room) % 3 * width, Int(room) / 3 * height)
}

// `opening` is the character that's drawn in the doorway.
fn draw_door(edit frame: Frame, door: (Room, Room), opening: Run, width: Int, height: Int) {
  (first, second) = door
  (left, top) = corner(second, width, height)
  if Int(second) - Int(first) == 1 {
    frame.put(left, top + height / 2 + height % 2, opening.text, opening.style)
  } else {
    frame.put(left + width / 2 - 1, top, "╸{opening.text}╺", opening.style)
  }
}

fn draw_walls(edit frame: Frame, width: Size, height: Size) {
  require width >= 1, height >= 1

  for row in 0..=3 * height {
    (left, along, joint, right) = if row == 0 {
      ("┏", "━", "┳", "┓")
    } else if row == 3 * height {
      ("┗", "━", "┻", "┛")
    } else if row % height == 0 {
      ("┣", "━", "╋", "┫")
    } else {
      ("┃", " ", "┃", "┃")
    }

    side = along.repeat(width - 1)
    frame.put(0, row, "{left}{side}{joint}{side}{joint}{side}{right}", paint.wall)
  }
}

test "the plan has a gap for each door, and shades the baize one" {
  var frame = Frame.new((37, 10))
  draw(edit frame, (room, _, _) => [[Run { text: "{room.number()} {room.label}" }]])
  expect frame.text().trim_end() == """
    ┏━━━━━━━━━━━┳━━━━━━━━━━━┳━━━━━━━━━━━┓
    ┃1 Library  ┃2 Study    ┃3 Billiard ┃
    ┃                                   ┃
    ┣━━━━╸ ╺━━━━╋━━━━╸ ╺━━━━╋━━━━╸ ╺━━━━┫
    ┃4 Drawing  ┃5 Hall     ┃6 Dining   ┃
    ┃                                   ┃
    ┣━━━━╸ ╺━━━━╋━━━━╸ ╺━━━━╋━━━━╸ ╺━━━━┫
    ┃7 Music    ┃8 Orangery ┃9 Kitchen  ┃
    ┃                       ░           ┃
    ┗━━━━━━━━━━━┻━━━━━━━━━━━┻━━━━━━━━━━━┛
    """
}
