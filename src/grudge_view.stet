// Draws the page of grudges: a grid of guests against grudges, and below it the evidence.
import extra/tui { Frame, Run, Style }
import ./desk { Desk, GrudgePage }
import ./dialogue
import ./evidence/cast { Guest, guests }
import ./evidence/motives { Grudge, Piece }
import ./grid { Row }
import ./paint { run }

const cell_width = 10

// The row of the first piece of evidence.
const list_top = 10

// `rows` is the height of the page.
fn last_top(desk: Desk, rows: Int) -> Size {
  max(desk.night.evidence().size - (rows - list_top), 0)
}

// Turns the evidence forward or back by half of what's in view.
pub fn scrolled(desk: Desk, page: GrudgePage, rows: Int, direction: Int) -> GrudgePage {
  last = last_top(desk, rows)
  top = min(page.top, last) + direction * ((rows - list_top) / 2)
  GrudgePage { ..page, top: top.clamp(0, last) }
}

pub fn draw(edit frame: Frame, desk: Desk, page: GrudgePage) {
  frame.put(0, 0, "Each guest has one grudge, and no two share.", paint.faint)
  headings = Row {
    name: grid.title("GRUDGES"),
    cells: Grudge.all.map(grudge => heading(grudge, page)),
  }

  grid.draw(edit frame, 1, cell_width, headings, guests.map(guest => row_of(desk, guest, page)))

  legend = "·: open.  ✗: struck out by evidence.  yes, no: in pencil."
  frame.put(grid.name_width, guests.size + 2, legend, paint.faint)
  draw_evidence(edit frame, desk, page)
}

fn heading(grudge: Grudge, page: GrudgePage) -> List<Run> {
  style = if grudge == page.grudge { paint.bold(paint.gold) } else { paint.plain }
  [run("{grudge.number()} {grudge.label}", style)]
}

fn row_of(desk: Desk, guest: Guest, page: GrudgePage) -> Row {
  Row {
    name: grid.name_of(guest),
    cells: Grudge.all.map(grudge => [run("  "), cell(desk, guest, grudge)].list()),
    cursor: if guest == page.guest { Int(page.grudge) } else { none },
  }
}

fn cell(desk: Desk, guest: Guest, grudge: Grudge) -> Run {
  if desk.is_struck(guest, grudge) { return run("✗", paint.blood) }
  mark = desk.night.pencil.first_where(made => made.guest == guest and made.grudge == grudge)
    else return run("·")
  run(if mark.is_in { "yes" } else { "no" }, Style { ..paint.gold, italic: true })
}

// What's about the cursor's guest comes first, then the papers, and then the rest.
fn draw_evidence(edit frame: Frame, desk: Desk, page: GrudgePage) {
  pieces = desk.night.evidence().sorted_by(piece => {
    subject = subject_of(piece)
    (subject != page.guest, if subject is some(guest) { Int(guest) } else { -1 })
  })

  (top, last) = (min(page.top, last_top(desk, frame.rows)), last_top(desk, frame.rows))
  paint.heading(
    edit frame,
    list_top - 1,
    run("EVIDENCE", paint.bold(paint.gold)),
    top > 0,
    top < last,
  )
  if pieces.is_empty() {
    hint = "None yet. Ask guests about each other, search rooms, and listen for quarrels."
    frame.put(1, list_top, hint, paint.faint)
  }

  for row, piece in pieces[top..].first_items(frame.rows - list_top) {
    is_relevant = (subject_of(piece) else page.guest) == page.guest
    style = if is_relevant { paint.plain } else { paint.faint }
    frame.put(1, list_top + row, dialogue.piece_summary(piece), style)
  }
}

fn subject_of(piece: Piece) -> Guest? {
  match piece {
    :gossip(_, guest, _) | :quarrel(_, guest, _) => guest
    :paper(_, _, _) => none
  }
}
