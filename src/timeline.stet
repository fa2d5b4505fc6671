// Draws the notebook: a row for each speaker, a column for each half hour, and below them the notes
// in the cursor's cell.
import extra/tui { Frame, Run, Style }
import ./desk { Desk }
import ./dialogue
import ./evidence/cast { Guest, Person, guests }
import ./evidence/house { Slot, slot_count, slot_time }
import ./evidence/notebook { Note }
import ./grid { Row }
import ./paint { run }

const grid_rows = 8
const detail_rows = 3

pub const height = grid_rows + detail_rows

pub fn draw(edit frame: Frame, desk: Desk) {
  times = List.filled_by(slot_count, slot => heading(desk, slot))
  headings = Row { name: grid.title("NOTEBOOK"), cells: times }
  rows = List.filled_by(guests.size + 1, at => row_of(desk, guests.get(at)))
  grid.draw(edit frame, 0, grid.even_width(frame, slot_count), headings, rows)
  draw_details(edit frame, desk)
}

// A dagger marks each time at which he could have died. Only the hints narrow that down.
fn heading(desk: Desk, slot: Slot) -> List<Run> {
  is_fatal = if desk.id.level.has_hints {
    desk.night.notebook.could_have_died_at(slot)
  } else {
    desk.night.case.earliest <= slot <= desk.night.case.latest
  }

  style = if slot == desk.slot { paint.bold(paint.gold) } else { paint.plain }
  [run(slot_time(slot), style), run(if is_fatal { " †" } else { "" }, paint.blood)]
}

// The last row has no guest, and holds the clues.
fn row_of(desk: Desk, guest: Guest?) -> Row {
  Row {
    name: row_name(desk, guest),
    cells: List.filled_by(slot_count, slot => cell(desk, guest, slot)),
    cursor: if guest == desk.guest { desk.slot } else { none },
  }
}

fn row_name(desk: Desk, row: Guest?) -> List<Run> {
  guest = row else return [run("  Clues", paint.gold)]
  if desk.id.level.has_hints and not desk.night.notebook.is_suspect(guest) {
    return [run("✓ ", paint.good), run(guest.title, Style { ..paint.faint, strike: true })]
  }

  grid.name_of(guest)
}

fn cell(desk: Desk, row: Guest?, slot: Slot) -> List<Run> {
  positions = desk.cell(row, slot)
  notes = positions.map(at => desk.night.notebook.notes[at])
  standing = notes.filter(note => not note.is_withdrawn)
  if standing.is_empty() {
    if not notes.is_empty() { return [run("silent", paint.blood)] }
    guest = row else return [run("·", paint.faint)]
    room = desk.night.notebook.known_room(guest, slot) else return [run("·", paint.faint)]
    return [run("({room.short_label()})", paint.faint)]
  }

  var runs = shorthand(desk, notes[0])
  if desk.is_flagged(positions[0]) {
    runs[0].style = paint.bold(paint.blood)
    runs.push(run("!", paint.bold(paint.blood)))
  } else if standing.any(each_note => each_note.fact is :cry(_)) {
    runs.push(run("†", paint.blood))
  } else if notes.count(each_note => each_note.fact is not :body(_, _, _)) > 1 {
    runs.push(run("+", paint.faint))
  }

  runs
}

// A room, and the initials of whoever else was in it.
fn shorthand(desk: Desk, note: Note) -> List<Run> {
  (room, marks) = match note.fact {
    :company(_, place, []) => (place, [run("-", paint.faint)].list())
    :company(_, place, [_]) => {
      is_borne_out = desk.night.notebook.is_borne_out(note)
      (place, [if is_borne_out { run("✓", paint.good) } else { run("?", paint.gold) }].list())
    }
    :company(_, place, people) => (place, initials(dialogue.others(people, note.speaker)))
    :trace(_, place, guest) => (place, initials([guest]))
    :voices(heard, _) | :cry(heard) => (heard.from, [run("…", paint.faint)].list())
    :body(place, _, _) => (place, [run("†", paint.blood)].list())
  }

  [run("{room.short_label()} ")] + marks
}

fn initials(people: [Person]) -> List<Run> {
  people.map(person => run(person.initial(), paint.person(person)))
}

fn draw_details(edit frame: Frame, desk: Desk) {
  positions = desk.cell(desk.guest, desk.slot)
  first = max(desk.choice - detail_rows + 1, 0)
  for row in 0..detail_rows {
    runs = if positions.get(first + row) is some(position) {
      detail(desk, position)
    } else if row == 0 {
      [run("  {prompt_for_blank(desk)}", paint.faint)]
    } else {
      []
    }

    paint.band(edit frame, grid_rows + row, runs)
  }

  if positions.size > 1 {
    count = " Tab {desk.choice + 1}/{positions.size} "
    frame.put(frame.columns - count.size, height - 1, count, paint.gold)
  }
}

fn prompt_for_blank(desk: Desk) -> Text {
  time = slot_time(desk.slot)
  guest = desk.guest else return "No clues about {time} yet. Press s to search a room."
  "Press Enter to ask {guest.title} about {time}."
}

fn detail(desk: Desk, position: Size) -> List<Run> {
  note = desk.night.notebook.notes[position]
  marker = run(if desk.selected_note() == position { "> " } else { "  " }, paint.bold(paint.gold))
  text = dialogue.summary(note)
  if note.is_withdrawn {
    return [marker, run(text, Style { ..paint.faint, strike: true }), run(" A lie.", paint.blood)]
  }

  [marker, run(text, if desk.is_flagged(position) { paint.blood } else { paint.plain })]
}
