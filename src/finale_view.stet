// Draws the verdict, and then the replay of the real evening.
import extra/tui { Frame, Run, Style }
import ./desk
import ./evidence/cast { Guest, Person, guests, person_count, victim }
import ./evidence/house { Slot, slot_count, slot_time }
import ./finale { Finale }
import ./grid { Row, name_width }
import ./interview { styled }
import ./mystery { Mystery }
import ./paint { run }
import ./plan { Token }
import ./voices

pub fn draw(edit frame: Frame, ending: Finale) {
  slot = ending.slot else return draw_verdict(edit frame, ending)
  case = ending.night.case
  if ending.shows_grudges { return draw_grudges(edit frame, case) }

  paint.band(edit frame, 0, [
    run(" WHAT REALLY HAPPENED ", paint.bold(paint.blood)),
    run(" {slot_time(slot)} pm", paint.bold(paint.gold)),
  ])

  height = frame.rows - person_count - 4
  width = plan.width_within(frame.columns)
  paint.pane(edit frame, (0, 1), (width, height), (edit pane) => draw_plan(edit pane, case, slot))
  paint.pane(edit frame, (width + 1, 1), (frame.columns - width - 2, height), (edit pane) => {
    var row = 0
    for line in finale.narration(case, slot) {
      row = paint.paragraph(edit pane, 0, row, [styled(line)]) + if height > 16 { 1 } else { 0 }
    }
  })

  paint.pane(edit frame, (0, height + 1), (frame.columns, person_count + 2), (edit pane) => {
    draw_timeline(edit pane, case, slot)
  })

  pause = if ending.is_playing { "pause" } else { "play" }
  keys = paint.keys([("Arrows", "step"), ("Space", pause)])
    + (if case.has_grudges_to_find() { paint.keys([("m", "grudges")]) } else { [] })
    + paint.keys([("v", "verdict"), ("q", "menu")])
  frame.put_row(0, frame.rows - 1, keys)
}

fn draw_grudges(edit frame: Frame, case: Mystery) {
  paint.band(edit frame, 0, [run(" WHOSE EACH GRUDGE WAS ", paint.bold(paint.blood))])
  frame.put_row(0, frame.rows - 1, paint.keys([("Any key", "to the replay"), ("q", "menu")]))
  if not case.has_grudges_to_find() { return frame.put(1, 2, desk.no_grudges, paint.plain) }

  for row, guest in guests {
    grudge = case.grudge(guest)
    frame.put_row(1, 2 + 3 * row, [
      run(guest.title.pad_end(name_width), paint.person(guest)),
      run("the {grudge.label}", paint.gold),
    ])
    frame.put(1 + name_width, 3 + 3 * row, "“{voices.motive(grudge).admission}”", paint.faint)
  }
}

fn draw_verdict(edit frame: Frame, ending: Finale) {
  verdict = ending.verdict()
  style = paint.bold(if verdict == :wrong { paint.blood } else { paint.good })
  var row = frame.rows / 2 - 9
  paint.centered(edit frame, row, [run("━━━━━━━━  {verdict.headline}  ━━━━━━━━", style)])
  row += 3
  for line in ending.epilogue() {
    row = paint.paragraph(edit frame, (frame.columns - 64) / 2, row, [styled(line)]) + 1
  }

  paint.centered(edit frame, row + 1, paint.keys([("Any key", "to replay the evening")]))
}

fn is_dead(case: Mystery, person: Person, slot: Slot) -> Bool {
  person == victim and slot >= case.evening.death
}

fn draw_plan(edit frame: Frame, case: Mystery, slot: Slot) {
  plan.draw(edit frame, (room, width, height) => {
    is_scene = room == case.scene() and slot >= case.evening.death
    label = run(" {room.label}", if is_scene { paint.blood } else { paint.faint })
    tokens = case.evening.occupants(slot, room).map(person => {
      Token { person, mark: if is_dead(case, person, slot) { "†" } else { "" } }
    })

    [[label].list()] + plan.roster(tokens, width, height - 1)
  })
}

// Everybody's real movements so far.
fn draw_timeline(edit frame: Frame, case: Mystery, now: Slot) {
  times = List.filled_by(slot_count, slot => {
    [run(slot_time(slot), if slot == now { paint.bold(paint.gold) } else { paint.faint })].list()
  })

  rows = Person.all.map(person => Row {
    name: grid.name_of(person),
    cells: List.filled_by(now + 1, slot => cell(case, person, slot)),
  })

  headings = Row { name: grid.title("THE TRUTH"), cells: times }
  grid.draw(edit frame, 0, grid.even_width(frame, slot_count), headings, rows)
  frame.put(
    name_width,
    person_count + 1,
    "Lib≠Hal: was in the Library, but said the Hall.",
    paint.faint,
  )
}

fn cell(case: Mystery, person: Person, slot: Slot) -> List<Run> {
  room = case.evening.room_of(person, slot).short_label()
  if is_dead(case, person, slot) { return [run("{room} †", paint.blood)] }
  if Guest.of(person) is some(guest) and case.lie_at(guest, slot) is some(lie) {
    style = paint.bold(if guest == case.killer { paint.blood } else { paint.gold })
    return [
      run(room, style),
      run("≠{lie.cover.short_label()}", Style { ..paint.faint, italic: true }),
    ]
  }

  [run(room)]
}
