// Draws a case in progress: the floor plan, the interview and the notebook.
import extra/tui { Frame, Run }
import ./briefing_view
import ./clock { night_minutes }
import ./desk { Desk, Prompt }
import ./dialogue
import ./evidence/cast { Person, guests, victim }
import ./evidence/house { Room, slot_time }
import ./evidence/motives { Grudge }
import ./grudge_view
import ./interview
import ./paint { run }
import ./plan { Token }
import ./timeline

// What's left after the notebook, a row above for the clock and two below for prompts and keys.
fn plan_height(rows: Int) -> Int { rows - timeline.height - 3 }

// The interview is beside the plan. It gives up its last row once the weapon has been found.
pub fn interview_size(desk: Desk, columns: Int, rows: Int) -> (Int, Int) {
  finds_rows = if desk.night.notebook.finds.is_empty() { 0 } else { 1 }
  (columns - plan.width_within(columns) - 2, plan_height(rows) - finds_rows)
}

// The page of grudges takes the place of the plan, the interview and the notebook.
pub fn page_height(rows: Int) -> Int { rows - 3 }

pub fn draw(edit frame: Frame, desk: Desk) {
  paint.band(edit frame, 0, header(desk))
  match desk.mode {
    :reading_briefing(page) => briefing_view.draw(edit frame, desk, page)
    :browsing => {
      draw_panes(edit frame, desk)
      draw_footer(edit frame, desk, browsing_keys(desk))
    }
    :answering(prompt) => {
      draw_panes(edit frame, desk)
      draw_footer(edit frame, desk, prompt_row(desk, prompt))
    }
    :weighing_grudges(page) => {
      paint.pane(edit frame, (0, 1), (frame.columns, page_height(frame.rows)), (edit pane) => {
        grudge_view.draw(edit pane, desk, page)
      })

      draw_footer(edit frame, desk, grudge_page_keys())
    }
  }
}

fn draw_footer(edit frame: Frame, desk: Desk, keys: [Run]) {
  frame.put_row(0, frame.rows - 2, status(desk))
  frame.put_row(0, frame.rows - 1, keys)
}

fn draw_panes(edit frame: Frame, desk: Desk) {
  (columns, rows) = (frame.columns, frame.rows)
  height = plan_height(rows)
  paint.pane(
    edit frame,
    (0, 1),
    (plan.width_within(columns), height),
    (edit pane) => draw_plan(edit pane, desk),
  )
  left = plan.width_within(columns) + 1
  paint.pane(edit frame, (left, 1), interview_size(desk, columns, rows), (edit pane) => {
    interview.draw(edit pane, desk)
  })

  if dialogue.trail_summary(desk.night.notebook.finds) is some(words) {
    frame.put(left, height, words, paint.bold(paint.blood))
  }

  paint.pane(edit frame, (0, height + 1), (columns, timeline.height), (edit pane) => {
    timeline.draw(edit pane, desk)
  })
}

// The candle burns down through the night.
fn header(desk: Desk) -> List<Run> {
  minutes = desk.night.minutes
  hour = if minutes < 60 { 12 } else { minutes / 60 }
  left = max(night_minutes - minutes, 0)
  wax = left.ceil_div(20)
  style = if left <= 60 { paint.blood } else { paint.gold }
  [
    run(" MURDER AT THE MANOR ", paint.bold(paint.blood)),
    run(" {hour}:{(minutes % 60).zero_pad(2)} am ".pad_start(10), paint.bold(style)),
    run("━".repeat(wax), style),
    run("{"╌".repeat(night_minutes / 20 - wax)} 6:00 ", paint.faint),
    run(" {desk.id.level.title} #{desk.id.number}"),
  ]
}

// Shows where the testimony puts everybody, at the cursor's time.
fn draw_plan(edit frame: Frame, desk: Desk) {
  plan.draw(edit frame, (room, width, height) => {
    label = [
      run(
        "{room.number()} ",
        if desk.mode == :answering(:choosing_room) { paint.bold(paint.gold) } else { paint.faint },
      ),
      run(room.label, if room == desk.night.notebook.scene { paint.blood } else { paint.faint }),
      run(if desk.night.has_played(:search(room)) { "✓" } else { "" }, paint.good),
    ]
    tokens = tokens_in(desk, room)
    was_empty = desk.night.notebook.notes.any(note => note.fact == :company(desk.slot, room, []))
    roster = if was_empty {
      plan.empty_roster(tokens, width, height - 1)
    } else {
      plan.roster(tokens, width, height - 1)
    }

    [label.list()] + roster
  })

  frame.put(2, 0, " At {slot_time(desk.slot)} ", paint.bold(paint.gold))
}

// Somebody whose word has nothing to back it gets a question mark.
fn tokens_in(desk: Desk, room: Room) -> List<Token> {
  book = desk.night.notebook
  var tokens = List<Token>()
  for person in Person.all {
    if book.known_room(person, desk.slot) == room { tokens.push(Token { person }) }
  }

  for guest in guests {
    if book.claimed_room(guest, desk.slot) == room and book.known_room(guest, desk.slot) != room {
      tokens.push(Token { person: guest, mark: "?" })
    }
  }

  tokens
}

fn status(desk: Desk) -> List<Run> {
  if not desk.notice.is_empty() { return [run(" {desk.notice}", paint.bold(paint.blood))] }
  if desk.night.is_morning() {
    return [
      run(" Dawn. The cars are at the door. Press a to name the killer.", paint.bold(paint.gold)),
    ]
  }

  pinned = desk.pinned else return []
  [run("◆ ", paint.gold), run(dialogue.summary(desk.night.notebook.notes[pinned]), paint.gold)]
}

fn browsing_keys(desk: Desk) -> List<Run> {
  if desk.pinned is not none {
    return paint.keys([
      ("Arrows", "find what clashes with this"),
      ("Space", "pair"),
      ("Esc", "unpin"),
    ])
  }

  paint.keys([("Enter", "ask"), ("p", "person"), ("s", "search"), ("Space", "pair")])
    + (if desk.night.case.has_grudges_to_find() { paint.keys([("m", "grudges")]) } else { [] })
    + paint.keys([("a", "accuse"), ("?", "help"), ("q", "menu")])
}

fn grudge_page_keys() -> List<Run> {
  paint.keys([
    ("Arrows", "choose"),
    ("Space", "pencil in, out, rub out"),
    ("a", "accuse"),
    ("m", "close"),
    ("q", "menu"),
  ])
}

fn prompt_row(desk: Desk, prompt: Prompt) -> List<Run> {
  match prompt {
    :choosing_person(guest) => choices("Ask about", Person.all.filter(person => person != guest))
    :choosing_room => [run(" Search which room?", paint.bold(paint.gold))]
      + paint.keys([("1-9", "as on the plan"), ("Esc", "cancel")])
    :choosing_accused => choices("Accuse", Person.all.filter(person => person != victim))
    :choosing_grudge(guest) => [run(" {guest.surname}'s grudge:", paint.bold(paint.gold))]
      + Grudge.all.flat_map(grudge => paint.keys([("{grudge.number()}", grudge.label)]))
      + paint.keys([("Esc", "")])
    :confirming(guest, grudge) => {
      charge: Text = if grudge is some(named) { ", over the {named.label}" } else { " of murder" }
      [run(" Accuse {guest.title}{charge}? This ends the case.", paint.bold(paint.blood))]
        + paint.keys([("y", "yes"), ("n", "no")])
    }
    :choosing_target(a, b) => {
      speakers = desk.speakers(a, b)
      choices("Confront", Person.all.filter(person => speakers.any(speaker => speaker == person)))
    }
  }
}

fn choices(prompt: Str, people: [Person]) -> List<Run> {
  var runs: List<Run> = [run(" {prompt}:", paint.bold(paint.gold))]
  for person in people {
    runs += [
      run(" {person.initial().lower_ascii()}", paint.bold(paint.gold)),
      run(" {person.surname} ", paint.person(person)),
    ]
  }

  runs + paint.keys([("Esc", "")])
}
