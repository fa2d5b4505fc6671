// Draws a case in progress: the floor plan, the interview and the notebook.
import extra/tui { Frame, Run }
import ./clock { night_minutes }
import ./desk { Desk }
import ./dialogue
import ./evidence/cast { Person, guests, victim }
import ./evidence/house { Room, slot_time }
import ./evidence/motives { Grudge }
import ./grudge_view
import ./interview
import ./paint { run }
import ./plan { Token }
import ./timeline

// What's left after the notebook, a row above for the clock and two below for prompts and keys.
fn plan_height(rows: Int) -> Int { rows - timeline.height - 3 }

// The interview is beside the plan. It gives up its last row once the weapon has been found.
pub fn interview_size(desk: Desk, columns: Int, rows: Int) -> (Int, Int) {
  finds_rows = if desk.night.notebook.finds.is_empty() { 0 } else { 1 }
  (columns - plan.width_within(columns) - 2, plan_height(rows) - finds_rows)
}

// The page of grudges takes the place of the plan, the interview and the notebook.
pub fn page_height(rows: Int) -> Int { rows - 3 }

pub fn draw(edit frame: Frame, desk: Desk) {
  paint.band(edit frame, 0, header(desk))
  if desk.mode == :reading_help { return draw_help(edit frame, desk) }
  if desk.mode == :reading_grudge_help { return draw_grudge_help(edit frame, desk) }

  if desk.mode is :weighing_grudges(page) {
    paint.pane(edit frame, (0, 1), (frame.columns, page_height(frame.rows)), (edit pane) => {
      grudge_view.draw(edit pane, desk, page)
    })
  } else {
    draw_panes(edit frame, desk)
  }

  frame.put_row(0, frame.rows - 2, status(desk))
  frame.put_row(0, frame.rows - 1, key_row(desk))
}

fn draw_panes(edit frame: Frame, desk: Desk) {
  (columns, rows) = (frame.columns, frame.rows)
  height = plan_height(rows)
  paint.pane(
    edit frame,
    (0, 1),
    (plan.width_within(columns), height),
    (edit pane) => draw_plan(edit pane, desk),
  )
  left = plan.width_within(columns) + 1
  paint.pane(edit frame, (left, 1), interview_size(desk, columns, rows), (edit pane) => {
    interview.draw(edit pane, desk)
  })

  if dialogue.trail_summary(desk.night.notebook.finds) is some(words) {
    frame.put(left, height, words, paint.bold(paint.blood))
  }

  paint.pane(edit frame, (0, height + 1), (columns, timeline.height), (edit pane) => {
    timeline.draw(edit pane, desk)
  })
}

// The candle burns down through the night.
fn header(desk: Desk) -> List<Run> {
  minutes = desk.night.minutes
  hour = if minutes < 60 { 12 } else { minutes / 60 }
  left = max(night_minutes - minutes, 0)
  wax = left.ceil_div(20)
  style = if left <= 60 { paint.blood } else { paint.gold }
  [
    run(" MURDER AT THE MANOR ", paint.bold(paint.blood)),
    run(" {hour}:{(minutes % 60).zero_pad(2)} am ".pad_start(10), paint.bold(style)),
    run("━".repeat(wax), style),
    run("{"╌".repeat(night_minutes / 20 - wax)} 6:00 ", paint.faint),
    run(" {desk.id.level.title} #{desk.id.number}"),
  ]
}

// Shows where the testimony puts everybody, at the cursor's time.
fn draw_plan(edit frame: Frame, desk: Desk) {
  plan.draw(edit frame, (room, width, height) => {
    label = [
      run(
        "{room.number()} ",
        if desk.mode == :choosing_room { paint.bold(paint.gold) } else { paint.faint },
      ),
      run(room.label, if room == desk.night.notebook.scene { paint.blood } else { paint.faint }),
      run(if desk.night.has_played(:search(room)) { "✓" } else { "" }, paint.good),
    ]
    tokens = tokens_in(desk, room)
    was_empty = desk.night.notebook.notes.any(note => note.fact == :company(desk.slot, room, []))
    roster = if was_empty {
      plan.empty_roster(tokens, width, height - 1)
    } else {
      plan.roster(tokens, width, height - 1)
    }

    [label.list()] + roster
  })

  frame.put(2, 0, " At {slot_time(desk.slot)} ", paint.bold(paint.gold))
}

// Somebody whose word has nothing to back it gets a question mark.
fn tokens_in(desk: Desk, room: Room) -> List<Token> {
  book = desk.night.notebook
  var tokens = List<Token>()
  for person in Person.all {
    if book.known_room(person, desk.slot) == room { tokens.push(Token { person }) }
  }

  for guest in guests {
    if book.claimed_room(guest, desk.slot) == room and book.known_room(guest, desk.slot) != room {
      tokens.push(Token { person: guest, mark: "?" })
    }
  }

  tokens
}

fn status(desk: Desk) -> List<Run> {
  if not desk.notice.is_empty() { return [run(" {desk.notice}", paint.bold(paint.blood))] }
  if desk.night.is_morning() {
    return [
      run(" Dawn. The cars are at the door. Press a to name the killer.", paint.bold(paint.gold)),
    ]
  }

  pinned = desk.pinned else return []
  [run("◆ ", paint.gold), run(dialogue.summary(desk.night.notebook.notes[pinned]), paint.gold)]
}

fn key_row(desk: Desk) -> List<Run> {
  match desk.mode {
    :browsing | :reading_help | :reading_grudge_help if desk.pinned is not none =>
      paint.keys([("Arrows", "find what clashes with this"), ("Space", "pair"), ("Esc", "unpin")])
    :browsing | :reading_help | :reading_grudge_help => paint.keys([
      ("Enter", "ask"),
      ("p", "person"),
      ("s", "search"),
      ("Space", "pair"),
    ])
      + (if desk.night.case.has_grudges_to_find() { paint.keys([("m", "grudges")]) } else { [] })
      + paint.keys([("a", "accuse"), ("?", "help"), ("q", "menu")])
    :weighing_grudges(_) => paint.keys([
      ("Arrows", "choose"),
      ("Space", "pencil in, out, rub out"),
      ("a", "accuse"),
      ("m", "close"),
      ("q", "menu"),
    ])
    :choosing_person(guest) => choices("Ask about", Person.all.filter(person => person != guest))
    :choosing_room => [run(" Search which room?", paint.bold(paint.gold))]
      + paint.keys([("1-9", "as on the plan"), ("Esc", "cancel")])
    :choosing_accused => choices("Accuse", Person.all.filter(person => person != victim))
    :choosing_grudge(guest) => [run(" {guest.surname}'s grudge:", paint.bold(paint.gold))]
      + Grudge.all.flat_map(grudge => paint.keys([("{grudge.number()}", grudge.label)]))
      + paint.keys([("Esc", "")])
    :confirming(guest, grudge) => {
      charge: Text = if grudge is some(named) { ", over the {named.label}" } else { " of murder" }
      [run(" Accuse {guest.title}{charge}? This ends the case.", paint.bold(paint.blood))]
        + paint.keys([("y", "yes"), ("n", "no")])
    }
    :choosing_target(a, b) => {
      speakers = desk.speakers(a, b)
      choices("Confront", Person.all.filter(person => speakers.any(speaker => speaker == person)))
    }
  }
}

fn choices(prompt: Str, people: [Person]) -> List<Run> {
  var runs: List<Run> = [run(" {prompt}:", paint.bold(paint.gold))]
  for person in people {
    runs += [
      run(" {person.initial().lower_ascii()}", paint.bold(paint.gold)),
      run(" {person.surname} ", paint.person(person)),
    ]
  }

  runs + paint.keys([("Esc", "")])
}

const help_keys: List<(Text, Text)> = [
  ("Arrows", "choose a guest and a time. Tab steps through a cell's notes"),
  ("Enter", "ask that guest about that time (5 minutes)"),
  ("p", "ask that guest about a person (10 minutes)"),
  ("s", "search a room (15 minutes, 5 on going back for a new clue)"),
  ("Space", "pin a note, then pair it to confront (10 minutes, 20 if wrong)"),
  ("[ ]", "turn the interview back and forward"),
  ("a", "accuse a guest. You only get one chance"),
  ("q", "leave for the menu. Every move is saved"),
]

fn draw_help(edit frame: Frame, desk: Desk) {
  case = desk.night.case
  left = (frame.columns - 76) / 2
  var row = paint.paragraph(edit frame, left, 1, [
    run("At midnight they broke down the door of the {case.scene().title}, and found "),
    run(victim.title, paint.person(victim)),
    run(
      " dead. The surgeon says that he died there between {slot_time(case.earliest)} and {slot_time(case.latest)}, alone with one of his six guests. They all leave at six."
    ),
  ])
  row = paint.paragraph(edit frame, left, row + 1, [
    run("The killer will lie, and so will others with something to hide. But "),
    run("a liar always claims to have been alone,", paint.bold(paint.gold)),
    run(
      " and all else is true. Finds of the weapon count too: they show where the killer was, the half hour before or after. Catch the liars out, and find the one guest who is left without an alibi."
    ),
  ])
  draw_keys(edit frame, left, row, help_keys)
  _ = paint.paragraph(edit frame, left, row + help_keys.size, [
    run("Lib BC: in the Library with Blythe and Crane.  Lib ?: alone, they say.\n", paint.faint),
    run("Lib ✓: alone, and borne out.  (Lib): put there by others.  Lib -: empty.\n", paint.faint),
    run("Lib …: in the Library, and overheard something next door.\n", paint.faint),
    run(
      "+: more notes.  †: the death.{if desk.id.level.has_hints { "  !: clashes with another note." } else { "" }}\n",
      paint.faint,
    ),
    run("On the plan, A? or [AB]?: they say that they were here.  ∅: it was empty.\n", paint.faint),
    run("░: a baize door. People pass through, but nothing is overheard through it.", paint.faint),
  ])

  keys = if case.has_grudges_to_find() {
    paint.keys([("Any key", "next page"), ("Esc", "to the interviews"), ("q", "menu")])
  } else {
    last_page_keys()
  }

  frame.put_row(left - 1, frame.rows - 1, keys)
}

fn last_page_keys() -> List<Run> {
  paint.keys([("Any key", "to the interviews"), ("q", "menu")])
}

fn draw_keys(edit frame: Frame, left: Int, top: Int, keys: [(Text, Text)]) {
  for offset, (key, action) in keys {
    frame.put_row(left, top + offset, [run(key.pad_end(8), paint.bold(paint.gold)), run(action)])
  }
}

const grudge_keys: List<(Text, Text)> = [
  ("m", "open or close the page of grudges, and reread the evidence"),
  ("Space", "there, pencil a cell in, out, or rub it out. It counts for nothing"),
  ("a", "accuse: an initial, a grudge's number, then y"),
]

fn draw_grudge_help(edit frame: Frame, desk: Desk) {
  left = (frame.columns - 76) / 2
  var row = paint.paragraph(edit frame, left, 1, [
    run("You must also find out why. ", paint.bold(paint.gold)),
    run(
      "There are six grudges: the will, the mine, the letters, the brother, the house and the memoirs. Each guest has one, and no two share. Nobody will admit or deny theirs."
    ),
  ])
  row = paint.paragraph(edit frame, left, row + 1, [
    run("This evidence is all true, even from the killer, and clears nobody:\n"),
    run("Gossip.", paint.bold(paint.gold)),
    run(" Ask one guest about another, to hear two to four possible grudges.\n"),
    run("Papers.", paint.bold(paint.gold)),
    run(" Some searches find one, which ties a grudge to two or three guests.\n"),
    run("Quarrels.", paint.bold(paint.gold)),
    run(" Being told of one with Vane, overheard, settles a guest's grudge."),
  ])
  advice = if desk.id.level.has_hints {
    "The gossip about a guest is enough to settle their grudge. Papers alone never are. The page strikes out all that your evidence, taken together, rules out."
  } else {
    "Neither the gossip about a guest nor the papers can settle a grudge alone. Combine them, or use quarrels and the others' grudges. The page strikes out only what each piece says by itself."
  }

  row = paint.paragraph(edit frame, left, row + 1, [run(advice)])
  row = paint.paragraph(edit frame, left, row + 1, [
    run(
      "To close the case, prove who did it, and name the only grudge that your evidence leaves them. "
    ),
    run("A lucky guess won't do, so keep some of the night for it.", paint.bold(paint.gold)),
  ])
  draw_keys(edit frame, left, row + 1, grudge_keys)
  frame.put_row(left - 1, frame.rows - 1, last_page_keys())
}
