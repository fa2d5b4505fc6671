// Draws the briefing's two pages: the murder with the keys and the shorthand, and then the grudges.
import extra/tui { Frame }
import ./desk { BriefingPage, Desk }
import ./evidence/cast { victim }
import ./evidence/house { slot_time }
import ./paint { run }

pub fn draw(edit frame: Frame, desk: Desk, page: BriefingPage) {
  left = (frame.columns - 76) / 2
  match page {
    :murder => draw_murder_page(edit frame, left, desk)
    :grudges => draw_grudges_page(edit frame, left, desk)
  }

  keys = if page == :murder and desk.night.case.has_grudges_to_find() {
    paint.keys([("Any key", "next page"), ("Esc", "to the interviews"), ("q", "menu")])
  } else {
    paint.keys([("Any key", "to the interviews"), ("q", "menu")])
  }

  frame.put_row(left - 1, frame.rows - 1, keys)
}

const desk_keys: List<(Text, Text)> = [
  ("Arrows", "choose a guest and a time. Tab steps through a cell's notes"),
  ("Enter", "ask that guest about that time (5 minutes)"),
  ("p", "ask that guest about a person (10 minutes)"),
  ("s", "search a room (15 minutes, 5 on going back for a new clue)"),
  ("Space", "pin a note, then pair it to confront (10 minutes, 20 if wrong)"),
  ("[ ]", "turn the interview back and forward"),
  ("a", "accuse a guest. You only get one chance"),
  ("q", "leave for the menu. Every move is saved"),
]

fn draw_murder_page(edit frame: Frame, left: Size, desk: Desk) {
  case = desk.night.case
  var row = paint.paragraph(edit frame, left, 1, [
    run("At midnight they broke down the door of the {case.scene().title}, and found "),
    run(victim.title, paint.person(victim)),
    run(
      " dead. The surgeon says that he died there between {slot_time(case.earliest)} and {slot_time(case.latest)}, alone with one of his six guests. They all leave at six."
    ),
  ])
  row = paint.paragraph(edit frame, left, row + 1, [
    run("The killer will lie, and so will others with something to hide. But "),
    run("a liar always claims to have been alone,", paint.bold(paint.gold)),
    run(
      " and all else is true. Finds of the weapon count too: they show where the killer was, the half hour before or after. Catch the liars out, and find the one guest who is left without an alibi."
    ),
  ])
  draw_keys(edit frame, left, row, desk_keys)
  _ = paint.paragraph(edit frame, left, row + desk_keys.size, [
    run("Lib BC: in the Library with Blythe and Crane.  Lib ?: alone, they say.\n", paint.faint),
    run("Lib ✓: alone, and borne out.  (Lib): put there by others.  Lib -: empty.\n", paint.faint),
    run("Lib …: in the Library, and overheard something next door.\n", paint.faint),
    run(
      "+: more notes.  †: the death.{if desk.id.level.has_hints { "  !: clashes with another note." } else { "" }}\n",
      paint.faint,
    ),
    run("On the plan, A? or [AB]?: they say that they were here.  ∅: it was empty.\n", paint.faint),
    run("░: a baize door. People pass through, but nothing is overheard through it.", paint.faint),
  ])
}

const grudge_keys: List<(Text, Text)> = [
  ("m", "open or close the page of grudges, and reread the evidence"),
  ("Space", "there, pencil a cell in, out, or rub it out. It counts for nothing"),
  ("a", "accuse: an initial, a grudge's number, then y"),
]

fn draw_grudges_page(edit frame: Frame, left: Size, desk: Desk) {
  var row = paint.paragraph(edit frame, left, 1, [
    run("You must also find out why. ", paint.bold(paint.gold)),
    run(
      "There are six grudges: the will, the mine, the letters, the brother, the house and the memoirs. Each guest has one, and no two share. Nobody will admit or deny theirs."
    ),
  ])
  row = paint.paragraph(edit frame, left, row + 1, [
    run("This evidence is all true, even from the killer, and clears nobody:\n"),
    run("Gossip.", paint.bold(paint.gold)),
    run(" Ask one guest about another, to hear two to four possible grudges.\n"),
    run("Papers.", paint.bold(paint.gold)),
    run(" Some searches find one, which ties a grudge to two or three guests.\n"),
    run("Quarrels.", paint.bold(paint.gold)),
    run(" Being told of one with Vane, overheard, settles a guest's grudge."),
  ])
  advice = if desk.id.level.has_hints {
    "The gossip about a guest is enough to settle their grudge. Papers alone never are. The page strikes out all that your evidence, taken together, rules out."
  } else {
    "Neither the gossip about a guest nor the papers can settle a grudge alone. Combine them, or use quarrels and the others' grudges. The page strikes out only what each piece says by itself."
  }

  row = paint.paragraph(edit frame, left, row + 1, [run(advice)])
  row = paint.paragraph(edit frame, left, row + 1, [
    run(
      "To close the case, prove who did it, and name the only grudge that your evidence leaves them. "
    ),
    run("A lucky guess won't do, so keep some of the night for it.", paint.bold(paint.gold)),
  ])
  draw_keys(edit frame, left, row + 1, grudge_keys)
}

fn draw_keys(edit frame: Frame, left: Int, top: Int, keys: [(Text, Text)]) {
  for offset, (key, action) in keys {
    frame.put_row(left, top + offset, [run(key.pad_end(8), paint.bold(paint.gold)), run(action)])
  }
}
