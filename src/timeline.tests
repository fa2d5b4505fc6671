import random
import ./dealer { CaseId }
import ./evidence/facts
import ./evidence/house { Room }
import ./evidence/moves { Move }
import ./evidence/notebook { Notebook }
import ./inquiry { Inquiry }
import ./level { Level }
import ./player { Playable, desk_after, text_at, text_drawn }
import ./sample { draw_move, first_solvable_night }
import ./simulation

fn lines_of(desk: Desk) -> List<Text> {
  text_drawn((80, height), (edit frame) => draw(edit frame, desk)).lines().map(line => Text(line))
}

test "testimony is laid along the timeline, and the hints mark a clash" {
  expect lines_of(desk_after("ltjjthhjt")).first_items(10).join("\n") == """
    NOTEBOOK        8:00    8:30    9:00    9:30 †  10:00   10:30   11:00   11:30
    A Colonel Ashby ·       ·       ·       Hal ?!  ·       ·       ·       ·
    B Mrs Blythe    ·       (Dra)   ·       ·       ·       ·       ·       ·
    ✓ Dr Crane      ·       (Lib)   ·       Hal D!  ·       ·       ·       ·
    ✓ Miss Dacre    ·       Dra BE+ ·       (Hal)   ·       ·       ·       ·
    E Canon Ellis   ·       (Dra)   ·       ·       ·       ·       ·       ·
    F Mr Frost      ·       ·       ·       ·       ·       ·       ·       ·
      Clues         ·       ·       Stu †   Stu †   Stu †   ·       ·       ·
    > Dacre: 8:30, in the Drawing Room with Blythe and Ellis.
      Dacre: 8:30, in Drawing heard Crane and Vane in Library.
    """
}

test "without hints, the deductions are left to the player" {
  var desk = desk_after("ltjjt")
  desk.id.level = :inspector
  lines = lines_of(desk)
  expect lines[0].count("†") == 3 and not lines.any(line => line.contains("!"))
  expect lines[3].starts_with("C Dr Crane") and lines[3].contains("Hal D†")
}

test "a caught lie stays in the notebook, and a search can bear out the new story" {
  expect lines_of(desk_after("lt jjt a"))[10].contains("alone in the Hall. A lie.")
  var desk = desk_after("lkkkt jt e")
  expect lines_of(desk)[5].contains("Kit ?")
  desk.type_keys("s9")
  expect lines_of(desk)[5].contains("Kit ✓")
}

fn first_solvable_desk(level: Level, number: Int, moves: [Move]) -> Desk {
  id = CaseId { level, number }
  Desk.new(id, first_solvable_night(id, moves))
}

// What a cell reads on the narrowest screen.
fn cell_text(lines: [Text], guest: Guest?, slot: Slot) -> Text {
  row = if guest is some(speaker) { Int(speaker) } else { guests.size }
  text_at(lines[row + 1], grid.name_width + 8 * slot, 8)
}

fn selected_words(desk: Desk) -> Text {
  dialogue.summary(desk.night.notebook.notes[desk.selected_note() else panic("the cell is blank")])
}

const two_empty_rooms: List<Move> = [:ask_time(:dacre, 2), :search(:dining), :search(:orangery)]

test "the clue that's shown with a ! is the one to pair" {
  var desk = first_solvable_desk(:constable, 3, two_empty_rooms)
  expect desk.night.minutes == 35 and cell_text(lines_of(desk), none, 2) == "Ora -!"

  desk.go_to(none, 2)
  desk.press(:char(' '))
  desk.go_to(:dacre, 2)
  desk.type_keys(" d")
  expect desk.night.history.last()?.outcome is some(:confessed(_, _, _))
  expect desk.night.minutes == 45
}

test "Tab goes on from the clue that clashes to the others" {
  var desk = first_solvable_desk(:constable, 3, two_empty_rooms)
  desk.go_to(none, 2)
  for words in ["Orangery was empty", "Dining Room was empty", "Surgeon", "Orangery was empty"] {
    expect selected_words(desk).contains(words)
    desk.press(:tab)
  }
}

test "a guest's cell shows what they overheard, if that's what clashes" {
  var desk = first_solvable_desk(:constable, 83, [:ask_time(:ellis, 5), :ask_time(:frost, 5)])
  expect cell_text(lines_of(desk), :ellis, 5) == "Lib …!"
  expect cell_text(lines_of(desk), :frost, 5) == "Dra ?!"

  desk.go_to(:ellis, 5)
  expect selected_words(desk) == "Ellis: 10:30, in Library heard Blythe and Crane in Drawing."
}

test "an Inspector's search of a shared hiding place takes the usual time, and reorders nothing" {
  desk = first_solvable_desk(:inspector, 59, [
    :ask_time(:blythe, 2),
    :ask_time(:crane, 3),
    :search(:music),
    :search(:billiard),
    :challenge(1, 4),
    :challenge(2, 7),
    :search(:study),
  ])
  expect desk.night.minutes == 75 and cell_text(lines_of(desk), none, 3) == "Bil B+"
}

// Moves onto a cell, and returns the notes that are selected on arrival and after each Tab.
fn Desk.tab_through(edit self, guest: Guest?, slot: Slot) -> List<Note> {
  @go_to(guest, slot)
  var seen = List<Size>()
  while @selected_note() is some(position) and not seen.has(position) {
    seen.push(position)
    @press(:tab)
  }

  seen.map(position => @night.notebook.notes[position])
}

// A cell's notes with no regard to clashes: whereabouts, then the rest, and then what's withdrawn.
fn plain_order(notes: [Note], guest: Guest?, slot: Slot) -> List<Note> {
  in_cell = notes.filter(note => {
    last = if note.fact is :body(_, _, latest) { latest } else { note.fact.slot() }
    note.speaker == guest and note.fact.slot() <= slot <= last
  })

  in_cell.sorted_by(
    note => (note.is_withdrawn, note.fact is not :company(_, _, _) | :trace(_, _, _))
  )
}

fn check_cells(take desk: Desk) {
  notes = copy desk.night.notebook.notes
  lines = lines_of(desk)
  for row in 0..=guests.size {
    for slot in 0..slot_count {
      guest = guests.get(row)
      plain = plain_order(notes, guest, slot)
      clashing = plain.filter(note => {
        notes.any(other => {
          not note.is_withdrawn and not other.is_withdrawn and facts.clash(note.fact, other.fact)
        })
      })

      text = cell_text(lines, guest, slot)
      reached = desk.tab_through(guest, slot)
      if desk.id.level == :constable and clashing.first() is some(note) {
        expect text == "{shorthand(desk, note).map(piece => Text(piece.text)).join("")}!"
        expect reached[0] == note
        expect reached.size == plain.size and plain.all(each_note => reached.has(each_note))
      } else {
        expect not text.contains("!") and reached == plain
        if plain.first() is some(note) and not note.is_withdrawn {
          expect cell(desk, guest, slot).starts_with(shorthand(desk, note))
        }
      }
    }
  }
}

test "in any game, a ! is on the first note that clashes, and only a Constable's cells change" (
  seed: Int,
) {
  set_time_limit(120s)
  var rng = random.new(seed)
  for level in Level.all {
    var night = Inquiry.new(simulation.simulate_case(edit rng, level))
    for _ in 0..4 {
      for _ in 0..10 {
        if not night.is_morning() { _ = night.play(draw_move(edit rng, night)) }
      }

      check_cells(Desk.new(CaseId { level, number: 1 }, night))
    }
  }
}

// Whether a note names this guest as being in this room at this time, and can't be a lie.
fn vouches_for(note: Note, guest: Guest, slot: Slot, room: Room) -> Bool {
  match note.fact {
    :company(at, place, people) =>
      at == slot and place == room and people.has(guest) and people.size > 1
    :trace(at, place, person) => at == slot and place == room and person == guest
    :voices(heard, people) if people.has(guest) => heard.slot == slot and heard.source == room
    :voices(heard, _) | :cry(heard) =>
      heard.slot == slot and heard.from == room and heard.listener == guest
    :body(_, _, _) => false
  }
}

// The notebook as a player reads it. Each claim with a ✓ is as good as a clue, and the others go.
fn as_read(desk: Desk) -> Notebook {
  book = desk.night.notebook
  var notes = List<Note>()
  for note in book.notes {
    (some(guest), :company(slot, room, [_])) = (note.speaker, note.fact) else {
      notes.push(note)
      continue
    }

    has_tick = shorthand(desk, note).any(piece => piece.text == "✓")
    expect has_tick == book.notes.any(other => vouches_for(other, guest, slot, room))
    if has_tick { notes.push(Note { speaker: none, fact: note.fact }) }
  }

  Notebook { ..book, notes }
}

test "in any game, the ticks and the times of death follow from each ✓, and from no ?" (seed: Int) {
  set_time_limit(120s)
  var rng = random.new(seed)
  for _ in 0..10 {
    level = Level.all[rng.below(Level.all.size)]
    var night = Inquiry.new(simulation.simulate_case(edit rng, level))
    for room in [night.case.weapon_home(), night.case.weapon_cache()] {
      _ = night.play(:search(room))
    }

    for _ in 0..rng.below(60) {
      question: Move =
        :ask_time(guests[rng.below(guests.size)], night.case.evening.death + rng.between(-1, 1))
      move = if rng.chance(0.5) { question } else { draw_move(edit rng, night) }
      _ = night.play(move) catch :too_late { break }
    }

    desk = Desk.new(CaseId { level: :constable, number: 1 }, night)
    (lines, book) = (lines_of(desk), as_read(desk))
    expect guests.filter(guest => not lines[Int(guest) + 1].starts_with("✓"))
      == book.suspects(:everything)
    expect book.is_suspect(night.case.killer)
    for slot in 0..slot_count {
      expect lines[0].contains("{slot_time(slot)} †") == book.could_have_died_at(slot)
    }
  }
}
