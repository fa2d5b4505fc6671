// A case on the player's desk: the cursor in the notebook, and what each key does.
import extra/tui { Key }
import ./clock
import ./dealer { CaseId }
import ./dialogue
import ./evidence/cast { Guest, Person, guests }
import ./evidence/house { Room, Slot, slot_count }
import ./evidence/motives { Grudge, could_have }
import ./evidence/moves { Move }
import ./evidence/notebook { Note }
import ./inquiry { Inquiry, PencilMark }

// The cursor on the page of grudges, and the first piece of evidence in view.
pub data GrudgePage { guest: Guest, grudge: Grudge = :will, top: Size = 0 }

pub const no_grudges = "This case was saved by an earlier version, and has no grudges to find."

// A case with no grudges to find has only the first page.
pub type BriefingPage = murder | grudges

// What the next key will answer.
pub type Prompt =
  | choosing_person(Guest)
  | choosing_room
  | choosing_target(Size, Size)
  | choosing_accused
  | choosing_grudge(Guest)
  | confirming(Guest, Grudge?)

pub type Mode =
  | browsing
  | reading_briefing(BriefingPage)
  | weighing_grudges(GrudgePage)
  | answering(Prompt)

pub data Desk {
  id: CaseId,
  night: Inquiry,
  // The cursor's row, which is none for the clues, and its column.
  guest: Guest?,
  slot: Slot,
  // Which of the cell's notes is selected.
  choice: Size = 0,
  // The first note of a pair.
  pinned: Size? = none,
  mode: Mode = :browsing,
  // The interview's top row, or none to show the latest exchange.
  scroll: Size? = none,
  // Shown on the status row, until the desk is given a key.
  notice: Text = "",
  // Setting this ends the case. It has a grudge if the case has grudges to find.
  accusation: (Guest, Grudge?)? = none,
}

// A case that hasn't been begun opens at its briefing, unless that would cover a notice.
pub fn Desk.new(id: CaseId, take night: Inquiry, notice: Str = "") -> Desk {
  is_fresh = night.history.is_empty() and night.pencil.is_empty()
  mode: Mode = if is_fresh and notice.is_empty() { :reading_briefing(:murder) } else { :browsing }
  Desk { id, guest: guests[0], slot: night.case.earliest, mode, notice, night }
}

// The notes in a cell of the timeline: any that the hints mark, then where they were, what they
// heard, and what they took back.
pub fn Desk.cell(self, guest: Guest?, slot: Slot) -> List<Size> {
  // The first note is the one that's shown and selected, so a hint has to be about that one.
  claim if @id.level.has_hints and (any at in result { @night.notebook.is_contradicted(at) }) {
    @night.notebook.is_contradicted(result[0])
  }

  notes = @night.notebook.notes
  @night.notebook
    .positions(note => note.speaker == guest and is_about(note, slot))
    .sorted_by(
      at => (
        not @is_flagged(at),
        notes[at].is_withdrawn,
        notes[at].fact is :voices(_, _) | :cry(_) | :body(_, _, _),
      )
    )
}

// Whether the hints mark the note at this position as one that clashes.
pub fn Desk.is_flagged(self, position: Size) -> Bool {
  claim result == (@id.level.has_hints and @night.notebook.is_contradicted(position))

  @id.level.has_hints
    and not @night.notebook.clashes_with(@night.notebook.notes[position]).is_empty()
}

// Whether the page of grudges strikes this cell out.
pub fn Desk.is_struck(self, guest: Guest, grudge: Grudge) -> Bool {
  claim if @id.level.has_hints { result == not could_have(guest, grudge, @night.evidence()) }
  claim if not @id.level.has_hints {
    result == any piece in @night.evidence() { piece.rules_out(guest, grudge) }
  }

  // The truth is never struck out.
  claim if result { grudge != @night.case.grudge(guest) }

  evidence = @night.evidence()
  if @id.level.has_hints { return not motives.is_left(guest, grudge, evidence) }
  evidence.any(piece => piece.rules_out(guest, grudge))
}

fn is_about(note: Note, slot: Slot) -> Bool {
  if note.fact is :body(_, first, last) { first <= slot <= last } else { note.fact.slot() == slot }
}

pub fn Desk.selected_note(self) -> Size? { @cell(@guest, @slot).get(@choice) }

pub fn Desk.press(edit self, key: Key) {
  @notice = ""

  // Any key that doesn't answer a prompt cancels it.
  match replace(edit @mode, :browsing) {
    :browsing => @browse(key)
    :reading_briefing(page) => @read_briefing(key, page)
    :weighing_grudges(page) => @weigh_grudges(key, page)
    :answering(prompt) => @answer(key, prompt)
  }
}

fn Desk.read_briefing(edit self, key: Key, page: BriefingPage) {
  if key == :char('m') {
    @open_grudges()
  } else if page == :murder and @night.case.has_grudges_to_find() and key != :escape {
    @mode = :reading_briefing(:grudges)
  }
}

fn Desk.answer(edit self, key: Key, prompt: Prompt) {
  match prompt {
    :choosing_person(guest) => if person_for(key) is some(person) {
      @play(:ask_about(guest, person))
    }
    :choosing_room => if room_for(key) is some(room) { @play(:search(room)) }
    :choosing_target(a, b) => @confront(key, a, b)
    :choosing_accused => if guest_for(key) is some(guest) {
      has_grudges = @night.case.has_grudges_to_find()
      @mode =
        :answering(if has_grudges { :choosing_grudge(guest) } else { :confirming(guest, none) })
    }
    :choosing_grudge(guest) => if grudge_for(key) is some(grudge) {
      @mode = :answering(:confirming(guest, grudge))
    }
    :confirming(guest, grudge) => if key == :char('y') { @accusation = (guest, grudge) }
  }
}

fn person_for(key: Key) -> Person? {
  :char(letter) = key else return none
  Person.all.first_where(person => person.initial().equals_no_case_ascii("{letter}"))
}

fn guest_for(key: Key) -> Guest? { Guest.of(try person_for(key)) }

fn room_for(key: Key) -> Room? {
  :char(digit) = key else return none
  Room.all.first_where(room => "{room.number()}" == "{digit}")
}

fn grudge_for(key: Key) -> Grudge? {
  :char(digit) = key else return none
  Grudge.all.first_where(grudge => "{grudge.number()}" == "{digit}")
}

fn Desk.browse(edit self, key: Key) {
  match key {
    :up | :char('k') => @step(-1, 0)
    :down | :char('j') => @step(1, 0)
    :left | :char('h') => @step(0, -1)
    :right | :char('l') => @step(0, 1)
    :tab => @choice = if @choice + 1 < @cell(@guest, @slot).size { @choice + 1 } else { 0 }
    :enter | :char('t') => if @witness() is some(guest) { @play(:ask_time(guest, @slot)) }
    :char('p') => if @witness() is some(guest) { @mode = :answering(:choosing_person(guest)) }
    :char('s') => @mode = :answering(:choosing_room)
    :char(' ') => @pair()
    :char('a') => @mode = :answering(:choosing_accused)
    :char('m') => @open_grudges()
    :escape => @pinned = none
    :char('?') => @mode = :reading_briefing(:murder)
    else => {}
  }
}

// The cursor wraps around at the edges of the notebook.
fn Desk.step(edit self, rows: Int, columns: Int) {
  row = if @guest is some(guest) { Int(guest) } else { guests.size }
  @guest = guests.get((row + rows).floor_mod(guests.size + 1))
  @slot = (@slot + columns).floor_mod(slot_count)
  @choice = 0
  if rows != 0 { @scroll = none }
}

fn Desk.open_grudges(edit self) {
  if @night.case.has_grudges_to_find() {
    @mode = :weighing_grudges(GrudgePage { guest: @guest else guests[0] })
  } else {
    @notice = no_grudges
  }
}

fn Desk.weigh_grudges(edit self, key: Key, page: GrudgePage) {
  if key == :char(' ') { @pencil(page.guest, page.grudge) }

  @mode = match key {
    :up | :char('k') => :weighing_grudges(page.stepped(-1, 0))
    :down | :char('j') => :weighing_grudges(page.stepped(1, 0))
    :left | :char('h') => :weighing_grudges(page.stepped(0, -1))
    :right | :char('l') => :weighing_grudges(page.stepped(0, 1))
    :char('m') | :escape => :browsing
    :char('a') => :answering(:choosing_accused)
    else => :weighing_grudges(page)
  }
}

// Pencils an open cell in, then out, and then rubs it out.
fn Desk.pencil(edit self, guest: Guest, grudge: Grudge) {
  if @is_struck(guest, grudge) {
    @notice = "The evidence has struck that out already."
    return
  }

  edit marks = @night.pencil
  match marks.find_where(mark => mark.guest == guest and mark.grudge == grudge) {
    none => marks.push(PencilMark { guest, grudge, is_in: true })
    some(at) if marks[at].is_in => marks[at].is_in = false
    some(at) => _ = marks.remove(at)
  }
}

fn GrudgePage.stepped(self, rows: Int, columns: Int) -> GrudgePage {
  GrudgePage {
    guest: guests[(Int(@guest) + rows).floor_mod(guests.size)],
    grudge: Grudge.all[(Int(@grudge) + columns).floor_mod(Grudge.all.size)],
    top: if rows == 0 { @top } else { 0 },
  }
}

fn Desk.witness(edit self) -> Guest? {
  if @guest is none {
    @notice = "Clues can't talk. Move up to a guest, or press s to search."
  }

  @guest
}

fn Desk.pair(edit self) {
  second = @selected_note() else {
    @notice = "There's no statement here yet."
    return
  }

  first = @pinned else {
    @pinned = second
    return
  }

  if first == second {
    @pinned = none
  } else if @speakers(first, second).is_empty() {
    @notice = "Those are both clues, so there's nobody to confront."
  } else {
    @mode = :answering(:choosing_target(first, second))
  }
}

// Those who can be confronted with a pair of notes.
pub fn Desk.speakers(self, a: Size, b: Size) -> List<Guest> {
  var speakers = [a, b].filter_map(at => @night.notebook.notes[at].speaker)
  speakers.dedup()
  speakers
}

fn Desk.confront(edit self, key: Key, a: Size, b: Size) {
  target = guest_for(key) else return
  if not @speakers(a, b).has(target) { return }

  @pinned = none

  // A challenge is put to the speaker of its first note.
  notes = @night.notebook.notes
  move: Move = if notes[a].speaker == notes[b].speaker {
    clock.challenge_as_first_put(a, b, @night.history)
  } else if notes[a].speaker == some(target) {
    :challenge(a, b)
  } else {
    :challenge(b, a)
  }

  @play(move)
}

// Makes a move, and turns to the page that shows what came of it.
fn Desk.play(edit self, move: Move) {
  outcome = @night.play(move) catch refusal {
    if refusal == :no_such_note { panic("only notes on the screen can be paired") }
    @notice = "It's morning, and there's no time for that. Press a to accuse somebody."
    return
  }

  @guest = dialogue.interviewee(@night.notebook, move)
  (@choice, @scroll) = (0, none)
  if outcome is :confessed(_, _, [first, ..]) { @slot = @night.notebook.notes[first].fact.slot() }
}
