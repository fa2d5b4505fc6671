// The night's work: the player's moves, and what comes of them.
import ./clock { GoingBack, night_minutes }
import ./evidence/cast { Guest, Person }
import ./evidence/facts { Fact, Find, clash, holds }
import ./evidence/house { Room, Slot, slot_count }
import ./evidence/motives { Grudge, Piece, fits }
import ./evidence/moves { Exchange, Move, Outcome }
import ./evidence/notebook { Note, Notebook }
import ./mystery { Mystery }
import ./testimony

pub type Refusal = too_late | no_such_note

// The player's own guess that a guest has a grudge, or hasn't.
pub data PencilMark { guest: Guest, grudge: Grudge, is_in: Bool }

pub type Inquiry {
  pub readonly case: Mystery,
  pub readonly notebook: Notebook,
  // An entry for each lie that has been caught.
  pub readonly caught: List<(Guest, Slot)> = [],
  pub readonly history: List<Exchange> = [],
  pub readonly minutes: Size = 0,
  pub readonly going_back: GoingBack,
  // Pencil isn't a move, so it takes no time and can go on after six. Nothing follows from it.
  pub pencil: List<PencilMark> = [],
}
  // Whatever the player is told to trust is true.
  claim @notebook.fits_killer(@case.killer, @case.evening)

  // A guest would still say each of their notes that stands.
  claim every note in @notebook.notes {
    if note.speaker is some(guest) and not note.is_withdrawn {
      stands_by(@case, @caught, guest, note.fact)
    }
  }

  // Until a lie is caught, the notebook has only what was there for the asking.
  claim if @caught.is_empty() {
    every note in @notebook.notes { is_there_for_the_asking(note, @case) }
  }

  claim every find in @notebook.finds { testimony.trail(@case, find.room) == some(find.trail) }

  // Only a false note is ever withdrawn.
  claim every note in @notebook.notes {
    if note.is_withdrawn { not holds(note.fact, @case.evening) }
  }

  // Nothing stands twice, so withdrawing a lie leaves no copy of it.
  claim @notebook.has_no_repeats()

  // A guest's story moves on once for each of their notes that's withdrawn, and at no other time.
  claim every guest: Guest {
    every slot: Slot {
      @caught.count(lie => lie == (guest, slot)) == @notebook.lies_withdrawn(guest, slot)
    }
  }

  // Only the killer has a second story to be caught in.
  claim every guest: Guest {
    every slot: Slot {
      if @notebook.lies_withdrawn(guest, slot) > 1 {
        guest == @case.killer and slot == @case.evening.death
      }
    }
  }

  // What was learned is still in the notebook, so a search that adds a clue is never a repeat.
  claim every past in @history {
    if past.outcome is :learned(told) {
      every at in told { at < @notebook.notes.size }
    }
  }

  claim every method { @case == old @case }

spec fn stands_by(case: Mystery, caught: [(Guest, Slot)], guest: Guest, fact: Fact) -> Bool {
  slot = fact.slot()
  testimony.story(case, guest, slot, caught.count(lie => lie == (guest, slot))).has(fact)
}

// Whether a note is part of a guest's first story, the surgeon's report or a clue that any search
// finds.
pub spec fn is_there_for_the_asking(note: Note, case: Mystery) -> Bool {
  if note.speaker is some(guest) {
    testimony.story(case, guest, note.fact.slot(), 0).has(note.fact)
  } else {
    note.fact == testimony.surgeon_report(case)
      or any room: Room { testimony.is_clue_in(room, note.fact, case) }
  }
}

pub fn Inquiry.new(take case: Mystery, going_back: GoingBack = :quick_from(0)) -> Inquiry {
  report = Note { speaker: none, fact: testimony.surgeon_report(case) }
  Inquiry { notebook: Notebook { scene: case.scene(), notes: [report] }, case, going_back }
}

// No moves can lead the notebook to clear the killer.
pub proof fn killer_is_never_cleared(inquiry: Inquiry) {
  claim inquiry.notebook.is_suspect(inquiry.case.killer)
}

// Nobody can be tripped up with their own words alone.
pub proof fn stories_are_straight(inquiry: Inquiry, a: Note, b: Note) {
  require inquiry.notebook.notes.has(a) and inquiry.notebook.notes.has(b)
  require a.speaker == b.speaker and not a.is_withdrawn and not b.is_withdrawn

  claim not clash(a.fact, b.fact)

  if a.speaker is some(guest) {
    (first, second) =
      (inquiry.times_caught(guest, a.fact.slot()), inquiry.times_caught(guest, b.fact.slot()))
    testimony.stories_agree(inquiry.case, guest, a.fact, first, b.fact, second)
  }
}

pub fn Inquiry.is_morning(self) -> Bool { @minutes >= night_minutes }

pub fn Inquiry.times_caught(self, guest: Guest, slot: Slot) -> Size {
  @caught.count(lie => lie == (guest, slot))
}

pub fn Inquiry.story(self, guest: Guest, slot: Slot) -> List<Fact> {
  claim result == testimony.story(@case, guest, slot, @notebook.lies_withdrawn(guest, slot))

  testimony.story(@case, guest, slot, @times_caught(guest, slot))
}

// Whether the killer has been caught in a second story, or is the only suspect left.
pub fn Inquiry.is_proved(self) -> Bool {
  @is_caught_twice() or @notebook.suspects(:everything).size == 1
}

pub fn Inquiry.is_caught_twice(self) -> Bool {
  @times_caught(@case.killer, @case.evening.death) > 1
}

pub fn Inquiry.has_played(self, move: Move) -> Bool { @history.any(past => past.move == move) }

// All that has been learned of the grudges.
pub fn Inquiry.evidence(self) -> List<Piece> {
  // It's all true.
  claim fits(@case.grudges, result)

  claim every piece: Piece {
    result.has(piece)
      == (@case.dossier is some(dossier) and match piece {
        :gossip(speaker, subject, _) =>
          dossier.has(piece) and @has_played(:ask_about(speaker, subject))
        :paper(room, _, _) => dossier.has(piece) and @has_played(:search(room))
        :quarrel(listener, guest, grudge) => grudge == @case.grudge(guest)
          and any note in @notebook.notes {
            note.fact is :voices(heard, [person, :vane])
              and heard.listener == listener
              and person == guest
          }
      })
  }

  dossier = @case.dossier else return []
  var found = dossier.filter(piece => testimony.move_for(piece) is some(move) and @has_played(move))
  for note in @notebook.notes {
    if testimony.quarrel_in(note.fact, @case) is some(quarrel) { found.push_unique(quarrel) }
  }

  found
}

// The position of the lie that a move lays bare: a standing note that's false, put to its speaker
// along with a standing note that it clashes with.
spec fn Inquiry.exposed_by(self, move: Move) -> Size? {
  :challenge(a, b) = move else return none
  (first, second) = (try @notebook.notes.get(a), try @notebook.notes.get(b))
  if first.is_withdrawn or second.is_withdrawn or not clash(first.fact, second.fact) { return none }
  (position, doubted) = if first.speaker is none { (b, second) } else { (a, first) }
  if holds(doubted.fact, @case.evening) { none } else { position }
}

// Whether `told` is what the speaker of a withdrawn note now says of that time, and puts them in
// `room`.
spec fn Inquiry.is_new_story(self, withdrawn: Size, room: Room, told: [Size]) -> Bool {
  @notebook.notes.get(withdrawn) is some(note)
    and note.speaker is some(guest)
    and @notebook.records(told, guest, @story(guest, note.fact.slot()))
    and @story(guest, note.fact.slot()) is [:company(_, place, _), ..]
    and place == room
}

// The parts of a guest's stories that place another person, in the first `count` half hours.
spec fn Inquiry.sightings(self, guest: Guest, person: Person, count: Int) -> [Fact] {
  if person == guest or not (0 < count <= slot_count) { return [] }
  slot = count - 1
  @sightings(guest, person, slot)
    + @story(guest, slot).filter(fact => fact.room_of(person, slot) is not none)
}

// Whether a fact is one of a room's clues, or tests a confession that names the room. Earlier
// searches don't come into it.
spec fn Inquiry.is_to_be_found(self, room: Room, fact: Fact) -> Bool {
  testimony.is_clue_in(room, fact, @case) or any lie in @case.lies {
    @times_caught(lie.guest, lie.slot) > 0
      and testimony.confessed_room(@case, lie) == room
      and testimony.follow_up(@case, lie) == some(fact)
  }
}

// Whether the notes at these positions have all that's to be found in a room.
spec fn Inquiry.is_all_found(self, room: Room, told: [Size], book: Notebook) -> Bool {
  every fact: Fact {
    if @is_to_be_found(room, fact) {
      any at in told { book.notes.get(at) == Note { speaker: none, fact } }
    }
  }
}

// On the old clock, a move takes its full time unless it's been made before with the same result.
spec fn Inquiry.old_clock_minutes(self, move: Move, outcome: Outcome) -> Int {
  if @history.has(Exchange { move, outcome }) { return 0 }
  match move {
    :ask_time(_, _) => 5
    :ask_about(_, _) => 10
    :search(_) => 15
    :challenge(_, _) => if outcome == :no_clash { 20 } else { 10 }
  }
}

// Whether a move goes back to a room that has been searched, once the old clock is behind.
spec fn Inquiry.is_quick_return(self, move: Move) -> Bool {
  move is :search(_)
    and @has_played(move)
    and @going_back is :quick_from(first)
    and first <= @history.size
}

// A move that's begun before morning is always finished. A repeat with nothing new takes no time.
pub fn Inquiry.play(edit self, move: Move) -> Outcome {
  claim succeeds == (not (old self).is_morning() and (old self).has_notes_for(move))
  claim if fails { identical(self, old self) }

  // A save is made from the history, so it has to hold every move.
  claim if succeeds {
    @history == old @history + [Exchange { move, outcome: result }]
  }

  // Going back is quick, and is free unless it adds a clue. Other moves are on the old clock.
  claim if succeeds and (old self).is_quick_return(move) {
    adds_a_clue = @notebook.notes != (old @notebook).notes
    @minutes == old @minutes + if adds_a_clue { 5 } else { 0 }
  }

  claim if succeeds and not (old self).is_quick_return(move) {
    @minutes == old @minutes + (old self).old_clock_minutes(move, result)
  }

  claim if succeeds and move is :search(_) and not (old self).has_played(move) {
    @minutes == old @minutes + 15
  }

  // No move takes longer than it does on the old clock, by which cases are vetted.
  claim if succeeds {
    @minutes <= old @minutes + (old self).old_clock_minutes(move, result)
  }

  // A search finds all that's there at that moment, whether or not it's the first.
  claim if succeeds and move is :search(room) {
    result is :learned(told) and (old self).is_all_found(room, told, @notebook)
  }

  // A challenge is accepted exactly when its two notes can't both be true.
  claim if succeeds and move is :challenge(a, b) {
    (result != :no_clash) == clash((old @notebook).notes[a].fact, (old @notebook).notes[b].fact)
  }

  // Only an accepted challenge changes anybody's story.
  claim if succeeds and (move is not :challenge(_, _) or result == :no_clash) {
    @caught == old @caught
  }

  // A guest is caught exactly when the note that they're confronted with is shown to be false.
  spec exposed = (old self).exposed_by(move)
  claim if succeeds {
    (result is :confessed(_, _, _) | :fell_silent) == (exposed is not none)
  }

  // That note is withdrawn, and every other stays as it was.
  claim if succeeds { @notebook.keeps_all_but(exposed, old @notebook) }

  // No story changes but that guest's, about that half hour.
  claim every guest: Guest {
    every slot: Slot {
      (old @notebook).is_told_by(exposed, guest, slot)
        or @story(guest, slot) == (old self).story(guest, slot)
    }
  }

  // An answer is the guest's story, so it's the same until they're caught.
  claim if succeeds and move is :ask_time(guest, slot) {
    result is :learned(told) and @notebook.records(told, guest, (old self).story(guest, slot))
  }

  claim if succeeds and move is :ask_about(guest, person) {
    result is :learned(told)
      and @notebook.records(told, guest, (old self).sightings(guest, person, slot_count))
  }

  // The notebook has a find from the search that makes it, and no other move adds or loses one.
  claim if succeeds {
    every find: Find {
      @notebook.finds.has(find)
        == ((old @notebook).finds.has(find)
          or (move == :search(find.room) and testimony.trail(@case, find.room) == some(find.trail)))
    }
  }

  // A confession is the guest's new story.
  claim if succeeds and result is :confessed(_, room, told) {
    exposed is some(at) and @is_new_story(at, room, told)
  }

  if @is_morning() { fail Refusal.too_late }
  if not @has_notes_for(move) { fail Refusal.no_such_note }

  notes_before = @notebook.notes.size
  outcome: Outcome = match move {
    :ask_time(guest, slot) => :learned(@ask_time(guest, slot))
    :ask_about(guest, person) => :learned(@ask_about(guest, person))
    :search(room) => :learned(@search(room))
    :challenge(a, b) => @challenge(a, b)
  }

  exchange = Exchange { move, outcome }
  adds_notes = @notebook.notes.size > notes_before
  @minutes += clock.price_of(exchange, adds_notes, @history, @going_back).minutes
  @history.push(exchange)
  outcome
}

fn Inquiry.has_notes_for(self, move: Move) -> Bool {
  if move is :challenge(a, b) { max(a, b) < @notebook.notes.size } else { true }
}

fn Inquiry.write_down(edit self, speaker: Guest?, told: [Fact]) -> List<Size> {
  proved require every fact in told {
    holds(fact, @case.evening) or not Note { speaker, fact }.is_trusted_by_itself()
  }

  proved require if speaker is some(guest) {
    every fact in told { stands_by(@case, @caught, guest, fact) }
  }

  proved require if @caught.is_empty() {
    every fact in told { is_there_for_the_asking(Note { speaker, fact }, @case) }
  }

  claim @notebook.records(result, speaker, told)
  claim every fact in told {
    any at in result { @notebook.notes.get(at) == Note { speaker, fact } }
  }

  claim (old @notebook).notes.is_prefix_of(@notebook.notes)
  claim every at in result { at < @notebook.notes.size }
  claim @notebook.notes.size == (old @notebook).notes.size or result.has(@notebook.notes.size - 1)

  var positions = List<Size>()
  for fact in told { positions.push(@notebook.write(speaker, fact)) }
  positions
}

fn Inquiry.ask_time(edit self, guest: Guest, slot: Slot) -> List<Size> {
  claim @notebook.records(result, guest, (old self).story(guest, slot))
  claim (old @notebook).notes.is_prefix_of(@notebook.notes)
  claim every at in result { at < @notebook.notes.size }

  @write_down(guest, @story(guest, slot))
}

// A guest tells of every time that they saw or heard this person.
fn Inquiry.ask_about(edit self, guest: Guest, person: Person) -> List<Size> {
  claim @notebook.records(result, guest, (old self).sightings(guest, person, slot_count))
  claim (old @notebook).notes.is_prefix_of(@notebook.notes)
  claim every at in result { at < @notebook.notes.size }

  var positions = List<Size>()
  if person == guest { return positions }

  for slot in 0..slot_count {
    invariant @notebook.records(positions, guest, (old self).sightings(guest, person, slot))

    told = @story(guest, slot).filter(fact => fact.room_of(person, slot) is not none)
    positions += @write_down(guest, told)
  }

  positions
}

fn Inquiry.search(edit self, room: Room) -> List<Size> {
  claim (old self).is_all_found(room, result, @notebook)
  claim (old @notebook).notes.is_prefix_of(@notebook.notes)
  claim every at in result { at < @notebook.notes.size }
  claim @notebook.notes.size == (old @notebook).notes.size or result.has(@notebook.notes.size - 1)
  claim every find: Find {
    @notebook.finds.has(find)
      == ((old @notebook).finds.has(find)
        or (find.room == room and testimony.trail(@case, room) == some(find.trail)))
  }

  if testimony.trail(@case, room) is some(trail) {
    @notebook.finds.push_unique(Find { room, trail })
  }

  var found = testimony.clues(@case, room)
  for lie in @case.lies {
    is_confessed = @times_caught(lie.guest, lie.slot) > 0
    if not is_confessed or testimony.confessed_room(@case, lie) != room { continue }
    if testimony.follow_up(@case, lie) is some(fact) { found.push_unique(fact) }
  }

  prove every fact: Fact {
    if (old self).is_to_be_found(room, fact) { found.has(fact) }
  }

  @write_down(none, found)
}

// The note whose speaker has to answer a challenge.
pub fn challenged_note(book: Notebook, a: Size, b: Size) -> Size {
  if book.notes[a].speaker is none { b } else { a }
}

fn Inquiry.challenge(edit self, a: Size, b: Size) -> Outcome {
  spec exposed = (old self).exposed_by(:challenge(a, b))
  claim (result is :confessed(_, _, _) | :fell_silent) == (exposed is not none)
  claim @notebook.keeps_all_but(exposed, old @notebook)
  claim every guest: Guest {
    every slot: Slot {
      (old @notebook).is_told_by(exposed, guest, slot)
        or @times_caught(guest, slot) == (old self).times_caught(guest, slot)
    }
  }

  claim if result is :confessed(_, room, told) {
    exposed is some(at) and @is_new_story(at, room, told)
  }

  if not clash(@notebook.notes[a].fact, @notebook.notes[b].fact) { return :no_clash }
  if @notebook.notes[a].is_withdrawn or @notebook.notes[b].is_withdrawn {
    return :already_withdrawn
  }

  position = challenged_note(@notebook, a, b)
  guest = @notebook.notes[position].speaker else panic("physical evidence is true, so it agrees")
  slot = @notebook.notes[position].fact.slot()
  lie = @case.lie_at(guest, slot) else return :stood_firm
  if testimony.stance(@case, guest, slot, @times_caught(guest, slot)) == :honest {
    return :stood_firm
  }

  @notebook.notes[position].is_withdrawn = true
  @caught.push((guest, slot))
  told = @ask_time(guest, slot)
  if told.is_empty() { return :fell_silent }
  :confessed(lie.secret, testimony.confessed_room(@case, lie), told)
}
