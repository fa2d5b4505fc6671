// What the player has been told, and what follows from it. Nothing here knows the truth.
pub module

import ./cast { Guest, Person, guests, victim }
import ./facts {
  Evening, Fact, Find, can_all_hold, clash, died_in, find_holds, holds, is_claim_of_solitude,
  is_murderer,
}
import ./house { Room, Slot, slot_count }

// A note with no speaker is physical evidence. A withdrawn note is a lie that has been caught.
pub data Note { speaker: Guest?, fact: Fact, is_withdrawn: Bool = false }

// A liar always claims to have been alone, so any other note is a trusted one, which needs nothing
// to back it. A claim to have been alone never is, though it's believed once it's borne out.
pub fn Note.is_trusted_by_itself(self) -> Bool {
  claim result != (@speaker is some(guest) and @fact is :company(_, _, [only]) and only == guest)

  not (@speaker is some(guest) and is_claim_of_solitude(@fact, guest))
}

// A note is known by its position, so notes are never removed or reordered. Finds of the weapon
// are kept apart, since they can't be paired.
pub data Notebook { scene: Room, notes: List<Note>, finds: List<Find> = [] }

// Whether this is a standing claim to have been alone, and a trusted note puts that guest in that
// room at that time. A liar never names their real room, so it can be believed too.
pub fn Notebook.is_borne_out(self, note: Note) -> Bool {
  :company(slot, room, [guest]) = note.fact else return false
  not note.is_withdrawn
    and @notes.any(
      other => other.is_trusted_by_itself() and other.fact.room_of(guest, slot) == room
    )
}

// Whether the evening could have gone this way, for all the notes that are trusted or borne out.
pub spec fn Notebook.fits(self, evening: Evening) -> Bool {
  died_in(@scene, evening) and every note in @notes {
    if note.is_trusted_by_itself() or @is_borne_out(note) { holds(note.fact, evening) }
  }
}

// Whether this guest is the killer in an evening that fits those notes and all of the finds.
pub spec fn Notebook.fits_killer(self, guest: Guest, evening: Evening) -> Bool {
  @fits(evening)
    and is_murderer(guest, evening)
    and every find in @finds { find_holds(find, guest, evening) }
}

pub spec fn Notebook.could_have_done_it(self, guest: Guest) -> Bool {
  any evening: Evening { @fits_killer(guest, evening) }
}

// Whether this guest could have done it, and nobody else.
pub spec fn Notebook.points_to(self, only: Guest) -> Bool {
  every guest: Guest { @could_have_done_it(guest) == (guest == only) }
}

pub spec fn Notebook.has_no_repeats(self) -> Bool {
  every i, first in @notes {
    every j, second in @notes { i == j or first != second or first.is_withdrawn }
  }
}

// How many of a guest's notes about this time have been withdrawn.
pub spec fn Notebook.lies_withdrawn(self, guest: Guest, slot: Slot) -> Int {
  @notes.count(
    note => note.is_withdrawn and note.speaker == some(guest) and note.fact.slot() == slot
  )
}

// Whether the notes at these positions stand, and are these facts from this speaker.
pub spec fn Notebook.records(self, positions: [Size], speaker: Guest?, told: [Fact]) -> Bool {
  positions.size == told.size
    and every i, fact in told { @notes.get(positions[i]) == Note { speaker, fact } }
}

// Whether there's a note at this position, from this guest and about this time.
pub spec fn Notebook.is_told_by(self, position: Size?, guest: Guest, slot: Slot) -> Bool {
  position is some(at)
    and @notes.get(at) is some(note)
    and note.speaker == some(guest)
    and note.fact.slot() == slot
}

// Whether each note of an earlier notebook is still in its place, and no other has been withdrawn.
pub spec fn Notebook.keeps_all_but(self, withdrawn: Size?, earlier: Notebook) -> Bool {
  @notes.size >= earlier.notes.size and every at, note in earlier.notes {
    @notes[at] == Note { ..note, is_withdrawn: note.is_withdrawn or withdrawn == some(at) }
  }
}

// Returns the note's position. Hearing the same thing again adds nothing.
pub fn Notebook.write(edit self, speaker: Guest?, fact: Fact) -> Size {
  note = Note { speaker, fact }
  if @notes.find(note) is some(position) { return position }
  @notes.push(note)
  @notes.size - 1
}

// Whether all of these could be true, for all the notes that are trusted or borne out.
fn Notebook.leaves_open(self, supposed: [Fact]) -> Bool {
  believed = @notes.filter(note => note.is_trusted_by_itself() or @is_borne_out(note))
  can_all_hold(believed.map(note => note.fact) + supposed)
}

// Where the finds would put this guest, had they killed him at this time. Returns none if a find is
// about a half hour that would then be outside the evening.
fn Notebook.movements_if_guilty(self, guest: Guest, death: Slot) -> List<Fact>? {
  claim every evening: Evening {
    if evening.death == death {
      (every find in @finds { find_holds(find, guest, evening) })
        == (result is some(movements) and every fact in movements { holds(fact, evening) })
    }
  }

  var traces = List<Fact>()
  for find in @finds {
    if find.trail != :left_here {
      traces.push(:trace(try Slot.of(death - 1), find.room, guest))
    }

    if find.trail != :gone {
      traces.push(:trace(try Slot.of(death + 1), find.room, guest))
    }
  }

  traces
}

pub fn Notebook.could_have_died_at(self, slot: Slot) -> Bool {
  claim result == any evening: Evening { @fits(evening) and evening.death == slot }

  @leaves_open([:body(@scene, slot, slot)])
}

pub fn Notebook.is_suspect(self, guest: Guest) -> Bool {
  // A guest is cleared exactly when there's no way that they could have done it.
  claim result == @could_have_done_it(guest)

  for slot in 0..slot_count {
    invariant every evening: Evening {
      if @fits_killer(guest, evening) { evening.death >= slot }
    }

    // Most guests have a plain alibi for most half hours, and that's much quicker to find.
    if @known_room(guest, slot) is some(room) and room != @scene { continue }

    murder: List<Fact> = [:body(@scene, slot, slot), :company(slot, @scene, [guest, victim])]
    movements = @movements_if_guilty(guest, slot) else continue
    if @leaves_open(murder + movements) { return true }
  }

  false
}

// Whether the weapon and the claims that are borne out count, when asking who's left. The trusted
// notes always do.
//
// All the rows but the first are only for vetting a case, and old saves depend on each. A check
// that counted otherwise could pass an evening that it used to refuse, and a number would then stop
// short of the evening that's in a save.
pub table Counting | has_weapon: Bool | has_claims: Bool {
  everything       | true             | true   // the player's notebook, the verdict and dead ends
  all_but_weapon   | false            | true   // a level's fewest suspects
  all_but_claims   | true             | false  // when the detective turns to the grudge
  notes_alone      | false            | false  // whether a case can be solved
}

pub fn Notebook.suspects(self, counting: Counting) -> List<Guest> {
  claim every guest: Guest {
    result.has(guest) == @cut_down_to(counting).could_have_done_it(guest)
  }

  claim if counting == :everything {
    every guest: Guest { result.has(guest) == @could_have_done_it(guest) }
  }

  // Counting less clears nobody else.
  claim every guest: Guest {
    if @could_have_done_it(guest) { result.has(guest) }
  }

  counted = @cut_down_to(counting)
  guests.filter(guest => counted.is_suspect(guest))
}

// A copy with only what counts. Its notes may have other positions, so it's only fit for
// deductions.
fn Notebook.cut_down_to(self, counting: Counting) -> Notebook {
  Notebook {
    scene: @scene,
    notes: if counting.has_claims {
      @notes
    } else {
      @notes.filter(note => note.is_trusted_by_itself())
    },
    finds: if counting.has_weapon { @finds } else { [] },
  }
}

// Whether the note at this position stands, and so does another that can't be true along with it.
pub spec fn Notebook.is_contradicted(self, position: Size) -> Bool {
  @notes.get(position) is some(note)
    and not note.is_withdrawn
    and any other in @notes { not other.is_withdrawn and clash(note.fact, other.fact) }
}

// The positions of the standing notes that clash with this one.
pub fn Notebook.clashes_with(self, note: Note) -> List<Size> {
  @positions(
    other => not note.is_withdrawn and not other.is_withdrawn and clash(note.fact, other.fact)
  )
}

pub fn Notebook.positions(self, is_wanted: fn(Note) -> Bool) -> List<Size> {
  var found = List<Size>()
  for position, note in @notes {
    if is_wanted(note) { found.push(position) }
  }

  found
}

// Where somebody certainly was.
pub fn Notebook.known_room(self, person: Person, slot: Slot) -> Room? {
  claim if result is some(room) {
    every evening: Evening {
      if @fits(evening) { evening.room_of(person, slot) == room }
    }
  }

  for note in @notes {
    if note.is_trusted_by_itself() and note.fact.room_of(person, slot) is some(room) { return room }
  }

  none
}

// Where a guest says that they were.
pub fn Notebook.claimed_room(self, guest: Guest, slot: Slot) -> Room? {
  for note in @notes {
    if note.speaker != some(guest) or note.is_withdrawn { continue }
    if note.fact.room_of(guest, slot) is some(room) { return room }
  }

  none
}
