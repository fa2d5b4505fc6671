// All that can be learned before a lie is caught, and the check that it isn't enough.
import ../evidence/cast { Guest, guests }
import ../evidence/facts { Fact, Find }
import ../evidence/house { Room, slot_count }
import ../evidence/notebook { Note, Notebook }
import ../inquiry { Inquiry }
import ../mystery { Mystery }
import ../testimony

// Whatever has been asked or searched, two guests could have done it until a lie is caught.
pub spec fn takes_a_catch(case: Mystery) -> Bool {
  every night: Inquiry {
    if night.case == case and night.caught.is_empty() {
      night.notebook.could_have_done_it(case.killer) and any other: Guest {
        other != case.killer and night.notebook.could_have_done_it(other)
      }
    }
  }
}

// Whether an innocent guest is still a suspect after every question and search. No night is quite
// long enough for them all, but a player who knows less can only have more suspects.
pub fn keeps_a_second_suspect(case: Mystery) -> Bool {
  claim if result { takes_a_catch(case) }

  book = all_before_a_catch(case)
  other =
    guests.first_where(guest => guest != case.killer and book.is_suspect(guest)) else return false
  prove every night: Inquiry {
    if night.case == case and night.caught.is_empty() { night.notebook.could_have_done_it(other) }
  } by {
    knowing_less_clears_nobody(night.notebook, book, other)
  }

  true
}

proof fn knowing_less_clears_nobody(less: Notebook, more: Notebook, guest: Guest) {
  require less.scene == more.scene and more.could_have_done_it(guest)
  require every note in less.notes { more.notes.has(Note { ..note, is_withdrawn: false }) }
  require every find in less.finds { more.finds.has(find) }

  claim less.could_have_done_it(guest)
}

// A notebook with all that can be learned without catching a lie.
pub fn all_before_a_catch(case: Mystery) -> Notebook {
  claim result.scene == case.scene()
  claim every note: Note {
    if inquiry.is_there_for_the_asking(note, case) {
      result.notes.has(Note { ..note, is_withdrawn: false })
    }
  }

  claim every find: Find {
    if testimony.trail(case, find.room) == some(find.trail) { result.finds.has(find) }
  }

  Notebook {
    scene: case.scene(),
    notes: first_stories(case) + physical_evidence(case).map(fact => Note { speaker: none, fact }),
    finds: Room.all.filter_map(room => testimony.trail(case, room)
      .map(trail => Find { room, trail })),
  }
}

fn first_stories(case: Mystery) -> List<Note> {
  claim every guest: Guest { has_first_story(result, case, guest, slot_count) }

  var notes = List<Note>()
  for done, guest in guests {
    invariant every earlier in guests[..done] { has_first_story(notes, case, earlier, slot_count) }

    for slot in 0..slot_count {
      invariant has_first_story(notes, case, guest, slot)

      notes += testimony.story(case, guest, slot, 0).map(fact => Note { speaker: guest, fact })
    }
  }

  notes
}

// Whether the notes have all that a guest first says of the first `count` half hours.
spec fn has_first_story(notes: [Note], case: Mystery, guest: Guest, count: Int) -> Bool {
  every fact: Fact {
    if fact.slot() < count and testimony.story(case, guest, fact.slot(), 0).has(fact) {
      notes.has(Note { speaker: guest, fact })
    }
  }
}

fn physical_evidence(case: Mystery) -> List<Fact> {
  claim result.has(testimony.surgeon_report(case))
  claim every room: Room {
    every fact: Fact {
      if testimony.is_clue_in(room, fact, case) { result.has(fact) }
    }
  }

  Room.all.flat_map(room => testimony.clues(case, room)) + [testimony.surgeon_report(case)]
}
