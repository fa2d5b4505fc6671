// Finds cases that can be left unprovable. The dealer refuses them, and a save of one gets a
// warning.
import ../evidence/notebook { Note, Notebook }
import ../mystery { Lie, Mystery }
import ../testimony
import ./before_a_catch { all_before_a_catch }

// Whether some order of catches leaves the killer unproved, whatever else is asked or searched. An
// early version dealt a few such cases. Unlike a rehearsal, this counts all that a verdict
// does, and ignores the clock.
pub fn has_dead_end(case: Mystery) -> Bool {
  // Each notebook comes with the number of times that each liar has been caught.
  var books: List<(Notebook, List<Size>)> = [
    (all_before_a_catch(case), case.lies.map(_ => Size(0))),
  ]
  var seen = Set<List<Size>>()
  while books.pop() is some((book, catches)) {
    // Only the killer can be caught twice, and that's proof.
    if catches.has(2) { continue }

    var is_last = true
    for at, lie in case.lies {
      :lying(room) = testimony.stance(case, lie.guest, lie.slot, catches[at]) else continue
      told = Note { speaker: lie.guest, fact: :company(lie.slot, room, [lie.guest]) }
      if book.clashes_with(told).is_empty() { continue }

      is_last = false
      var next = copy catches
      next[at] += 1
      if seen.add(next) {
        books.push((all_after_catch(book, case, lie, next[at]), next))
      }
    }

    if is_last and book.suspects(:everything).size > 1 { return true }
  }

  false
}

// Withdraws a lie as a real catch does, and adds the guest's next story and the clue that tests it.
fn all_after_catch(take book: Notebook, case: Mystery, lie: Lie, times_caught: Size) -> Notebook {
  for edit note in book.notes {
    if note.speaker == some(lie.guest) and note.fact.slot() == lie.slot { note.is_withdrawn = true }
  }

  for fact in testimony.story(case, lie.guest, lie.slot, times_caught) {
    _ = book.write(lie.guest, fact)
  }

  if testimony.follow_up(case, lie) is some(clue) { _ = book.write(none, clue) }
  book
}
