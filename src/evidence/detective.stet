// A plodding detective, who vets each case. He sees only what a player would, and never guesses.
pub module

import ./cast { Guest, guests }
import ./house { Room }
import ./moves { Exchange, Move }
import ./notebook { Notebook }

// Asks everybody about each time in the surgeon's report, and then searches every room.
pub fn groundwork(book: Notebook) -> List<Move> {
  var moves = List<Move>()
  for note in book.notes {
    :body(_, first, last) = note.fact else continue
    for slot in first..=last {
      for guest in guests { moves.push(:ask_time(guest, slot)) }
    }
  }

  for room in Room.all { moves.push(:search(room)) }
  moves
}

// Checks up on each confession, and challenges each doubtful note once. Returns none when there's
// nothing left to try.
pub fn next_lead(book: Notebook, history: [Exchange]) -> Move? {
  if check_on_confession(history) is some(search) { return search }

  for position, note in book.notes {
    if note.is_trusted_by_itself() { continue }
    if history.any(past => past.move is :challenge(doubted, _) and doubted == position) { continue }
    if book.clashes_with(note).first() is some(other) { return :challenge(position, other) }
  }

  none
}

// The search that would test a confession, if one has just been made that nobody can vouch for.
pub fn check_on_confession(history: [Exchange]) -> Move? {
  :confessed(secret, room, _) = try history.last()?.outcome else return none
  if secret.is_shared { none } else { :search(room) }
}

// The guest whom he'd accuse: the one suspect left, or one who has lied twice. He does without
// claims that are borne out, as a player may.
pub fn culprit(book: Notebook) -> Guest? {
  if book.suspects(:all_but_claims) is [only] { return only }
  guests.first_where(
    guest => book.notes.count(note => note.is_withdrawn and note.speaker == some(guest)) > 1
  )
}

// Asks this many of the others about a guest.
pub fn questions_about(subject: Guest, count: Size) -> List<Move> {
  others = guests.filter(guest => guest != subject)
  others.first_items(count).map(guest => Move.ask_about(guest, subject))
}
