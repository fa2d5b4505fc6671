// Deals cases that are fair, by simulating evenings until one can't be proved without catching a
// lie, and can be by the detective and by a player who catches its liars in any other order.
// Each of them must have time left to settle the killer's grudge.
import crc
import json
import random
import ./dossier
import ./evidence/cast { Guest, guests }
import ./evidence/detective
import ./evidence/facts { Fact, Find }
import ./evidence/house { Room, slot_count }
import ./evidence/motives
import ./evidence/moves { Move }
import ./evidence/notebook { Note, Notebook }
import ./finale { Finale }
import ./inquiry { Inquiry }
import ./level { Level }
import ./mystery { Lie, Mystery }
import ./simulation
import ./testimony

pub type CaseNumber = Int where 1 <= it

// All that it takes to deal a case again.
pub data CaseId { level: Level, number: CaseNumber }

// Cases are vetted on the old clock, which a player's is never ahead of. On the quick one, a number
// could stop at an evening that it used to pass over, and never reach the one that's in a save.
const never_quick: Size? = none

pub fn deal(id: CaseId) -> Mystery {
  claim solve(result, id.level) is some(solved)
    and solved.case == result
    and not solved.is_morning()
    and solved.notebook.suspects(:notes_alone) == [result.killer]
    and solved.notebook.points_to(result.killer)
  claim is_proved_in_any_order(result, gossip_minutes(id.level))
  claim takes_a_catch(result)
  claim not has_dead_end(result)
  claim result.dossier is some(pieces) and dossier.is_fair(pieces, result.grudges, id.level)
  claim close(result, id.level) is some(ending)
    and ending.night.case == result
    and not ending.night.is_morning()
    and ending.verdict() == :proved

  var rng = random.stream(id.number, Int(id.level))
  loop {
    case = with_dossier(simulation.simulate_case(edit rng, id.level), id)
    if is_fair(case, id.level) { return case }
  }
}

// The dossier has a stream of its own, so a number tries the evenings that it always has.
fn with_dossier(take case: Mystery, id: CaseId) -> Mystery {
  var rng = random.stream(id.number, Level.all.size + Int(id.level))
  pieces = dossier.compile(edit rng, case.grudges, id.level)
  Mystery { ..case, dossier: pieces }
}

// Whatever has been asked or searched, two guests could have done it until a lie is caught.
spec fn takes_a_catch(case: Mystery) -> Bool {
  every night: Inquiry {
    if night.case == case and night.caught.is_empty() {
      night.notebook.could_have_done_it(case.killer) and any other: Guest {
        other != case.killer and night.notebook.could_have_done_it(other)
      }
    }
  }
}

// The case that `is_wanted` picks, among those that a deal tries. An earlier version may have dealt
// an evening that's now passed over, and dealt it with no dossier, so each is offered both ways.
pub fn find_case(id: CaseId, is_wanted: fn(Mystery) -> Bool) -> Mystery? {
  var rng = random.stream(id.number, Int(id.level))
  loop {
    plain = simulation.simulate_case(edit rng, id.level)
    if is_wanted(plain) { return plain }

    case = with_dossier(plain, id)
    if is_wanted(case) { return case }
    if is_fair(case, id.level) { return none }
  }
}

fn is_fair(case: Mystery, level: Level) -> Bool {
  keeps_a_second_suspect(case)
    and keeps_quarrels_even(case, level)
    and is_solvable(case, level, gossip_minutes(level))
    and can_be_closed(case, level)
    and not has_dead_end(case)
}

fn is_solvable(case: Mystery, level: Level, spare_minutes: Size = 0) -> Bool {
  solve(case, level) is not none and is_proved_in_any_order(case, spare_minutes)
}

fn can_be_closed(case: Mystery, level: Level) -> Bool {
  case.dossier is some(pieces)
    and dossier.is_fair(pieces, case.grudges, level)
    and close(case, level) is not none
}

// The weapon often gives away a killer who was overheard with the victim, and such evenings are
// passed over. So that a quarrel isn't a sign of innocence, this share of the innocents' is kept.
// The shares are measured, and slow/quarrels.stet checks them.
table share_of_quarrels_kept(level: Level) -> F64 {
  :constable      => 0.67
  :inspector      => 0.78
  :superintendent => 0.83
}

fn keeps_quarrels_even(case: Mystery, level: Level) -> Bool {
  innocents = guests.count(guest => guest != case.killer and is_heard_quarrelling(guest, case))
  if innocents == 0 { return true }

  // The same case has to fall the same way each time that it's tried.
  var rng = random.new(crc.crc32(0, json.encode(case)))
  rng.chance(share_of_quarrels_kept(level).powi(innocents))
}

pub fn is_heard_quarrelling(guest: Guest, case: Mystery) -> Bool {
  for slot in 0..slot_count {
    for listener in guests {
      some(:voices(_, people)) = testimony.memories(case, listener, slot).last() else continue
      if facts.quarreler(people) == some(guest) { return true }
    }
  }

  false
}

// The time that it takes to settle anybody's grudge. The killer's may take less, but choosing cases
// by that would make an easy grudge a sign of guilt.
fn gossip_minutes(level: Level) -> Size {
  dossier.questions_needed(level) * inquiry.minutes_for(:ask_about(:ashby, :blythe), :learned([]))
}

// Whether an innocent guest is still a suspect after every question and search. No night is quite
// long enough for them all, but a player who knows less can only have more suspects.
fn keeps_a_second_suspect(case: Mystery) -> Bool {
  claim if result { takes_a_catch(case) }

  book = all_before_a_catch(case)
  other =
    guests.first_where(guest => guest != case.killer and book.is_suspect(guest)) else return false
  prove every night: Inquiry {
    if night.case == case and night.caught.is_empty() { night.notebook.could_have_done_it(other) }
  } by {
    knowing_less_clears_nobody(night.notebook, book, other)
  }

  true
}

proof fn knowing_less_clears_nobody(less: Notebook, more: Notebook, guest: Guest) {
  require less.scene == more.scene and more.could_have_done_it(guest)
  require every note in less.notes { more.notes.has(Note { ..note, is_withdrawn: false }) }
  require every find in less.finds { more.finds.has(find) }

  claim less.could_have_done_it(guest)
}

// A notebook with all that can be learned without catching a lie.
fn all_before_a_catch(case: Mystery) -> Notebook {
  claim result.scene == case.scene()
  claim every note: Note {
    if inquiry.is_there_for_the_asking(note, case) {
      result.notes.has(Note { ..note, is_withdrawn: false })
    }
  }

  claim every find: Find {
    if testimony.trail(case, find.room) == some(find.trail) { result.finds.has(find) }
  }

  Notebook {
    scene: case.scene(),
    notes: first_stories(case) + physical_evidence(case).map(fact => Note { speaker: none, fact }),
    finds: Room.all.filter_map(room => testimony.trail(case, room)
      .map(trail => Find { room, trail })),
  }
}

fn first_stories(case: Mystery) -> List<Note> {
  claim every guest: Guest { has_first_story(result, case, guest, slot_count) }

  var notes = List<Note>()
  for done, guest in guests {
    invariant every earlier in guests[..done] { has_first_story(notes, case, earlier, slot_count) }

    for slot in 0..slot_count {
      invariant has_first_story(notes, case, guest, slot)

      notes += testimony.story(case, guest, slot, 0).map(fact => Note { speaker: guest, fact })
    }
  }

  notes
}

// Whether the notes have all that a guest first says of the first `count` half hours.
spec fn has_first_story(notes: [Note], case: Mystery, guest: Guest, count: Int) -> Bool {
  every fact: Fact {
    if fact.slot() < count and testimony.story(case, guest, fact.slot(), 0).has(fact) {
      notes.has(Note { speaker: guest, fact })
    }
  }
}

fn physical_evidence(case: Mystery) -> List<Fact> {
  claim result.has(testimony.surgeon_report(case))
  claim every room: Room {
    every fact: Fact {
      if testimony.is_clue_in(room, fact, case) { result.has(fact) }
    }
  }

  Room.all.flat_map(room => testimony.clues(case, room)) + [testimony.surgeon_report(case)]
}

// A lie that's caught is withdrawn, and may have been all that clashed with another. So the order
// of the challenges matters, and the detective's is only one of those that a player may choose.
// In each, more than `spare_minutes` must be left once the killer is proved.
fn is_proved_in_any_order(case: Mystery, spare_minutes: Size) -> Bool {
  var night = Inquiry.new(case, never_quick), seen = Set<List<Size>>()
  for move in detective.groundwork(night.notebook) {
    if not try_move(edit night, move) { return false }
  }

  var nights: List<Inquiry> = [night]
  while nights.pop() is some(current) {
    // Where a night can lead depends on who has been caught, and not on how it got there.
    if not seen.add(case.lies.map(lie => current.times_caught(lie.guest, lie.slot))) { continue }
    if current.is_morning() { return false }

    following = after_each_catch(current)
    if following.is_empty()
        and not current.is_caught_twice()
        and current.notebook.suspects(:notes_alone).size > 1 {
      return false
    }

    is_late = following.any(next => next.minutes >= inquiry.night_minutes - spare_minutes)
    if is_late and detective.culprit(current.notebook) is none { return false }

    nights += following
  }

  true
}

// The night after each lie that can be caught next, and the search that its confession calls for.
fn after_each_catch(night: Inquiry) -> List<Inquiry> {
  var nights = List<Inquiry>()
  for position, note in night.notebook.notes {
    if note.is_trusted() { continue }
    other = night.notebook.clashes_with(note).first() else continue
    var next = copy night
    if not try_move(edit next, :challenge(position, other)) or next.caught == night.caught {
      continue
    }

    if detective.check_on_confession(next.history) is some(search) {
      _ = try_move(edit next, search)
    }

    nights.push(next)
  }

  nights
}

// Whether some order of catches leaves the killer unproved, whatever else is asked or searched. An
// early version dealt a few such cases. Unlike the checks above, this counts all that a verdict
// does, and ignores the clock.
pub fn has_dead_end(case: Mystery) -> Bool {
  // Each notebook comes with the number of times that each liar has been caught.
  var books: List<(Notebook, List<Size>)> = [
    (all_before_a_catch(case), case.lies.map(_ => Size(0))),
  ]
  var seen = Set<List<Size>>()
  while books.pop() is some((book, catches)) {
    // Only the killer can be caught twice, and that's proof.
    if catches.has(2) { continue }

    var is_last = true
    for at, lie in case.lies {
      :lying(room) = testimony.stance(case, lie.guest, lie.slot, catches[at]) else continue
      told = Note { speaker: lie.guest, fact: :company(lie.slot, room, [lie.guest]) }
      if book.clashes_with(told).is_empty() { continue }

      is_last = false
      var next = copy catches
      next[at] += 1
      if seen.add(next) {
        books.push((all_after_catch(book, case, lie, next[at]), next))
      }
    }

    if is_last and book.suspects(:everything).size > 1 { return true }
  }

  false
}

// Swaps a lie for the guest's next story, and the clue that tests it.
fn all_after_catch(take book: Notebook, case: Mystery, lie: Lie, times_caught: Size) -> Notebook {
  book.notes.retain(note => note.speaker != some(lie.guest) or note.fact.slot() != lie.slot)
  for fact in testimony.story(case, lie.guest, lie.slot, times_caught) {
    _ = book.write(lie.guest, fact)
  }

  if testimony.follow_up(case, lie) is some(clue) { _ = book.write(none, clue) }
  book
}

// Plays the detective's whole method, without stopping early, so that a player doesn't need his
// luck in the order of the questions. Returns none if it fails, or if the case is too easy.
pub fn solve(case: Mystery, level: Level) -> Inquiry? {
  claim if result is some(solved) {
    solved.case == case
      and not solved.is_morning()
      and solved.notebook.suspects(:notes_alone) == [case.killer]
      and solved.notebook.points_to(case.killer)
  }

  // The truth is only used to mark his answer. Every move is the detective's next, chosen from the
  // notebook and the interviews as they stand, starting with the player's first notebook.
  claim Inquiry.new.calls.size <= 1
  claim before detective.groundwork(book) {
    last Inquiry.new returned fresh and book == fresh.notebook
  }

  claim before Inquiry.play(night, move) {
    last detective.groundwork returned plan
      and some(move)
        == (plan.get(night.history.size) else detective.next_lead(night.notebook, night.history))
  }

  var inquiry = Inquiry.new(case, never_quick)
  opening = detective.groundwork(inquiry.notebook)
  for done, move in opening {
    invariant inquiry.history.size == done

    if not try_move(edit inquiry, move) { return none }
  }

  if inquiry.notebook.suspects(:all_but_weapon).size < level.doubts { return none }

  while detective.next_lead(inquiry.notebook, inquiry.history) is some(move) {
    if not try_move(edit inquiry, move) { return none }
  }

  if inquiry.is_morning() or inquiry.notebook.suspects(:notes_alone) != [case.killer] {
    return none
  }

  inquiry
}

// Plays the detective's method only until he has his culprit, and then has him ask about them and
// make his accusation. Returns none unless that closes the case before six.
pub fn close(case: Mystery, level: Level) -> Finale? {
  claim if result is some(ending) {
    ending.night.case == case and not ending.night.is_morning() and ending.verdict() == :proved
  }

  var night = Inquiry.new(case, never_quick)
  for move in detective.groundwork(night.notebook) {
    if not try_move(edit night, move) { return none }
  }

  while detective.culprit(night.notebook) is none {
    if not try_move(edit night, try detective.next_lead(night.notebook, night.history)) {
      return none
    }
  }

  accused = try detective.culprit(night.notebook)
  for move in detective.questions_about(accused, dossier.questions_needed(level)) {
    if not try_move(edit night, move) { return none }
  }

  grudge = motives.settled_grudge(accused, night.evidence())
  ending = Finale { night, accused, grudge }
  if ending.night.is_morning() or ending.verdict() != :proved { return none }
  ending
}

// Returns false if it's already morning.
fn try_move(edit inquiry: Inquiry, move: Move) -> Bool {
  _ = inquiry.play(move) catch refusal {
    match refusal {
      :too_late => return false
      :no_such_note => panic("the detective only pairs notes that he has")
    }
  }

  true
}
