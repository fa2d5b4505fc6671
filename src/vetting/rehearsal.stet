// Has the detective play a case with real moves, to see that it can be solved and closed by
// morning.
import ../clock { Price, night_minutes }
import ../dossier
import ../evidence/detective
import ../evidence/motives
import ../evidence/moves { Move }
import ../finale { Finale }
import ../inquiry { Inquiry }
import ../level { Level }
import ../mystery { Mystery }

pub fn is_solvable(case: Mystery, level: Level, spare_minutes: Size) -> Bool {
  solve(case, level) is not none and is_proved_in_any_order(case, spare_minutes)
}

// The time that it takes to settle anybody's grudge. The killer's may take less, but choosing cases
// by that would make an easy grudge a sign of guilt.
pub fn gossip_minutes(level: Level) -> Size {
  dossier.questions_needed(level) * Price.person_question.minutes
}

// Plays the detective's whole method, without stopping early, so that a player doesn't need his
// luck in the order of the questions. Returns none if it fails, or if the case is too easy.
pub fn solve(case: Mystery, level: Level) -> Inquiry? {
  claim if result is some(solved) {
    solved.case == case
      and not solved.is_morning()
      and solved.notebook.suspects(:notes_alone) == [case.killer]
      and solved.notebook.points_to(case.killer)
  }

  // The truth is only used to mark his answer. Every move is the detective's next, chosen from the
  // notebook and the interviews as they stand, starting with the player's first notebook.
  claim Inquiry.new.calls.size <= 1
  claim before detective.groundwork(book) {
    last Inquiry.new returned fresh and book == fresh.notebook
  }

  claim before Inquiry.play(night, move) {
    last detective.groundwork returned plan
      and some(move)
        == (plan.get(night.history.size) else detective.next_lead(night.notebook, night.history))
  }

  var night = try after_groundwork(case)
  if night.notebook.suspects(:all_but_weapon).size < level.doubts { return none }

  while detective.next_lead(night.notebook, night.history) is some(move) {
    if not try_move(edit night, move) { return none }
  }

  if night.is_morning() or night.notebook.suspects(:notes_alone) != [case.killer] { return none }
  night
}

// A lie that's caught is withdrawn, and may have been all that clashed with another. So the order
// of the challenges matters, and the detective's is only one of those that a player may choose.
// In each, more than `spare_minutes` must be left once the killer is proved.
pub fn is_proved_in_any_order(case: Mystery, spare_minutes: Size) -> Bool {
  start = after_groundwork(case) else return false
  var nights: List<Inquiry> = [start], seen = Set<List<Size>>()
  while nights.pop() is some(current) {
    // Where a night can lead depends on who has been caught, and not on how it got there.
    if not seen.add(case.lies.map(lie => current.times_caught(lie.guest, lie.slot))) { continue }
    if current.is_morning() { return false }

    following = after_each_catch(current)
    if following.is_empty()
        and not current.is_caught_twice()
        and current.notebook.suspects(:notes_alone).size > 1 {
      return false
    }

    is_late = following.any(next => next.minutes >= night_minutes - spare_minutes)
    if is_late and detective.culprit(current.notebook) is none { return false }

    nights += following
  }

  true
}

// The night after each lie that can be caught next, and the search that its confession calls for.
fn after_each_catch(night: Inquiry) -> List<Inquiry> {
  var nights = List<Inquiry>()
  for position, note in night.notebook.notes {
    if note.is_trusted_by_itself() { continue }
    other = night.notebook.clashes_with(note).first() else continue
    var next = copy night
    if not try_move(edit next, :challenge(position, other)) or next.caught == night.caught {
      continue
    }

    if detective.check_on_confession(next.history) is some(search) {
      _ = try_move(edit next, search)
    }

    nights.push(next)
  }

  nights
}

// Plays the detective's method only until he has his culprit, and then has him ask about them and
// make his accusation. Returns none unless that closes the case before six.
pub fn close(case: Mystery, level: Level) -> Finale? {
  claim if result is some(ending) {
    ending.night.case == case and not ending.night.is_morning() and ending.verdict() == :closed
  }

  var night = try after_groundwork(case)
  while detective.culprit(night.notebook) is none {
    if not try_move(edit night, try detective.next_lead(night.notebook, night.history)) {
      return none
    }
  }

  accused = try detective.culprit(night.notebook)
  for move in detective.questions_about(accused, dossier.questions_needed(level)) {
    if not try_move(edit night, move) { return none }
  }

  grudge = motives.settled_grudge(accused, night.evidence())
  ending = Finale { night, accused, grudge }
  if ending.night.is_morning() or ending.verdict() != :closed { return none }
  ending
}

// How every rehearsal begins: with the detective's questions and searches. Returns none if morning
// comes first.
fn after_groundwork(case: Mystery) -> Inquiry? {
  claim if result is some(begun) { begun.case == case }

  // Cases are vetted on the old clock, which a player's is never ahead of. On the quick one, a
  // number could stop at an evening that it used to pass over, and never reach the one that's in a
  // save.
  var night = Inquiry.new(case, going_back: :always_slow)
  plan = detective.groundwork(night.notebook)
  for done, move in plan {
    invariant night.history.size == done

    if not try_move(edit night, move) { return none }
  }

  night
}

// Returns false if it's already morning.
fn try_move(edit night: Inquiry, move: Move) -> Bool {
  _ = night.play(move) catch refusal {
    match refusal {
      :too_late => return false
      :no_such_note => panic("the detective only pairs notes that he has")
    }
  }

  true
}
