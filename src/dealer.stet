// Deals cases that are fair, by simulating evenings until the detective can solve one, and so can a
// player who catches its liars in any other order.
import random
import ./evidence/cast { Guest }
import ./evidence/detective
import ./evidence/moves { Move }
import ./inquiry { Inquiry }
import ./level { Level }
import ./mystery { Mystery }
import ./simulation

pub type CaseNumber = Int where 1 <= it

// All that it takes to deal a case again.
pub data CaseId { level: Level, number: CaseNumber }

pub fn deal(id: CaseId) -> Mystery {
  claim solve(result, id.level) is some(solved)
    and solved.case == result
    and not solved.is_morning()
    and suspects_by_notes(solved) == [result.killer]
    and solved.notebook.points_to(result.killer)
  claim is_proved_in_any_order(result)
  claim takes_a_catch(result)

  var rng = random.stream(id.number, Int(id.level))
  loop {
    case = simulation.simulate_case(edit rng, id.level)
    if is_fair(case, id.level) { return case }
  }
}

// Whatever has been asked or searched, two guests could have done it until a lie is caught.
spec fn takes_a_catch(case: Mystery) -> Bool {
  every night: Inquiry {
    if night.case == case and night.caught.is_empty() {
      night.notebook.could_have_done_it(case.killer) and any other: Guest {
        other != case.killer and night.notebook.could_have_done_it(other)
      }
    }
  }
}

// The evening that `is_wanted` picks, among those that a deal tries. An earlier version may have
// dealt one that's now passed over.
pub fn find_case(id: CaseId, is_wanted: fn(Mystery) -> Bool) -> Mystery? {
  var rng = random.stream(id.number, Int(id.level))
  loop {
    case = simulation.simulate_case(edit rng, id.level)
    if is_wanted(case) { return case }
    if is_fair(case, id.level) { return none }
  }
}

// Who's left without the weapon's help. Cases are vetted by this, so each can be solved without the
// weapon, and an evening that an earlier version passed over is still passed over, as saves need.
fn suspects_by_notes(night: Inquiry) -> List<Guest> { night.notebook.without_finds().suspects() }

fn is_fair(case: Mystery, level: Level) -> Bool {
  solve(case, level) is not none and is_proved_in_any_order(case)
}

// A lie that's caught is withdrawn, and may have been all that clashed with another. So the order
// of the challenges matters, and the detective's is only one of those that a player may choose.
fn is_proved_in_any_order(case: Mystery) -> Bool {
  var night = Inquiry.new(case), seen = Set<List<Size>>()
  for move in detective.groundwork(night.notebook) {
    if not try_move(edit night, move) { return false }
  }

  var nights: List<Inquiry> = [night]
  while nights.pop() is some(current) {
    // Where a night can lead depends on who has been caught, and not on how it got there.
    if not seen.add(case.lies.map(lie => current.times_caught(lie.guest, lie.slot))) { continue }
    if current.is_morning() { return false }

    following = after_each_catch(current)
    if following.is_empty()
        and not current.is_caught_twice()
        and suspects_by_notes(current).size > 1 {
      return false
    }

    nights += following
  }

  true
}

// The night after each lie that can be caught next, and the search that its confession calls for.
fn after_each_catch(night: Inquiry) -> List<Inquiry> {
  var nights = List<Inquiry>()
  for position, note in night.notebook.notes {
    if note.is_trusted() { continue }
    other = night.notebook.clashes_with(note).first() else continue
    var next = copy night
    if not try_move(edit next, :challenge(position, other)) or next.caught == night.caught {
      continue
    }

    if detective.check_on_confession(next.history) is some(search) {
      _ = try_move(edit next, search)
    }

    nights.push(next)
  }

  nights
}

// Plays the detective's whole method, without stopping early, so that a player doesn't need his
// luck in the order of the questions. Returns none if it fails, or if the case is too easy.
pub fn solve(case: Mystery, level: Level) -> Inquiry? {
  claim if result is some(solved) {
    solved.case == case
      and not solved.is_morning()
      and suspects_by_notes(solved) == [case.killer]
      and solved.notebook.points_to(case.killer)
  }

  // The truth is only used to mark his answer. Every move is the detective's next, chosen from the
  // notebook and the interviews as they stand, in a night that begins as the player's does.
  claim Inquiry.new.calls.size <= 1
  claim before detective.groundwork(book) {
    last Inquiry.new returned fresh and book == fresh.notebook
  }

  claim before Inquiry.play(night, move) {
    last detective.groundwork returned plan
      and some(move)
        == (plan.get(night.history.size) else detective.next_lead(night.notebook, night.history))
  }

  var inquiry = Inquiry.new(case)
  opening = detective.groundwork(inquiry.notebook)
  for done, move in opening {
    invariant inquiry.history.size == done

    if not try_move(edit inquiry, move) { return none }
  }

  if suspects_by_notes(inquiry).size < level.doubts { return none }

  while detective.next_lead(inquiry.notebook, inquiry.history) is some(move) {
    if not try_move(edit inquiry, move) { return none }
  }

  if inquiry.is_morning() or suspects_by_notes(inquiry) != [case.killer] { return none }
  proof weapon_keeps_solution(inquiry)
  inquiry
}

proof fn weapon_keeps_solution(night: Inquiry) {
  require night.notebook.without_finds().points_to(night.case.killer)

  claim night.notebook.points_to(night.case.killer)
}

// Returns false if it's already morning.
fn try_move(edit inquiry: Inquiry, move: Move) -> Bool {
  _ = inquiry.play(move) catch refusal {
    match refusal {
      :too_late => return false
      :no_such_note => panic("the detective only pairs notes that he has")
    }
  }

  true
}
