// What the guests remember and say, and what the rooms give away. It all comes from the evening.
import ./evidence/cast { Guest, Person, person_count }
import ./evidence/facts {
  Earshot, Evening, Fact, Trail, clash, holds, is_claim_of_solitude, trail_holds,
}
import ./evidence/house { Room, Slot }
import ./evidence/motives { Piece }
import ./evidence/moves { Move }
import ./mystery { Lie, Mystery, OpenDoor }

// Whether a guest was placed to know a fact: it's about their own room, or came through its door.
spec fn was_witnessed(fact: Fact, case: Mystery, guest: Guest, slot: Slot) -> Bool {
  match fact {
    :company(at, room, _) => at == slot and room == case.evening.room_of(guest, slot)
    :voices(heard, _) | :cry(heard) => heard.slot == slot
      and heard.listener == guest
      and case.evening.room_of(guest, slot).is_in_earshot_of(heard.source)
      and any door in case.open_doors {
        is_beside(door, case, guest, slot) and door.source == heard.source
      }
    :trace(_, _, _) | :body(_, _, _) => false
  }
}

spec fn is_beside(door: OpenDoor, case: Mystery, guest: Guest, slot: Slot) -> Bool {
  door.slot == slot and door.from == case.evening.room_of(guest, slot)
}

// Whether a door of the guest's room stood open, with two living people or the murder behind it.
spec fn could_overhear(case: Mystery, guest: Guest, slot: Slot) -> Bool {
  door = case.open_doors.first_where(open => is_beside(open, case, guest, slot)) else return false
  case.evening.occupants(slot, door.source).size >= 2
    and not (door.source == case.scene() and slot > case.evening.death)
}

// Whether this is a full and true account of a half hour: the guest's room and all who were in it,
// and then all that they could overhear.
pub spec fn is_whole_truth(told: [Fact], case: Mystery, guest: Guest, slot: Slot) -> Bool {
  is_full = match told {
    [:company(_, _, _)] => not could_overhear(case, guest, slot)
    [:company(_, _, _), :cry(_)] => true
    [:company(_, _, _), :voices(heard, people)] =>
      people == case.evening.occupants(slot, heard.source)
    else => false
  }

  is_full and every fact in told {
    holds(fact, case.evening) and was_witnessed(fact, case, guest, slot)
  }
}

// What a guest saw in one half hour, and then anything that they overheard.
pub fn memories(case: Mystery, guest: Guest, slot: Slot) -> List<Fact> {
  claim is_whole_truth(result, case, guest, slot)

  room = case.evening.room_of(guest, slot)
  seen: Fact = :company(slot, room, case.evening.occupants(slot, room))
  if overheard(case, guest, slot) is some(heard) { [seen, heard] } else { [seen] }
}

fn overheard(case: Mystery, guest: Guest, slot: Slot) -> Fact? {
  claim (result is not none) == could_overhear(case, guest, slot)
  claim if result is some(fact) {
    holds(fact, case.evening) and was_witnessed(fact, case, guest, slot)
  }

  from = case.evening.room_of(guest, slot)
  door =
    try case.open_doors.first_where(each_door => each_door.slot == slot and each_door.from == from)
  heard = Earshot { slot, listener: guest, from, source: door.source }
  if door.source == case.scene() and slot >= case.evening.death {
    return if slot == case.evening.death { :cry(heard) } else { none }
  }

  talkers = case.evening.occupants(slot, door.source)
  if talkers.size >= 2 { :voices(heard, talkers) } else { none }
}

pub type Stance = honest | lying(Room) | silent

// An innocent guest comes clean when caught. The killer tries a second story, and then says
// nothing.
pub fn stance(case: Mystery, guest: Guest, slot: Slot, times_caught: Size) -> Stance {
  lie = case.lie_at(guest, slot) else return :honest
  if times_caught == 0 { return :lying(lie.cover) }
  if guest != case.killer { return :honest }
  if times_caught == 1 { :lying(case.second_cover) } else { :silent }
}

// Whether a guest has a secret at this time, and hasn't given it up. The killer never does.
pub spec fn is_hiding(case: Mystery, guest: Guest, slot: Slot, times_caught: Size) -> Bool {
  (any lie in case.lies { lie.guest == guest and lie.slot == slot })
    and (times_caught == 0 or guest == case.killer)
}

// What a guest says about one half hour. A liar keeps back what they overheard, since it would give
// away where they were.
pub fn story(case: Mystery, guest: Guest, slot: Slot, times_caught: Size) -> List<Fact> {
  claim every fact in result {
    is_claim_of_solitude(fact, guest)
      or (holds(fact, case.evening) and was_witnessed(fact, case, guest, slot))
  }

  // A guest with nothing to hide, or nothing more, tells the whole truth.
  claim if not is_hiding(case, guest, slot, times_caught) {
    is_whole_truth(result, case, guest, slot)
  }

  // Only the killer refuses to answer, about the time of the murder, once caught twice.
  claim result.is_empty()
    == (guest == case.killer and slot == case.evening.death and times_caught >= 2)

  // Otherwise a guest who's hiding something says one thing, which is false: that they were alone.
  claim if is_hiding(case, guest, slot, times_caught) and not result.is_empty() {
    result is [lie]
      and is_claim_of_solitude(lie, guest)
      and lie.slot() == slot
      and not holds(lie, case.evening)
  }

  match stance(case, guest, slot, times_caught) {
    :honest => memories(case, guest, slot)
    :lying(cover) => [:company(slot, cover, [guest])]
    :silent => []
  }
}

// Any two things that a guest says could both be true, unless they were caught in between.
pub proof fn stories_agree(
  case: Mystery,
  guest: Guest,
  a: Fact,
  a_caught: Size,
  b: Fact,
  b_caught: Size,
) {
  require story(case, guest, a.slot(), a_caught).has(a)
    and story(case, guest, b.slot(), b_caught).has(b)
  require a.slot() != b.slot() or a_caught == b_caught

  claim not clash(a, b)

  lie = if holds(a, case.evening) { b } else { a }
  if not holds(lie, case.evening) and lie is :company(slot, cover, _) {
    prove holds(a, as_told(case, guest, slot, cover))
    prove holds(b, as_told(case, guest, slot, cover))
  }
}

// An evening in which a lie is true. It's the real one, but for the half hour that the liar spends
// alone in `cover`, while everybody else is at the scene.
spec fn as_told(case: Mystery, guest: Guest, slot: Slot, cover: Room) -> Evening {
  var evening = case.evening
  evening.rooms[slot] = [case.scene(); person_count]
  evening.rooms[slot][Int(guest)] = cover
  evening
}

pub fn surgeon_report(case: Mystery) -> Fact {
  claim holds(result, case.evening)

  :body(case.scene(), case.earliest, case.latest)
}

// Whether a fact is a guest's trace in this room, or a servant's note that it was empty.
pub spec fn is_clue_in(room: Room, fact: Fact, case: Mystery) -> Bool {
  holds(fact, case.evening) and match fact {
    :trace(slot, place, guest) => place == room and case.traces.has((guest, slot))
    :company(slot, place, []) => place == room and case.rounds.has((slot, room))
    else => false
  }
}

// What any search of a room turns up.
pub fn clues(case: Mystery, room: Room) -> List<Fact> {
  claim every fact: Fact { result.has(fact) == is_clue_in(room, fact, case) }

  var found = List<Fact>()
  for (guest, slot) in case.traces {
    if case.evening.room_of(guest, slot) == room { found.push(:trace(slot, room, guest)) }
  }

  for (slot, visited) in case.rounds {
    if visited == room and empty_room(case, slot, room) is some(fact) { found.push(fact) }
  }

  found
}

fn empty_room(case: Mystery, slot: Slot, room: Room) -> Fact? {
  claim if result is some(fact) { holds(fact, case.evening) }

  is_empty = Person.all.all(person => case.evening.room_of(person, slot) != room)
  if is_empty { :company(slot, room, []) } else { none }
}

pub fn trail(case: Mystery, room: Room) -> Trail? {
  claim trail_holds(result, room, case.evening)

  // The killer can't have gone back through the locked door.
  claim if room == case.scene() { result is none | some(:gone) }

  match (room == case.weapon_home(), room == case.weapon_cache()) {
    (true, true) => :put_back
    (true, false) => :gone
    (false, true) => :left_here
    (false, false) => none
  }
}

// Following the weapon never leads away from the killer, who owns up to being in both of its rooms.
pub proof fn killer_admits_to_trail(case: Mystery, room: Room, times_caught: Size) {
  claim if trail(case, room) is some(:gone | :put_back) {
    story(case, case.killer, case.evening.death - 1, times_caught) is [:company(_, place, _), ..]
      and place == room
  }

  claim if trail(case, room) is some(:left_here | :put_back) {
    story(case, case.killer, case.evening.death + 1, times_caught) is [:company(_, place, _), ..]
      and place == room
  }
}

// The room in which a guest who's caught says that they really were.
pub fn confessed_room(case: Mystery, lie: Lie) -> Room {
  if lie.guest == case.killer {
    case.second_cover
  } else {
    case.evening.room_of(lie.guest, lie.slot)
  }
}

// What a search of the confessed room finds, once you know where to look. It bears out a true
// confession, and gives the lie to a false one.
pub fn follow_up(case: Mystery, lie: Lie) -> Fact? {
  claim if result is some(fact) { holds(fact, case.evening) }

  if lie.secret.is_shared { return none }
  room = confessed_room(case, lie)
  if lie.guest == case.killer {
    empty_room(case, lie.slot, room)
  } else {
    :trace(lie.slot, room, lie.guest)
  }
}

// The move that turns up a piece of the dossier.
pub fn move_for(piece: Piece) -> Move? {
  match piece {
    :gossip(speaker, subject, _) => :ask_about(speaker, subject)
    :paper(room, _, _) => :search(room)
    :quarrel(_, _, _) => none
  }
}

// What a fact gives away of the grudges, if it's an overheard quarrel.
pub fn quarrel_in(fact: Fact, case: Mystery) -> Piece? {
  :voices(heard, people) = fact else return none
  guest = try facts.quarreler(people)
  :quarrel(heard.listener, guest, case.grudge(guest))
}
