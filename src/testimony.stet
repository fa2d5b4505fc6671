// What the guests remember and say, and what the rooms give away. It all comes from the evening.
import ./evidence/cast { Guest, Person }
import ./evidence/facts { Earshot, Evening, Fact, holds, is_claim_of_solitude }
import ./evidence/house { Room, Slot }
import ./mystery { Lie, Mystery }

// Whether a guest was placed to know a fact: it's about their own room, or the one next door.
spec fn was_witnessed(fact: Fact, guest: Guest, slot: Slot, evening: Evening) -> Bool {
  match fact {
    :company(at, room, _) => at == slot and room == evening.room_of(guest, slot)
    :voices(heard, _) | :cry(heard) => heard.slot == slot
      and heard.listener == guest
      and evening.room_of(guest, slot).adjoins(heard.source)
    :trace(_, _, _) | :body(_, _, _) => false
  }
}

// What a guest saw in one half hour, and then anything that they overheard.
pub fn memories(case: Mystery, guest: Guest, slot: Slot) -> List<Fact> {
  claim result.size >= 1
  claim every fact in result { holds(fact, case.evening) }
  claim every fact in result { was_witnessed(fact, guest, slot, case.evening) }

  room = case.evening.room_of(guest, slot)
  seen: Fact = :company(slot, room, case.evening.occupants(slot, room))
  if overheard(case, guest, slot) is some(heard) { [seen, heard] } else { [seen] }
}

fn overheard(case: Mystery, guest: Guest, slot: Slot) -> Fact? {
  claim if result is some(fact) {
    holds(fact, case.evening) and was_witnessed(fact, guest, slot, case.evening)
  }

  from = case.evening.room_of(guest, slot)
  door =
    try case.open_doors.first_where(each_door => each_door.slot == slot and each_door.from == from)
  heard = Earshot { slot, listener: guest, from, source: door.source }
  if door.source == case.scene() and slot >= case.evening.death {
    return if slot == case.evening.death { :cry(heard) } else { none }
  }

  talkers = case.evening.occupants(slot, door.source)
  if talkers.size >= 2 { :voices(heard, talkers) } else { none }
}

pub type Stance = honest | lying(Room) | silent

// An innocent guest comes clean when caught. The killer tries a second story, and then says
// nothing.
pub fn stance(case: Mystery, guest: Guest, slot: Slot, times_caught: Int) -> Stance {
  lie = case.lie_at(guest, slot) else return :honest
  if times_caught == 0 { return :lying(lie.cover) }
  if guest != case.killer { return :honest }
  if times_caught == 1 { :lying(case.second_cover) } else { :silent }
}

// What a guest says about one half hour. A liar keeps back what they overheard, since it would give
// away where they were.
pub fn story(case: Mystery, guest: Guest, slot: Slot, times_caught: Int) -> List<Fact> {
  claim every fact in result {
    is_claim_of_solitude(fact, guest)
      or (holds(fact, case.evening) and was_witnessed(fact, guest, slot, case.evening))
  }

  match stance(case, guest, slot, times_caught) {
    :honest => memories(case, guest, slot)
    :lying(cover) => [:company(slot, cover, [guest])]
    :silent => []
  }
}

pub fn surgeon_report(case: Mystery) -> Fact {
  claim holds(result, case.evening)

  :body(case.scene(), case.earliest, case.latest)
}

// What any search of a room turns up.
pub fn clues(case: Mystery, room: Room) -> List<Fact> {
  claim every fact in result { holds(fact, case.evening) }

  var found = List<Fact>()
  for (guest, slot) in case.traces {
    if case.evening.room_of(guest, slot) == room { found.push(:trace(slot, room, guest)) }
  }

  for (slot, visited) in case.rounds {
    if visited == room and empty_room(case, slot, room) is some(fact) { found.push(fact) }
  }

  found
}

fn empty_room(case: Mystery, slot: Slot, room: Room) -> Fact? {
  claim if result is some(fact) { holds(fact, case.evening) }

  is_empty = Person.all.all(person => case.evening.room_of(person, slot) != room)
  if is_empty { :company(slot, room, []) } else { none }
}

// The room in which a guest who's caught says that they really were.
pub fn confessed_room(case: Mystery, lie: Lie) -> Room {
  if lie.guest == case.killer {
    case.second_cover
  } else {
    case.evening.room_of(lie.guest, lie.slot)
  }
}

// What a search of the confessed room finds, once you know where to look. It bears out a true
// confession, and gives the lie to a false one.
pub fn follow_up(case: Mystery, lie: Lie) -> Fact? {
  claim if result is some(fact) { holds(fact, case.evening) }

  if lie.secret.is_shared { return none }
  room = confessed_room(case, lie)
  if lie.guest == case.killer {
    empty_room(case, lie.slot, room)
  } else {
    :trace(lie.slot, room, lie.guest)
  }
}
