// What can be said about an evening, what it means, and when two such things can't both be true.
pub module

import ./cast { Guest, Person, person_count, victim }
import ./house { Room, Slot, slot_count }

// One way that the evening could have gone. After his death, the victim's room is his body's.
pub data Evening { rooms: [[Room; person_count]; slot_count], death: Slot }

pub fn Evening.room_of(self, person: Person, slot: Slot) -> Room { @rooms[slot][Int(person)] }

pub fn Evening.occupants(self, slot: Slot, room: Room) -> List<Person> {
  claim every person: Person { result.has(person) == (@room_of(person, slot) == room) }

  Person.all.filter(person => @room_of(person, slot) == room)
}

// The killer was alone with the victim when he died.
pub fn is_murderer(guest: Guest, evening: Evening) -> Bool {
  scene = evening.room_of(victim, evening.death)
  cast.guests.all(other => (evening.room_of(other, evening.death) == scene) == (other == guest))
}

// A guest in the room `from` hears something in the room `source`.
pub data Earshot { slot: Slot, listener: Guest, from: Room, source: Room }

pub type Fact =
  | company(Slot, Room, List<Person>)  // These people were in the room, and nobody else.
  | trace(Slot, Room, Guest)           // This guest was in the room, perhaps with others.
  | voices(Earshot, List<Person>)      // These people were heard talking.
  | cry(Earshot)                       // The victim was heard to die.
  | body(Room, Slot, Slot)             // He died here, in one of the slots from first to last.

// The meaning of a fact. Whoever is seen or heard is alive.
pub spec fn holds(fact: Fact, evening: Evening) -> Bool {
  match fact {
    :company(slot, room, people) => (every person: Person {
      people.has(person) == (evening.room_of(person, slot) == room)
    }) and (not people.has(victim) or slot <= evening.death)
    :trace(slot, room, guest) => evening.room_of(guest, slot) == room
    :voices(heard, people) => evening.room_of(heard.listener, heard.slot) == heard.from
      and (every person in people { evening.room_of(person, heard.slot) == heard.source })
      and (not people.has(victim) or heard.slot <= evening.death)
    :cry(heard) => evening.room_of(heard.listener, heard.slot) == heard.from
      and evening.death == heard.slot
      and died_in(heard.source, evening)
    :body(room, first, last) => first <= evening.death <= last and died_in(room, evening)
  }
}

// The body is never moved.
pub spec fn died_in(room: Room, evening: Evening) -> Bool {
  every slot: Slot {
    slot < evening.death or evening.room_of(victim, slot) == room
  }
}

// What a search shows of the weapon. It doesn't say who or when, so it isn't a Fact.
pub type Trail = gone | left_here | put_back

pub data Find { room: Room, trail: Trail }

// The meaning of a find, which is just what its words say: the killer was in the room the half hour
// before the murder, the half hour after, or both. It doesn't say where the killer wasn't.
pub spec fn find_holds(find: Find, killer: Guest, evening: Evening) -> Bool {
  was_there_before = evening.death > 0 and evening.room_of(killer, evening.death - 1) == find.room
  was_there_after =
    evening.death < slot_count - 1 and evening.room_of(killer, evening.death + 1) == find.room
  match find.trail {
    :gone => was_there_before
    :left_here => was_there_after
    :put_back => was_there_before and was_there_after
  }
}

// What a room should show of the weapon, if anything, from whether the murderer was there the half
// hour before the murder, and the half hour after.
pub spec fn trail_holds(trail: Trail?, room: Room, evening: Evening) -> Bool {
  0 < evening.death < slot_count - 1 and every guest: Guest {
    if is_murderer(guest, evening) {
      holds(:trace(evening.death - 1, room, guest), evening) == (trail is some(:gone | :put_back))
        and holds(:trace(evening.death + 1, room, guest), evening)
          == (trail is some(:left_here | :put_back))
    }
  }
}

// The slot that a fact is about. For the body, it's the first in which he could have died.
pub fn Fact.slot(self) -> Slot {
  match self {
    :company(slot, _, _) | :trace(slot, _, _) | :body(_, slot, _) => slot
    :voices(heard, _) | :cry(heard) => heard.slot
  }
}

// The only shape that a lie takes.
pub fn is_claim_of_solitude(fact: Fact, guest: Guest) -> Bool {
  fact is :company(_, _, people) and people.size == 1 and people[0] == guest
}

// Any guest who's left alone with the victim has it out with him.
pub fn quarreler(people: [Person]) -> Guest? {
  if people is [person, other] and other == victim { Guest.of(person) } else { none }
}

// The room that the fact puts this person in at this time, if it does.
pub fn Fact.room_of(self, person: Person, slot: Slot) -> Room? {
  claim if result is some(room) {
    every evening: Evening {
      if holds(self, evening) { evening.room_of(person, slot) == room }
    }
  }

  match self {
    :company(at, room, people) if at == slot and people.has(person) => room
    :trace(at, room, guest) if at == slot and guest == person => room
    :voices(heard, _) | :cry(heard) if heard.slot == slot and heard.listener == person => heard.from
    :voices(heard, people) if heard.slot == slot and people.has(person) => heard.source
    :cry(heard) if heard.slot <= slot and person == victim => heard.source
    :body(room, _, last) if last <= slot and person == victim => room
    else => none
  }
}

// Whether the fact leaves it open that this person was in this room at this time.
fn Fact.allows(self, person: Person, slot: Slot, room: Room) -> Bool {
  match self {
    :company(at, place, people) => at != slot or people.has(person) == (room == place)
    :trace(at, place, guest) => at != slot or person != guest or room == place
    :voices(heard, people) => heard.allows(person, slot, room)
      and (slot != heard.slot or not people.has(person) or room == heard.source)
    :cry(heard) => heard.allows(person, slot, room)
      and (person != victim or slot < heard.slot or room == heard.source)
    :body(place, _, last) => person != victim or slot < last or room == place
  }
}

// Whether the fact may say anything of where people were at this time.
fn Fact.bears_on(self, slot: Slot) -> Bool {
  claim if not result {
    every person: Person {
      every room: Room { @allows(person, slot, room) }
    }
  }

  match self {
    :company(_, _, _) | :trace(_, _, _) | :voices(_, _) => @slot() == slot
    :cry(_) | :body(_, _, _) => @latest_death() <= slot
  }
}

fn Earshot.allows(self, person: Person, slot: Slot, room: Room) -> Bool {
  slot != @slot or person != @listener or room == @from
}

fn Fact.earliest_death(self) -> Slot {
  match self {
    :company(_, _, people) | :voices(_, people) => if people.has(victim) { @slot() } else { 0 }
    :trace(_, _, _) => 0
    :cry(_) | :body(_, _, _) => @slot()
  }
}

fn Fact.latest_death(self) -> Slot {
  match self {
    :company(_, _, _) | :trace(_, _, _) | :voices(_, _) => slot_count - 1
    :cry(heard) => heard.slot
    :body(_, _, last) => last
  }
}

// Whether two facts can't both be true: they leave no time for the death, or no room for someone.
pub fn clash(a: Fact, b: Fact) -> Bool {
  claim result == not any evening: Evening { holds(a, evening) and holds(b, evening) }

  if max(a.earliest_death(), b.earliest_death()) > min(a.latest_death(), b.latest_death()) {
    return true
  }

  for slot in 0..slot_count {
    if not a.bears_on(slot) and not b.bears_on(slot) { continue }
    if Person.all.any(person => room_for(a, b, person, slot) is none) { return true }
  }

  proof both_hold(a, b)
  false
}

fn room_for(a: Fact, b: Fact, person: Person, slot: Slot) -> Room? {
  claim if result is some(room) {
    a.allows(person, slot, room) and b.allows(person, slot, room)
  }

  claim if result is none {
    every room: Room {
      not (a.allows(person, slot, room) and b.allows(person, slot, room))
    }
  }

  Room.all.first_where(room => a.allows(person, slot, room) and b.allows(person, slot, room))
}

// Whether there's an evening in which all of these are true. That can fail though no two clash, as
// when they leave somebody no room between them.
pub fn can_all_hold(facts: [Fact]) -> Bool {
  claim result == any evening: Evening {
    every fact in facts { holds(fact, evening) }
  }

  deadline = facts.min_by(fact => fact.latest_death()) else {
    proof nothing_to_hold(facts, reconciled(facts, 0))
    return true
  }

  if facts.any(fact => fact.earliest_death() > deadline.latest_death()) { return false }

  for slot in 0..slot_count {
    relevant = facts.filter(fact => fact.bears_on(slot))
    if Person.all.any(person => room_for_all(relevant, person, slot) is none) { return false }
  }

  proof all_hold(facts, deadline)
  true
}

fn room_for_all(facts: [Fact], person: Person, slot: Slot) -> Room? {
  claim if result is some(room) {
    every fact in facts { fact.allows(person, slot, room) }
  }

  claim if result is none {
    every room: Room {
      any fact in facts { not fact.allows(person, slot, room) }
    }
  }

  claim every evening: Evening {
    if every fact in facts { holds(fact, evening) } { result is not none }
  } by {
    prove every fact in facts { fact.allows(person, slot, evening.room_of(person, slot)) }
  }

  Room.all.first_where(room => facts.all(fact => fact.allows(person, slot, room)))
}

// An evening in which everyone is in a room that all of the facts allow, if there is one.
spec fn reconciled(facts: [Fact], death: Slot) -> Evening {
  claim result.death == death
  claim every person: Person {
    every slot: Slot {
      result.room_of(person, slot) == (room_for_all(facts, person, slot) else :hall)
    }
  }

  Evening {
    rooms: [
      placement(facts, 0),
      placement(facts, 1),
      placement(facts, 2),
      placement(facts, 3),
      placement(facts, 4),
      placement(facts, 5),
      placement(facts, 6),
      placement(facts, 7),
    ],
    death,
  }
}

spec fn placement(facts: [Fact], slot: Slot) -> [Room; person_count] {
  claim every person: Person {
    result[Int(person)] == (room_for_all(facts, person, slot) else :hall)
  }

  [
    room_for_all(facts, :ashby, slot) else :hall,
    room_for_all(facts, :blythe, slot) else :hall,
    room_for_all(facts, :crane, slot) else :hall,
    room_for_all(facts, :dacre, slot) else :hall,
    room_for_all(facts, :ellis, slot) else :hall,
    room_for_all(facts, :frost, slot) else :hall,
    room_for_all(facts, :vane, slot) else :hall,
  ]
}

// The victim lives as long as he can, which is until the `deadline` says that he was dead.
proof fn all_hold(facts: [Fact], deadline: Fact) {
  require facts.has(deadline)
  require every fact in facts {
    fact.earliest_death() <= deadline.latest_death() <= fact.latest_death()
  }

  require every slot: Slot {
    every person: Person { room_for_all(facts, person, slot) is not none }
  }

  claim every fact in facts { holds(fact, reconciled(facts, deadline.latest_death())) } by {
    allowed_evening_holds(fact, deadline, reconciled(facts, deadline.latest_death()))
  }
}

// With no facts, any evening will do.
proof fn nothing_to_hold(facts: [Fact], _example: Evening) {
  require facts.is_empty()

  claim any evening: Evening {
    every fact in facts { holds(fact, evening) }
  }
}

proof fn both_hold(a: Fact, b: Fact) {
  require max(a.earliest_death(), b.earliest_death()) <= min(a.latest_death(), b.latest_death())
  require every slot: Slot {
    every person: Person { room_for(a, b, person, slot) is not none }
  }

  claim any evening: Evening { holds(a, evening) and holds(b, evening) }

  if a.latest_death() < b.latest_death() { all_hold([a, b], a) } else { all_hold([a, b], b) }
}

proof fn allowed_evening_holds(fact: Fact, other: Fact, evening: Evening) {
  require evening.death == min(fact.latest_death(), other.latest_death())
  require fact.earliest_death() <= evening.death
  require every slot: Slot {
    every person: Person {
      fact.allows(person, slot, evening.room_of(person, slot))
        and other.allows(person, slot, evening.room_of(person, slot))
    }
  }

  claim holds(fact, evening)
}
