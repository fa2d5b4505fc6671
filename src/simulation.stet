// Plays out an evening. The killer and the guests with secrets keep their appointments, and
// everyone else drifts from room to room, drawn by habit and by company.
import random { Rng }
import ./evidence/cast { Guest, Person, guests, person_count, victim }
import ./evidence/facts { Evening }
import ./evidence/motives { Grudge }
import ./evidence/house { Room, Slot, slot_count }
import ./evidence/moves { Secret }
import ./level { Level }
import ./mystery { Lie, Mystery, OpenDoor }

// Nobody joins a party of this size, so any party fits in a cell of the notebook.
const largest_party = 4

// These people have the room to themselves.
data Appointment { slot: Slot, room: Room, people: List<Person> }

data Plot { guests: List<Guest>, slot: Slot, room: Room, secret: Secret }

// The case needn't be solvable.
pub fn simulate_case(edit rng: Rng, level: Level) -> Mystery {
  earliest: Slot = rng.between(1, slot_count - 1 - level.window)
  latest: Slot = earliest + level.window - 1
  death: Slot = rng.between(earliest, latest)
  scene = pick(edit rng, Room.all.filter(room => room != :hall))
  killer = pick(edit rng, guests)
  plots = hatch_plots(edit rng, level, killer, scene, earliest, latest)

  murder = Appointment { slot: death, room: scene, people: [killer, victim] }
  var appointments: List<Appointment> = [murder]
  for plot in plots {
    people = Person.all.filter(person => plot.guests.any(guest => guest == person))
    appointments.push(Appointment { slot: plot.slot, room: plot.room, people })
  }

  evening = play_out(edit rng, murder, appointments)

  var lies = List<Lie>()
  for plot in plots {
    for guest in plot.guests {
      cover = choose_cover(edit rng, guest, [plot.room, scene])
      lies.push(Lie { guest, slot: plot.slot, cover, secret: plot.secret })
    }
  }

  cover = choose_cover(edit rng, killer, [scene])
  secret = pick(edit rng, Secret.all.filter(each_secret => not each_secret.is_shared))
  lies.push(Lie { guest: killer, slot: death, cover, secret })

  // By the time of the second story, the killer has heard where the others were.
  empty_rooms = Room.all.filter(room => evening.occupants(death, room).is_empty())
  second_cover = pick(edit rng, empty_rooms.filter(room => room != cover and room != :hall))

  var grudges = Grudge.all
  rng.shuffle(edit grudges)

  Mystery {
    evening,
    killer,
    earliest,
    latest,
    second_cover,
    open_doors: leave_doors_open(edit rng, evening),
    traces: leave_traces(edit rng, evening, lies),
    rounds: make_rounds(edit rng, lies),
    lies,
    grudges,
  }
}

fn pick<T: Copy>(edit rng: Rng, choices: [T]) -> T {
  rng.choice(choices) else panic("the house has more rooms than the evening can fill")
}

// Gives secrets to the innocent. Most fall when the victim could have died, and some don't.
fn hatch_plots(
  edit rng: Rng,
  level: Level,
  killer: Guest,
  scene: Room,
  earliest: Slot,
  latest: Slot,
) -> List<Plot> {
  var liars = rng.sample(guests.filter(guest => guest != killer), level.liars)
  var plots = List<Plot>()
  for secret in rng.sample(Secret.all, Secret.all.size) {
    needed = if secret.is_shared { 2 } else { 1 }
    if liars.size < needed { continue }

    slot: Slot = if rng.chance(0.75) {
      rng.between(earliest, latest)
    } else {
      rng.below(slot_count)
    }

    free_rooms = Room.all.filter(room => {
      room != scene and room != :hall and not plots.any(plot => plot.room == room)
    })

    room = pick(edit rng, free_rooms)
    plots.push(Plot { guests: liars.split_off(liars.size - needed), slot, room, secret })
  }

  plots
}

fn play_out(edit rng: Rng, murder: Appointment, appointments: [Appointment]) -> Evening {
  // Everyone starts from the dinner table.
  var previous = [Room.dining; person_count]
  var evening = Evening { rooms: [previous; slot_count], death: murder.slot }
  for slot in 0..slot_count {
    var places: [Room?; person_count] = [none; person_count], closed = List<Room>()
    for appointment in appointments {
      if appointment.slot != slot { continue }
      closed.push(appointment.room)
      for person in appointment.people { places[Int(person)] = appointment.room }
    }

    if slot > murder.slot {
      closed.push(murder.room)
      places[Int(victim)] = murder.room
    }

    for person in rng.sample(Person.all, person_count) {
      room =
        places[Int(person)] else wander(edit rng, person, previous[Int(person)], places, closed)
      places[Int(person)] = room
      evening.rooms[slot][Int(person)] = room
    }

    previous = evening.rooms[slot]
  }

  evening
}

// `places` has the rooms of those who have already chosen.
fn wander(edit rng: Rng, person: Person, from: Room, places: [Room?], closed: [Room]) -> Room {
  weights = Room.all.map(room => {
    party = places.count(place => place == some(room))
    if closed.has(room) or party >= largest_party { return 0.0 }

    // The next room is one that's in earshot, so the baize door doesn't bring a room nearer. It was
    // added to the plan later, and counting it here would change the evenings that saves hold.
    nearness = if room == from { 4.0 } else if room.is_in_earshot_of(from) { 3.0 } else { 1.0 }
    habit = if person.haunts.has(room) { 3.0 } else { 1.0 }
    company = if party > 0 { 4.0 } else { 1.0 }
    nearness * habit * company
  })

  Room.all[rng.weighted(weights) else panic("seven people can't fill the house")]
}

// A liar names a room where they're often found, without knowing who was really in it.
fn choose_cover(edit rng: Rng, guest: Guest, avoided: [Room]) -> Room {
  rooms = Room.all.list() + guest.haunts.list() + guest.haunts.list()
  pick(edit rng, rooms.filter(room => not avoided.has(room)))
}

// At most one door of each room stands open at a time. The victim's voice carries furthest.
fn leave_doors_open(edit rng: Rng, evening: Evening) -> List<OpenDoor> {
  var open_doors = List<OpenDoor>()
  for slot in 0..slot_count {
    for from in Room.all {
      source = pick(edit rng, Room.all.filter(room => room.is_in_earshot_of(from)))
      chance = if source == evening.room_of(victim, slot) { 0.8 } else { 0.25 }
      if rng.chance(chance) { open_doors.push(OpenDoor { slot, from, source }) }
    }
  }

  open_doors
}

// Guests on their own ring for drinks and write notes. Those with something to hide are careful.
fn leave_traces(edit rng: Rng, evening: Evening, lies: [Lie]) -> List<(Guest, Slot)> {
  var traces = List<(Guest, Slot)>()
  for slot in 0..slot_count {
    for guest in guests {
      if lies.any(lie => lie.guest == guest and lie.slot == slot) { continue }
      is_alone = evening.occupants(slot, evening.room_of(guest, slot)).size == 1
      if rng.chance(if is_alone { 0.4 } else { 0.04 }) { traces.push((guest, slot)) }
    }
  }

  traces
}

// A servant looks into one room each half hour. Luck is on the player's side, so one has often
// looked into a room that a liar names.
fn make_rounds(edit rng: Rng, lies: [Lie]) -> List<(Slot, Room)> {
  var rounds = List<(Slot, Room)>()
  for slot in 0..slot_count {
    if rng.chance(0.6) { rounds.push((slot, pick(edit rng, Room.all))) }
  }

  for lie in lies {
    if rng.chance(0.7) { rounds.push_unique((lie.slot, lie.cover)) }
  }

  rounds
}
