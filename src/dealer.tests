import ./evidence/cast { Guest, Person, guests, victim }
import ./evidence/detective
import ./evidence/facts { Fact }
import ./evidence/house { Room, Slot }
import ./evidence/motives
import ./evidence/moves { Move }
import ./finale { Finale }
import ./inquiry { Inquiry }
import ./testimony

// A plain model of the player's reasoning, which doesn't use `clash` or the notebook's deductions.
fn is_placed_away(fact: Fact, person: Person, slot: Slot, scene: Room) -> Bool {
  match fact {
    :company(at, room, people) => at == slot and room != scene and people.has(person)
    :trace(at, room, guest) => at == slot and room != scene and guest == person
    :voices(heard, people) =>
      heard.slot == slot and (heard.listener == person or people.has(person))
    :cry(heard) => heard.slot == slot and heard.listener == person
    :body(_, _, _) => false
  }
}

fn shows_another_time(fact: Fact, slot: Slot, scene: Room) -> Bool {
  match fact {
    :company(at, _, people) if people.has(victim) => at >= slot
    :company(at, room, _) => at >= slot and room == scene
    :trace(_, _, _) => false
    :voices(heard, people) => heard.slot >= slot and people.has(victim)
    :cry(heard) => heard.slot != slot
    :body(_, first, last) => slot < first or slot > last
  }
}

fn lacks_alibi(solved: Inquiry, guest: Guest) -> Bool {
  scene = solved.notebook.scene
  believed = solved.notebook.notes.filter(note => {
    note.speaker is none or note.fact is not :company(_, _, [_])
  })

  for slot in 0..house.slot_count {
    is_excluded = believed.any(note => {
      shows_another_time(note.fact, slot, scene)
        or is_placed_away(note.fact, guest, slot, scene)
        or (note.fact is :trace(at, room, other)
          and at == slot
          and room == scene
          and other != guest)
        or (note.fact is :voices(heard, _) and heard.slot >= slot and heard.source == scene)
        or (note.fact is :voices(heard, _) and heard.slot >= slot and heard.from == scene)
        or (note.fact is :company(at, room, _) and at == slot and room == scene)
    })

    if not is_excluded { return true }
  }

  false
}

test "a dealt case leaves only the killer without an alibi, and takes a confession to solve" {
  set_time_limit(120s)
  level = each(Level.all)
  var killers = Set<Guest>()
  for number in 1..=40 {
    case = deal(CaseId { level, number })
    solved = solve(case, level) else panic("it was vetted")
    expect solved.minutes < 360 and not solved.caught.is_empty()
    expect guests.filter(guest => lacks_alibi(solved, guest)) == [case.killer]
    killers.add(case.killer)
  }

  expect killers.size == guests.size
}

test "any number deals a case, and always the same one" (id: CaseId) {
  set_time_limit(120s)
  expect deal(id) == deal(id)
}

// Confronts a guest, and searches the room that any confession names.
fn confront(edit night: Inquiry, challenge: Move) {
  if night.play(challenge) is :confessed(secret, room, _) and not secret.is_shared {
    _ = night.play(:search(room))
  }
}

// Every challenge that would catch somebody out, in the order of the notebook.
fn telling_challenges(night: Inquiry) -> List<Move> {
  var found = List<Move>()
  for a, note in night.notebook.notes {
    guest = note.speaker else continue
    if testimony.memories(night.case, guest, note.fact.slot()).has(note.fact) { continue }
    for b in night.notebook.clashes_with(note) { found.push(:challenge(a, b)) }
  }

  found
}

test "a case can still be proved after the second of two liars who claim one room is caught" {
  id = each(
    CaseId { level: :superintendent, number: 55 },
    CaseId { level: :inspector, number: 1122 },
  )
  case = find_case(id, tried => is_solvable(tried, id.level, spare_minutes: 0))
    else panic("a dealt case is solvable")
  var night = Inquiry.new(each(case, deal(id)))
  for move in detective.groundwork(night.notebook) { _ = night.play(move) }
  while telling_challenges(night).last() is some(move) { confront(edit night, move) }
  expect night.is_proved()
}

// Any evening, but leaning toward liars who get in each other's way.
fn draw_case(edit rng: random.Rng, level: Level) -> Mystery {
  loop {
    case = simulation.simulate_case(edit rng, level)
    is_tangled = case.lies.any(a => {
      case.lies.any(b => a != b and a.slot == b.slot and a.cover == b.cover)
        and not case.rounds.has((a.slot, a.cover))
    })

    if is_tangled or rng.chance(0.005) { return case }
  }
}

// A player who asks and searches in any order, and confronts any liar at any point.
fn play_in_any_order(edit rng: random.Rng, case: Mystery) -> Inquiry {
  var night = Inquiry.new(case)
  var to_do = detective.groundwork(night.notebook)
  rng.shuffle(edit to_do)
  for move in to_do {
    _ = night.play(move)
    if rng.chance(0.1) and rng.choice(telling_challenges(night)) is some(challenge) {
      confront(edit night, challenge)
    }
  }

  while not night.is_morning() and rng.choice(telling_challenges(night)) is some(challenge) {
    confront(edit night, challenge)
  }

  night
}

test "any case that could be dealt is proved by morning, in any order of play" (seed: Int) {
  set_time_limit(120s)
  var rng = random.new(seed)
  for level in Level.all {
    for _ in 0..8 {
      case = draw_case(edit rng, level)
      if not is_solvable(case, level, spare_minutes: 0) { continue }

      for _ in 0..4 {
        night = play_in_any_order(edit rng, case)
        expect Finale { night, accused: case.killer }.verdict() == :closed
      }
    }
  }
}

test "questions and searches leave two suspects, where the weapon or a ✓ once left one" {
  (level, number) = each(
    (Level.constable, 1),
    (Level.constable, 4),
    (Level.constable, 5),
    (Level.inspector, 19),
    (Level.inspector, 30),
    (Level.superintendent, 5),
    (Level.superintendent, 18),
  )
  var night = Inquiry.new(deal(CaseId { level, number }))
  for slot in night.case.earliest - 1..=night.case.latest + 1 {
    for guest in guests { _ = night.play(:ask_time(guest, slot)) }
  }

  for room in Room.all { _ = night.play(:search(room)) }
  expect night.notebook.suspects(:everything).size >= 2
  expect Finale { night, accused: night.case.killer }.verdict() == :lucky
}

// These numbers once dealt cases in which a ✓ ruled out a time of death, and left too few.
test "a level's fewest suspects are counted with each ✓" {
  (level, number, fewest) = each((Level.inspector, 94, 3), (Level.superintendent, 22, 4))
  var night = Inquiry.new(deal(CaseId { level, number }))
  for move in detective.groundwork(night.notebook) { _ = night.play(move) }
  expect night.notebook.suspects(:all_but_weapon).size >= fewest
}

// The clock doesn't leave time for quite everything, so each game leaves out something else.
test "a dealt case isn't proved by any night of questions and searches" (id: CaseId, seed: Int) {
  set_time_limit(120s)
  var rng = random.new(seed), moves = Room.all.map(room => Move.search(room))
  for guest in guests {
    for slot in 0..house.slot_count { moves.push(:ask_time(guest, slot)) }
    moves.push(:ask_about(guest, Person.all[rng.below(Person.all.size)]))
  }

  rng.shuffle(edit moves)
  var night = Inquiry.new(deal(id))
  for move in moves {
    _ = night.play(move) catch :too_late { break }
  }

  expect night.notebook.suspects(:everything).size >= 2
  expect Finale { night, accused: night.case.killer }.verdict() == :lucky
}

test "a dealt case is closed by six, whatever the order of the catches and whoever is asked" (
  id: CaseId,
  seed: Int,
) {
  set_time_limit(120s)
  var rng = random.new(seed), start = Inquiry.new(deal(id))
  for move in detective.groundwork(start.notebook) { _ = start.play(move) }

  for _ in 0..3 {
    var proved = copy start
    while not proved.is_proved() {
      confront(edit proved, rng.choice(telling_challenges(proved)) else panic("a lie is left"))
    }

    // The time that's left would do as well for any innocent's grudge.
    for subject in guests {
      var night = copy proved, unasked = guests.filter(guest => guest != subject)
      rng.shuffle(edit unasked)
      while motives.settled_grudge(subject, night.evidence()) is none {
        _ = night.play(:ask_about(unasked.pop() else panic("somebody knows more"), subject))
      }

      grudge = motives.settled_grudge(subject, night.evidence())
      expect not night.is_morning() and grudge == night.case.grudge(subject)
      verdict = Finale { night, accused: subject, grudge }.verdict()
      expect verdict == if subject == night.case.killer { :closed } else { :wrong }
    }
  }
}

test "the gossip and the papers are the same whatever the evening, and whoever the killer is" (
  id: CaseId,
  seed: Int,
) {
  var rng = random.new(seed)
  case = simulation.simulate_case(edit rng, id.level)
  other = Mystery { ..simulation.simulate_case(edit rng, id.level), grudges: case.grudges }
  expect with_dossier(case, id).dossier == with_dossier(other, id).dossier
}
