import random
import system { FakeDisk }
import ./dealer { CaseId }
import ./evidence/cast { Guest }
import ./evidence/detective
import ./evidence/house { Slot }
import ./inquiry { Inquiry }
import ./level { Level }
import ./mystery { Lie }
import ./player { screen_after, screen_of, screen_on_resuming, text_at }
import ./sample { sample_case }
import ./save_files { write_constable_13 }
import ./saves { Saved }
import ./simulation

with Fs, Disk, FileInfo, FileControl = FakeDisk.new()

test "the plan, the interview and the notebook share the screen" {
  screen = screen_after("\x1b[C\rjj\r")
  expect screen.contains("12:10 am") and screen.contains("At 9:30")
  expect screen.contains(" C D A?")
  expect screen.contains("» Where were you at 9:30?")
  expect screen.contains("> Crane: 9:30, in the Hall with Dacre.")
}

test "a large terminal has space for names on the plan" {
  expect screen_after("ltjjt", (120, 40)).contains(" Crane Dacre")
}

test "the plan shows a room that was empty, beside whoever claims it" {
  expect screen_after("lkkkts1").contains("┃ E? empty  ")
}

// What's written in a room of the plan below its label, at a time.
fn roster_in(room: Room, slot: Slot, night: Inquiry, size: (Int, Int)) -> Text {
  desk = Desk { id: CaseId { level: :superintendent, number: 1 }, night, guest: none, slot }
  (width, height) = ((plan.width_within(size.0) - 1) / 3, (plan_height(size.1) - 1) / 3)
  (left, top) = (Int(room) % 3 * width + 1, Int(room) / 3 * height + 3)
  screen = screen_of(desk, size)
  rows = screen.lines()[top..top + height - 2]
  rows.map(row => Text(text_at(row, left, width - 1).trim())).join(" ").trim()
}

test "the plan shows that three guests claim a room, and that it was empty" {
  id = CaseId { level: :superintendent, number: 1 }
  var night = Saved { id, fingerprint: 2177570826, moves: [] }.restore()
  for move in detective.groundwork(night.notebook) { _ = night.play(move) }
  expect roster_in(:orangery, 5, night, (80, 24)) == "A? C? D? ∅"
}

test "a room has space for all six guests to claim it" {
  var case = sample_case()
  case.lies = guests.map(guest => Lie { guest, slot: 3, cover: :library, secret: :drink })
  var night = Inquiry.new(case), rosters = List<Text>()
  _ = night.play(:search(:library))
  for guest in guests {
    _ = night.play(:ask_time(guest, 3))
    rosters.push(roster_in(:library, 3, night, (80, 24)))
  }

  expect rosters
    == ["A? empty", "A? B? ∅", "A? B? C? ∅", "A?B?C?D? ∅", "A?B?C?D?E?∅", "[ABCDEF]? ∅"]
}

// A night in which any number of guests, up to all six, have claimed one room at one time.
fn draw_crowd(edit rng: random.Rng) -> (Inquiry, Slot) {
  var case = simulation.simulate_case(edit rng, :constable)
  evening = case.evening
  slot: Slot = if rng.chance(0.5) { evening.death } else { rng.below(house.slot_count) }
  cover = Room.all[rng.below(Room.all.size)]
  case.lies.retain(lie => lie.guest == case.killer)
  case.rounds.push_unique((slot, cover))
  for guest in rng.sample(guests, min(rng.below(9), guests.size)) {
    if cover == case.scene() or cover == evening.room_of(guest, slot) { continue }
    if guest == case.killer {
      case.lies[0].cover = cover
    } else {
      case.lies.push(Lie { guest, slot, cover, secret: :drink })
    }
  }

  var night = Inquiry.new(case)
  for guest in guests { _ = night.play(:ask_time(guest, slot)) }
  if rng.chance(0.7) { _ = night.play(:search(cover)) }
  (night, slot)
}

// Reads a room as a player would: who was there, who only claims it, and whether it was empty.
fn read_roster(words: Str) -> (List<Person>, List<Person>, Bool) {
  var rest = words.replace("empty", "∅")
  for person in Person.all { rest = rest.replace(person.surname, person.initial()) }
  expect rest.char_list().all(char => "ABCDEFV?[]∅ ".contains("{char}"))

  grouped = rest.cut('[').1?.cut_text("]?").0 else ""
  shown = Person.all.filter(person => rest.contains(person.initial()))
  claimants = shown.filter(person => {
    rest.contains("{person.initial()}?") or grouped.contains(person.initial())
  })

  (shown.filter(person => not claimants.has(person)), claimants, rest.contains("∅"))
}

test "at any size, each room of the plan shows all that the notebook says of it" (seed: Int) {
  set_time_limit(120s)
  var rng = random.new(seed)
  for _ in 0..5 {
    (night, slot) = draw_crowd(edit rng)
    book = night.notebook
    for size in [(80, 24), (80, 27), (rng.between(80, 128), rng.between(24, 36))] {
      for room in Room.all {
        present = Person.all.filter(person => book.known_room(person, slot) == room)
        claimants = Person.all.filter(person => {
          Guest.of(person) is some(guest)
            and book.claimed_room(guest, slot) == room
            and not present.has(person)
        })

        was_empty = book.notes.any(note => note.fact == :company(slot, room, []))
        expect read_roster(roster_in(room, slot, night, size)) == (present, claimants, was_empty)
      }
    }
  }
}

test "at every level, the smallest screen shows just what the searches have said of the weapon" (
  seed: Int,
  level: Level,
) {
  var rng = random.new(seed)
  var night = Inquiry.new(simulation.simulate_case(edit rng, level))
  var before = List<Room>(), after = List<Room>()
  for position, room in rng.sample(Room.all, Room.all.size) {
    _ = night.play(:search(room))
    words = "{dialogue.script(night, position)}"
    if words.contains("half hour before") { before.push(room) }
    if words.contains("half hour after") { after.push(room) }

    expected: Text? = match (before.first(), after.first()) {
      (none, none) => none
      (some(from), none) => "{from.label} before"
      (none, some(to)) => "{to.label} after"
      (some(from), some(to)) if from == to => "{from.label} before and after"
      (some(from), some(to)) => "{from.label} before, {to.label} after"
    }

    screen = screen_of(Desk.new(CaseId { level, number: 1 }, night))
    rows = screen.lines()
    expect rows[10].cut_text("┛ Killer: ").1 == expected
  }
}

test "finds stay in view with the cursor on anybody, and after quitting" {
  run_as_written()
  write_constable_13()
  expect not screen_on_resuming("").contains("Killer:")
  expect screen_on_resuming("s1").contains("Killer: Library before\n")
  expect screen_on_resuming("s5").contains("Killer: Library before, Hall after\n")
  for row in 0..=cast.guests.size {
    expect screen_on_resuming("j".repeat(row)).contains("Killer: Library before, Hall after\n")
  }
}

test "finds stay in view beside a pin, a prompt, a notice and the dawn" {
  keys = each(" ", "s", "t", "a", "jt[", "j{"papbpcpdpepfpvj".repeat(6)}")
  expect screen_after("s6s3{keys}").contains("Killer: Billiard before, Dining after\n")
}

test "the finds hide no line of an interview" {
  screen = screen_after("s3jtltltlt")
  expect screen.contains("Killer: Billiard before") and not screen.contains("] more")
  expect screen.contains("quite alone.”")
}
