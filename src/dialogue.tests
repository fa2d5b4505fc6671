import random
import ./dealer { CaseId }
import ./evidence/cast { victim }
import ./evidence/facts { Earshot }
import ./evidence/motives { Piece }
import ./level { Level }
import ./sample { draw_move, draw_new_case, first_solvable_night, sample_case, sample_with }
import ./simulation
import ./vetting/rehearsal

// The words of the last of these moves in the sample case.
fn last_words(moves: [Move], case: Mystery = sample_case()) -> List<Line> {
  var night = Inquiry.new(case)
  for move in moves { _ = night.play(move) }
  script(night, moves.size - 1)
}

test "an answer gives the room, the company and any quarrel next door" {
  expect last_words([:ask_time(:dacre, 1)]) == [
    :question("Where were you at 8:30?"),
    :answer(
      "Golly. At 8:30 I was in the Drawing Room with Blythe and Ellis. From the Drawing Room at 8:30 I heard Crane and Vane in the Library, shouting. ‘Give me back those letters!’"
    ),
  ]
}

test "a lie sounds just like the truth" {
  expect last_words([:ask_time(:frost, 3)])[1]
    == :answer("Quickly, then. At 9:30 I was in the Library, quite alone.")
  expect last_words([:ask_time(:frost, 6)])[1]
    == :answer("Quickly, then. At 11:00 I was in the Dining Room, quite alone.")
}

test "a confession names the partner" {
  lines = last_words([:ask_time(:ashby, 3), :ask_time(:crane, 3), :challenge(1, 2)])
  expect lines[1] is :answer(words) and words.contains("Blythe and I are in love")
}

test "a search tests a confession only once it has been made" {
  expect not "{last_words([:search(:billiard)])}".contains("under the rug")
  moves: List<Move> = [
    :ask_time(:frost, 3),
    :search(:library),
    :challenge(1, 2),
    :search(:billiard),
  ]
  expect last_words(moves)[1]
    == :discovery("There's nothing of Frost's under the rug, despite the confession.")
}

test "the weapon marks the killer's path" {
  expect "{last_words([:search(:billiard)])}".contains("The weighted cue is gone")
  expect "{last_words([:search(:dining)])}".contains("The weighted cue, badly wiped")
}

// What the last of these moves says about a subject, in a number's first solvable evening.
fn words_about(subject: Str, id: CaseId, moves: [Move]) -> List<Line> {
  script(first_solvable_night(id, moves), moves.size - 1).filter(line => "{line}".contains(subject))
}

test "a weapon that was put back is one find" {
  (id, room, weapon) = each(
    (CaseId { level: :inspector, number: 7 }, Room.kitchen, "marble rolling pin"),
    (CaseId { level: :constable, number: 1 }, Room.music, "bust of Mozart"),
  )
  expect words_about(weapon, id, [:search(room)]) == [
    :discovery(
      "The {weapon} is back in its place, badly wiped! The killer was here both the half hour before the murder and the half hour after."
    ),
  ]
}

test "a weapon that was moved is gone from one room, and found in another" {
  id = CaseId { level: :inspector, number: 1 }
  expect words_about("Mozart", id, [:search(:music)]) == [
    :discovery("The bust of Mozart is gone! The killer was here the half hour before the murder."),
  ]
  expect words_about("Mozart", id, [:search(:study)]) == [
    :discovery(
      "The bust of Mozart, badly wiped! The killer was here the half hour after the murder."
    ),
  ]
}

fn words_of(line: Line) -> Text {
  match line {
    :question(text) | :answer(text) | :remark(text) | :finding(text) | :discovery(text) => text
  }
}

test "in any case, each room says just what's true of the weapon, in one find" (seed: Int) {
  var rng = random.new(seed)
  for level in Level.all {
    var night = Inquiry.new(simulation.simulate_case(edit rng, level))
    (evening, killer) = (night.case.evening, night.case.killer)
    taken_from = evening.room_of(killer, evening.death - 1)
    left_in = evening.room_of(killer, evening.death + 1)
    for position, room in Room.all {
      _ = night.play(:search(room))
      finds = script(night, position)
        .map(line => words_of(line))
        .filter(words => words.contains(voices.weapon(taken_from)))
      said = finds.join(" ")
      expect said.contains("gone") == (room == taken_from and room != left_in)
      expect said.contains("in its place") == (room == taken_from and room == left_in)
      expect said.contains("badly wiped") == (room == left_in)
      expect said.contains("half hour before") == (room == taken_from)
      expect said.contains("half hour after") == (room == left_in)
      expect finds.size == if room == taken_from or room == left_in { 1 } else { 0 }
    }
  }
}

// In this case Blythe really has silver up the Study chimney, and Crane only says that she has.
const two_thieves = CaseId { level: :inspector, number: 59 }

const two_lies_heard: List<Move> = [
  :ask_time(:blythe, 2),
  :ask_time(:crane, 3),
  :search(:music),
  :search(:billiard),
]

const catch_blythe: Move = :challenge(1, 4)
const catch_crane: Move = :challenge(2, 7)

const spoons: Line = :discovery(
  "You look up the chimney, and find spoons in Blythe's scarf, and a clock that stopped at 9:00."
)

const nothing_of_cranes: Line =
  :discovery("There's nothing of Crane's up the chimney, despite the confession.")

test "a hiding place that two guests name has one's things, and nothing of the other's" {
  moves = two_lies_heard + [catch_blythe, catch_crane, :search(:study)]
  expect words_about("chimney", two_thieves, moves) == [nothing_of_cranes, spoons]
}

test "a hiding place isn't called empty while it keeps another guest's secret" {
  first = two_lies_heard + [catch_crane, :search(:study)]
  expect words_about("chimney", two_thieves, first) == [nothing_of_cranes]
  expect words_about("Blythe", two_thieves, first).is_empty()

  second = first + [catch_blythe, :search(:study)]
  expect words_about("chimney", two_thieves, second) == [nothing_of_cranes, spoons]
}

test "a room isn't called bare before a confession leads to something in it" {
  expect last_words([:search(:kitchen)])[1..]
    == [:remark("Cold ashes and good furniture. Nothing catches your eye.")]
  moves: List<Move> = [:ask_time(:ellis, 3), :search(:library), :challenge(1, 2), :search(:kitchen)]
  expect "{last_words(moves)}".contains("gin, in Ellis's handkerchief")
}

// Reads a line of a search as a player would, and checks it against the real evening. Words that it
// can't read count as untrue, so a new kind of find needs its meaning here.
fn is_true_of(words: Str, case: Mystery, room: Room) -> Bool {
  evening = case.evening
  named = cast.guests.filter(guest => words.contains(guest.surname))
  times =
    List.filled_by(house.slot_count, slot => slot).filter(slot => words.contains(slot_time(slot)))
  hidden = case.lies.filter(lie => {
    lie.guest != case.killer
      and not lie.secret.is_shared
      and evening.room_of(lie.guest, lie.slot) == room
  })

  // The weapon has a test of its own.
  if words.contains(voices.weapon(case.weapon_home())) { return true }
  if words == "Cold ashes and good furniture. Nothing catches your eye." { return true }
  if words.starts_with("He lies where he fell") {
    return room == evening.room_of(victim, evening.death)
  }

  if words.starts_with("The maids' rota has the room empty") {
    return times.all(slot => evening.occupants(slot, room).is_empty())
  }

  [guest] = named else return false
  if words.starts_with("There's nothing of {guest.surname}'s") {
    return not hidden.any(lie => lie.guest == guest)
  }

  if words.starts_with("You look") {
    return hidden.any(lie => {
      lie.guest == guest and times == [lie.slot] and words.contains(voices.hiding_place(lie.secret))
    })
  }

  not times.is_empty() and times.all(slot => evening.room_of(guest, slot) == room)
}

// The same game, in a house where the innocent guests who haven't confessed have hidden nothing.
fn without_kept_secrets(night: Inquiry) -> Inquiry {
  var case = copy night.case
  for edit lie in case.lies {
    if lie.guest != night.case.killer and night.times_caught(lie.guest, lie.slot) == 0 {
      lie.secret = :affair
    }
  }

  var twin = Inquiry.new(case)
  for past in night.history { _ = twin.play(past.move) }
  twin
}

fn check_last_search(night: Inquiry, room: Room) {
  last = night.history.size - 1
  lines = script(night, last)
  said = lines[1..].map(line => words_of(line))
  expect said.filter(words => not is_true_of(words, night.case, room)) == []
  expect script(without_kept_secrets(night), last) == lines

  // Each confession that named a place in this room is put to the test.
  for lie in night.case.lies {
    if lie.secret.is_shared or night.times_caught(lie.guest, lie.slot) == 0 { continue }
    if testimony.confessed_room(night.case, lie) != room { continue }
    place = voices.hiding_place(lie.secret)
    expect said.count(words => words.contains(place) and words.contains(lie.guest.surname)) == 1
  }
}

test "in any game, a search is true of the house, and gives away no secret that's still kept" (
  seed: Int,
) {
  set_time_limit(120s)
  var rng = random.new(seed)
  for level in Level.all {
    for _ in 0..4 {
      var night = Inquiry.new(simulation.simulate_case(edit rng, level))
      for _ in 0..60 {
        if night.is_morning() { break }
        move = draw_move(edit rng, night)
        _ = night.play(move)
        if move is :search(room) { check_last_search(night, room) }
      }
    }
  }
}

// Reads a note, or a guest's statement, as a player would.
fn read_back(sentence: Str, speaker: Guest?) -> Fact {
  // What's shouted in a quarrel is only a motive.
  words = sentence.cut_text("shouting").0
  rooms = Room.all
    .filter(room => words.contains(room.label))
    .sorted_by(room => words.cut_text(room.label).0.size)
  times =
    List.filled_by(house.slot_count, slot => slot).filter(slot => words.contains(slot_time(slot)))
  if words.contains("died") { return :body(rooms[0], times[0], times[1]) }

  [slot] = times else panic("a statement is about one time")
  if words.cut_text("heard").1 is some(sound) {
    heard = Earshot {
      slot,
      listener: speaker else panic("clues can't hear"),
      from: rooms[0],
      source: rooms[1],
    }

    if sound.contains("the murder") or sound.contains("cry out") { return :cry(heard) }
    return :voices(heard, Person.all.filter(person => sound.contains(person.surname)))
  }

  [room] = rooms else panic("a sighting is in one room")
  if words.contains("empty") { return :company(slot, room, []) }
  guest = speaker else {
    named = cast.guests.first_where(guest => words.contains(guest.surname))
    return :trace(slot, room, named else panic("a trace is somebody's"))
  }

  expect words.contains("alone") != words.contains(" with ")
  party = words.cut_text(" with ").1 else ""
  :company(
    slot,
    room,
    Person.all.filter(person => person == guest or party.contains(person.surname)),
  )
}

test "in any game, the notebook and the interviews say just what their facts do" (
  seed: Int,
  level: Level,
) {
  set_time_limit(120s)
  var rng = random.new(seed)
  var night = Inquiry.new(simulation.simulate_case(edit rng, level))
  for position in 0..60 {
    if night.is_morning() { break }
    move = draw_move(edit rng, night)
    :learned(told) | :confessed(_, _, told) = night.play(move) else continue
    guest = interviewee(night.notebook, move) else continue
    answers = script(night, position)
      .filter(line => line is :answer(_))
      .map(line => words_of(line))
      .join(" ")
    for at in told {
      fact = night.notebook.notes[at].fact
      words = statement(night.case, guest, fact)
      expect answers.contains(words) and read_back(words, guest) == fact
    }
  }

  for note in night.notebook.notes {
    expect read_back(summary(note), note.speaker) == note.fact
    if note.speaker is some(guest) { expect summary(note).starts_with("{guest.surname}: ") }
  }
}

test "the longest note fits on a line of the notebook" {
  heard = Earshot { slot: 7, listener: :blythe, from: :orangery, source: :billiard }
  note = Note { speaker: :blythe, fact: :voices(heard, [:ashby, :crane, :dacre, :ellis]) }
  expect summary(note).size <= 76
}

test "every exchange of a solved case has words" (id: CaseId) {
  set_time_limit(120s)
  night = rehearsal.solve(dealer.deal(id), id.level) else panic("it was vetted")
  for position in 0..night.history.size { expect script(night, position).size >= 2 }
}

test "the servants' records are gathered into a line each" {
  found: List<Fact> = [
    :trace(0, :kitchen, :crane),
    :company(1, :kitchen, []),
    :trace(2, :kitchen, :crane),
    :company(5, :kitchen, []),
  ]
  expect clues(sample_case(), :kitchen, found) == [
    :finding("Cook's slate: cocoa for Crane, who came in at 8:00 and 9:00."),
    :finding("The maids' rota has the room empty at 8:30 and 10:30."),
  ]
}

test "a guest gossips in their own voice, and a search quotes a paper" {
  case = sample_with([
    :gossip(:ashby, :blythe, [:will, :swindle, :eviction]),
    :paper(:kitchen, :letters, [:crane, :frost]),
  ])
  expect last_words([:ask_about(:ashby, :blythe)], case)[1..=2] == [
    :answer("Fine woman. Buried two husbands without a tremor."),
    :answer(
      "Word in the mess is that Blythe fell out with Vane over the will, the mine or the house."
    ),
  ]
  expect last_words([:search(:kitchen)], case)[1..] == [
    :discovery(
      "Vane's tally of hush money, half in cipher. The grudge over the letters belongs to Crane or Frost."
    ),
  ]
}

test "asked about the victim, a guest says where they saw him, and nothing of their grudge" {
  expect last_words([:ask_about(:crane, :vane)], sample_with([]))[1..=2] == [
    :answer("My opinion of him is confidential."),
    :answer("At 8:00 I was in the Library with Vane."),
  ]
}

// Reads what an exchange says of the grudges, as a player would.
fn pieces_in(lines: [Line], move: Move, speaker: Guest?) -> List<Piece> {
  var pieces = List<Piece>()
  for line in lines[1..] {
    words = words_of(line)
    grudges = Grudge.all.filter(grudge => words.contains("the {grudge.label}"))
    named = cast.guests.filter(guest => words.contains(guest.surname))
    if words.cut_text(" and Vane in the").1 is some(rest) and rest.contains("shouting") {
      quarrelsome = cast.guests.first_where(guest => words.contains("heard {guest.surname} and"))
      shouted = Grudge.all.first_where(grudge => rest.contains(voices.motive(grudge).quarrel))
      (some(listener), some(guest), some(grudge)) =
        (speaker, quarrelsome, shouted) else panic("a quarrel is somebody's, and about something")
      pieces.push(:quarrel(listener, guest, grudge))
    } else if move is :search(room) and grudges is [grudge] {
      pieces.push(:paper(room, grudge, named))
    } else if not grudges.is_empty() {
      (some(teller), [subject]) = (speaker, named) else panic("gossip is about one guest")
      pieces.push(:gossip(teller, subject, grudges))
    }
  }

  pieces
}

test "in any game, the evidence is just what the interviews and searches have said" (
  seed: Int,
  level: Level,
) {
  set_time_limit(120s)
  var rng = random.new(seed), said = Set<Piece>()
  var night = Inquiry.new(draw_new_case(edit rng, level))
  for position in 0..60 {
    if night.is_morning() { break }
    move = draw_move(edit rng, night)
    _ = night.play(move)
    lines = script(night, position)
    said.extend(pieces_in(lines, move, interviewee(night.notebook, move)))
    expect said == Set.of(night.evidence())
    expect not Grudge.all.any(grudge => "{lines}".contains(voices.motive(grudge).admission))
  }
}
