import random
import system { FakeDisk }
import ./dealer { CaseId }
import ./desk { Desk }
import ./dialogue
import ./evidence/cast { Guest, Person }
import ./evidence/facts { Fact }
import ./evidence/house { Room }
import ./inquiry { Inquiry }
import ./level { Level }
import ./mystery { Lie, Mystery }
import ./player { Playable, game_at, screen_on_resuming }
import ./sample { draw_move, draw_new_case, old_clock, sample_case, sample_with }
import ./save_files { write_constable_1 }
import ./saves { Shelf }

with Fs, Disk, FileInfo, FileControl = FakeDisk.new()

fn minutes_at_first(move: Move, outcome: Outcome) -> Size {
  price_of(
    Exchange { move, outcome },
    adds_notes: false,
    earlier: [],
    going_back: :quick_from(0),
  ).minutes
}

test minutes_at_first {
  :ask_time(:ashby, 0), :learned([])              => 5
  :ask_about(:ashby, :vane), :learned([])         => 10
  :search(:hall), :learned([])                    => 15
  :challenge(1, 2), :stood_firm                   => 10
  :challenge(1, 2), :already_withdrawn            => 10
  :challenge(1, 2), :confessed(:drink, :hall, []) => 10
  :challenge(1, 2), :fell_silent                  => 10
  :challenge(1, 2), :no_clash                     => 20
}

const ashby_confronted: List<Text> = [
  `{"ask_time":["ashby",3]}`,
  `{"ask_time":["ashby",4]}`,
  `{"challenge":[2,1]}`,
]

test "a challenge is a repeat if its notes are pinned in the other order" {
  run_as_written()
  write_constable_1(ashby_confronted)
  expect screen_on_resuming("").contains("12:30 am")
  expect screen_on_resuming(" l a").contains("12:30 am")
  expect screen_on_resuming("").contains("12:30 am")
  expect Shelf.load("saves").cases[0].moves.size == 4
}

test "time that an earlier version charged for both orders stays spent" {
  run_as_written()
  write_constable_1(ashby_confronted + [`{"challenge":[1,2]}`])
  for keys in ["", "m ", "", " l a", "l h a", ""] {
    expect screen_on_resuming(keys).contains("12:50 am")
  }

  [saved] = Shelf.load("saves").cases else panic("it's still saved")
  expect saved.pencil.size == 1 and saved.moves.size == 6
}

// A challenge as the player thinks of it, so its notes are in the notebook's order.
data Confrontation { guest: Guest, notes: List<Size>, outcome: Outcome }

test "in any game, a challenge is free exactly if that guest has met those notes the same way" (
  seed: Int,
  level: Level,
) {
  set_time_limit(120s)
  run_as_written()
  var rng = random.new(seed), night = Inquiry.new(draw_new_case(edit rng, level))

  // Just a few notes, about the times of the lies, so that pairs come up again and some clash.
  for lie in rng.sample(night.case.lies, 2) {
    for guest in [lie.guest, night.case.killer] { _ = night.play(:ask_time(guest, lie.slot)) }
    _ = night.play(:search(lie.cover))
  }

  desk = Desk.new(CaseId { level, number: 1 }, night)
  var app = game_at(desk)
  var made = List<Confrontation>()
  for _ in 0..30 {
    before = copy app.open_desk().night
    if before.is_morning() { break }
    pair = if rng.chance(0.5) and rng.choice(made) is some(past) {
      rng.sample(past.notes, 2)
    } else {
      rng.sample(before.notebook.positions(_ => true), 2)
    }

    guest = rng.choice(pair.filter_map(at => before.notebook.notes[at].speaker)) else continue
    for position in pair { app.pick_note(position) }
    app.type_keys(guest.initial())

    after = copy app.open_desk().night
    [exchange] = copy after.history[before.history.size..] else panic("no move was made")
    expect dialogue.interviewee(after.notebook, exchange.move) == guest

    latest = Confrontation { guest, notes: pair.sorted(), outcome: exchange.outcome }
    full_time = if exchange.outcome == :no_clash { 20 } else { 10 }
    expect after.minutes - before.minutes == if made.has(latest) { 0 } else { full_time }
    made.push(latest)
  }
}

// Searches a room, and returns the clues that it adds to the notebook and the time when it ends.
fn Inquiry.look_in(edit self, room: Room) -> (List<Fact>, Text) {
  known = @notebook.notes.size
  _ = @play(:search(room))
  (@notebook.notes[known..].map(note => note.fact), @clock())
}

fn Inquiry.clock(self) -> Text {
  "{if @minutes < 60 { 12 } else { @minutes / 60 }}:{(@minutes % 60).zero_pad(2)}"
}

// Confronts a guest with their standing lie, and the first note that clashes with it.
fn Inquiry.confront(edit self, guest: Guest) -> Outcome {
  lie = @notebook.notes.find_where(note => {
    note.speaker == some(guest) and not @notebook.clashes_with(note).is_empty()
  }) else panic("they've told a lie")

  @play(:challenge(lie, @notebook.clashes_with(@notebook.notes[lie])[0]))
}

// A night in which these rooms are searched and every lie is heard, and a guest has just confessed
// at this many minutes past midnight.
fn confessed_at(minutes: Size, guest: Guest, searched: [Room], case: Mystery) -> Inquiry {
  var night = Inquiry.new(case)
  for room in searched { _ = night.play(:search(room)) }
  for lie in case.lies { _ = night.play(:ask_time(lie.guest, lie.slot)) }
  if (minutes - night.minutes) % 10 != 0 { _ = night.play(:ask_time(:crane, 0)) }
  for asked in cast.guests {
    for person in Person.all {
      if night.minutes < minutes - 10 { _ = night.play(:ask_about(asked, person)) }
    }
  }

  expect night.confront(guest) is :confessed(_, _, _)
  expect night.minutes == minutes
  night
}

test "the first search of each room takes 15 minutes, and a second that adds nothing takes none" {
  var night = Inquiry.new(each(sample_case(), sample_with([])))
  expect night.look_in(:library) == ([:company(3, :library, [])], "12:15")
  expect night.look_in(:library) == ([], "12:15")
  expect night.look_in(:study) == ([], "12:30")
}

test "going back for the clue that bears out a confession takes 5 minutes, once" {
  var night = confessed_at(180, :ellis, [:library, :kitchen], each(sample_case(), sample_with([])))
  expect night.look_in(:kitchen) == ([:trace(3, :kitchen, :ellis)], "3:05")
  expect night.look_in(:kitchen) == ([], "3:05")
}

test "a first search takes 15 minutes, even if a confession calls for it" {
  var case = sample_with([])
  case.rounds.push((0, :kitchen))
  var night = confessed_at(180, :ellis, [:library], case)
  expect night.look_in(:kitchen)
    == ([:company(0, :kitchen, []), :trace(3, :kitchen, :ellis)], "3:15")
  expect night.look_in(:kitchen) == ([], "3:15")
}

test "going back for the clue that breaks a false confession takes 5 minutes" {
  var night = confessed_at(180, :frost, [:library, :billiard], sample_with([]))
  expect night.look_in(:billiard) == ([:company(3, :billiard, [])], "3:05")
  expect night.confront(:frost) == :fell_silent
  expect night.clock() == "3:15"
}

test "going back takes no time if it has new words but no new clue" {
  var case = sample_with([])
  case.rounds.push((3, :billiard))
  var night = confessed_at(180, :frost, [:library, :billiard], case)
  expect night.look_in(:billiard) == ([], "3:00")
  expect dialogue.script(night, night.history.size - 1)
    .any(line => line is :discovery(words) and words.starts_with("There's nothing of Frost's"))
}

test "going back takes 5 minutes each time that it adds clues, however many it adds" {
  // Crane was alone in the Kitchen too, at 8:00, and claims a room that was empty.
  var case = sample_with([])
  case.evening.rooms[0][Int(Person.crane)] = :kitchen
  case.lies.push(Lie { guest: :crane, slot: 0, cover: :music, secret: :theft })
  case.rounds.push((0, :music))
  (bottle, loot) = (Fact.trace(3, :kitchen, :ellis), Fact.trace(0, :kitchen, :crane))

  var night = confessed_at(180, :ellis, [:library, :music, :kitchen], case)
  var at_once = copy night
  expect night.look_in(:kitchen) == ([bottle], "3:05")
  _ = night.confront(:crane)
  expect night.clock() == "3:15"
  expect night.look_in(:kitchen) == ([loot], "3:20")

  _ = at_once.confront(:crane)
  expect at_once.clock() == "3:10"
  expect at_once.look_in(:kitchen) == ([bottle, loot], "3:15")
}

test "going back at 5:45 leaves time to confront the killer, and the night still ends at six" {
  var night = confessed_at(345, :frost, [:library, :billiard], sample_with([]))
  expect night.look_in(:billiard) == ([:company(3, :billiard, [])], "5:50")
  expect night.confront(:frost) == :fell_silent
  expect night.clock() == "6:00"
  for room in Room.all { expect night.play(:search(room)) fails :too_late }
}

test "in any game, a search takes 15 minutes, 5 or none, and no move takes longer than it did" (
  seed: Int,
  level: Level,
) {
  set_time_limit(120s)
  var rng = random.new(seed), searched = Set<Room>()
  var night = Inquiry.new(draw_new_case(edit rng, level))
  var vetted = Inquiry.new(night.case, going_back: :always_slow)
  for _ in 0..80 {
    if night.is_morning() { break }
    (move, before) = (draw_move(edit rng, night), copy night)
    outcome = night.play(move)

    taken = night.minutes - before.minutes
    used_to_take = old_clock(night.history) - old_clock(before.history)
    expected = match move {
      :search(room) if not searched.has(room) => 15
      :search(_) => if night.notebook == before.notebook { 0 } else { 5 }
      else => used_to_take
    }

    expect taken == expected and taken <= used_to_take
    if move is :search(room) { searched.add(room) }

    // The night that the dealer vets is the player's, but for its clock.
    if vetted.is_morning() { continue }
    expect vetted.play(move) == outcome
    expect vetted.notebook == night.notebook and vetted.minutes == old_clock(night.history)
  }
}
