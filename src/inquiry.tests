import random
import ./dialogue
import ./evidence/motives
import ./level { Level }
import ./mystery { Lie }
import ./sample { draw_move, draw_new_case, old_clock, sample_case, sample_with }
import ./simulation

// Plays a move, and returns the position of the first note that it gives.
fn Inquiry.learn(edit self, move: Move) -> Size {
  :learned([first, ..]) = @play(move) else panic("nothing was learned")
  first
}

test "a liar who's caught gives up the secret, and the witness stands firm" {
  var inquiry = Inquiry.new(sample_case())
  lie = inquiry.learn(:ask_time(:ashby, 3))
  truth = inquiry.learn(:ask_time(:crane, 3))
  expect inquiry.play(:challenge(truth, lie)) == :stood_firm
  expect inquiry.play(:challenge(lie, truth)) is :confessed(:affair, :orangery, _)
  expect inquiry.notebook.notes[lie].is_withdrawn
  expect inquiry.notebook.known_room(:blythe, 3) == :orangery
  expect inquiry.play(:challenge(lie, truth)) == :already_withdrawn

  // His partner keeps to her story until she's caught herself.
  expect inquiry.story(:blythe, 3) == [:company(3, :music, [:blythe])]
}

test "a pair that could both be true gets nothing from a liar, and wastes time" {
  var inquiry = Inquiry.new(sample_case())
  lie = inquiry.learn(:ask_time(:blythe, 3))
  other = inquiry.learn(:ask_time(:crane, 3))
  expect inquiry.play(:challenge(lie, other)) == :no_clash
  expect inquiry.minutes == 30 and inquiry.learn(:ask_time(:blythe, 3)) == lie
}

test "a confession tells you where to search, and the killer's falls apart" {
  var inquiry = Inquiry.new(sample_case())
  expect inquiry.play(:search(:kitchen)) == :learned([])
  ellis = inquiry.learn(:ask_time(:ellis, 3))
  frost = inquiry.learn(:ask_time(:frost, 3))
  maid = inquiry.learn(:search(:library))

  expect inquiry.play(:challenge(maid, ellis)) is :confessed(:drink, :kitchen, _)
  bottle = inquiry.learn(:search(:kitchen))
  expect inquiry.notebook.notes[bottle].fact == :trace(3, :kitchen, :ellis)

  :confessed(:moneylender, :billiard, [second]) =
    inquiry.play(:challenge(frost, maid)) else panic("he has a second story")
  expect inquiry.play(:challenge(second, frost)) == :already_withdrawn
  :learned([_, empty]) = inquiry.play(:search(:billiard)) else panic("the room was empty")
  expect inquiry.play(:challenge(second, empty)) == :fell_silent
  expect inquiry.play(:ask_time(:frost, 3)) == :learned([])
}

test "asking about a person gives each sighting, but not a secret one" {
  var inquiry = Inquiry.new(sample_case())
  expect inquiry.play(:ask_about(:ashby, :blythe)) == :learned([])
  expect inquiry.play(:ask_about(:dacre, :vane)) == :learned([1, 2])
  expect inquiry.notebook.notes[1..]
    is [Note { fact: :voices(_, _), .. }, Note { fact: :cry(_), .. }]
}

test "asking again is free, and morning ends the questions" {
  var inquiry = Inquiry.new(sample_case())
  for _ in 0..3 { _ = inquiry.play(:search(:hall)) }
  expect inquiry.minutes == 15
  expect inquiry.play(:challenge(0, 1)) fails :no_such_note

  for guest in cast.guests {
    for person in Person.all {
      if not inquiry.is_morning() { _ = inquiry.play(:ask_about(guest, person)) }
    }
  }

  expect inquiry.minutes == 365
  expect inquiry.play(:search(:hall)) fails :too_late
}

test "whatever is asked, stories stay straight and only lies are given up" (
  seed: Int,
  level: Level,
  moves: List<Move>,
) {
  var rng = random.new(seed)
  var inquiry = Inquiry.new(simulation.simulate_case(edit rng, level))

  // Hearing every lie first gives the challenges something to find.
  for lie in copy inquiry.case.lies {
    _ = inquiry.play(:ask_time(lie.guest, lie.slot))
    _ = inquiry.play(:search(lie.cover))
  }

  for move in moves {
    if inquiry.is_morning() { break }
    count = inquiry.notebook.notes.size
    _ = inquiry.play(if move is :challenge(a, b) { :challenge(a % count, b % count) } else { move })
  }

  for note in inquiry.notebook.notes {
    guest = note.speaker else continue
    slot = note.fact.slot()
    expect inquiry.story(guest, slot).has(note.fact) != note.is_withdrawn
    if note.is_withdrawn {
      expect not testimony.memories(inquiry.case, guest, slot).has(note.fact)
    }
  }
}

test "in any game, a question gets its old answer, at no cost, until that guest is caught" (
  seed: Int,
  level: Level,
) {
  set_time_limit(120s)
  var rng = random.new(seed)
  var night = Inquiry.new(simulation.simulate_case(edit rng, level))
  var answered = List<(Guest, Exchange)>()
  for _ in 0..40 {
    if night.is_morning() { break }
    move = draw_move(edit rng, night)
    outcome = night.play(move)
    match move {
      :ask_time(guest, _) | :ask_about(guest, _) =>
        answered.push((guest, Exchange { move, outcome }))
      :challenge(doubted, _) if outcome is :confessed(_, _, _) | :fell_silent =>
        answered.retain(((guest, _)) => night.notebook.notes[doubted].speaker != some(guest))
      else => {}
    }

    if night.is_morning() { break }
    var again = copy night
    for (_, past) in answered { expect again.play(past.move) == past.outcome }
    expect again.minutes == night.minutes and again.notebook == night.notebook
  }
}

test "gossip comes from asking that guest about that guest, and a paper from searching its room" {
  gossip: Piece = :gossip(:ashby, :blythe, [:will, :swindle])
  paper: Piece = :paper(:hall, :letters, [:crane, :frost])
  var night = Inquiry.new(sample_with([gossip, paper]))
  for move in [Move.ask_about(:blythe, :ashby), :ask_about(:ashby, :ashby), :search(:study)] {
    _ = night.play(move)
  }

  expect night.evidence() == []
  for _ in 0..2 {
    _ = night.play(:ask_about(:ashby, :blythe))
    _ = night.play(:search(:hall))
    expect night.evidence() == [gossip, paper] and night.minutes == 60
  }
}

test "a quarrel counts once somebody tells of overhearing it, but not in an old case" {
  move = each(Move.ask_time(:dacre, 1), :ask_about(:dacre, :vane), :ask_about(:dacre, :crane))
  var night = Inquiry.new(sample_with([])), old_night = Inquiry.new(sample_case())

  // Crane only says that she was with him.
  _ = night.play(:ask_time(:crane, 1))
  expect night.evidence() == []

  _ = night.play(move)
  _ = old_night.play(move)
  expect night.evidence() == [:quarrel(:dacre, :crane, :letters)] and old_night.evidence() == []
}

test "in any game, the evidence is true and is never lost, and changes neither notebook nor clock" (
  seed: Int,
  level: Level,
) {
  var rng = random.new(seed)
  case = draw_new_case(edit rng, level)
  var night = Inquiry.new(case), without = Inquiry.new(Mystery { ..case, dossier: none })
  for _ in 0..60 {
    if night.is_morning() { break }
    (move, before) = (draw_move(edit rng, night), night.evidence())
    expect night.play(move) == without.play(move)
    expect night.notebook == without.notebook and night.minutes == without.minutes

    evidence = night.evidence()
    expect before.all(piece => evidence.has(piece))
    expect cast.guests.all(guest => motives.is_left(guest, case.grudge(guest), evidence))
  }
}

// Searches a room, and returns the clues that it adds to the notebook and the time when it ends.
fn Inquiry.look_in(edit self, room: Room) -> (List<Fact>, Text) {
  known = @notebook.notes.size
  _ = @play(:search(room))
  (@notebook.notes[known..].map(note => note.fact), @clock())
}

fn Inquiry.clock(self) -> Text {
  "{if @minutes < 60 { 12 } else { @minutes / 60 }}:{(@minutes % 60).zero_pad(2)}"
}

// Confronts a guest with their standing lie, and the first note that clashes with it.
fn Inquiry.confront(edit self, guest: Guest) -> Outcome {
  lie = @notebook.notes.find_where(note => {
    note.speaker == some(guest) and not @notebook.clashes_with(note).is_empty()
  }) else panic("they've told a lie")

  @play(:challenge(lie, @notebook.clashes_with(@notebook.notes[lie])[0]))
}

// A night in which these rooms are searched and every lie is heard, and a guest has just confessed
// at this many minutes past midnight.
fn confessed_at(minutes: Size, guest: Guest, searched: [Room], case: Mystery) -> Inquiry {
  var night = Inquiry.new(case)
  for room in searched { _ = night.play(:search(room)) }
  for lie in case.lies { _ = night.play(:ask_time(lie.guest, lie.slot)) }
  if (minutes - night.minutes) % 10 != 0 { _ = night.play(:ask_time(:crane, 0)) }
  for asked in cast.guests {
    for person in Person.all {
      if night.minutes < minutes - 10 { _ = night.play(:ask_about(asked, person)) }
    }
  }

  expect night.confront(guest) is :confessed(_, _, _)
  expect night.minutes == minutes
  night
}

test "the first search of each room takes 15 minutes, and a second that adds nothing takes none" {
  var night = Inquiry.new(each(sample_case(), sample_with([])))
  expect night.look_in(:library) == ([:company(3, :library, [])], "12:15")
  expect night.look_in(:library) == ([], "12:15")
  expect night.look_in(:study) == ([], "12:30")
}

test "going back for the clue that bears out a confession takes 5 minutes, once" {
  var night = confessed_at(180, :ellis, [:library, :kitchen], each(sample_case(), sample_with([])))
  expect night.look_in(:kitchen) == ([:trace(3, :kitchen, :ellis)], "3:05")
  expect night.look_in(:kitchen) == ([], "3:05")
}

test "a first search takes 15 minutes, even if a confession calls for it" {
  var case = sample_with([])
  case.rounds.push((0, :kitchen))
  var night = confessed_at(180, :ellis, [:library], case)
  expect night.look_in(:kitchen)
    == ([:company(0, :kitchen, []), :trace(3, :kitchen, :ellis)], "3:15")
  expect night.look_in(:kitchen) == ([], "3:15")
}

test "going back for the clue that breaks a false confession takes 5 minutes" {
  var night = confessed_at(180, :frost, [:library, :billiard], sample_with([]))
  expect night.look_in(:billiard) == ([:company(3, :billiard, [])], "3:05")
  expect night.confront(:frost) == :fell_silent
  expect night.clock() == "3:15"
}

test "going back takes no time if it has new words but no new clue" {
  var case = sample_with([])
  case.rounds.push((3, :billiard))
  var night = confessed_at(180, :frost, [:library, :billiard], case)
  expect night.look_in(:billiard) == ([], "3:00")
  expect dialogue.script(night, night.history.size - 1)
    .any(line => line is :discovery(words) and words.starts_with("There's nothing of Frost's"))
}

test "going back takes 5 minutes each time that it adds clues, however many it adds" {
  // Crane was alone in the Kitchen too, at 8:00, and claims a room that was empty.
  var case = sample_with([])
  case.evening.rooms[0][Int(Person.crane)] = :kitchen
  case.lies.push(Lie { guest: :crane, slot: 0, cover: :music, secret: :theft })
  case.rounds.push((0, :music))
  (bottle, loot) = (Fact.trace(3, :kitchen, :ellis), Fact.trace(0, :kitchen, :crane))

  var night = confessed_at(180, :ellis, [:library, :music, :kitchen], case)
  var at_once = copy night
  expect night.look_in(:kitchen) == ([bottle], "3:05")
  _ = night.confront(:crane)
  expect night.clock() == "3:15"
  expect night.look_in(:kitchen) == ([loot], "3:20")

  _ = at_once.confront(:crane)
  expect at_once.clock() == "3:10"
  expect at_once.look_in(:kitchen) == ([bottle, loot], "3:15")
}

test "going back at 5:45 leaves time to confront the killer, and the night still ends at six" {
  var night = confessed_at(345, :frost, [:library, :billiard], sample_with([]))
  expect night.look_in(:billiard) == ([:company(3, :billiard, [])], "5:50")
  expect night.confront(:frost) == :fell_silent
  expect night.clock() == "6:00"
  for room in Room.all { expect night.play(:search(room)) fails :too_late }
}

test "in any game, a search takes 15 minutes, 5 or none, and no move takes longer than it did" (
  seed: Int,
  level: Level,
) {
  set_time_limit(120s)
  var rng = random.new(seed), searched = Set<Room>()
  var night = Inquiry.new(draw_new_case(edit rng, level))
  var vetted = Inquiry.new(night.case, going_back: :always_slow)
  for _ in 0..80 {
    if night.is_morning() { break }
    (move, before) = (draw_move(edit rng, night), copy night)
    outcome = night.play(move)

    taken = night.minutes - before.minutes
    used_to_take = old_clock(night.history) - old_clock(before.history)
    expected = match move {
      :search(room) if not searched.has(room) => 15
      :search(_) => if night.notebook == before.notebook { 0 } else { 5 }
      else => used_to_take
    }

    expect taken == expected and taken <= used_to_take
    if move is :search(room) { searched.add(room) }

    // The night that the dealer vets is the player's, but for its clock.
    if vetted.is_morning() { continue }
    expect vetted.play(move) == outcome
    expect vetted.notebook == night.notebook and vetted.minutes == old_clock(night.history)
  }
}
