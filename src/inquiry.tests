import random
import ./evidence/motives
import ./level { Level }
import ./sample { draw_move, draw_new_case, sample_case, sample_with }
import ./simulation

// Plays a move, and returns the position of the first note that it gives.
fn Inquiry.learn(edit self, move: Move) -> Size {
  :learned([first, ..]) = @play(move) else panic("nothing was learned")
  first
}

test "a liar who's caught gives up the secret, and the witness stands firm" {
  var inquiry = Inquiry.new(sample_case())
  lie = inquiry.learn(:ask_time(:ashby, 3))
  truth = inquiry.learn(:ask_time(:crane, 3))
  expect inquiry.play(:challenge(truth, lie)) == :stood_firm
  expect inquiry.play(:challenge(lie, truth)) is :confessed(:affair, :orangery, _)
  expect inquiry.notebook.notes[lie].is_withdrawn
  expect inquiry.notebook.known_room(:blythe, 3) == :orangery
  expect inquiry.play(:challenge(lie, truth)) == :already_withdrawn

  // His partner keeps to her story until she's caught herself.
  expect inquiry.story(:blythe, 3) == [:company(3, :music, [:blythe])]
}

test "a pair that could both be true gets nothing from a liar, and wastes time" {
  var inquiry = Inquiry.new(sample_case())
  lie = inquiry.learn(:ask_time(:blythe, 3))
  other = inquiry.learn(:ask_time(:crane, 3))
  expect inquiry.play(:challenge(lie, other)) == :no_clash
  expect inquiry.minutes == 30 and inquiry.learn(:ask_time(:blythe, 3)) == lie
}

test "a confession tells you where to search, and the killer's falls apart" {
  var inquiry = Inquiry.new(sample_case())
  expect inquiry.play(:search(:kitchen)) == :learned([])
  ellis = inquiry.learn(:ask_time(:ellis, 3))
  frost = inquiry.learn(:ask_time(:frost, 3))
  maid = inquiry.learn(:search(:library))

  expect inquiry.play(:challenge(maid, ellis)) is :confessed(:drink, :kitchen, _)
  bottle = inquiry.learn(:search(:kitchen))
  expect inquiry.notebook.notes[bottle].fact == :trace(3, :kitchen, :ellis)

  :confessed(:moneylender, :billiard, [second]) =
    inquiry.play(:challenge(frost, maid)) else panic("he has a second story")
  expect inquiry.play(:challenge(second, frost)) == :already_withdrawn
  :learned([_, empty]) = inquiry.play(:search(:billiard)) else panic("the room was empty")
  expect inquiry.play(:challenge(second, empty)) == :fell_silent
  expect inquiry.play(:ask_time(:frost, 3)) == :learned([])
}

test "asking about a person gives each sighting, but not a secret one" {
  var inquiry = Inquiry.new(sample_case())
  expect inquiry.play(:ask_about(:ashby, :blythe)) == :learned([])
  expect inquiry.play(:ask_about(:dacre, :vane)) == :learned([1, 2])
  expect inquiry.notebook.notes[1..]
    is [Note { fact: :voices(_, _), .. }, Note { fact: :cry(_), .. }]
}

test "asking again is free, and morning ends the questions" {
  var inquiry = Inquiry.new(sample_case())
  for _ in 0..3 { _ = inquiry.play(:search(:hall)) }
  expect inquiry.minutes == 15
  expect inquiry.play(:challenge(0, 1)) fails :no_such_note

  for guest in cast.guests {
    for person in Person.all {
      if not inquiry.is_morning() { _ = inquiry.play(:ask_about(guest, person)) }
    }
  }

  expect inquiry.minutes == 365
  expect inquiry.play(:search(:hall)) fails :too_late
}

test "whatever is asked, stories stay straight and only lies are given up" (
  seed: Int,
  level: Level,
  moves: List<Move>,
) {
  var rng = random.new(seed)
  var inquiry = Inquiry.new(simulation.simulate_case(edit rng, level))

  // Hearing every lie first gives the challenges something to find.
  for lie in copy inquiry.case.lies {
    _ = inquiry.play(:ask_time(lie.guest, lie.slot))
    _ = inquiry.play(:search(lie.cover))
  }

  for move in moves {
    if inquiry.is_morning() { break }
    count = inquiry.notebook.notes.size
    _ = inquiry.play(if move is :challenge(a, b) { :challenge(a % count, b % count) } else { move })
  }

  for note in inquiry.notebook.notes {
    guest = note.speaker else continue
    slot = note.fact.slot()
    expect inquiry.story(guest, slot).has(note.fact) != note.is_withdrawn
    if note.is_withdrawn {
      expect not testimony.memories(inquiry.case, guest, slot).has(note.fact)
    }
  }
}

test "in any game, a question gets its old answer, at no cost, until that guest is caught" (
  seed: Int,
  level: Level,
) {
  set_time_limit(120s)
  var rng = random.new(seed)
  var night = Inquiry.new(simulation.simulate_case(edit rng, level))
  var answered = List<(Guest, Exchange)>()
  for _ in 0..40 {
    if night.is_morning() { break }
    move = draw_move(edit rng, night)
    outcome = night.play(move)
    match move {
      :ask_time(guest, _) | :ask_about(guest, _) =>
        answered.push((guest, Exchange { move, outcome }))
      :challenge(doubted, _) if outcome is :confessed(_, _, _) | :fell_silent =>
        answered.retain(((guest, _)) => night.notebook.notes[doubted].speaker != some(guest))
      else => {}
    }

    if night.is_morning() { break }
    var again = copy night
    for (_, past) in answered { expect again.play(past.move) == past.outcome }
    expect again.minutes == night.minutes and again.notebook == night.notebook
  }
}

test "gossip comes from asking that guest about that guest, and a paper from searching its room" {
  gossip: Piece = :gossip(:ashby, :blythe, [:will, :swindle])
  paper: Piece = :paper(:hall, :letters, [:crane, :frost])
  var night = Inquiry.new(sample_with([gossip, paper]))
  for move in [Move.ask_about(:blythe, :ashby), :ask_about(:ashby, :ashby), :search(:study)] {
    _ = night.play(move)
  }

  expect night.evidence() == []
  for _ in 0..2 {
    _ = night.play(:ask_about(:ashby, :blythe))
    _ = night.play(:search(:hall))
    expect night.evidence() == [gossip, paper] and night.minutes == 60
  }
}

test "a quarrel counts once somebody tells of overhearing it, but not in an old case" {
  move = each(Move.ask_time(:dacre, 1), :ask_about(:dacre, :vane), :ask_about(:dacre, :crane))
  var night = Inquiry.new(sample_with([])), old_night = Inquiry.new(sample_case())

  // Crane only says that she was with him.
  _ = night.play(:ask_time(:crane, 1))
  expect night.evidence() == []

  _ = night.play(move)
  _ = old_night.play(move)
  expect night.evidence() == [:quarrel(:dacre, :crane, :letters)] and old_night.evidence() == []
}

test "in any game, the evidence is true and is never lost, and changes neither notebook nor clock" (
  seed: Int,
  level: Level,
) {
  var rng = random.new(seed)
  case = draw_new_case(edit rng, level)
  var night = Inquiry.new(case), without = Inquiry.new(Mystery { ..case, dossier: none })
  for _ in 0..60 {
    if night.is_morning() { break }
    (move, before) = (draw_move(edit rng, night), night.evidence())
    expect night.play(move) == without.play(move)
    expect night.notebook == without.notebook and night.minutes == without.minutes

    evidence = night.evidence()
    expect before.all(piece => evidence.has(piece))
    expect cast.guests.all(guest => motives.is_left(guest, case.grudge(guest), evidence))
  }
}
