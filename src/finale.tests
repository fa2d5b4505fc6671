import random
import ./dealer
import ./evidence/moves { Move }
import ./level { Level }
import ./sample { sample_case }
import ./simulation

test "the verdict tells a proof from a guess" {
  fresh = Inquiry.new(sample_case())
  solved = dealer.solve(sample_case(), :constable) else panic("the sample is solvable")
  expect Finale { night: solved, accused: :frost }.verdict() == :proved
  expect Finale { night: fresh, accused: :frost }.verdict() == :lucky
  expect Finale { night: solved, accused: :ellis }.verdict() == :wrong
}

test "a lucky verdict names just those who weren't cleared" {
  var night = Inquiry.new(sample_case())
  _ = night.play(:ask_time(:crane, 3))
  expect Finale { night, accused: :frost }.epilogue()[1] == :discovery(
    "Mr Frost turns white, and makes a run for the door. It's as well, since your notebook had yet to clear Ashby, Blythe and Ellis."
  )
}

test "the replay tells of the murder and of every secret" {
  expect narration(sample_case(), 3) == [
    :discovery("Frost strikes Vane down in the Study, and locks the door."),
    :remark("Crane and Dacre tap the Hall barometer."),
    :discovery("Ashby and Blythe steal a kiss in the Orangery."),
    :discovery("Ellis gets at the gin in the Kitchen."),
  ]
}

test "in any case, the replay's words name people who were together, in the room that they were in" (
  seed: Int,
  level: Level,
) {
  var rng = random.new(seed)
  case = simulation.simulate_case(edit rng, level)
  evening = case.evening
  for slot in 0..slot_count {
    said = narration(case, slot).map(line => "{line}")
    for words in said {
      named = cast.Person.all.filter(person => words.contains(person.surname))
      room = evening.room_of(named.first() else continue, slot)
      expect Room.all.all(other => other == room or not words.contains(other.label))
      if words.contains(voices.weapon(evening.room_of(case.killer, evening.death - 1))) {
        expect named == [case.killer] and (slot - evening.death).abs() == 1
      } else {
        expect named == evening.occupants(slot, room)
      }
    }

    expect said.any(words => words.contains("strikes Vane down")) == (slot == evening.death)
    for lie in case.lies {
      if lie.slot != slot or lie.guest == case.killer { continue }
      expect said.any(
        words => words.contains(lie.guest.surname) and words.contains(secret_deed(lie.secret))
      )
    }
  }
}

test "the replay runs by itself until it's stepped, and stops at the end" {
  var ending = Finale { night: Inquiry.new(sample_case()), accused: :frost }
  ending.tick()
  expect ending.slot is none

  ending.press(:enter)
  for _ in 0..20 { ending.tick() }
  expect ending.slot == 7

  ending.press(:left)
  ending.tick()
  expect ending.slot == 6
}

test "breaking the killer's second story is proof too" {
  var night = Inquiry.new(sample_case())
  for move in [
    Move.ask_time(:frost, 3),
    :search(:library),
    :challenge(1, 2),
    :search(:billiard),
    :challenge(3, 5),
  ] {
    _ = night.play(move)
  }

  expect night.notebook.suspects().size > 1
  expect Finale { night, accused: :frost }.verdict() == :proved
}
