import random
import ./evidence/motives { Piece }
import ./evidence/moves { Move }
import ./level { Level }
import ./inquiry { PencilMark }
import ./mystery
import ./sample { sample_case, sample_with }
import ./simulation
import ./testimony
import ./vetting/rehearsal

test "the verdict tells a proof from a guess" {
  fresh = Inquiry.new(sample_case())
  solved = rehearsal.solve(sample_case(), :constable) else panic("the sample is solvable")
  expect Finale { night: solved, accused: :frost }.verdict() == :closed
  expect Finale { night: fresh, accused: :frost }.verdict() == :lucky
  expect Finale { night: solved, accused: :ellis }.verdict() == :wrong
}

test "a lucky verdict names just those who weren't cleared" {
  var night = Inquiry.new(sample_case())
  _ = night.play(:ask_time(:crane, 3))
  expect Finale { night, accused: :frost }.epilogue()[1] == :discovery(
    "Mr Frost turns white, and makes a run for the door. It's as well, since your notebook had yet to clear Ashby, Blythe and Ellis."
  )
}

test "the replay tells of the murder and of every secret" {
  expect narration(sample_case(), 3) == [
    :discovery("Frost strikes Vane down in the Study, and locks the door."),
    :remark("Crane and Dacre tap the Hall barometer."),
    :discovery("Ashby and Blythe steal a kiss in the Orangery."),
    :discovery("Ellis gets at the gin in the Kitchen."),
  ]
}

test "in any case, the replay's words name people who were together, in the room that they were in" (
  seed: Int,
  level: Level,
) {
  var rng = random.new(seed)
  case = simulation.simulate_case(edit rng, level)
  evening = case.evening
  for slot in 0..slot_count {
    said = narration(case, slot).map(line => "{line}")
    for words in said {
      named = cast.Person.all.filter(person => words.contains(person.surname))
      room = evening.room_of(named.first() else continue, slot)
      expect Room.all.all(other => other == room or not words.contains(other.label))
      if words.contains(voices.weapon(evening.room_of(case.killer, evening.death - 1))) {
        expect named == [case.killer] and (slot - evening.death).abs() == 1
      } else {
        expect named == evening.occupants(slot, room)
      }
    }

    expect said.any(words => words.contains("strikes Vane down")) == (slot == evening.death)
    for lie in case.lies {
      if lie.slot != slot or lie.guest == case.killer { continue }
      expect said.any(
        words => words.contains(lie.guest.surname) and words.contains(secret_deed(lie.secret))
      )
    }
  }
}

test "the replay runs by itself until it's stepped, and stops at the end" {
  var ending = Finale { night: Inquiry.new(sample_case()), accused: :frost }
  ending.tick()
  expect ending.slot is none

  ending.press(:enter)
  for _ in 0..20 { ending.tick() }
  expect ending.slot == 7

  ending.press(:left)
  ending.tick()
  expect ending.slot == 6
}

test "breaking the killer's second story is proof too" {
  var night = Inquiry.new(sample_case())
  for move in [
    Move.ask_time(:frost, 3),
    :search(:library),
    :challenge(1, 2),
    :search(:billiard),
    :challenge(3, 5),
  ] {
    _ = night.play(move)
  }

  expect night.notebook.suspects(:everything).size > 1
  expect Finale { night, accused: :frost }.verdict() == :closed
}

// The sample with this guest in Frost's place, as the killer, and the letters as their grudge.
fn killed_by(killer: Guest, dossier: [Piece]) -> Mystery {
  case = sample_with(dossier)
  var evening = case.evening, grudges = case.grudges
  for edit rooms in evening.rooms { rooms.swap(Int(killer), Int(Guest(:frost))) }
  grudges.swap(Int(killer), 2)
  lies =
    case.lies.filter(lie => lie.guest == :frost).map(lie => mystery.Lie { ..lie, guest: killer })
  Mystery { ..case, evening, killer, lies, grudges, open_doors: [] }
}

// Gets the whole dossier, and may go on to catch the killer in both stories.
fn investigated(case: Mystery, proves_it: Bool) -> Inquiry {
  var night = Inquiry.new(case)
  if proves_it {
    for move in [
      Move.ask_time(case.killer, 3),
      :search(:library),
      :challenge(1, 2),
      :search(:billiard),
      :challenge(3, 5),
    ] {
      _ = night.play(move)
    }
  }

  for piece in case.dossier else [] {
    _ = night.play(testimony.move_for(piece) else panic("a dossier has no quarrels"))
  }

  night
}

fn verdict_words(night: Inquiry, accused: Guest, grudge: Grudge) -> Text {
  ending = Finale { night, accused, grudge }
  "{ending.verdict().headline} {ending.epilogue()}"
}

test "a proved killer and the one grudge that all the evidence leaves close the case" {
  case = killed_by(:crane, [
    :gossip(:dacre, :ashby, [:will, :swindle]),
    :gossip(:dacre, :blythe, [:will, :swindle]),
    :gossip(:dacre, :crane, [:will, :swindle, :letters]),
  ])
  (night, unproved) = (investigated(case, true), investigated(case, false))
  expect verdict_words(night, :crane, :letters).starts_with("CASE CLOSED")

  wrong = verdict_words(night, :crane, :will)
  expect wrong.starts_with("CAUGHT, BUT WHY?") and wrong.contains("grudge was wrong")
  expect not wrong.contains("lucky")
  for grudge in Grudge.all {
    expect verdict_words(night, :ashby, grudge).starts_with("THE KILLER GOES FREE")
    expect verdict_words(unproved, :crane, grudge).starts_with("RIGHT, BUT NOT PROVED")
  }
}

test "the right grudge is a lucky guess until the evidence settles it, whatever is pencilled" {
  paper: Piece = :paper(:hall, :letters, [:dacre, :ellis])
  var case = killed_by(:ellis, [])
  case.grudges = [:swindle, :brother, :scandal, :will, :letters, :eviction]
  var night = investigated(Mystery { ..case, dossier: [paper] }, true)
  night.pencil =
    each(List<PencilMark>(), [PencilMark { guest: :ellis, grudge: :letters, is_in: true }])
  lucky = verdict_words(night, :ellis, :letters)
  expect lucky.starts_with("CAUGHT, BUT WHY?") and lucky.contains("lucky guess")
  expect not lucky.contains("wrong")

  case.dossier = [paper, :gossip(:ashby, :dacre, [:will, :eviction])]
  expect verdict_words(investigated(case, true), :ellis, :letters).starts_with("CASE CLOSED")
}
