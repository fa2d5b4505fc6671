// Cases and nights for the other tests. The sample is small enough to follow by hand.
//
// Frost kills Lord Vane in the Study at 9:30, which Dacre hears from the Hall. Meanwhile Ashby and
// Blythe are together in the Orangery, and Ellis is at the bottle in the Kitchen. Crane is with
// Dacre.
import random { Rng }
import ./dealer { CaseId }
import ./dossier
import ./evidence/cast { Person, guests }
import ./evidence/facts { Evening }
import ./evidence/house { Room }
import ./evidence/motives { Piece }
import ./evidence/moves { Exchange, Move }
import ./inquiry { Inquiry }
import ./level { Level }
import ./mystery { Lie, Mystery, OpenDoor }
import ./simulation
import ./testimony
import ./vetting/rehearsal

pub fn sample_case() -> Mystery {
  // The columns are Ashby, Blythe, Crane, Dacre, Ellis, Frost and Vane.
  before: [Room; 7] = [:billiard, :drawing, :library, :drawing, :drawing, :billiard, :library]
  during: [Room; 7] = [:orangery, :orangery, :hall, :hall, :kitchen, :study, :study]
  after: [Room; 7] = [:billiard, :music, :library, :music, :library, :dining, :study]
  Mystery {
    evening: Evening {
      rooms: [before, before, before, during, after, after, after, after],
      death: 3,
    },
    killer: :frost,
    earliest: 2,
    latest: 4,
    lies: [
      Lie { guest: :ashby, slot: 3, cover: :hall, secret: :affair },
      Lie { guest: :blythe, slot: 3, cover: :music, secret: :affair },
      Lie { guest: :ellis, slot: 3, cover: :library, secret: :drink },
      Lie { guest: :frost, slot: 3, cover: :library, secret: :moneylender },
    ],
    second_cover: :billiard,
    open_doors: [
      OpenDoor { slot: 1, from: :drawing, source: :library },
      OpenDoor { slot: 3, from: :hall, source: :study },
      OpenDoor { slot: 3, from: :orangery, source: :hall },
      OpenDoor { slot: 4, from: :library, source: :study },
    ],
    traces: [(:ashby, 5)],
    rounds: [(3, :library), (4, :library)],
    grudges: [:will, :swindle, :letters, :brother, :eviction, :scandal],
  }
}

// The sample as a case with grudges to find. Ashby's is the will, Blythe's the mine, Crane's the
// letters, Dacre's the brother, Ellis's the house and Frost's the memoirs.
pub fn sample_with(pieces: [Piece]) -> Mystery {
  Mystery { ..sample_case(), dossier: pieces.list() }
}

// Any evening, with grudges to find.
pub fn draw_new_case(edit rng: Rng, level: Level) -> Mystery {
  case = simulation.simulate_case(edit rng, level)
  Mystery { ..case, dossier: dossier.compile(edit rng, case.grudges, level) }
}

// The first of a number's evenings that the detective can solve, after these moves. The dealer may
// pass it over, but a save can still hold it.
pub fn first_solvable_night(id: CaseId, moves: [Move]) -> Inquiry {
  case = dealer.find_case(id, tried => rehearsal.solve(tried, id.level) is not none)
  var night = Inquiry.new(case else panic("he can solve the one that's dealt"))
  for move in moves { _ = night.play(move) }
  night
}

// A move drawn at random. The draw leans toward the liars, so that a night gets as far as clashes,
// confessions and the searches that test them.
pub fn draw_move(edit rng: Rng, night: Inquiry) -> Move {
  book = night.notebook
  lie = night.case.lies[rng.below(night.case.lies.size)]
  guest = guests[rng.below(guests.size)]
  match rng.below(10) {
    0 => :ask_about(guest, Person.all[rng.below(Person.all.size)])
    1 => :search(Room.all[rng.below(Room.all.size)])
    2 => :search(lie.cover)
    3 | 4 => :search(testimony.confessed_room(night.case, lie))
    5 | 6 => :ask_time(guest, lie.slot)
    else => {
      doubted = book.notes.find_where(note => {
        note.speaker == some(lie.guest) and note.fact.slot() == lie.slot and not note.is_withdrawn
      }) else return :ask_time(lie.guest, lie.slot)

      other = book.clashes_with(book.notes[doubted]).first() else return :ask_time(guest, lie.slot)
      :challenge(doubted, other)
    }
  }
}

// A plain model of the clock, as it was when going back to a room took as long as a first search.
pub fn old_clock(history: [Exchange]) -> Int {
  var minutes = 0
  for at, past in history {
    if history[..at].has(past) { continue }
    minutes += match past.move {
      :ask_time(_, _) => 5
      :ask_about(_, _) => 10
      :search(_) => 15
      :challenge(_, _) => if past.outcome == :no_clash { 20 } else { 10 }
    }
  }

  minutes
}
