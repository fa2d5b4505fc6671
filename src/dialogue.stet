// Puts facts and exchanges into words.
import ./evidence/cast { Guest, Person }
import ./evidence/facts { Fact, Find, Trail, quarreler }
import ./evidence/house { Room, slot_time }
import ./evidence/motives { Grudge, Piece }
import ./evidence/moves { Exchange, Move }
import ./evidence/notebook { Note, Notebook }
import ./inquiry { Inquiry, challenged_note }
import ./mystery { Mystery }
import ./testimony
import ./voices

pub type Line = question(Text) | answer(Text) | remark(Text) | finding(Text) | discovery(Text)

pub fn names(people: [Person]) -> Text { listed(people.map(person => Text(person.surname))) }

fn listed(items: [Text], conjunction: Str = "and") -> Text {
  match items {
    [] => ""
    [only] => only
    [.., last] => "{items[..items.size - 1].join(", ")} {conjunction} {last}"
  }
}

pub fn one_of_grudges(grudges: [Grudge]) -> Text {
  listed(grudges.map(grudge => "the {grudge.label}"), "or")
}

fn one_of_guests(guests: [Guest]) -> Text { listed(guests.map(guest => Text(guest.surname)), "or") }

// A note in one line of the notebook.
pub fn summary(note: Note) -> Text {
  time = slot_time(note.fact.slot())
  source = note.speaker?.surname else "Clue"
  match note.fact {
    :company(_, room, []) => "{source}: {time}, the {room.title} was empty."
    :company(_, room, [_]) => "{source}: {time}, alone in the {room.title}."
    :company(_, room, people) =>
      "{source}: {time}, in the {room.title} with {names(others(people, note.speaker))}."
    :trace(_, room, guest) => "{source}: {time}, {guest.surname} was in the {room.title}."
    :voices(heard, people) =>
      "{source}: {time}, in {heard.from.label} heard {names(people)} in {heard.source.label}."
    :cry(heard) =>
      "{source}: {time}, in {heard.from.label} heard the murder in {heard.source.label}."
    :body(room, _, last) =>
      "Surgeon: Vane died in the {room.title}, from {time} to {slot_time(last)}."
  }
}

// A piece of evidence in one line, with who or what gave it.
pub fn piece_summary(piece: Piece) -> Text {
  match piece {
    :gossip(speaker, subject, grudges) =>
      "{speaker.surname} says of {subject.surname}: {one_of_grudges(grudges)}."
    :paper(room, grudge, holders) =>
      "A paper in the {room.title} ties the {grudge.label} to {one_of_guests(holders)}."
    :quarrel(listener, guest, grudge) =>
      "{listener.surname} overheard {guest.surname} quarrel with Vane about the {grudge.label}."
  }
}

// All that's been found of the weapon, in one short line.
pub fn trail_summary(finds: [Find]) -> Text? {
  if finds.is_empty() { return none }
  places = finds
    .sorted_by(find => find.trail == :left_here)
    .map(find => { "{find.room.label} {half_hours(find.trail)}" })

  "Killer: {places.join(", ")}"
}

table half_hours(trail: Trail) -> Str {
  :gone      => "before"
  :left_here => "after"
  :put_back  => "before and after"
}

pub fn others(people: [Person], speaker: Guest?) -> List<Person> {
  people.filter(person => not (speaker is some(guest) and guest == person))
}

// Whose interview a move belongs to. It's none for a search, or a pair of physical clues.
pub fn interviewee(book: Notebook, move: Move) -> Guest? {
  match move {
    :ask_time(guest, _) | :ask_about(guest, _) => guest
    :search(_) => none
    :challenge(a, b) => book.notes[challenged_note(book, a, b)].speaker
  }
}

// The words of the exchange at this position in the history.
pub fn script(night: Inquiry, position: Size) -> List<Line> {
  exchange = night.history[position]
  told = match exchange.outcome {
    :learned(notes) | :confessed(_, _, notes) => notes.map(note => night.notebook.notes[note].fact)
    else => List<Fact>()
  }

  match exchange.move {
    :ask_time(guest, slot) => {
      opener = voices.manner(guest).openers[slot % 3]
      reply = if told.is_empty() { silence } else { "{opener} {account(night.case, guest, told)}" }
      [:question("Where were you at {slot_time(slot)}?"), :answer(reply)]
    }
    :ask_about(guest, person) => about_person(night.case, guest, person, told)
    :search(room) => search(night, room, told, night.history[..position])
    :challenge(_, _) => challenge(night, exchange, told)
  }
}

const silence: Text = "I shall say no more about that without my solicitor."

fn account(case: Mystery, guest: Guest, told: [Fact]) -> Text {
  told.map(fact => statement(case, guest, fact)).join(" ")
}

fn statement(case: Mystery, speaker: Guest, fact: Fact) -> Text {
  time = slot_time(fact.slot())
  match fact {
    :company(_, room, [_]) => "At {time} I was in the {room.title}, quite alone."
    :company(_, room, people) =>
      "At {time} I was in the {room.title} with {names(others(people, speaker))}."
    :voices(heard, people) => {
      lead =
        "From the {heard.from.title} at {time} I heard {names(people)} in the {heard.source.title}"
      guest = quarreler(people) else return "{lead}."
      "{lead}, shouting. ‘{voices.motive(case.grudge(guest)).quarrel}’"
    }
    :cry(heard) => "From the {heard.from.title} at {time} I heard Vane cry out in the {heard.source.title}, and fall. I took it for a joke."
    :trace(_, _, _) | :body(_, _, _) => panic("guests don't give physical evidence")
  }
}

fn about_person(case: Mystery, guest: Guest, person: Person, told: [Fact]) -> List<Line> {
  view = if Guest.of(person) is some(other) {
    voices.opinion(guest, other)
  } else if case.has_grudges_to_find() {
    voices.manner(guest).evasion
  } else {
    voices.motive(case.grudge(guest)).admission
  }

  var lines: List<Line> = [:question("Tell me about {person.title}."), :answer(view)]
  lines += from_dossier(case, :ask_about(guest, person))
  for fact in told { lines.push(:answer(statement(case, guest, fact))) }
  if told.is_empty() and person != guest {
    lines.push(:answer(voices.manner(guest).nothing_to_add))
  }

  lines
}

// The gossip or the paper that a move turns up.
fn from_dossier(case: Mystery, move: Move) -> List<Line> {
  dossier = case.dossier else return []
  dossier.filter(piece => testimony.move_for(piece) == move).map(piece => match piece {
    :gossip(speaker, subject, grudges) =>
      Line.answer(voices.gossip(speaker, subject.surname, one_of_grudges(grudges)))
    :paper(_, grudge, holders) => {
      who = one_of_guests(holders)
      :discovery(
        "{voices.motive(grudge).paper} The grudge over the {grudge.label} belongs to {who}."
      )
    }
    :quarrel(_, _, _) => panic("a quarrel is told as part of a story")
  })
}

// No place is ever called empty, since it may hold the secret of a guest who has yet to confess.
// Saying so only where it's true would give that secret away.
fn search(night: Inquiry, room: Room, found: [Fact], earlier: [Exchange]) -> List<Line> {
  case = night.case
  var lines: List<Line> = [:question("You search the {room.title}.")]
  for past in earlier {
    :confessed(secret, place, _) = past.outcome else continue
    guest = interviewee(night.notebook, past.move) else panic("a confession has a speaker")
    if place == room and not secret.is_shared and guest == case.killer {
      spot = voices.hiding_place(secret)
      lines.push(:discovery("There's nothing of {guest.surname}'s {spot}, despite the confession."))
    }
  }

  if room == case.scene() {
    lines.push(:remark("He lies where he fell. One blow, from behind."))
  }

  if weapon_find(case, room) is some(words) { lines.push(:discovery(words)) }
  lines += from_dossier(case, :search(room))
  lines += clues(case, room, found.sorted_by(fact => fact.slot()))
  if lines.size == 1 {
    lines.push(:remark("Cold ashes and good furniture. Nothing catches your eye."))
  }

  lines
}

fn weapon_find(case: Mystery, room: Room) -> Text? {
  weapon = voices.weapon(case.weapon_home())
  match try testimony.trail(case, room) {
    :put_back => "The {weapon} is back in its place, badly wiped! The killer was here both the half hour before the murder and the half hour after."
    :gone => "The {weapon} is gone! The killer was here the half hour before the murder."
    :left_here => "The {weapon}, badly wiped! The killer was here the half hour after the murder."
  }
}

// What bears out a confession comes first. The servants' records take a line for each guest.
fn clues(case: Mystery, room: Room, found: [Fact]) -> List<Line> {
  var lines = List<Line>(), visits = Map<Guest, List<Text>>(), empty_at = List<Text>()
  for fact in found {
    time = slot_time(fact.slot())
    :trace(slot, _, guest) = fact else {
      empty_at.push(time)
      continue
    }

    if case.lie_at(guest, slot) is some(lie) {
      lines.push(:discovery(voices.secret_trace(lie.secret, guest, time)))
    } else {
      visits.get_or_insert(guest, []).push(time)
    }
  }

  for guest, times in visits {
    lines.push(:finding(voices.ordinary_trace(room, guest, listed(times))))
  }

  if not empty_at.is_empty() {
    lines.push(:finding("The maids' rota has the room empty at {listed(empty_at)}."))
  }

  lines
}

fn challenge(night: Inquiry, exchange: Exchange, told: [Fact]) -> List<Line> {
  guest = interviewee(night.notebook, exchange.move)
    else return [:remark("You pore over the two clues, but they agree.")]
  manner = voices.manner(guest)
  demand: Line = :question("These can't both be true.")
  match exchange.outcome {
    :no_clash => [demand, :answer(manner.no_clash), :remark("They could both be true.")]
    :stood_firm => [
      demand,
      :answer(manner.stands_firm),
      :discovery("They do clash, but the story holds."),
    ]
    :already_withdrawn => [demand, :answer("No, they can't. But one has been taken back already.")]
    :fell_silent => [
      demand,
      :answer(silence),
      :discovery("That's two lies about the same half hour."),
    ]
    :confessed(secret, room, _) => {
      partner = if told.first() is some(:company(_, _, people)) {
        others(people, guest)
      } else {
        []
      }

      var lines: List<Line> = [
        demand,
        :answer("{manner.is_caught} {voices.confession(secret, names(partner))}"),
        :answer(account(night.case, guest, told)),
      ]
      if not secret.is_shared {
        lines.push(:discovery("A search of the {room.title} would test that."))
      }

      lines
    }
    :learned(_) => panic("only questions and searches end that way")
  }
}
