// What follows the accusation: the verdict, and the story of the real evening.
import extra/tui { Key }
import ./dialogue { Line, names }
import ./evidence/cast { Guest, victim }
import ./evidence/facts
import ./evidence/house { Room, Slot, slot_count, slot_time }
import ./evidence/motives { Grudge, is_settled_on }
import ./evidence/moves { Secret }
import ./evidence/notebook { Notebook }
import ./inquiry { Inquiry }
import ./mystery { Mystery }
import ./voices

pub table Verdict | headline: Str {
  closed          | "CASE CLOSED"
  wrong_grudge    | "CAUGHT, BUT WHY?"
  lucky_grudge    | "CAUGHT, BUT WHY?"
  lucky           | "RIGHT, BUT NOT PROVED"
  wrong           | "THE KILLER GOES FREE"
}

pub data Finale {
  night: Inquiry,
  accused: Guest,
  // The grudge that was named, if the case has grudges to find.
  grudge: Grudge? = none,
  // The half hour that's being replayed, or none while the verdict is shown.
  slot: Slot? = none,
  is_playing: Bool = true,
  // The true grudges cover the replay, which waits.
  shows_grudges: Bool = false,
}

// Nobody else could have done it, or the accused was caught in two lies about one half hour.
spec fn is_proof_against(accused: Guest, book: Notebook) -> Bool {
  (every other: Guest { other == accused or not book.could_have_done_it(other) })
    or any slot: Slot { book.lies_withdrawn(accused, slot) >= 2 }
}

pub fn Finale.verdict(self) -> Verdict {
  claim (result == :wrong) == (@accused != @night.case.killer)

  // Whether it's proved can be told from the notebook alone. Any other right answer is lucky.
  spec is_caught = is_proof_against(@accused, @night.notebook)
  claim (result is :closed | :wrong_grudge | :lucky_grudge) == is_caught

  // It takes the only grudge that the evidence leaves to close a case, if it has any to find.
  spec has_grudges = @night.case.dossier is not none
  spec is_explained = @grudge is some(named) and is_settled_on(@accused, named, @night.evidence())
  claim (result == :closed) == (is_caught and (is_explained or not has_grudges))

  // A grudge is called wrong exactly when it is, so no case is closed on a wrong one.
  claim (result == :wrong_grudge)
    == (is_caught and has_grudges and @grudge != some(@night.case.grudge(@accused)))

  if @accused != @night.case.killer { return :wrong }
  if not @night.is_proved() { return :lucky }
  if not @night.case.has_grudges_to_find() { return :closed }
  if @grudge != some(@night.case.grudge(@accused)) { return :wrong_grudge }
  if motives.settled_grudge(@accused, @night.evidence()) == @grudge {
    :closed
  } else {
    :lucky_grudge
  }
}

pub fn Finale.is_running(self) -> Bool { @slot is not none and @is_playing and not @shows_grudges }

// Moves the replay on by itself, until the player takes over.
pub fn Finale.tick(edit self) {
  if @is_running() and @slot is some(slot) { @slot = min(slot + 1, slot_count - 1) }
}

pub fn Finale.press(edit self, key: Key) {
  slot = @slot else {
    @slot = 0
    return
  }

  if @shows_grudges {
    @shows_grudges = false
    return
  }

  match key {
    :left | :char('h') => (@slot, @is_playing) = (max(slot - 1, 0), false)
    :right | :char('l') => (@slot, @is_playing) = (min(slot + 1, slot_count - 1), false)
    :char(' ') => @is_playing = not @is_playing
    :char('m') => @shows_grudges = true
    :char('v') => (@slot, @is_playing) = (none, true)
    else => {}
  }
}

pub fn Finale.epilogue(self) -> List<Line> {
  case = @night.case
  killer = case.killer.title
  doubted = cast.Person.all.filter(person => {
    Guest.of(person) is some(guest) and guest != case.killer and @night.notebook.is_suspect(guest)
  })

  scene: Text = match @verdict() {
    :closed => "You take the guests through the evening, half hour by half hour, until one of them has nowhere left to stand. {killer} asks for a cigarette, and tells you everything."
    :wrong_grudge => "{killer} has nowhere left to stand, but laughs aloud when you say why. Your grudge was wrong, and the defence will make the most of it."
    :lucky_grudge => {
      left = dialogue.one_of_grudges(motives.grudges_left(@accused, @night.evidence()))
      "{killer} has nowhere left to stand, and flinches when you say why. But that was a lucky guess. On your evidence, it could have been {left}."
    }
    :lucky => "{killer} turns white, and makes a run for the door. It's as well, since your notebook had yet to clear {names(doubted)}."
    :wrong => "{@accused.title} is led away, and released by lunchtime with an apology. By then {killer} is on the boat train."
  }

  charge = @grudge.map(named => ", over the {named.label}") else ""
  [
    :remark("You accuse {@accused.title}{charge}."),
    :discovery(scene),
    :remark(
      "{killer} killed {victim.title} in the {case.scene().title} at {slot_time(case.evening.death)}, with the {voices.weapon(case.weapon_home())}, {voices.motive(case.grudge(case.killer)).truth}."
    ),
    :remark(
      "You caught {case.lies.count(lie => @night.times_caught(lie.guest, lie.slot) > 0)} of the {case.lies.size} liars."
    ),
  ]
}

// What really happened in one half hour, with the crime first.
pub fn narration(case: Mystery, slot: Slot) -> List<Line> {
  var lines = List<Line>()
  if crime(case, slot) is some(deed) { lines.push(:discovery(deed)) }

  for room in Room.all {
    people = case.evening.occupants(slot, room)
    if room == case.scene() and slot >= case.evening.death { continue }
    if case.lies.first_where(lie => lie.slot == slot and people.has(lie.guest)) is some(lie) {
      lines.push(:discovery("{names(people)} {secret_deed(lie.secret)} in the {room.title}."))
    } else if facts.quarreler(people) is some(guest) {
      lines.push(:remark("{guest.surname} quarrels with Vane in the {room.title}."))
    } else if people.size > 1 {
      lines.push(:remark("{names(people)} {pastime(room)}."))
    }
  }

  if lines.is_empty() { lines.push(:remark("Everybody keeps to themselves.")) }
  lines
}

fn crime(case: Mystery, slot: Slot) -> Text? {
  (killer, weapon) = (case.killer.surname, voices.weapon(case.weapon_home()))
  match slot - case.evening.death {
    -1 => "{killer} slips the {weapon} out of sight."
    0 => "{killer} strikes Vane down in the {case.scene().title}, and locks the door."
    1 => "{killer} hides the {weapon} in the {case.weapon_cache().title}."
    else => none
  }
}

table secret_deed(secret: Secret) -> Str {
  :affair      => "steal a kiss"
  :card_debt   => "settle their card debts"
  :moneylender => "pleads with a moneylender"
  :theft       => "pockets the silver"
  :drink       => "gets at the gin"
}

table pastime(room: Room) -> Str {
  :library  => "argue over a crossword"
  :study    => "talk politics in the Study"
  :billiard => "play a hundred up"
  :drawing  => "gossip over the coffee"
  :hall     => "tap the Hall barometer"
  :dining   => "linger over the port"
  :music    => "murder a little Schubert"
  :orangery => "admire the camellias"
  :kitchen  => "raid the larder"
}
