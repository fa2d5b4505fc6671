import random
import system { FakeDisk }
import ./dealer { CaseId }
import ./desk { Desk }
import ./dialogue
import ./evidence/cast { Guest }
import ./inquiry { Inquiry }
import ./level { Level }
import ./player { Playable, game_at, screen_on_resuming }
import ./sample { draw_new_case }
import ./save_files { write_constable_1 }
import ./saves { Shelf }

with Fs, Disk, FileInfo, FileControl = FakeDisk.new()

fn minutes_at_first(move: Move, outcome: Outcome) -> Size {
  price_of(
    Exchange { move, outcome },
    adds_notes: false,
    earlier: [],
    going_back: :quick_from(0),
  ).minutes
}

test minutes_at_first {
  :ask_time(:ashby, 0), :learned([])              => 5
  :ask_about(:ashby, :vane), :learned([])         => 10
  :search(:hall), :learned([])                    => 15
  :challenge(1, 2), :stood_firm                   => 10
  :challenge(1, 2), :already_withdrawn            => 10
  :challenge(1, 2), :confessed(:drink, :hall, []) => 10
  :challenge(1, 2), :fell_silent                  => 10
  :challenge(1, 2), :no_clash                     => 20
}

const ashby_confronted: List<Text> = [
  `{"ask_time":["ashby",3]}`,
  `{"ask_time":["ashby",4]}`,
  `{"challenge":[2,1]}`,
]

test "a challenge is a repeat if its notes are pinned in the other order" {
  run_as_written()
  write_constable_1(ashby_confronted)
  expect screen_on_resuming("").contains("12:30 am")
  expect screen_on_resuming(" l a").contains("12:30 am")
  expect screen_on_resuming("").contains("12:30 am")
  expect Shelf.load("saves").cases[0].moves.size == 4
}

test "time that an earlier version charged for both orders stays spent" {
  run_as_written()
  write_constable_1(ashby_confronted + [`{"challenge":[1,2]}`])
  for keys in ["", "m ", "", " l a", "l h a", ""] {
    expect screen_on_resuming(keys).contains("12:50 am")
  }

  [saved] = Shelf.load("saves").cases else panic("it's still saved")
  expect saved.pencil.size == 1 and saved.moves.size == 6
}

// A challenge as the player thinks of it, so its notes are in the notebook's order.
data Confrontation { guest: Guest, notes: List<Size>, outcome: Outcome }

test "in any game, a challenge is free exactly if that guest has met those notes the same way" (
  seed: Int,
  level: Level,
) {
  set_time_limit(120s)
  run_as_written()
  var rng = random.new(seed), night = Inquiry.new(draw_new_case(edit rng, level))

  // Just a few notes, about the times of the lies, so that pairs come up again and some clash.
  for lie in rng.sample(night.case.lies, 2) {
    for guest in [lie.guest, night.case.killer] { _ = night.play(:ask_time(guest, lie.slot)) }
    _ = night.play(:search(lie.cover))
  }

  desk = Desk.new(CaseId { level, number: 1 }, night)
  var app = game_at(desk)
  var made = List<Confrontation>()
  for _ in 0..30 {
    before = copy app.open_desk().night
    if before.is_morning() { break }
    pair = if rng.chance(0.5) and rng.choice(made) is some(past) {
      rng.sample(past.notes, 2)
    } else {
      rng.sample(before.notebook.positions(_ => true), 2)
    }

    guest = rng.choice(pair.filter_map(at => before.notebook.notes[at].speaker)) else continue
    for position in pair { app.pick_note(position) }
    app.type_keys(guest.initial())

    after = copy app.open_desk().night
    [exchange] = copy after.history[before.history.size..] else panic("no move was made")
    expect dialogue.interviewee(after.notebook, exchange.move) == guest

    latest = Confrontation { guest, notes: pair.sorted(), outcome: exchange.outcome }
    full_time = if exchange.outcome == :no_clash { 20 } else { 10 }
    expect after.minutes - before.minutes == if made.has(latest) { 0 } else { full_time }
    made.push(latest)
  }
}
