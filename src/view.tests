import io
import random
import system { FakeDisk }
import ./dealer { CaseId }
import ./desk { Desk }
import ./dialogue
import ./evidence/cast { Guest }
import ./evidence/facts
import ./evidence/motives
import ./evidence/moves { Outcome }
import ./inquiry { Inquiry }
import ./level { Level }
import ./player {
  Playable, Terminal, desk_after, desk_with, game_at, game_in, grid_in, last_screen, screen_after,
  screen_on_resuming,
}
import ./sample { draw_move, draw_new_case }
import ./save_files { constable, write_constable_1, write_constable_13, write_save }
import ./saves { Shelf }

with Fs, Disk, FileInfo, FileControl = FakeDisk.new()

test "the plan, the interview and the notebook share the screen" {
  screen = screen_after("\x1b[C\rjj\r")
  expect screen.contains("12:10 am") and screen.contains("At 9:30")
  expect screen.contains(" C D A?")
  expect screen.contains("» Where were you at 9:30?")
  expect screen.contains("> Crane: 9:30, in the Hall with Dacre.")
}

test "a large terminal has space for names on the plan" {
  expect screen_after("ltjjt", (120, 40)).contains(" Crane Dacre")
}

test "a long interview scrolls" {
  expect screen_after("tltltlt").contains("[ back")
    and not screen_after("tltltlt").contains("Lancers")
  expect screen_after("tltltlt[[[").contains("Lancers")
  expect screen_after("tltltlt[[[").contains("] more")
  expect screen_after("tltltlt[[[]]]]]") == screen_after("tltltlt")
}

test "the briefing gives the scene, the times and the law of liars" {
  screen = screen_after("?")
  expect screen.contains("door of the Study") and screen.contains("9:00 and 10:00")
  expect screen.contains("claims to have been alone")
  expect screen.contains("Finds of the weapon") and screen.contains("count too")
}

test "the briefing explains each mark, on the smallest screen" {
  screen = screen_after("?")
  expect screen.contains("Lib …: in the Library, and overheard something next door.")
  expect screen.contains("A? or [AB]?: they say that they were here.  ∅: it was empty.")
  expect screen.contains("!: clashes with another note.") and screen.contains("Any key")
}

test "a small terminal is asked to grow" { expect screen_after("t", (79, 24)).contains("80 by 24") }

test "an accusation has to be confirmed, and can't name the victim" {
  expect screen_after("af").contains("Accuse Mr Frost of murder?")
  expect screen_after("afn") == screen_after("") and screen_after("avy") == screen_after("")
  expect screen_after("afy").contains("RIGHT, BUT NOT PROVED")
  expect screen_after("aby").contains("THE KILLER GOES FREE")
}

test "the replay shows the real evening, and what the liars said of it" {
  screen = screen_after("afy lll")
  expect screen.contains("9:30 pm") and screen.contains(" Vane† ")
  expect screen.contains("F Mr Frost      Bil     Bil     Bil     Stu≠Lib")
}

test "at dawn there's only the accusation left" {
  night = "papbpcpdpepfpvj".repeat(6)
  expect screen_after(night).contains("The cars are at the door")
  expect screen_after("{night}s1").contains("no time for that")
  expect screen_after("{night}aby").contains("You accuse Mrs Blythe")
}

test "the menu lists unfinished cases, and deals new ones" {
  expect screen_after("q").contains("> New: Constable")
    and screen_after("tq").contains("> Resume #1")
  expect screen_after("tafyqq").contains("> New: Constable")
    and not screen_after("tafyqq").contains("Resume")
  expect screen_after("qj\r").contains("Inspector #")

  // The sample isn't the case that its number deals.
  expect screen_after("tq\r").contains("saved by another version")
}

test "the plan shows a room that was empty, beside whoever claims it" {
  expect screen_after("lkkkts1").contains("┃ E? empty  ")
}

test "a case can be closed with the keys alone" (id: CaseId) {
  set_time_limit(120s)
  var app = game_in(id)
  app.press(:escape)
  closed = dealer.close(app.open_desk().night.case, id.level) else panic("it was vetted")
  solved = closed.night
  for past in solved.history {
    match past.move {
      :ask_time(guest, slot) => {
        app.go_to(guest, slot)
        app.press(:enter)
      }
      :ask_about(guest, person) => {
        app.go_to(guest, 0)
        app.type_keys("p{person.initial()}")
      }
      :search(room) => app.type_keys("s{room.number()}")
      :challenge(a, b) => {
        app.pick_note(a)
        app.pick_note(b)
        app.type_keys(solved.notebook.notes[a].speaker?.initial() else panic("he doubts guests"))
      }
    }
  }

  expect app.open_desk().night.history == solved.history
  grudge = closed.grudge else panic("he names one")
  app.type_keys("a{closed.accused.initial()}{grudge.number()}y")
  expect app.screen is :finale(ending) and ending.verdict() == :proved
  expect app.screen is :finale(ending) and ending.night.case == solved.case
  expect app.shelf.cases.is_empty()
}

test "any two notes can be put to either speaker with the keys, and a clash is accepted" (
  id: CaseId,
  seed: Int,
) {
  set_time_limit(120s)
  var rng = random.new(seed), night = Inquiry.new(dealer.deal(id))
  for _ in 0..20 { _ = night.play(draw_move(edit rng, night)) }

  notes = night.notebook.notes
  for a, first in notes {
    speaker = first.speaker else continue
    for b, second in notes {
      is_clash = facts.clash(first.fact, second.fact)
      if a == b or not (is_clash or rng.chance(0.05)) { continue }

      var app = game_at(Desk.new(id, night))
      is_picked_first = second.speaker == first.speaker or rng.chance(0.5)
      for position in if is_picked_first { [a, b] } else { [b, a] } { app.pick_note(position) }
      app.type_keys(speaker.initial())
      [exchange] =
        copy app.open_desk().night.history[night.history.size..] else panic("no move was made")
      expect exchange.move == :challenge(a, b) and (exchange.outcome != :no_clash) == is_clash
    }
  }
}

// A challenge as the player thinks of it, so its notes are in the notebook's order.
data Confrontation { guest: Guest, notes: List<Size>, outcome: Outcome }

test "in any game, a challenge is free exactly if that guest has met those notes the same way" (
  seed: Int,
  level: Level,
) {
  set_time_limit(120s)
  run_as_written()
  var rng = random.new(seed), night = Inquiry.new(draw_new_case(edit rng, level))

  // Just a few notes, about the times of the lies, so that pairs come up again and some clash.
  for lie in rng.sample(night.case.lies, 2) {
    for guest in [lie.guest, night.case.killer] { _ = night.play(:ask_time(guest, lie.slot)) }
    _ = night.play(:search(lie.cover))
  }

  desk = Desk.new(CaseId { level, number: 1 }, night)
  var app = game_at(desk)
  var made = List<Confrontation>()
  for _ in 0..30 {
    before = copy app.open_desk().night
    if before.is_morning() { break }
    pair = if rng.chance(0.5) and rng.choice(made) is some(past) {
      rng.sample(past.notes, 2)
    } else {
      rng.sample(before.notebook.positions(_ => true), 2)
    }

    guest = rng.choice(pair.filter_map(at => before.notebook.notes[at].speaker)) else continue
    for position in pair { app.pick_note(position) }
    app.type_keys(guest.initial())

    after = copy app.open_desk().night
    [exchange] = copy after.history[before.history.size..] else panic("no move was made")
    expect dialogue.interviewee(after.notebook, exchange.move) == guest

    latest = Confrontation { guest, notes: pair.sorted(), outcome: exchange.outcome }
    full_time = if exchange.outcome == :no_clash { 20 } else { 10 }
    expect after.minutes - before.minutes == if made.has(latest) { 0 } else { full_time }
    made.push(latest)
  }
}

test "no keys break the screen, at any size" (id: CaseId, seed: Int, columns: u8, rows: u8) {
  set_time_limit(120s)
  var terminal = Terminal.new(game_in(id)), rng = random.new(seed)
  terminal.game.press(:escape)

  // These come in likely runs, so that play gets as far as confessions and the replay.
  phrases = [
    "t", "t", "jt", "lt", "h", "k", " ", " j", "\t", "a", "b", "c", "d", "e", "f", "pv", "pc", "s1",
    "s4", "s8", "[", "]", "?", "m", "m ", "1",
  ]
  for step in 0..60 {
    if step == 20 { terminal.session.resize((columns, rows)) }
    if step == 25 {
      terminal.session.resize((80 + Int(columns) % 60, 24 + Int(rows) % 16))
    }

    keys = if step == 50 { "\x1bac1y" } else { phrases[rng.below(phrases.size)] }
    terminal.session.advance(replay_pace)
    _ = terminal.send(keys)
  }

  expect terminal.game.screen is :finale(_)
}

test "the replay moves on by itself" {
  var terminal = Terminal.new(game_at(desk_after("afy")))
  _ = terminal.send("  ")
  for time in ["8:00 pm", "8:30 pm", "9:00 pm"] {
    expect terminal.send("").contains(time)
    terminal.session.advance(replay_pace)
  }
}

test "q at the verdict begins the replay, and q in the replay goes to the menu" {
  expect screen_after("afy").contains("Any key to replay the evening")
  expect screen_after("afyq").contains("WHAT REALLY HAPPENED")
  expect screen_after("afyqq").contains("> New: Constable")
}

test "at the verdict, however it's reached, every key does what the screen says" (any_key: Key) {
  var app = game_at(desk_after(""))
  app.type_keys(each("afy", "aby", "afy llv"))
  expect app.screen is :finale(verdict) and verdict.slot is none

  typed = List.filled_by(95, at => Key.char(Char(u8(32 + at))))
  for key in typed + [any_key] {
    var after = copy app
    after.press(key)
    expect after.screen is :finale(replay) and replay.slot == 0 and not after.has_quit
  }
}

test "q at the briefing goes to the menu, as the briefing says" {
  expect screen_after("?").contains("Any key to the interviews  q menu")
  expect screen_after("?q").contains("> New: Constable")
}

test "finds stay in view with the cursor on anybody, and after quitting" {
  run_as_written()
  write_constable_13()
  expect not screen_on_resuming("").contains("Killer:")
  expect screen_on_resuming("s1").contains("Killer: Library before\n")
  expect screen_on_resuming("s5").contains("Killer: Library before, Hall after\n")
  for row in 0..=cast.guests.size {
    expect screen_on_resuming("j".repeat(row)).contains("Killer: Library before, Hall after\n")
  }
}

test "finds stay in view beside a pin, a prompt, a notice and the dawn" {
  keys = each(" ", "s", "t", "a", "jt[", "j{"papbpcpdpepfpvj".repeat(6)}")
  expect screen_after("s6s3{keys}").contains("Killer: Billiard before, Dining after\n")
}

test "the finds hide no line of an interview" {
  screen = screen_after("s3jtltltlt")
  expect screen.contains("Killer: Billiard before") and not screen.contains("] more")
  expect screen.contains("quite alone.”")
}

test "every piece of evidence can be reread whole on the smallest screen, even after six" (
  seed: Int,
) {
  set_time_limit(120s)
  var rng = random.new(seed)
  var desk = desk_with(draw_new_case(edit rng, :constable), :constable)
  desk.type_keys("s1s2s3s4s5s6s7s8s9j{"papbpcpdpepfj".repeat(6)}")
  var unseen = desk.night.evidence().map(piece => dialogue.piece_summary(piece))
  expect desk.night.is_morning() and unseen.size > 20

  var terminal = Terminal.new(game_at(desk)), screens = List<Text>()
  for keys in ["m", "]", "]", "]", "]", "]]]]", "[", "[[[[[["] {
    screen = terminal.send(keys)
    unseen.retain(words => not screen.contains(words))
    screens.push(screen)
  }

  expect unseen == [] and screens[7] == screens[0]
  expect screens[0].contains("] more") and not screens[0].contains("[ back")
  expect not screens[5].contains("] more") and screens[6].contains("] more")
}

test "a new case has every cell open, and asking about Lord Vane gives only quarrels" (id: CaseId) {
  set_time_limit(120s)
  run_as_written()
  page = last_screen(game_in(id), "m")
  expect grid_in(page).count(".") == 36 and page.contains("12:00 am")

  asked = last_screen(game_in(id), "mmpvm")
  expect asked.contains("12:10 am")
  expect (grid_in(asked).count(".") == 36) != asked.contains("Ashby overheard")
  expect last_screen(game_in(id), "").contains("How I stood with Vane")
  io.remove_tree("saves")
}

test "at Constable, the gossip about Crane settles her grudge, which the replay bears out" {
  run_as_written()
  id = CaseId { level: :constable, number: each(1..6) }
  page = last_screen(game_in(id), "\x1bpcjpcjjpcjpcjpcm")
  rows = grid_in(page).words().map(row => Text(row))
  column = rows[2].find('.') else panic("one is open")
  expect page.contains("12:50 am") and rows[2].count(".") == 1
  expect rows.count(row => row[column] == '.') == 1

  again = last_screen(game_in(id), "pc")
  night = Shelf.load("saves").open(id)
  expect again.contains("12:50 am") and dialogue.script(night, 5) == dialogue.script(night, 0)

  grudge = motives.Grudge.all[column]
  expect last_screen(game_in(id), "ab1y m").contains("Dr Crane        the {grudge.label}")
}

test "gossip, struck cells and pencil marks come back after quitting" {
  run_as_written()
  id = CaseId { level: :inspector, number: each(1..4) }
  left = last_screen(game_in(id), "\x1bpbmk l  hj")
  expect grid_in(left).ends_with("YN....") and grid_in(left).contains("x")
  expect left.contains("12:10 am") and left.contains("Ashby says of Blythe")
  expect screen_on_resuming("m") == left
  expect screen_on_resuming("ab\x1b") == screen_on_resuming("")
}

test "a case that has only been pencilled is saved, and resumes past the briefing" {
  run_as_written()
  left = last_screen(game_in(CaseId { level: :inspector, number: 1 }), "m ")
  expect grid_in(left).starts_with("Y") and screen_on_resuming("m") == left
}

// What the plan has between the Orangery and the Kitchen, from the top of that wall to its foot.
fn kitchen_wall(screen: Str) -> Text {
  rows = screen.lines().map(line => line.char_list())
  foot = rows.find_where(row => row.has('┻')) else panic("no plan is shown")
  top = rows.find_last_where(row => row.has('╋')) else panic("no plan is shown")
  column = rows[foot].find_last_where(char => char == '┻') else panic("the foot has a joint")
  rows[top + 1..foot].map(row => "{row[column]}").join("")
}

test "the plan and the replay show how Blythe got past the locked Dining Room to the Kitchen" {
  run_as_written()
  size = each(smallest, largest)
  write_save(constable(19), 3864850686, :up_to_quick_from, [
    `{"ask_time":["blythe",6]}`,
    `{"ask_time":["blythe",7]}`,
  ])
  opened = screen_on_resuming("jllll", size)
  expect opened.contains("12:10 am") and opened.contains("Stu ?") and opened.contains("Kit F")
  expect kitchen_wall(opened).replace("┃", "") == "░"

  replay = screen_on_resuming("aa1y ", size)
  expect replay.contains("WHAT REALLY HAPPENED") and kitchen_wall(replay).replace("┃", "") == "░"
}

const ashby_confronted: List<Text> = [
  `{"ask_time":["ashby",3]}`,
  `{"ask_time":["ashby",4]}`,
  `{"challenge":[2,1]}`,
]

test "a challenge is a repeat if its notes are pinned in the other order" {
  run_as_written()
  write_constable_1(ashby_confronted)
  expect screen_on_resuming("").contains("12:30 am")
  expect screen_on_resuming(" l a").contains("12:30 am")
  expect screen_on_resuming("").contains("12:30 am")
  expect Shelf.load("saves").cases[0].moves.size == 4
}

test "time that an earlier version charged for both orders stays spent" {
  run_as_written()
  write_constable_1(ashby_confronted + [`{"challenge":[1,2]}`])
  for keys in ["", "m ", "", " l a", "l h a", ""] {
    expect screen_on_resuming(keys).contains("12:50 am")
  }

  [saved] = Shelf.load("saves").cases else panic("it's still saved")
  expect saved.pencil.size == 1 and saved.moves.size == 6
}
