// The keys that lead from screen to screen, and what depends on the terminal: its size, scrolling
// and the timer of the replay.
import random
import system { FakeDisk }
import ./dealer { CaseId }
import ./player { Playable, Terminal, desk_after, game_at, game_in, screen_after }

with Fs, Disk, FileInfo, FileControl = FakeDisk.new()

test "a long interview scrolls" {
  expect screen_after("tltltlt").contains("[ back")
    and not screen_after("tltltlt").contains("Lancers")
  expect screen_after("tltltlt[[[").contains("Lancers")
  expect screen_after("tltltlt[[[").contains("] more")
  expect screen_after("tltltlt[[[]]]]]") == screen_after("tltltlt")
}

test "a small terminal is asked to grow" { expect screen_after("t", (79, 24)).contains("80 by 24") }

test "an accusation has to be confirmed, and can't name the victim" {
  expect screen_after("af").contains("Accuse Mr Frost of murder?")
  expect screen_after("afn") == screen_after("") and screen_after("avy") == screen_after("")
  expect screen_after("afy").contains("RIGHT, BUT NOT PROVED")
  expect screen_after("aby").contains("THE KILLER GOES FREE")
}

test "the replay shows the real evening, and what the liars said of it" {
  screen = screen_after("afy lll")
  expect screen.contains("9:30 pm") and screen.contains(" Vane† ")
  expect screen.contains("F Mr Frost      Bil     Bil     Bil     Stu≠Lib")
}

test "at dawn there's only the accusation left" {
  night = "papbpcpdpepfpvj".repeat(6)
  expect screen_after(night).contains("The cars are at the door")
  expect screen_after("{night}s1").contains("no time for that")
  expect screen_after("{night}aby").contains("You accuse Mrs Blythe")
}

test "the menu lists unfinished cases, and deals new ones" {
  expect screen_after("q").contains("> New: Constable")
    and screen_after("tq").contains("> Resume #1")
  expect screen_after("tafyqq").contains("> New: Constable")
    and not screen_after("tafyqq").contains("Resume")
  expect screen_after("qj\r").contains("Inspector #")

  // The sample isn't the case that its number deals.
  expect screen_after("tq\r").contains("saved by another version")
}

test "no keys break the screen, at any size" (id: CaseId, seed: Int, columns: u8, rows: u8) {
  set_time_limit(120s)
  var terminal = Terminal.new(game_in(id)), rng = random.new(seed)
  terminal.game.press(:escape)

  // These come in likely runs, so that play gets as far as confessions and the replay.
  phrases = [
    "t", "t", "jt", "lt", "h", "k", " ", " j", "\t", "a", "b", "c", "d", "e", "f", "pv", "pc", "s1",
    "s4", "s8", "[", "]", "?", "m", "m ", "1",
  ]
  for step in 0..60 {
    if step == 20 { terminal.session.resize((columns, rows)) }
    if step == 25 {
      terminal.session.resize((80 + Int(columns) % 60, 24 + Int(rows) % 16))
    }

    keys = if step == 50 { "\x1bac1y" } else { phrases[rng.below(phrases.size)] }
    terminal.session.advance(replay_pace)
    _ = terminal.send(keys)
  }

  expect terminal.game.screen is :finale(_)
}

test "the replay moves on by itself" {
  var terminal = Terminal.new(game_at(desk_after("afy")))
  _ = terminal.send("  ")
  for time in ["8:00 pm", "8:30 pm", "9:00 pm"] {
    expect terminal.send("").contains(time)
    terminal.session.advance(replay_pace)
  }
}

test "q at the verdict begins the replay, and q in the replay goes to the menu" {
  expect screen_after("afy").contains("Any key to replay the evening")
  expect screen_after("afyq").contains("WHAT REALLY HAPPENED")
  expect screen_after("afyqq").contains("> New: Constable")
}

test "at the verdict, however it's reached, every key does what the screen says" (any_key: Key) {
  var app = game_at(desk_after(""))
  app.type_keys(each("afy", "aby", "afy llv"))
  expect app.screen is :finale(verdict) and verdict.slot is none

  typed = List.filled_by(95, at => Key.char(Char(u8(32 + at))))
  for key in typed + [any_key] {
    var after = copy app
    after.press(key)
    expect after.screen is :finale(replay) and replay.slot == 0 and not after.has_quit
  }
}
