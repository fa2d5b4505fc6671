// The keys that lead from screen to screen, and what depends on the terminal: its size, scrolling
// and the timer of the replay.
import random
import system { FakeDisk }
import ./dealer { CaseId }
import ./player { Playable, Terminal, desk_after, game_at, game_in, last_screen, screen_after }
import ./save_files { constable }

with Fs, Disk, FileInfo, FileControl = FakeDisk.new()

test "a long interview scrolls" {
  expect screen_after("tltltlt").contains("[ back")
    and not screen_after("tltltlt").contains("Lancers")
  expect screen_after("tltltlt[[[").contains("Lancers")
  expect screen_after("tltltlt[[[").contains("] more")
  expect screen_after("tltltlt[[[]]]]]") == screen_after("tltltlt")
}

test "Page Up and Page Down turn the interview as [ and ] do" {
  run_as_written()
  var terminal = Terminal.new(game_in(constable(1)))
  asked = terminal.send("\x1btltltlt")
  expect asked.contains("12:20 am") and asked.contains("Where were you at 11:30?")

  turned_back = last_screen(terminal.game, "[")
  expect terminal.send("\x1b[5~") == turned_back and turned_back.lines()[1].contains("] more")
  expect terminal.send("\x1b[6~") == asked
}

test "a small terminal is asked to grow" { expect screen_after("t", (79, 24)).contains("80 by 24") }

test "nothing can be played while the terminal is too small" {
  run_as_written()
  var terminal = Terminal.new(game_in(constable(1)))
  asked = terminal.send("\x1bt")
  terminal.session.resize((79, 24))
  expect terminal.send("").contains("80 by 24") and terminal.send("jts1").contains("80 by 24")

  terminal.session.resize((80, 24))
  expect terminal.send("") == asked and asked.contains("12:05 am")
}

test "in a very large terminal, the game is centered at 128 by 36" {
  run_as_written()
  keys = each("", "\x1b", "\x1btjt", "m")
  game = game_in(constable(1))
  (inner, outer) = (last_screen(game, keys, (128, 36)), last_screen(game, keys, (148, 46)))
  margin = List<Text>.filled(5, "")
  indented = inner.lines().map(row => Text("{" ".repeat(10)}{row}".trim_end()))
  expect indented.size == 36
    and outer.split('\n').map(row => Text(row)) == margin + indented + margin
}

test "an accusation has to be confirmed, and can't name the victim" {
  expect screen_after("af").contains("Accuse Mr Frost of murder?")
  expect screen_after("afn") == screen_after("") and screen_after("avy") == screen_after("")
  expect screen_after("afy").contains("RIGHT, BUT NOT PROVED")
  expect screen_after("aby").contains("THE KILLER GOES FREE")
}

test "Ctrl-G is ignored, and doesn't cancel an accusation" {
  run_as_written()
  var terminal = Terminal.new(game_in(constable(1)))
  expect terminal.send("\x1baa1\x07").contains("Accuse Colonel Ashby, over the will?")
  expect terminal.send("y").contains("THE KILLER GOES FREE")
}

test "the replay shows the real evening, and what the liars said of it" {
  screen = screen_after("afy lll")
  expect screen.contains("9:30 pm") and screen.contains(" Vane† ")
  expect screen.contains("F Mr Frost      Bil     Bil     Bil     Stu≠Lib")
}

test "at dawn there's only the accusation left" {
  night = "papbpcpdpepfpvj".repeat(6)
  expect screen_after(night).contains("The cars are at the door")
  expect screen_after("{night}s1").contains("no time for that")
  expect screen_after("{night}aby").contains("You accuse Mrs Blythe")
}

test "no keys break the screen, at any size" (id: CaseId, seed: Int, columns: u8, rows: u8) {
  set_time_limit(120s)
  var terminal = Terminal.new(game_in(id)), rng = random.new(seed)
  terminal.game.press(:escape)

  // These come in likely runs, so that play gets as far as confessions and the replay.
  phrases = [
    "t", "t", "jt", "lt", "h", "k", " ", " j", "\t", "a", "b", "c", "d", "e", "f", "pv", "pc", "s1",
    "s4", "s8", "[", "]", "?", "m", "m ", "1",
  ]
  for step in 0..60 {
    if step == 20 { terminal.session.resize((columns, rows)) }
    if step == 25 {
      terminal.session.resize((80 + Int(columns) % 60, 24 + Int(rows) % 16))
    }

    keys = if step == 50 { "\x1bac1y" } else { phrases[rng.below(phrases.size)] }
    terminal.session.advance(replay_pace)
    _ = terminal.send(keys)
  }

  expect terminal.game.screen is :finale(_)
}

test "the replay moves on by itself" {
  var terminal = Terminal.new(game_at(desk_after("afy")))
  _ = terminal.send("  ")
  for time in ["8:00 pm", "8:30 pm", "9:00 pm"] {
    expect terminal.send("").contains(time)
    terminal.session.advance(replay_pace)
  }
}

test "a step pauses the replay, it plays from the start after the verdict, and Space pauses it" {
  run_as_written()
  var terminal = Terminal.new(game_in(constable(1)))
  verdict = terminal.send("\x1baa1y")
  stepped = terminal.send(" {"\x1b[C".repeat(4)}")
  expect stepped.contains("10:00 pm") and stepped.contains("Space play")
  expect terminal.send("v") == verdict

  playing = terminal.send(" ")
  expect playing.contains(" 8:00 pm") and playing.contains("Space pause")

  _ = terminal.send(" ")
  terminal.session.advance(5s)
  paused = terminal.send("")
  expect paused.contains(" 8:00 pm") and paused.contains("Space play")
}

test "q at the verdict begins the replay, and q in the replay goes to the menu" {
  expect screen_after("afy").contains("Any key to replay the evening")
  expect screen_after("afyq").contains("WHAT REALLY HAPPENED")
  expect screen_after("afyqq").contains("> New: Constable")
}

test "at the verdict, however it's reached, every key does what the screen says" (any_key: Key) {
  var app = game_at(desk_after(""))
  app.type_keys(each("afy", "aby", "afy llv"))
  expect app.screen is :finale(verdict) and verdict.slot is none

  typed = List.filled_by(95, at => Key.char(Char(u8(32 + at))))
  for key in typed + [any_key] {
    var after = copy app
    after.press(key)
    expect after.screen is :finale(replay) and replay.slot == 0 and not after.has_quit
  }
}
