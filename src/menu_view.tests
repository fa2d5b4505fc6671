import io
import system { FakeDisk }
import ./player { Terminal, game_in, last_screen, screen_after, start_game, text_at }
import ./save_files { constable }

with Fs, Disk, FileInfo, FileControl = FakeDisk.new()

test "the menu lists unfinished cases, and deals new ones" {
  expect screen_after("q").contains("> New: Constable")
    and screen_after("tq").contains("> Resume #1")
  expect screen_after("tafyqq").contains("> New: Constable")
    and not screen_after("tafyqq").contains("Resume")
  expect screen_after("qj\r").contains("Inspector #")

  // The sample isn't the case that its number deals.
  expect screen_after("tq\r").contains("saved by another version")
}

// The items in view, without their details. The selected one begins with `>`.
fn items_in(screen: Str) -> List<Text> {
  rows = screen.lines().filter(row => row.contains("Resume #") or row.contains("New: "))
  rows.map(row => Text(text_at(row, 10, 23).trim()))
}

test "a long menu scrolls and wraps around, and names the saves that can't be read" {
  run_as_written()
  for number in 1..=6 { _ = last_screen(game_in(constable(number)), "\x1bt") }
  io.save("saves/inspector-9.json", "damaged")

  var terminal = Terminal.new(start_game())
  top = terminal.send("")
  later_cases: List<Text> = ["Resume #3", "Resume #4", "Resume #5", "Resume #6"]
  expect items_in(top) == ["> Resume #1", "Resume #2"] + later_cases + ["New: Constable"]
  expect top.contains("▼ more") and top.contains("Saves that can't be read: inspector-9.json")

  bottom = terminal.send("\x1b[A")
  expect items_in(bottom)
    == later_cases + ["New: Constable", "New: Inspector", "> New: Superintendent"]
  expect not bottom.contains("▼ more")
  expect terminal.send("\x1b[B") == top
}
