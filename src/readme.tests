// Plays the example in README.md.
import system { FakeDisk }
import ./player { Terminal, game_in }
import ./save_files { constable }

with Fs, Disk, FileInfo, FileControl = FakeDisk.new()

const readme: [u8] = embed "../README.md"
const up = "\x1b[A"
const down = "\x1b[B"

test "the README's example runs as shown" {
  run_as_written()
  expect readme.contains("tmp/main --level constable --case 2\n")

  var terminal = Terminal.new(game_in(constable(2)))
  steps: List<(Text, Text)> = [
    ("", "between 8:30 and 9:00"),
    ("\x1b", "Colonel Ashby"),
    ("{down}\r", "quite alone"),
    ("{down}{down}\r", "Stu ?!"),
    (" {up}{up} ", "Confront: b Blythe  d Dacre"),
  ]
  for (keys, quoted) in steps {
    expect terminal.send(keys).contains(quoted) and readme.contains(quoted)
  }

  expect readme.contains("```\n{terminal.send("b")}\n```")
}
