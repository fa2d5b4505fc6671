// Several games that share a folder of saves.
import io
import random
import system { FakeDisk }

with Fs, Disk, FileInfo, FileControl = FakeDisk.new()

const first_case = CaseId { level: :constable, number: 1 }

fn start_game() -> App { App { shelf: Shelf.load("saves"), dice: random.new(1) } }

fn App.type_keys(edit self, keys: Str) {
  for key in keys.chars { @press(:char(key)) }
}

// Opens the first case in a game of its own, presses these keys and quits.
fn play_elsewhere(keys: Str) {
  var game = start_game()
  game.open(first_case)
  game.press(:escape)
  game.type_keys(keys)
  game.shelf.flush()
}

test "Resume takes up a case where another game has left it" {
  run_as_written()
  play_elsewhere("t")
  var game = start_game()
  play_elsewhere("jtjtjtjtjt")
  game.press(:enter)
  expect game.screen is :desk(desk) and desk.night.minutes == 30 and desk.night.history.size == 6
}

test "Resume says so if another game has finished the case, and deals nothing" {
  run_as_written()
  play_elsewhere("t")
  var game = start_game()
  play_elsewhere("aay")
  game.press(:enter)
  expect game.warning.contains("finished") and game.screen is :menu(0)
  expect not game.menu().has(:resume(first_case)) and not game.shelf.needs_flush()
  expect io.list_names("saves").is_empty()
}
