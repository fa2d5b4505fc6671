// Several games that share a folder of saves.
import io
import random
import system { FakeDisk }
import ./evidence/moves { Move }
import ./inquiry { PencilMark }
import ./player { Playable, desk_with, game_at, game_in, start_game }
import ./sample { sample_with }

with Fs, Disk, FileInfo, FileControl = FakeDisk.new()

const first_case = CaseId { level: :constable, number: 1 }

// Opens the first case in a game of its own, presses these keys and quits.
fn play_elsewhere(keys: Str) {
  var game = game_in(first_case)
  game.press(:escape)
  game.type_keys(keys)
  game.shelf.flush()
}

test "Resume takes up a case where another game has left it" {
  run_as_written()
  play_elsewhere("t")
  var game = start_game()
  play_elsewhere("jtjtjtjtjt")
  game.press(:enter)
  expect game.screen is :desk(desk) and desk.night.minutes == 30 and desk.night.history.size == 6
}

test "Resume says so if another game has finished the case, and deals nothing" {
  run_as_written()
  play_elsewhere("t")
  var game = start_game()
  play_elsewhere("aa1y")
  game.press(:enter)
  expect game.banner.contains("finished") and game.screen is :menu(0)
  expect not game.menu().has(:resume(first_case)) and not game.shelf.needs_flush()
  expect io.list_names("saves").is_empty()
}

test "a save that's damaged while the game is at the menu is reported, and left alone" {
  run_as_written()
  play_elsewhere("t")
  var game = start_game()
  io.save("saves/constable-1.json", "damaged")
  game.press(:enter)
  game.shelf.flush()
  expect game.banner.contains("can't be read") and game.menu().has(:resume(first_case))
  expect io.read_text("saves/constable-1.json") == "damaged"
}

test "a new case doesn't take a number that another game has begun since" {
  run_as_written()
  var game = start_game(), other = start_game()
  other.press(:enter)
  other.type_keys("  t")
  other.shelf.flush()

  // The two games roll the same dice.
  game.press(:enter)
  expect game.screen is :desk(desk) and desk.id != other.shelf.cases[0].id
  expect moves_open_in(game).is_empty()
}

test "a pencil mark is saved like a move, and so is rubbing it out" {
  run_as_written()
  var game = game_at(desk_with(sample_with([]), :constable))
  game.type_keys("mj")
  expect not game.shelf.needs_flush()

  mark = PencilMark { guest: :blythe, grudge: :will, is_in: true }
  for marks in [[mark].list(), [PencilMark { ..mark, is_in: false }], []] {
    game.type_keys(" ")
    expect Shelf.load("saves").cases[0].pencil == marks
  }
}

// A plain model of a case's save: its moves, or none if there's no save.
data Record { moves: List<Move>? }

// A game may be suspended after any key, so each move has to be written by then, unless that fails.
test "however games take turns, each writes its moves as they're made, and opens the latest" (
  seed: Int,
) {
  set_time_limit(120s)
  run_as_written()
  var rng = random.new(seed), games = List.filled_by(3, _ => start_game())
  var on_disk = Record { moves: none }, unwritten: [Record?; 3] = [none; 3]
  for _ in 0..60 {
    at = rng.below(games.size)
    edit game = games[at]
    is_full = rng.chance(0.3)
    Fs.free_bytes = if is_full { 0 } else { 1 << 20 }
    changes_before = Fs.changes_tried
    var should_write = false
    if rng.chance(0.3) {
      // A game does this as it ends, and while a save has failed.
      game.shelf.flush() catch io.Error { reason: :full, .. } {}
      should_write = unwritten[at] is not none
    } else if rng.chance(0.05) {
      game = start_game()
      unwritten[at] = none
    } else if game.screen is :menu(_) {
      latest = (unwritten[at] else on_disk).moves
      is_listed = game.menu()[0] == :resume(first_case)
      if is_listed { game.press(:enter) } else { game.open(first_case) }
      if is_listed and latest is none {
        expect game.banner.contains("finished") and not game.menu().has(:resume(first_case))
        expect game.screen is :menu(0)
      } else {
        expect moves_open_in(game) == (latest else [])
        game.press(:escape)
      }
    } else if rng.chance(0.4) {
      game.type_keys("jlmmq")
    } else if rng.chance(0.2) {
      game.type_keys("aa1yqq")
      unwritten[at] = Record { moves: none }
      should_write = true
    } else {
      game.type_keys("s{rng.between(1, 9)}")
      unwritten[at] = Record { moves: moves_open_in(game) }
      should_write = true
      expect game.banner.starts_with("Not saved") == is_full
    }

    // A save can be removed from a full disk.
    if should_write and (not is_full or unwritten[at] == Record { moves: none }) {
      on_disk = unwritten[at].take() else panic("there's something to write")
    }

    expect should_write or Fs.changes_tried == changes_before
    expect Shelf.load("saves").cases.first()?.moves == on_disk.moves
  }
}

fn moves_open_in(game: App) -> List<Move> { game.open_desk().night.history.map(past => past.move) }
