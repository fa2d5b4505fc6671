import random
import system { FakeDisk }
import tasks
import ./evidence/house { Room }
import ./level { Level }
import ./sample { draw_move }
import ./vetting/rehearsal

with Fs, Disk, FileInfo, FileControl = FakeDisk.new()

const first_case = CaseId { level: :constable, number: 1 }

fn after_a_search(id: CaseId) -> Saved {
  var night = Shelf.new("saves").open(id)
  _ = night.play(:search(:hall))
  Saved.of(id, night)
}

test "a case comes back as it was left" (id: CaseId, moves_made: u8) {
  set_time_limit(120s)
  run_as_written()
  var shelf = Shelf.new("saves")
  var night = shelf.open(id)
  solved = rehearsal.solve(night.case, id.level) else panic("it was vetted")
  for past in solved.history.first_items(moves_made) { _ = night.play(past.move) }

  shelf.put(Saved.of(id, night))
  shelf.flush()
  restored = Shelf.load("saves").open(id)
  expect restored.case == night.case and restored.notebook == night.notebook
  expect restored.history == night.history and restored.caught == night.caught
  expect restored.minutes == night.minutes and restored.evidence() == night.evidence()
}

test "a case comes back after any moves, even repeated, wasted or late ones" (
  id: CaseId,
  seed: Int,
) {
  set_time_limit(120s)
  run_as_written()
  var shelf = Shelf.new("saves"), rng = random.new(seed)
  var night = shelf.open(id)
  while not night.is_morning() {
    for _ in 0..10 {
      count = night.notebook.notes.size
      any_pair: Move = :challenge(rng.below(count), rng.below(count))
      move = if rng.chance(0.3) { any_pair } else { draw_move(edit rng, night) }
      _ = night.play(move) catch :too_late { break }
    }

    shelf.put(Saved.of(id, night))
    shelf.flush()
    restored = Shelf.load("saves").open(id)
    expect restored.notebook == night.notebook and restored.history == night.history
    expect restored.caught == night.caught and restored.minutes == night.minutes
  }
}

test "a finished case leaves the disk, and the others stay" {
  var shelf = Shelf.load("saves")
  other = CaseId { level: :inspector, number: 1 }
  for id in [first_case, other] { shelf.put(after_a_search(id)) }
  shelf.flush()
  shelf.remove(first_case)
  shelf.flush()
  expect io.list_names("saves") == ["inspector-1.json"]
}

test "a save that fails is made at the next flush" {
  var shelf = Shelf.new("saves")
  shelf.put(after_a_search(first_case))
  Fs.free_bytes = 0
  expect shelf.flush() fails io.Error { reason: :full, .. }

  Fs.free_bytes = 1 << 20
  shelf.flush()
  expect not shelf.needs_flush() and Shelf.load("saves").cases == shelf.cases
}

test "a power cut leaves the old save or the new one" {
  var shelf = Shelf.new("saves")
  before = after_a_search(first_case)
  after = Saved { ..before, moves: before.moves + [:search(:study)] }
  shelf.put(before)
  shelf.flush()

  shelf.put(after)
  Disk.power_loss_after = each(0..10)
  shelf.flush() catch _ {}
  Disk.restart(each(0..10))
  loaded = Shelf.load("saves")
  expect loaded.unreadable.is_empty() and (loaded.cases == [before] or loaded.cases == [after])
}

test "a damaged or misnamed file is reported, and its case isn't dealt over it" {
  contents = each("", `{"id":`, json.encode(after_a_search(CaseId { ..first_case, number: 2 })))
  io.make_folders("saves")
  io.save("saves/constable-1.json", contents)
  var shelf = Shelf.load("saves")
  expect shelf.unreadable == ["constable-1.json"] and shelf.has(first_case)
  expect shelf.open(first_case) fails :unreadable
}

test "a save that doesn't match its case is refused" {
  saved = after_a_search(first_case)
  expect Saved { ..saved, fingerprint: saved.fingerprint +% 1 }.restore() fails :other_version
  expect Saved { ..saved, moves: [:challenge(0, 9)] }.restore() fails :impossible_move
  expect Saved { ..saved, quick_from: 2 }.restore() fails :unreadable
}

// If this fails, the simulation or the dealer has changed, and players' saves may be refused.
test "the numbers still deal the same cases" {
  expect Level.all.list().map(level => fingerprint(dealer.deal(CaseId { level, number: 1 })))
    == [3660633899, 1875422737, 69264741]
}

test "the first thirty numbers of each level still deal the same cases" {
  set_time_limit(120s)
  (level, digest) = each(
    (Level.constable, 1633285858),
    (Level.inspector, 2686754853),
    (Level.superintendent, 3769481990),
  )
  cases = List.filled_by(30, at => dealer.deal(CaseId { level, number: at + 1 }))
  expect Int(crc.crc32(0, json.encode(cases.map(case => fingerprint(case))))) == digest
}

test "games that save at the same time keep each other's cases, and leave a shared one whole" {
  run_as_written()
  shared_saves = [Room.study, :kitchen].list().map(room => {
    Saved { ..after_a_search(first_case), moves: [:search(room)] }
  })

  _ = tasks.map([0, 1], game => {
    var shelf = Shelf.new("saves")
    shelf.put(after_a_search(CaseId { ..first_case, number: game + 2 }))
    shelf.put(shared_saves[game])
    shelf.flush()
  })

  loaded = Shelf.load("saves")
  expect loaded.cases.map(saved => saved.id.number) == [1, 2, 3]
  expect shared_saves.has(loaded.cases[0])
}
