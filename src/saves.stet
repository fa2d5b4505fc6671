// Unfinished cases on disk. A save holds a case's number and the player's moves and pencil marks,
// so reading the file gives nothing away.
import crc
import io
import json { Json }
import ./dealer { CaseId }
import ./evidence/moves { Move }
import ./inquiry { Inquiry, PencilMark }
import ./mystery { Mystery }

// The fingerprint shows which of the id's evenings was dealt, if this version still simulates it.
// It covers the dossier too, so it also shows whether the case had one.
pub data Saved {
  id: CaseId,
  fingerprint: u32,
  moves: List<Move>,
  pencil: List<PencilMark> = [],
  // How many of the moves were made on the old clock, where going back to a room was slow. A save
  // from that time doesn't say, since they all were.
  quick_from: Size? = none,
}

pub Saved is Json { is_saved = true }

fn fingerprint(case: Mystery) -> u32 { crc.crc32(0, json.encode(case)) }

pub fn Saved.of(id: CaseId, night: Inquiry) -> Saved {
  Saved {
    id,
    fingerprint: fingerprint(night.case),
    moves: night.history.map(past => past.move),
    pencil: night.pencil,
    quick_from: match night.going_back {
      :always_slow => none
      :quick_from(first) => first
    },
  }
}

pub table Problem | message: Str {
  other_version   | "it was saved by another version of the game"
  impossible_move | "it has a move that can't have been made"
  unreadable      | "its file can't be read"
  finished        | "it has been finished in another game"
}

pub fn Saved.restore(self) -> Inquiry {
  case = dealer.find_case(@id, tried => fingerprint(tried) == @fingerprint)
    else fail Problem.other_version
  slow_moves = @quick_from else @moves.size
  if slow_moves > @moves.size { fail Problem.unreadable }

  var night = Inquiry.new(case, :quick_from(slow_moves))
  night.pencil = @pencil
  for move in @moves {
    _ = night.play(move) catch _ { fail Problem.impossible_move }
  }

  night
}

fn file_name(id: CaseId) -> Text { "{id.level.name}-{id.number}.json" }

// Returns none if there's no such file.
fn read_save(folder: Path, name: Str) -> Saved? {
  contents = io.read("{folder}/{name}") catch e {
    if e.reason is :missing { return none }
    fail Problem.unreadable
  }

  saved = json.decode_saved<Saved>(contents) catch _ { fail Problem.unreadable }
  if file_name(saved.id) != name { fail Problem.unreadable }
  saved
}

// The unfinished cases that this game knows of. Its changes are made here at once, and reach the
// disk at the next `flush`. Other games may change the files at any time.
pub type Shelf {
  folder: Path,
  pub readonly cases: List<Saved> = [],
  // The names of files that couldn't be read. They're never written over.
  pub readonly unreadable: List<Text> = [],
  // The cases whose files are out of date. `flush` writes those that are listed, and removes the
  // rest.
  unflushed: List<CaseId> = [],
}

pub fn Shelf.new(take folder: Path) -> Shelf { Shelf { folder } }

pub fn Shelf.load(folder: Path) -> Shelf {
  var shelf = Shelf.new(folder)
  names = io.list_names(folder) catch io.Error { reason: :missing, .. } { return shelf }
  for name in names {
    if not name.ends_with(".json") { continue }
    found = read_save(folder, name) catch _ { none }
    if found is some(saved) { shelf.cases.push(saved) } else { shelf.unreadable.push(name) }
  }

  shelf
}

// Whether the number is taken, in this game or another. If the disk can't say, `open` reports that.
pub fn Shelf.has(self, id: CaseId) -> Bool {
  if @listed(id) is not none or @unreadable.has(file_name(id)) { return true }
  io.exists("{@folder}/{file_name(id)}") catch _ { false }
}

fn Shelf.listed(self, id: CaseId) -> read Saved? { @cases.first_where(saved => saved.id == id) }

// Picks a case up from its save as it is now, or deals it afresh if it has none. A case that's
// listed and has no save was finished by another game, and leaves the list.
pub fn Shelf.open(edit self, id: CaseId) -> Inquiry {
  latest: Saved? = if @unflushed.has(id) { @listed(id) } else { read_save(@folder, file_name(id)) }
  if latest is some(saved) { return saved.restore() }
  if @listed(id) is none { return Inquiry.new(dealer.deal(id)) }

  @unlist(id)
  fail Problem.finished
}

// Puts a case at the top of the list, in place of any earlier save of it.
pub fn Shelf.put(edit self, take saved: Saved) {
  @unlist(saved.id)
  @unflushed.push_unique(saved.id)
  @cases.insert(0, saved)
}

pub fn Shelf.remove(edit self, id: CaseId) {
  @unlist(id)
  @unflushed.push_unique(id)
}

fn Shelf.unlist(edit self, id: CaseId) { @cases.retain(saved => saved.id != id) }

pub fn Shelf.needs_flush(self) -> Bool { not @unflushed.is_empty() }

// If this fails, calling it again does what's left.
pub fn Shelf.flush(edit self) {
  while @unflushed.last() is some(id) {
    if @listed(id) is some(saved) {
      io.make_folders(@folder)
      io.save("{@folder}/{file_name(id)}", json.encode(saved))
    } else {
      io.remove("{@folder}/{file_name(id)}")
    }

    _ = @unflushed.pop()
  }
}
