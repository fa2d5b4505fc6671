// Unfinished cases on disk. A save holds a case's number and the player's moves, so reading the
// file gives nothing away.
import crc
import io
import json { Json }
import ./dealer { CaseId }
import ./evidence/moves { Move }
import ./inquiry { Inquiry }
import ./mystery { Mystery }

// The fingerprint shows which of the id's evenings was dealt, if this version still simulates it.
pub data Saved { id: CaseId, fingerprint: u32, moves: List<Move> }
pub Saved is Json { is_saved = true }

fn fingerprint(case: Mystery) -> u32 { crc.crc32(0, json.encode(case)) }

pub fn Saved.of(id: CaseId, night: Inquiry) -> Saved {
  Saved { id, fingerprint: fingerprint(night.case), moves: night.history.map(past => past.move) }
}

pub table Problem | message: Str {
  other_version   | "it was saved by another version of the game"
  impossible_move | "it has a move that can't have been made"
  unreadable      | "its file can't be read"
}

pub fn Saved.restore(self) -> Inquiry {
  case = dealer.find_case(@id, tried => fingerprint(tried) == @fingerprint)
    else fail Problem.other_version
  var night = Inquiry.new(case)
  for move in @moves {
    _ = night.play(move) catch _ { fail Problem.impossible_move }
  }

  night
}

fn file_name(id: CaseId) -> Text { "{id.level.name}-{id.number}.json" }

// The unfinished cases. Changes are made here at once, and reach the disk at the next `flush`.
pub type Shelf {
  folder: Path,
  pub readonly cases: List<Saved> = [],
  // The names of files that couldn't be read. They're never written over.
  pub readonly unreadable: List<Text> = [],
  unflushed: List<CaseId> = [],
}

pub fn Shelf.new(take folder: Path) -> Shelf { Shelf { folder } }

pub fn Shelf.load(folder: Path) -> Shelf {
  var shelf = Shelf.new(folder)
  names = io.list_names(folder) catch io.Error { reason: :missing, .. } { return shelf }
  for name in names {
    if not name.ends_with(".json") { continue }
    saved = json.decode_saved<Saved>(io.read("{folder}/{name}")) catch _ {
      shelf.unreadable.push(name)
      continue
    }

    if file_name(saved.id) == name { shelf.cases.push(saved) } else { shelf.unreadable.push(name) }
  }

  shelf
}

pub fn Shelf.has(self, id: CaseId) -> Bool {
  @cases.any(saved => saved.id == id) or @unreadable.has(file_name(id))
}

// Picks a case up where it was left, or else deals it afresh.
pub fn Shelf.open(self, id: CaseId) -> Inquiry {
  if @unreadable.has(file_name(id)) { fail Problem.unreadable }
  saved =
    @cases.first_where(each_case => each_case.id == id) else return Inquiry.new(dealer.deal(id))
  saved.restore()
}

pub fn Shelf.put(edit self, take saved: Saved) {
  @remove(saved.id)
  @cases.insert(0, saved)
}

pub fn Shelf.remove(edit self, id: CaseId) {
  @cases.retain(saved => saved.id != id)
  @unflushed.push_unique(id)
}

pub fn Shelf.needs_flush(self) -> Bool { not @unflushed.is_empty() }

// If this fails, calling it again does what's left.
pub fn Shelf.flush(edit self) {
  while @unflushed.last() is some(id) {
    if @cases.first_where(each_case => each_case.id == id) is some(saved) {
      io.make_folders(@folder)
      io.save("{@folder}/{file_name(id)}", json.encode(saved))
    } else {
      io.remove("{@folder}/{file_name(id)}")
    }

    _ = @unflushed.pop()
  }
}
