import system { FakeDisk }
import ../app { App }
import ../dealer { CaseId }
import ../evidence/cast { Guest, guests }
import ../evidence/facts
import ../evidence/house { Room, slot_count }
import ../evidence/moves { Move }
import ../finale { Verdict }
import ../inquiry { Inquiry }
import ../player { Playable, game_in, last_screen, screen_of, screen_on_resuming, start_game }
import ../save_files { constable, write_save }
import ../saves { Saved }

with Fs, Disk, FileInfo, FileControl = FakeDisk.new()

const superintendent_651 = CaseId { level: :superintendent, number: 651 }
const warning = " Warning: catching liars in the wrong order can make this old case unprovable.\n"

// Frost and Dacre both claim the Drawing Room at 11:00, and only catching Dacre first clears her.
fn write_superintendent_651() {
  write_save(superintendent_651, 2508374704, :up_to_moves, [`{"ask_time":["ashby",3]}`])
}

test "an early save that can be left unprovable opens with a warning, and plays on" {
  run_as_written()
  write_superintendent_651()
  for opened in [screen_on_resuming(""), last_screen(game_in(superintendent_651), "")] {
    expect opened.contains(warning) and opened.contains("12:05 am")
  }

  next = screen_on_resuming("jt")
  expect next.contains("12:10 am") and not next.contains("Warning")
}

fn App.confront(edit self, guest: Guest, other: Note) {
  notes = copy @open_desk().night.notebook.notes
  @pick_note(
    notes.find_where(note => {
      note.speaker == some(guest) and note.fact.slot() == other.fact.slot()
    }) else panic("they've been asked")
  )
  @pick_note(notes.find(other) else panic("it's in the notebook"))
  @type_keys(guest.initial())
}

test "that save is closed if Dacre is caught first, and not if Frost is" {
  run_as_written()
  write_superintendent_651()
  (first, second, verdict) = each(
    (Guest(:dacre), Guest(:frost), Verdict.closed),
    (Guest(:frost), Guest(:dacre), Verdict.lucky),
  )
  var app = game_in(superintendent_651)
  for guest in [Guest(:frost), Guest(:dacre)] {
    app.go_to(guest, 6)
    app.press(:enter)
  }

  app.confront(first, Note { speaker: second, fact: :company(6, :drawing, [second]) })
  for guest in guests {
    for slot in 3..=6 {
      app.go_to(guest, slot)
      app.press(:enter)
    }
  }

  app.type_keys("s1s2s3s4s5s6s7s8s9")
  app.confront(:blythe, Note { speaker: none, fact: :company(6, :library, []) })
  expect app.open_desk().night.minutes == 280
  app.type_keys("acy")
  expect app.screen is :finale(ending) and ending.verdict() == verdict
}

test "saves from before a ✓ counted open with no warning" {
  run_as_written()
  (number, fingerprint) = each((1, u32(3358446238)), (19, u32(3864850686)))
  write_save(constable(number), fingerprint, :up_to_quick_from, [`{"ask_time":["ellis",3]}`])
  opened = screen_on_resuming("")
  expect opened.contains("12:05 am") and opened.lines()[22].is_blank()
}

// All that a night could learn by its next question or search, with a move that gives each note.
// Each is tried on a copy, since there isn't time for them all.
fn within_reach(night: Inquiry) -> (Notebook, List<(Note, Move)>) {
  var book = copy night.notebook, sources = List<(Note, Move)>()
  var moves = Room.all.map(room => Move.search(room))
  for guest in guests {
    for slot in 0..slot_count { moves.push(:ask_time(guest, slot)) }
  }

  for move in moves {
    var next = copy night
    :learned(told) = next.play(move) else panic("it's a question or a search")
    for note in told.map(at => next.notebook.notes[at]) {
      _ = book.write(note.speaker, note.fact)
      sources.push((note, move))
    }

    for find in next.notebook.finds { book.finds.push_unique(find) }
  }

  (book, sources)
}

// A slow model, which makes real moves: whether catches can lead to a night in which no more lies
// can be caught, and all that's left to learn wouldn't prove the killer.
fn can_get_stuck(night: Inquiry, edit seen: Set<List<Size>>) -> Bool {
  catches = night.case.lies.map(lie => night.times_caught(lie.guest, lie.slot))
  if night.is_caught_twice() or not seen.add(catches) { return false }

  (book, sources) = within_reach(night)
  var is_last = true
  for (doubted, question) in sources {
    if doubted.is_trusted_by_itself() { continue }
    (other, move) =
      sources.first_where(((note, _)) => facts.clash(doubted.fact, note.fact)) else continue
    var next = copy night
    _ = next.play(question)
    _ = next.play(move)
    pair = [doubted, other].map(note => next.notebook.notes.find(note) else panic("it's been told"))
    if next.play(:challenge(pair[0], pair[1])) == :stood_firm { continue }

    is_last = false
    if can_get_stuck(next, edit seen) { return true }
  }

  is_last and book.suspects(:everything).size > 1
}

// An earlier version may have dealt any of the evenings that a number tries.
test "a save of any evening opens with a warning exactly if catches can leave it unprovable" (
  id: CaseId,
) {
  set_time_limit(120s)
  run_as_written()
  var cases = List<Mystery>()
  _ = dealer.find_case(id, tried => {
    if not tried.has_grudges_to_find() { cases.push(tried) }
    cases.size == 8
  })

  for case in cases {
    var game = start_game(), seen = Set<List<Size>>()
    game.shelf.put(Saved.of(id, Inquiry.new(case)))
    game.open(id)
    desk = game.open_desk()
    expect screen_of(desk).contains("Warning") == can_get_stuck(desk.night, edit seen)
  }
}

test "a newly dealt case never opens with a warning, even once it's been saved" (id: CaseId) {
  set_time_limit(120s)
  run_as_written()
  var game = start_game()
  for keys in ["  tq", "aa1y"] {
    game.open(id)
    expect game.screen is :desk(desk) and not screen_of(desk).contains("Warning")
    game.type_keys(keys)
  }
}
