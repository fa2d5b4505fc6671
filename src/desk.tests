import random
import system { FakeDisk }
import ./dealer
import ./evidence/facts
import ./player { Playable, desk_after, desk_with, game_at, game_in, screen_of }
import ./sample { draw_move, sample_with }
import ./vetting/rehearsal

with Fs, Disk, FileInfo, FileControl = FakeDisk.new()

fn moves_after(keys: Str) -> List<Move> { desk_after(keys).night.history.map(past => past.move) }

test "single keys ask about times and people, and search rooms" {
  expect moves_after("tjlt") == [:ask_time(:ashby, 2), :ask_time(:blythe, 3)]
  expect moves_after("pvpC") == [:ask_about(:ashby, :vane), :ask_about(:ashby, :crane)]
  expect moves_after("s1s9") == [:search(:library), :search(:kitchen)]
}

test "a key that doesn't answer a prompt cancels it, and clues can't be questioned" {
  expect moves_after("s0pzktp").is_empty()
  expect desk_after("kt").notice.contains("Clues can't talk")
}

test "either speaker of a pair can be confronted, and nobody else" {
  expect moves_after("lt jjt a").last() == some(:challenge(1, 2))
  expect moves_after("lt jjt c").last() == some(:challenge(2, 1))
  expect moves_after("lt jjt b").last() == some(:ask_time(:crane, 3))
}

test "after a confession, the cursor is on the new story, and Tab finds the rest" {
  var desk = desk_after("lt jjt a")
  expect desk.guest == :ashby and desk.pinned is none
  var selected = List<Size?>()
  for _ in 0..4 {
    selected.push(desk.selected_note())
    desk.press(:tab)
  }

  expect selected == [4, 5, 1, 4]
}

test "a pin comes off, and two clues can't be paired" {
  expect desk_after("t ").pinned == 1 and desk_after("t  ").pinned is none
  expect desk_after(" ").pinned is none
  expect desk_after("s1 l").pinned == 0

  desk = desk_after("s1 l ")
  expect desk.notice.contains("nobody to confront") and desk.mode == :browsing
}

test "an accusation is a, an initial, a grudge's number from the list, and y" {
  var desk = desk_with(sample_with([]), :inspector)
  desk.type_keys(each("ab", "mab"))
  expect screen_of(desk).lines()[23].trim()
    == "Blythe's grudge: 1 will  2 mine  3 letters  4 brother  5 house  6 memoirs  Esc"

  desk.type_keys("6")
  expect screen_of(desk).lines()[23].trim()
    == "Accuse Mrs Blythe, over the memoirs? This ends the case. y yes  n no"
  expect desk.accusation is none

  desk.type_keys("y")
  expect desk.accusation is some((:blythe, some(:scandal)))
}

test "any other key cancels an accusation" {
  var desk = desk_with(sample_with([]), :inspector)
  (keys, last) = each(
    ("ab", Key.escape),
    ("ab", :char('y')),
    ("ab", :char('0')),
    ("ab", :char('7')),
    ("ab1", :char('2')),
    ("ab1", :char('m')),
  )
  desk.type_keys(keys)
  desk.press(last)
  expect desk.mode == :browsing and desk.accusation is none
}

test "a case can be closed with the keys alone" (id: CaseId) {
  set_time_limit(120s)
  var app = game_in(id)
  app.press(:escape)
  closed = rehearsal.close(app.open_desk().night.case, id.level) else panic("it was vetted")
  solved = closed.night
  for past in solved.history {
    match past.move {
      :ask_time(guest, slot) => {
        app.go_to(guest, slot)
        app.press(:enter)
      }
      :ask_about(guest, person) => {
        app.go_to(guest, 0)
        app.type_keys("p{person.initial()}")
      }
      :search(room) => app.type_keys("s{room.number()}")
      :challenge(a, b) => {
        app.pick_note(a)
        app.pick_note(b)
        app.type_keys(solved.notebook.notes[a].speaker?.initial() else panic("he doubts guests"))
      }
    }
  }

  expect app.open_desk().night.history == solved.history
  grudge = closed.grudge else panic("he names one")
  app.type_keys("a{closed.accused.initial()}{grudge.number()}y")
  expect app.screen is :finale(ending) and ending.verdict() == :closed
  expect app.screen is :finale(ending) and ending.night.case == solved.case
  expect app.shelf.cases.is_empty()
}

test "any two notes can be put to either speaker with the keys, and a clash is accepted" (
  id: CaseId,
  seed: Int,
) {
  set_time_limit(120s)
  var rng = random.new(seed), night = Inquiry.new(dealer.deal(id))
  for _ in 0..20 { _ = night.play(draw_move(edit rng, night)) }

  notes = night.notebook.notes
  for a, first in notes {
    speaker = first.speaker else continue
    for b, second in notes {
      is_clash = facts.clash(first.fact, second.fact)
      if a == b or not (is_clash or rng.chance(0.05)) { continue }

      var app = game_at(Desk.new(id, night))
      is_picked_first = second.speaker == first.speaker or rng.chance(0.5)
      for position in if is_picked_first { [a, b] } else { [b, a] } { app.pick_note(position) }
      app.type_keys(speaker.initial())
      [exchange] =
        copy app.open_desk().night.history[night.history.size..] else panic("no move was made")
      expect exchange.move == :challenge(a, b) and (exchange.outcome != :no_clash) == is_clash
    }
  }
}
