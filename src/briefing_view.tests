import random
import system { FakeDisk }
import ./dealer { CaseId }
import ./evidence/motives { Grudge }
import ./inquiry { Inquiry }
import ./level { Level }
import ./player { Playable, desk_with, screen_after, screen_of }
import ./sample { sample_case, sample_with }
import ./simulation

with Fs, Disk, FileInfo, FileControl = FakeDisk.new()

test "the briefing gives the scene, the times and the law of liars" {
  screen = screen_after("?")
  expect screen.contains("door of the Study") and screen.contains("9:00 and 10:00")
  expect screen.contains("claims to have been alone")
  expect screen.contains("Finds of the weapon") and screen.contains("count too")
}

test "the briefing explains each mark, on the smallest screen" {
  screen = screen_after("?")
  expect screen.contains("Lib …: in the Library, and overheard something next door.")
  expect screen.contains("A? or [AB]?: they say that they were here.  ∅: it was empty.")
  expect screen.contains("!: clashes with another note.") and screen.contains("Any key")
}

const baize_line = "  ░: a baize door. People pass through, but nothing is overheard through it."

test "the whole briefing fits the smallest screen, whatever the scene and the times" (
  seed: Int,
  level: Level,
) {
  var rng = random.new(seed)
  night = Inquiry.new(simulation.simulate_case(edit rng, level))
  screen = screen_of(Desk.new(CaseId { level, number: 1 }, night))
  rows = screen.lines()
  expect rows[21].ends_with("∅: it was empty.") and rows[23].contains("Any key")
  expect rows[22] == baize_line
}

test "the briefing gives both times of a search, and loses no line on the smallest screen" {
  var desk = desk_with(each(sample_case(), sample_with([])), each(Level.all))
  desk.type_keys("?")
  screen = screen_of(desk)
  rows = screen.lines()
  expect rows.has("  s       search a room (15 minutes, 5 on going back for a new clue)")
  expect desk_keys.all(((_, action)) => rows.any(row => row.ends_with(action)))
  expect rows[21].ends_with("∅: it was empty.") and rows[23].contains("Any key")
  expect rows[22] == baize_line
}

test "the briefing's second page explains the grudges, and fits the smallest screen" (
  level: Level,
) {
  var desk = desk_with(sample_with([]), level)
  desk.type_keys("?")
  expect screen_of(desk).contains("Any key next page  Esc to the interviews  q menu")

  desk.type_keys(" ")
  screen = screen_of(desk)
  expect Grudge.all.all(grudge => screen.contains(grudge.label))
  expect [
    "two share",
    "Gossip.",
    "Papers.",
    "Quarrels.",
    "pencil",
    "a grudge's number, then y",
  ].all(words => screen.contains(words))
  expect screen.contains("is enough to settle") == (level == :constable)
  expect screen.lines()[22].is_blank() and screen.lines()[23].contains("Any key to the interviews")

  desk.type_keys(" ")
  expect desk.mode == :browsing
}

test "m opens the page of grudges from either page of the briefing" {
  var desk = desk_with(sample_with([]), :constable)
  desk.type_keys(each("?m", "? m"))
  expect desk.mode is :weighing_grudges(_)
}

test "q at the briefing goes to the menu, as the briefing says" {
  expect screen_after("?").contains("Any key to the interviews  q menu")
  expect screen_after("?q").contains("> New: Constable")
}
