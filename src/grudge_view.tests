import io
import random
import system { FakeDisk }
import ./dealer { CaseId }
import ./level { Level }
import ./mystery { OpenDoor }
import ./player {
  Playable, Terminal, desk_after, desk_with, game_at, game_in, last_screen, screen_of,
  screen_on_resuming,
}
import ./sample { draw_new_case, sample_with }
import ./saves { Shelf }

with Fs, Disk, FileInfo, FileControl = FakeDisk.new()

// The page of grudges as it's drawn: a word for each guest, with a letter for each grudge. An open
// cell is `.`, one that's struck out is `x`, and pencil is `Y` or `N`.
fn grid_in(screen: Str) -> Text {
  rows = screen.lines()[3..9].map(row => {
    cells = row.cut_text("  ").1 else ""
    cells
      .replace("·", ".")
      .replace("✗", "x")
      .replace("yes", "Y")
      .replace("no", "N")
      .replace(" ", "")
  })

  rows.join(" ")
}

const all_open = "...... ...... ...... ...... ...... ......"

test "m opens and closes the page, at no cost, and all its cells begin open" (level: Level) {
  var desk = desk_with(sample_with([]), level)
  before = screen_of(desk)
  expect before.contains("m grudges") and before.contains("q menu")

  desk.type_keys("m")
  expect grid_in(screen_of(desk)) == all_open and screen_of(desk).contains("12:00 am")
  expect screen_of(desk).contains("1 will    2 mine    3 letters 4 brother 5 house   6 memoirs")

  // The keys of the notebook do nothing here.
  desk.type_keys("jlts1p")
  desk.press(each(:char('m'), :escape))
  expect screen_of(desk) == before
}

test "Constable takes the evidence together, and the other levels a piece at a time" (
  level: Level,
) {
  case = sample_with([
    :gossip(:dacre, :ashby, [:will, :swindle]),
    :gossip(:dacre, :blythe, [:will, :swindle]),
    :gossip(:ashby, :crane, [:will, :swindle, :letters]),
  ])
  var desk = desk_with(case, level)
  desk.type_keys("pcjjjpapbm")
  expect grid_in(screen_of(desk))
    == if level == :constable {
      "..xxxx ..xxxx xx.xxx xxx... xxx... xxx..."
    } else {
      "..xxxx ..xxxx ...xxx ...... ...... ......"
    }

  expect screen_of(desk).contains("Ashby says of Crane: the will, the mine or the letters.")
}

test "a paper strikes out part of a column, and the page says where it was found" (level: Level) {
  var desk = desk_with(sample_with([:paper(:billiard, :letters, [:crane, :ellis])]), level)
  desk.type_keys("s3m")
  expect grid_in(screen_of(desk)) == "..x... ..x... ...... ..x... ...... ..x..."
  expect screen_of(desk)
    .contains("A paper in the Billiard Room ties the letters to Crane or Ellis.")
}

test "a liar keeps back a quarrel until they're caught" (level: Level) {
  // At 8:00 Frost has it out with Vane in the Dining Room, while Ellis drinks in the Kitchen.
  var case = sample_with([])
  case.grudges = [:will, :scandal, :letters, :brother, :eviction, :swindle]
  case.evening.rooms[0] = [:billiard, :drawing, :library, :drawing, :kitchen, :dining, :dining]
  case.lies[2].slot = 0
  case.open_doors = [OpenDoor { slot: 0, from: :kitchen, source: :dining }]

  var desk = desk_with(case, level)
  desk.type_keys("hhjjjjt")
  expect screen_of(desk).contains("Ellis: 8:00, alone in the Library.")
  desk.type_keys("pfpvm")
  expect grid_in(screen_of(desk)) == all_open

  desk.type_keys("m kkt em")
  others = if level == :constable { ".x.... " } else { "...... " }
  expect grid_in(screen_of(desk)) == "{others.repeat(5)}x.xxxx"
  expect screen_of(desk).contains("Ellis overheard Frost quarrel with Vane about the mine.")
}

test "the evidence about the cursor's guest comes first" {
  case = sample_with([
    :gossip(:ashby, :blythe, [:will, :swindle]),
    :gossip(:ashby, :crane, [:will, :letters]),
  ])
  var desk = desk_with(case, :inspector)
  desk.type_keys("pbpcmj")
  expect screen_of(desk).lines()[11].contains("says of Blythe")
  desk.type_keys("j")
  expect screen_of(desk).lines()[11].contains("says of Crane")
}

test "the longest pieces of evidence fit on a line" {
  piece = each(
    Piece.gossip(:blythe, :ashby, [:letters, :brother, :eviction, :scandal]),
    :paper(:billiard, :scandal, [:ashby, :blythe, :crane]),
    :quarrel(:blythe, :ashby, :scandal),
  )
  expect dialogue.piece_summary(piece).size < 80
}

test "in an old case, m says that there are no grudges to find" {
  expect screen_of(desk_after("m")).contains("has no grudges to find")
  expect desk_after("m").mode == :browsing and not screen_of(desk_after("")).contains("grudges")
}

test "Space pencils a cell in, then out, and then rubs it out, in no time" (level: Level) {
  var desk = desk_with(sample_with([]), level)
  desk.type_keys("mkh ")
  for corner in ["Y", "N", ".", "Y"] {
    expect grid_in(screen_of(desk)) == "...... ...... ...... ...... ...... .....{corner}"
    desk.type_keys(" ")
  }

  expect desk.night.minutes == 0 and desk.night.history.is_empty()
}

test "evidence shows in place of pencil, and a struck cell can't be pencilled" {
  var desk = desk_with(sample_with([:gossip(:ashby, :blythe, [:swindle, :letters])]), :inspector)
  desk.type_keys("mj l  mpbmj")
  expect grid_in(screen_of(desk)) == "...... xN.xxx ...... ...... ...... ......"

  pencil = copy desk.night.pencil
  desk.type_keys("h ")
  expect desk.night.pencil == pencil and screen_of(desk).contains("struck that out already")
}

test "pencil still works after six" {
  var desk = desk_with(sample_with([]), :constable)
  desk.type_keys("{"papbpcpdpepfpvj".repeat(6)}m ")
  expect desk.night.is_morning() and grid_in(screen_of(desk)).count("Y") == 1
}

test "every piece of evidence can be reread whole on the smallest screen, even after six" (
  seed: Int,
) {
  set_time_limit(120s)
  var rng = random.new(seed)
  var desk = desk_with(draw_new_case(edit rng, :constable), :constable)
  desk.type_keys("s1s2s3s4s5s6s7s8s9j{"papbpcpdpepfj".repeat(6)}")
  var unseen = desk.night.evidence().map(piece => dialogue.piece_summary(piece))
  expect desk.night.is_morning() and unseen.size > 20

  var terminal = Terminal.new(game_at(desk)), screens = List<Text>()
  for keys in ["m", "]", "]", "]", "]", "]]]]", "[", "[[[[[["] {
    screen = terminal.send(keys)
    unseen.retain(words => not screen.contains(words))
    screens.push(screen)
  }

  expect unseen == [] and screens[7] == screens[0]
  expect screens[0].contains("] more") and not screens[0].contains("[ back")
  expect not screens[5].contains("] more") and screens[6].contains("] more")
}

test "a new case has every cell open, and asking about Lord Vane gives only quarrels" (id: CaseId) {
  set_time_limit(120s)
  run_as_written()
  page = last_screen(game_in(id), "m")
  expect grid_in(page).count(".") == 36 and page.contains("12:00 am")

  asked = last_screen(game_in(id), "mmpvm")
  expect asked.contains("12:10 am")
  expect (grid_in(asked).count(".") == 36) != asked.contains("Ashby overheard")
  expect last_screen(game_in(id), "").contains("How I stood with Vane")
  io.remove_tree("saves")
}

test "at Constable, the gossip about Crane settles her grudge, which the replay bears out" {
  run_as_written()
  id = CaseId { level: :constable, number: each(1..6) }
  page = last_screen(game_in(id), "\x1bpcjpcjjpcjpcjpcm")
  rows = grid_in(page).words().map(row => Text(row))
  column = rows[2].find('.') else panic("one is open")
  expect page.contains("12:50 am") and rows[2].count(".") == 1
  expect rows.count(row => row[column] == '.') == 1

  again = last_screen(game_in(id), "pc")
  night = Shelf.load("saves").open(id)
  expect again.contains("12:50 am") and dialogue.script(night, 5) == dialogue.script(night, 0)

  grudge = Grudge.all[column]
  expect last_screen(game_in(id), "ab1y m").contains("Dr Crane        the {grudge.label}")
}

test "gossip, struck cells and pencil marks come back after quitting" {
  run_as_written()
  id = CaseId { level: :inspector, number: each(1..4) }
  left = last_screen(game_in(id), "\x1bpbmk l  hj")
  expect grid_in(left).ends_with("YN....") and grid_in(left).contains("x")
  expect left.contains("12:10 am") and left.contains("Ashby says of Blythe")
  expect screen_on_resuming("m") == left
  expect screen_on_resuming("ab\x1b") == screen_on_resuming("")
}

test "a case that has only been pencilled is saved, and resumes past the briefing" {
  run_as_written()
  left = last_screen(game_in(CaseId { level: :inspector, number: 1 }), "m ")
  expect grid_in(left).starts_with("Y") and screen_on_resuming("m") == left
}
