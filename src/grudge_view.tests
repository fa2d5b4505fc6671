import ./level { Level }
import ./mystery { OpenDoor }
import ./player { Playable, desk_after, desk_with, grid_in, screen_of }
import ./sample { sample_with }

const all_open = "...... ...... ...... ...... ...... ......"

test "m opens and closes the page, at no cost, and all its cells begin open" (level: Level) {
  var desk = desk_with(sample_with([]), level)
  before = screen_of(desk)
  expect before.contains("m grudges") and before.contains("q menu")

  desk.type_keys("m")
  expect grid_in(screen_of(desk)) == all_open and screen_of(desk).contains("12:00 am")
  expect screen_of(desk).contains("1 will    2 mine    3 letters 4 brother 5 house   6 memoirs")

  // The keys of the notebook do nothing here.
  desk.type_keys("jlts1p")
  desk.press(each(:char('m'), :escape))
  expect screen_of(desk) == before
}

test "Constable takes the evidence together, and the other levels a piece at a time" (
  level: Level,
) {
  case = sample_with([
    :gossip(:dacre, :ashby, [:will, :swindle]),
    :gossip(:dacre, :blythe, [:will, :swindle]),
    :gossip(:ashby, :crane, [:will, :swindle, :letters]),
  ])
  var desk = desk_with(case, level)
  desk.type_keys("pcjjjpapbm")
  expect grid_in(screen_of(desk))
    == if level == :constable {
      "..xxxx ..xxxx xx.xxx xxx... xxx... xxx..."
    } else {
      "..xxxx ..xxxx ...xxx ...... ...... ......"
    }

  expect screen_of(desk).contains("Ashby says of Crane: the will, the mine or the letters.")
}

test "a paper strikes out part of a column, and the page says where it was found" (level: Level) {
  var desk = desk_with(sample_with([:paper(:billiard, :letters, [:crane, :ellis])]), level)
  desk.type_keys("s3m")
  expect grid_in(screen_of(desk)) == "..x... ..x... ...... ..x... ...... ..x..."
  expect screen_of(desk)
    .contains("A paper in the Billiard Room ties the letters to Crane or Ellis.")
}

test "a liar keeps back a quarrel until they're caught" (level: Level) {
  // At 8:00 Frost has it out with Vane in the Dining Room, while Ellis drinks in the Kitchen.
  var case = sample_with([])
  case.grudges = [:will, :scandal, :letters, :brother, :eviction, :swindle]
  case.evening.rooms[0] = [:billiard, :drawing, :library, :drawing, :kitchen, :dining, :dining]
  case.lies[2].slot = 0
  case.open_doors = [OpenDoor { slot: 0, from: :kitchen, source: :dining }]

  var desk = desk_with(case, level)
  desk.type_keys("hhjjjjt")
  expect screen_of(desk).contains("Ellis: 8:00, alone in the Library.")
  desk.type_keys("pfpvm")
  expect grid_in(screen_of(desk)) == all_open

  desk.type_keys("m kkt em")
  others = if level == :constable { ".x.... " } else { "...... " }
  expect grid_in(screen_of(desk)) == "{others.repeat(5)}x.xxxx"
  expect screen_of(desk).contains("Ellis overheard Frost quarrel with Vane about the mine.")
}

test "the evidence about the cursor's guest comes first" {
  case = sample_with([
    :gossip(:ashby, :blythe, [:will, :swindle]),
    :gossip(:ashby, :crane, [:will, :letters]),
  ])
  var desk = desk_with(case, :inspector)
  desk.type_keys("pbpcmj")
  expect screen_of(desk).lines()[11].contains("says of Blythe")
  desk.type_keys("j")
  expect screen_of(desk).lines()[11].contains("says of Crane")
}

test "the longest pieces of evidence fit on a line" {
  piece = each(
    Piece.gossip(:blythe, :ashby, [:letters, :brother, :eviction, :scandal]),
    :paper(:billiard, :scandal, [:ashby, :blythe, :crane]),
    :quarrel(:blythe, :ashby, :scandal),
  )
  expect dialogue.piece_summary(piece).size < 80
}

test "in an old case, m says that there are no grudges to find" {
  expect screen_of(desk_after("m")).contains("has no grudges to find")
  expect desk_after("m").mode == :browsing and not screen_of(desk_after("")).contains("grudges")
}

test "Space pencils a cell in, then out, and then rubs it out, in no time" (level: Level) {
  var desk = desk_with(sample_with([]), level)
  desk.type_keys("mkh ")
  for corner in ["Y", "N", ".", "Y"] {
    expect grid_in(screen_of(desk)) == "...... ...... ...... ...... ...... .....{corner}"
    desk.type_keys(" ")
  }

  expect desk.night.minutes == 0 and desk.night.history.is_empty()
}

test "evidence shows in place of pencil, and a struck cell can't be pencilled" {
  var desk = desk_with(sample_with([:gossip(:ashby, :blythe, [:swindle, :letters])]), :inspector)
  desk.type_keys("mj l  mpbmj")
  expect grid_in(screen_of(desk)) == "...... xN.xxx ...... ...... ...... ......"

  pencil = copy desk.night.pencil
  desk.type_keys("h ")
  expect desk.night.pencil == pencil and screen_of(desk).contains("struck that out already")
}

test "pencil still works after six" {
  var desk = desk_with(sample_with([]), :constable)
  desk.type_keys("{"papbpcpdpepfpvj".repeat(6)}m ")
  expect desk.night.is_morning() and grid_in(screen_of(desk)).count("Y") == 1
}
