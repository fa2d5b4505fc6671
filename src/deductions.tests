// What the weapon and each ✓ prove, as a player sees it. The cases come from saves, so they
// stay the same whatever their numbers deal.
import system { FakeDisk }
import ./evidence/cast { Guest }
import ./player { screen_on_resuming }
import ./save_files { constable, write_constable_1, write_constable_13, write_save }

with Fs, Disk, FileInfo, FileControl = FakeDisk.new()

fn ticked(screen: Str) -> List<Guest> {
  cast.guests.filter(guest => screen.contains("✓ {guest.title}"))
}

test "a weapon that was put back clears whoever was elsewhere, and proves the case" {
  run_as_written()
  write_save(constable(1), 1590943093, :up_to_moves, [`{"ask_time":["ashby",4]}`])
  expect ticked(screen_on_resuming("")).is_empty()

  screen = screen_on_resuming("s7")
  expect screen.contains("12:20 am") and screen.contains("back in its place")
  expect ticked(screen) == [:ashby, :blythe, :crane, :ellis, :frost]
  expect screen_on_resuming("ady").contains("CASE CLOSED")
}

test "a weapon that hasn't been found proves nothing" {
  run_as_written()
  write_save(constable(1), 1590943093, :up_to_moves, [`{"ask_time":["ashby",4]}`])
  expect screen_on_resuming("ady").contains("RIGHT, BUT NOT PROVED")
}

test "a weapon that was moved counts from each search, but not along with a claim of solitude" {
  run_as_written()
  write_constable_13()
  expect ticked(screen_on_resuming("")) == [:blythe, :dacre]
  for keys in ["s1", "s5", ""] {
    expect ticked(screen_on_resuming(keys)) == [:ashby, :blythe, :crane, :dacre]
  }

  screen = screen_on_resuming("jjjjllt")
  expect screen.contains("Ellis: 10:30, alone in the Billiard Room.")
  expect ticked(screen) == [:ashby, :blythe, :crane, :dacre]
  expect screen_on_resuming("afy").contains("RIGHT, BUT NOT PROVED")
}

const all_but_crane: List<Guest> = [:ashby, :blythe, :dacre, :ellis, :frost]

test "a claim that a clue has borne out counts with the weapon, and proves the case" {
  run_as_written()
  write_constable_1([`{"ask_time":["ellis",3]}`, `{"search":"study"}`])
  opened = screen_on_resuming("")
  expect opened.contains("12:20 am") and ticked(opened).is_empty()

  screen = screen_on_resuming("jjllt")
  expect screen.contains("12:25 am") and screen.contains("Stu ✓")
  expect ticked(screen) == all_but_crane

  verdict = screen_on_resuming("ac6y")
  expect verdict.contains("CAUGHT, BUT WHY?") and verdict.contains("lucky guess")
}

test "a claim counts from the search that bears it out" {
  run_as_written()
  write_constable_1([`{"ask_time":["ellis",3]}`, `{"ask_time":["crane",5]}`])
  opened = screen_on_resuming("")
  expect opened.contains("Stu ?") and ticked(opened).is_empty()
  expect ticked(screen_on_resuming("s2")) == all_but_crane
}

test "a claim that's borne out clears nobody while he may have died at another time" {
  run_as_written()
  write_constable_1([`{"search":"study"}`, `{"ask_time":["crane",5]}`])
  opened = screen_on_resuming("")
  expect opened.contains("Stu ✓") and ticked(opened).is_empty()
}
