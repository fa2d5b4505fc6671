import ./player { Playable, desk_after, desk_with, screen_of }
import ./sample { sample_with }

fn moves_after(keys: Str) -> List<Move> { desk_after(keys).night.history.map(past => past.move) }

test "single keys ask about times and people, and search rooms" {
  expect moves_after("tjlt") == [:ask_time(:ashby, 2), :ask_time(:blythe, 3)]
  expect moves_after("pvpC") == [:ask_about(:ashby, :vane), :ask_about(:ashby, :crane)]
  expect moves_after("s1s9") == [:search(:library), :search(:kitchen)]
}

test "a key that doesn't answer a prompt cancels it, and clues can't be questioned" {
  expect moves_after("s0pzktp").is_empty()
  expect desk_after("kt").notice.contains("Clues can't talk")
}

test "either speaker of a pair can be confronted, and nobody else" {
  expect moves_after("lt jjt a").last() == some(:challenge(1, 2))
  expect moves_after("lt jjt c").last() == some(:challenge(2, 1))
  expect moves_after("lt jjt b").last() == some(:ask_time(:crane, 3))
}

test "after a confession, the cursor is on the new story, and Tab finds the rest" {
  var desk = desk_after("lt jjt a")
  expect desk.guest == :ashby and desk.pinned is none
  var selected = List<Size?>()
  for _ in 0..4 {
    selected.push(desk.selected_note())
    desk.press(:tab)
  }

  expect selected == [4, 5, 1, 4]
}

test "a pin comes off, and two clues can't be paired" {
  expect desk_after("t ").pinned == 1 and desk_after("t  ").pinned is none
  expect desk_after(" ").pinned is none
  expect desk_after("s1 l").pinned == 0

  desk = desk_after("s1 l ")
  expect desk.notice.contains("nobody to confront") and desk.mode == :browsing
}

test "an accusation is a, an initial, a grudge's number from the list, and y" {
  var desk = desk_with(sample_with([]), :inspector)
  desk.type_keys(each("ab", "mab"))
  expect screen_of(desk).lines()[23].trim()
    == "Blythe's grudge: 1 will  2 mine  3 letters  4 brother  5 house  6 memoirs  Esc"

  desk.type_keys("6")
  expect screen_of(desk).lines()[23].trim()
    == "Accuse Mrs Blythe, over the memoirs? This ends the case. y yes  n no"
  expect desk.accusation is none

  desk.type_keys("y")
  expect desk.accusation is some((:blythe, some(:scandal)))
}

test "any other key cancels an accusation" {
  var desk = desk_with(sample_with([]), :inspector)
  (keys, last) = each(
    ("ab", Key.escape),
    ("ab", :char('y')),
    ("ab", :char('0')),
    ("ab", :char('7')),
    ("ab1", :char('2')),
    ("ab1", :char('m')),
  )
  desk.type_keys(keys)
  desk.press(last)
  expect desk.mode == :browsing and desk.accusation is none
}
