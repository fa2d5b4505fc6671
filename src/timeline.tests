import ./sample { desk_after }

fn lines_of(desk: Desk) -> List<Text> {
  var frame = Frame.new((80, height))
  draw(edit frame, desk)
  frame.text().lines().map(line => Text(line.trim_end()))
}

test "testimony is laid along the timeline, and the hints mark a clash" {
  expect lines_of(desk_after("ltjjthhjt")).first_items(10).join("\n") == """
    NOTEBOOK        8:00    8:30    9:00    9:30 †  10:00   10:30   11:00   11:30
    A Colonel Ashby ·       ·       ·       Hal ?!  ·       ·       ·       ·
    B Mrs Blythe    ·       (Dra)   ·       ·       ·       ·       ·       ·
    ✓ Dr Crane      ·       (Lib)   ·       Hal D!  ·       ·       ·       ·
    ✓ Miss Dacre    ·       Dra BE+ ·       (Hal)   ·       ·       ·       ·
    E Canon Ellis   ·       (Dra)   ·       ·       ·       ·       ·       ·
    F Mr Frost      ·       ·       ·       ·       ·       ·       ·       ·
      Clues         ·       ·       Stu †   Stu †   Stu †   ·       ·       ·
    > Dacre: 8:30, in the Drawing Room with Blythe and Ellis.
      Dacre: 8:30, in Drawing heard Crane and Vane in Library.
    """
}

test "without hints, the deductions are left to the player" {
  var desk = desk_after("ltjjt")
  desk.id.level = :inspector
  lines = lines_of(desk)
  expect lines[0].count("†") == 3 and not lines.any(line => line.contains("!"))
  expect lines[3].starts_with("C Dr Crane") and lines[3].contains("Hal D†")
}

test "a caught lie stays in the notebook, and a search can bear out the new story" {
  expect lines_of(desk_after("lt jjt a"))[10].contains("alone in the Hall. A lie.")
  var desk = desk_after("lkkkt jt e")
  expect lines_of(desk)[5].contains("Kit ?")
  for key in "s9".chars { desk.press(:char(key)) }
  expect lines_of(desk)[5].contains("Kit ✓")
}
