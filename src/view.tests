import ./sample { desk_after }

fn screen_after(keys: Str, size: (Int, Int) = smallest) -> Text {
  var app = App { desk: desk_after("") }, session = ui.Session.new(size)
  session.send_keys(keys, uses_alt: false)
  frame = session.render((edit provider) => with ui.View = edit provider { show(edit app) })
  frame.text()
}

test "the plan, the interview and the notebook share the screen" {
  screen = screen_after("\x1b[C\rjj\r")
  expect screen.contains("12:10 am") and screen.contains("At 9:30")
  expect screen.contains(" C D A?")
  expect screen.contains("» Where were you at 9:30?")
  expect screen.contains("> Crane: 9:30, in the Hall with Dacre.")
}

test "a large terminal has space for names on the plan" {
  expect screen_after("ltjjt", (120, 40)).contains(" Crane Dacre")
}

test "a long interview scrolls" {
  expect screen_after("tltltlt").contains("[ back")
    and not screen_after("tltltlt").contains("Lancers")
  expect screen_after("tltltlt[[[").contains("Lancers")
  expect screen_after("tltltlt[[[").contains("] more")
  expect screen_after("tltltlt[[[]]]]]") == screen_after("tltltlt")
}

test "the briefing gives the scene, the times and the law of liars" {
  screen = screen_after("?")
  expect screen.contains("door of the Study") and screen.contains("9:00 to 10:00")
  expect screen.contains("claims to have been alone")
}

test "a small terminal is asked to grow" { expect screen_after("t", (79, 24)).contains("80 by 24") }
