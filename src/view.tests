import random
import ./sample { desk_after }
import ./saves { Shelf }

fn screen_after(keys: Str, size: (Int, Int) = smallest) -> Text {
  var app = App { shelf: Shelf.new(), dice: random.new(1), screen: :desk(desk_after("")) }
  var session = ui.Session.new(size)
  session.send_keys(keys, uses_alt: false)
  frame = session.render((edit provider) => with ui.View = edit provider { show(edit app) })
  frame.text()
}

test "the plan, the interview and the notebook share the screen" {
  screen = screen_after("\x1b[C\rjj\r")
  expect screen.contains("12:10 am") and screen.contains("At 9:30")
  expect screen.contains(" C D A?")
  expect screen.contains("» Where were you at 9:30?")
  expect screen.contains("> Crane: 9:30, in the Hall with Dacre.")
}

test "a large terminal has space for names on the plan" {
  expect screen_after("ltjjt", (120, 40)).contains(" Crane Dacre")
}

test "a long interview scrolls" {
  expect screen_after("tltltlt").contains("[ back")
    and not screen_after("tltltlt").contains("Lancers")
  expect screen_after("tltltlt[[[").contains("Lancers")
  expect screen_after("tltltlt[[[").contains("] more")
  expect screen_after("tltltlt[[[]]]]]") == screen_after("tltltlt")
}

test "the briefing gives the scene, the times and the law of liars" {
  screen = screen_after("?")
  expect screen.contains("door of the Study") and screen.contains("9:00 and 10:00")
  expect screen.contains("claims to have been alone")
}

test "a small terminal is asked to grow" { expect screen_after("t", (79, 24)).contains("80 by 24") }

test "an accusation has to be confirmed, and can't name the victim" {
  expect screen_after("af").contains("Accuse Mr Frost of murder?")
  expect screen_after("afn") == screen_after("") and screen_after("avy") == screen_after("")
  expect screen_after("afy").contains("RIGHT, BUT NOT PROVED")
  expect screen_after("aby").contains("THE KILLER GOES FREE")
}

test "the replay shows the real evening, and what the liars said of it" {
  screen = screen_after("afy lll")
  expect screen.contains("9:30 pm") and screen.contains(" Vane† ")
  expect screen.contains("F Mr Frost      Bil     Bil     Bil     Stu≠Lib")
}

test "at dawn there's only the accusation left" {
  night = "papbpcpdpepfpvj".repeat(6)
  expect screen_after(night).contains("The cars are at the door")
  expect screen_after("{night}s1").contains("no time for that")
  expect screen_after("{night}aby").contains("You accuse Mrs Blythe")
}

test "the menu lists unfinished cases, and deals new ones" {
  expect screen_after("q").contains("> New: Constable")
    and screen_after("tq").contains("> Resume #1")
  expect not screen_after("tafyq").contains("Resume")
  expect screen_after("qj\r").contains("Inspector #")

  // The sample isn't the case that its number deals.
  expect screen_after("tq\r").contains("saved by another version")
}

test "the plan shows a room that was empty, beside whoever claims it" {
  expect screen_after("lkkkts1").contains("┃ E? empty  ")
}
