import random
import ./evidence/house { Room }
import ./inquiry { Inquiry }
import ./level { Level }
import ./player { smallest_screen, text_at, text_drawn }
import ./sample { draw_new_case, sample_case }
import ./simulation

fn Finale.screen(self) -> Text {
  text_drawn(smallest_screen, (edit frame) => draw(edit frame, self))
}

// Who's drawn in a room, by surname or by initial. Each room is 12 by 4, with its walls and label.
fn people_drawn_in(room: Room, rows: [Str]) -> List<Person> {
  (left, top) = (Int(room) % 3 * 12 + 1, Int(room) / 3 * 4 + 2)
  expect text_at(rows[top], left, 11).trim() == room.label
  roster = text_at(rows[top + 1], left, 11) + text_at(rows[top + 2], left, 11)
  Person.all.filter(person => roster.contains(person.initial()))
}

// A cell of the table of everybody's movements.
fn movement_of(person: Person, slot: Slot, rows: [Str]) -> Text {
  text_at(rows[15 + Int(person)], name_width + 8 * slot, 8)
}

test "in any case, the replay shows the real evening, and each lie as it was told" (
  seed: Int,
  level: Level,
) {
  set_time_limit(120s)
  var rng = random.new(seed)
  night = Inquiry.new(simulation.simulate_case(edit rng, level))
  evening = night.case.evening
  for now in 0..slot_count {
    screen = Finale { night, accused: night.case.killer, slot: now }.screen()
    rows = screen.lines()
    for room in Room.all {
      expect people_drawn_in(room, rows) == evening.occupants(now, room)
    }

    for slot in 0..slot_count {
      for person in Person.all {
        room = evening.room_of(person, slot)
        mark: Text = if Guest.of(person) is some(guest) {
          [:company(_, said, _), ..] = night.story(guest, slot) else panic("nobody is silent yet")
          if said == room { "" } else { "≠{said.label[..3]}" }
        } else if slot >= evening.death {
          " †"
        } else {
          ""
        }

        expect movement_of(person, slot, rows)
          == if slot > now { "" } else { "{room.label[..3]}{mark}" }
      }
    }
  }
}

test "in the replay, m shows whose each grudge was, and the replay waits" (
  seed: Int,
  level: Level,
) {
  var rng = random.new(seed)
  case = draw_new_case(edit rng, level)
  var ending = Finale { night: Inquiry.new(case), accused: :ashby, grudge: :will, slot: 2 }
  replay = ending.screen()
  expect replay.contains("m grudges")

  ending.press(:char('m'))
  for guest in guests {
    grudge = case.grudge(guest)
    expect ending.screen().contains("{guest.title.pad_end(name_width)}the {grudge.label}\n")
    expect ending.screen().contains("{voices.motive(grudge).admission}”")
  }

  ending.tick()
  ending.press(:char('m'))
  expect ending.screen() == replay
}

test "in the replay of an old case, m says that there are no grudges to find" {
  var ending = Finale { night: Inquiry.new(sample_case()), accused: :ashby, slot: 0 }
  ending.press(:char('m'))
  expect ending.screen().contains("has no grudges to find")
    and not ending.screen().contains("the will")
}
