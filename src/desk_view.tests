import ./dealer { CaseId }
import ./evidence/detective
import ./evidence/house { Slot }
import ./inquiry { Inquiry }
import ./saves { Saved }

fn rows_of(desk: Desk, size: (Int, Int)) -> List<Text> {
  var frame = Frame.new(size)
  draw(edit frame, desk)
  frame.text().lines().map(line => Text(line))
}

// What's written in a room of the plan below its label, at a time.
fn roster_in(room: Room, slot: Slot, night: Inquiry, size: (Int, Int)) -> Text {
  desk = Desk { id: CaseId { level: :superintendent, number: 1 }, night, guest: none, slot }
  (width, height) =
    ((plan.width_within(size.0) - 1) / 3, (interview_size(size.0, size.1).1 - 1) / 3)
  (left, top) = (Int(room) % 3 * width + 1, Int(room) / 3 * height + 3)
  lines = rows_of(desk, size)[top..top + height - 2].map(row => {
    row.pad_end(size.0).char_list()[left..left + width - 1].map(char => "{char}").join("")
  })

  lines.map(line => Text(line.trim())).join(" ").trim()
}

test "the plan shows that three guests claim a room, and that it was empty" {
  id = CaseId { level: :superintendent, number: 1 }
  var night = Saved { id, fingerprint: 2177570826, moves: [] }.restore()
  for move in detective.groundwork(night.notebook) { _ = night.play(move) }
  expect roster_in(:orangery, 5, night, (80, 24)) == "A? C? D? ∅"
}
