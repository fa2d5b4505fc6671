// Writes saves as earlier versions did. They're spelled out, so that they don't follow a change to
// `Saved`.
import io
import ./dealer { CaseId }
import ./evidence/cast

// A save's format, by the last field that it has. Each has `fields` after its moves.
pub table Format   | fields: Str {
  up_to_moves      | ""
  up_to_pencil     | `,"pencil":[]`
  up_to_quick_from | `,"pencil":[],"quick_from":0`
}

// Each move is in JSON.
pub fn write_save(id: CaseId, fingerprint: u32, format: Format, moves: [Text]) {
  io.make_folders("saves")
  io.save(
    "saves/{id.level.name}-{id.number}.json",
    [
      "\{\"id\":\{\"level\":\"{id.level.name}\",\"number\":{id.number}},",
      "\"fingerprint\":{fingerprint},\"moves\":[{moves.join(",")}]{format.fields}}",
    ].join(""),
  )
}

pub fn constable(number: Int) -> CaseId { CaseId { level: :constable, number } }

// Constable 1 as it was dealt while a ✓ counted for nothing.
pub fn write_constable_1(moves: [Text]) {
  write_save(constable(1), 3358446238, :up_to_quick_from, moves)
}

// Constable 13 as it was dealt before the weapon counted, with everybody asked about 9:30 and
// 10:00.
pub fn write_constable_13() {
  questions = cast.guests.flat_map(guest => {
    [3, 4].map(slot => "\{\"ask_time\":[\"{guest.name}\",{slot}]}")
  })

  write_save(constable(13), 117117130, :up_to_moves, questions)
}
