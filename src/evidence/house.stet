// The manor's rooms and doors, and the hours of the evening.
pub module

// The rooms are listed as they lie on the plan, in three rows of three.
pub table Room | label: Str | title: Str {
  library      | "Library"  | "Library"
  study        | "Study"    | "Study"
  billiard     | "Billiard" | "Billiard Room"
  drawing      | "Drawing"  | "Drawing Room"
  hall         | "Hall"     | "Hall"
  dining       | "Dining"   | "Dining Room"
  music        | "Music"    | "Music Room"
  orangery     | "Orangery" | "Orangery"
  kitchen      | "Kitchen"  | "Kitchen"
}

// Every door but the baize one. A guest may overhear through these.
pub const ordinary_doors: List<(Room, Room)> = [
  (:library, :study),
  (:study, :billiard),
  (:library, :drawing),
  (:study, :hall),
  (:billiard, :dining),
  (:drawing, :hall),
  (:hall, :dining),
  (:drawing, :music),
  (:hall, :orangery),
  (:dining, :kitchen),
  (:music, :orangery),
]

// People pass through this one, so no locked room cuts another off, but sound doesn't.
pub const baize_door: (Room, Room) = (:orangery, :kitchen)

pub fn Room.is_in_earshot_of(self, other: Room) -> Bool {
  ordinary_doors.has((self, other)) or ordinary_doors.has((other, self))
}

pub fn Room.short_label(self) -> Str { @label.first_bytes(3) }

// The number on the plan, which is also the room's key.
pub fn Room.number(self) -> Int { Int(self) + 1 }

pub const slot_count = 8

// A half hour of the evening, from 8:00 to 11:30. That's time enough to reach any room.
pub type Slot = Int where 0 <= it < slot_count

pub fn slot_time(slot: Slot) -> Text { "{8 + slot / 2}:{(slot % 2 * 30).zero_pad(2)}" }

expect slot_time(0) == "8:00" and slot_time(7) == "11:30"

test "a door joins rooms that share a wall, and every room has one" {
  for (first, second) in ordinary_doors {
    expect Int(second) - Int(first) == 3 or (Int(second) - Int(first) == 1 and Int(second) % 3 > 0)
  }

  expect Room.all.all(room => Room.all.any(other => room.is_in_earshot_of(other)))
}
