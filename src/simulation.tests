fn case_from(seed: Int, level: Level) -> Mystery {
  var rng = random.new(seed)
  simulate_case(edit rng, level)
}

test "a seed always gives the same evening" (seed: Int, level: Level) {
  expect case_from(seed, level) == case_from(seed, level)
}

test "every lie is false, and every secret is kept in private" (seed: Int, level: Level) {
  case = case_from(seed, level)
  expect case.lies.size == level.liars + 1
  expect guests.all(guest => case.lies.count(lie => lie.guest == guest) <= 1)
  for lie in case.lies {
    room = case.evening.room_of(lie.guest, lie.slot)
    party = case.evening.occupants(lie.slot, room)
    expect lie.cover != room and lie.cover != case.scene()
    if lie.guest == case.killer {
      expect lie.slot == case.evening.death and party == [case.killer, victim]
      expect case.evening.occupants(lie.slot, case.second_cover).is_empty()
    } else {
      expect party.size == if lie.secret.is_shared { 2 } else { 1 }
    }
  }
}

test "no party outgrows the notebook, and sound only passes through doors" (
  seed: Int,
  level: Level,
) {
  case = case_from(seed, level)
  for slot in 0..slot_count {
    expect Room.all.all(room => case.evening.occupants(slot, room).size <= largest_party)
  }

  expect case.open_doors.all(door => door.from.is_in_earshot_of(door.source))
}
