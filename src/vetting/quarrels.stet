// Keeps an overheard quarrel from hinting at who the killer is.
import crc
import json
import random
import ../evidence/cast { Guest, guests }
import ../evidence/facts
import ../evidence/house { slot_count }
import ../level { Level }
import ../mystery { Mystery }
import ../testimony

// The weapon often gives away a killer who was overheard with the victim, and such evenings are
// passed over. So that a quarrel isn't a sign of innocence, this share of the innocents' is kept.
// The shares are measured, and slow/quarrels.stet checks them.
table share_of_quarrels_kept(level: Level) -> F64 {
  :constable      => 0.67
  :inspector      => 0.78
  :superintendent => 0.83
}

pub fn keeps_quarrels_even(case: Mystery, level: Level) -> Bool {
  innocents = guests.count(guest => guest != case.killer and is_heard_quarrelling(guest, case))
  if innocents == 0 { return true }

  // The same case has to fall the same way each time that it's tried.
  var rng = random.new(crc.crc32(0, json.encode(case)))
  rng.chance(share_of_quarrels_kept(level).powi(innocents))
}

pub fn is_heard_quarrelling(guest: Guest, case: Mystery) -> Bool {
  for slot in 0..slot_count {
    for listener in guests {
      some(:voices(_, people)) = testimony.memories(case, listener, slot).last() else continue
      if facts.quarreler(people) == some(guest) { return true }
    }
  }

  false
}
