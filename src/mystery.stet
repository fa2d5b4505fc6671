// The truth about one case, which the player has to find out.
import json { Json }
import ./evidence/cast { Guest, victim }
import ./evidence/facts { Evening, is_murderer }
import ./evidence/motives { Grudge, Piece, Sharing, is_fitting }
import ./evidence/house { Room, Slot, slot_count }
import ./evidence/moves { Secret }

// A guest says that they were alone in `cover`. The killer's `secret` is only a second story.
pub data Lie { guest: Guest, slot: Slot, cover: Room, secret: Secret }

// Whoever is in the room `from` can hear what goes on in the room `source`.
pub data OpenDoor { slot: Slot, from: Room, source: Room } where from.is_in_earshot_of(source)

pub data Mystery {
  evening: Evening,
  killer: Guest,
  // The surgeon's first and last slots for the death.
  earliest: Slot,
  latest: Slot,
  // Each guest has at most one, and the killer's is about the time of the murder.
  lies: List<Lie>,
  // Where the killer claims to have been, once the first lie is caught.
  second_cover: Room,
  open_doors: List<OpenDoor>,
  // Times at which a guest left something behind.
  traces: List<(Guest, Slot)>,
  // The servants' visits to rooms, which they note down if nobody is there.
  rounds: List<(Slot, Room)>,
  grudges: Sharing,
  // The gossip and papers that can be had. A case from before the grudges were a puzzle has none,
  // and its guests admit to theirs.
  dossier: List<Piece>? = none,
}
  where earliest <= evening.death <= latest
    and 0 < evening.death < slot_count - 1
    and is_murderer(killer, evening)
    and is_scene_locked(evening)
    and is_fitting(grudges, dossier else [])
    and (every lie in lies { is_cover(lie.cover, lie, evening) })
    and (every a in lies {
      every b in lies { a.guest != b.guest or a == b }
    })
    and (any lie in lies {
      lie.guest == killer and lie.slot == evening.death and is_cover(second_cover, lie, evening)
    })

pub Mystery is Json

// A liar names a room that they weren't in, and never the scene of the crime.
fn is_cover(room: Room, lie: Lie, evening: Evening) -> Bool {
  room != evening.room_of(lie.guest, lie.slot) and room != evening.room_of(victim, evening.death)
}

// The body lay behind a locked door until midnight.
fn is_scene_locked(evening: Evening) -> Bool {
  scene = evening.room_of(victim, evening.death)
  for slot in evening.death + 1..slot_count {
    if evening.room_of(victim, slot) != scene { return false }
    if cast.guests.any(guest => evening.room_of(guest, slot) == scene) { return false }
  }

  true
}

pub fn Mystery.scene(self) -> Room { @evening.room_of(victim, @evening.death) }

// The killer picked the weapon up on the way to the scene, and hid it in the next room visited.
pub fn Mystery.weapon_home(self) -> Room { @evening.room_of(@killer, @evening.death - 1) }

pub fn Mystery.weapon_cache(self) -> Room { @evening.room_of(@killer, @evening.death + 1) }

pub fn Mystery.grudge(self, guest: Guest) -> Grudge { @grudges[Int(guest)] }

pub fn Mystery.has_grudges_to_find(self) -> Bool { @dossier is not none }

pub fn Mystery.lie_at(self, guest: Guest, slot: Slot) -> Lie? {
  @lies.first_where(lie => lie.guest == guest and lie.slot == slot)
}
