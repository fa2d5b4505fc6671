// The guests' grudges, the evidence of whose is whose, and what follows from it.
pub module

import ./cast { Guest, guests }
import ./house { Room }

// Every guest has a reason to want the victim dead.
pub table Grudge | label: Str {
  will           | "will"
  swindle        | "mine"
  letters        | "letters"
  brother        | "brother"
  eviction       | "house"
  scandal        | "memoirs"
}

// The grudge's key in an accusation.
pub fn Grudge.number(self) -> Int { Int(self) + 1 }

// A grudge for each guest, in the order of the cast.
pub type Sharing = [Grudge; 6]

// A piece of evidence, which begins with who or what gave it. It says nothing of the evening.
pub type Piece =
  | gossip(Guest, Guest, List<Grudge>)  // The second guest's grudge is one of these.
  | paper(Room, Grudge, List<Guest>)    // This grudge is one of these guests'.
  | quarrel(Guest, Guest, Grudge)       // This is the second guest's grudge.

// The meaning of a piece of evidence.
pub spec fn is_true_of(piece: Piece, sharing: Sharing) -> Bool {
  match piece {
    :gossip(_, guest, grudges) => grudges.has(sharing[Int(guest)])
    :paper(_, grudge, holders) => any guest: Guest {
      holders.has(guest) and sharing[Int(guest)] == grudge
    }
    :quarrel(_, guest, grudge) => sharing[Int(guest)] == grudge
  }
}

// Whether no two guests share a grudge, and all of the evidence is true.
pub spec fn fits(sharing: Sharing, evidence: [Piece]) -> Bool {
  (every a in 0..6 {
    every b in 0..6 { a == b or sharing[a] != sharing[b] }
  }) and every piece in evidence { is_true_of(piece, sharing) }
}

// Whether any sharing-out that fits the evidence gives this guest this grudge.
pub spec fn could_have(guest: Guest, grudge: Grudge, evidence: [Piece]) -> Bool {
  any sharing: Sharing { fits(sharing, evidence) and sharing[Int(guest)] == grudge }
}

// Whether the evidence leaves this guest this grudge, and no other.
pub spec fn is_settled_on(guest: Guest, only: Grudge, evidence: [Piece]) -> Bool {
  every grudge: Grudge { could_have(guest, grudge, evidence) == (grudge == only) }
}

// Whether the piece says, by itself, that this isn't this guest's grudge.
pub fn Piece.rules_out(self, guest: Guest, grudge: Grudge) -> Bool {
  match self {
    :gossip(_, subject, grudges) => guest == subject and not grudges.has(grudge)
    :paper(_, subject, holders) => grudge == subject and not holders.has(guest)
    :quarrel(_, subject, theirs) => guest == subject and grudge != theirs
  }
}

pub fn is_fitting(sharing: Sharing, evidence: [Piece]) -> Bool {
  claim result == fits(sharing, evidence)

  proof sound_is_fitting(sharing, evidence)
  guests.all(guest => is_free_for(guest, sharing[Int(guest)], sharing, evidence))
}

// Whether no earlier guest has the grudge, and no piece rules it out.
fn is_free_for(guest: Guest, grudge: Grudge, begun: Sharing, evidence: [Piece]) -> Bool {
  not begun[..Int(guest)].has(grudge) and not evidence.any(piece => piece.rules_out(guest, grudge))
}

// The grudges that all of the evidence, taken together, leaves this guest.
pub fn grudges_left(guest: Guest, evidence: [Piece]) -> List<Grudge> {
  claim every grudge: Grudge { result.has(grudge) == could_have(guest, grudge, evidence) }

  Grudge.all.filter(grudge => is_left(guest, grudge, evidence))
}

pub fn settled_grudge(guest: Guest, evidence: [Piece]) -> Grudge? {
  claim every grudge: Grudge {
    (result == some(grudge)) == is_settled_on(guest, grudge, evidence)
  }

  first = try Grudge.all.first_where(grudge => is_left(guest, grudge, evidence))
  if Grudge.all.any(other => other != first and is_left(guest, other, evidence)) { return none }
  first
}

pub fn is_left(guest: Guest, grudge: Grudge, evidence: [Piece]) -> Bool {
  claim result == could_have(guest, grudge, evidence)

  // A quarrel is the simplest way to suppose that it's theirs.
  supposed = evidence + [:quarrel(guest, guest, grudge)]
  prove every sharing: Sharing {
    is_sound_so_far(sharing, 6, supposed)
      == (fits(sharing, evidence) and sharing[Int(guest)] == grudge)
  } by {
    sound_is_fitting(sharing, supposed)
  }

  share_out(supposed, Grudge.all, 0) is not none
}

// Finds a sharing-out that fits the evidence, by trying each grudge for each guest in turn. The
// first `done` guests keep what they have in `begun`.
fn share_out(evidence: [Piece], begun: Sharing, done: Size) -> Sharing? {
  proved require done <= 6 and is_sound_so_far(begun, done, evidence)

  claim if result is some(found) { is_sound_so_far(found, 6, evidence) }
  claim if result is none {
    every sharing: Sharing {
      not (is_sound_so_far(sharing, 6, evidence) and begins_alike(sharing, begun, done))
    }
  }

  guest = guests.get(done) else return begun
  for tried, grudge in Grudge.all {
    invariant every sharing: Sharing {
      if is_sound_so_far(sharing, 6, evidence) and begins_alike(sharing, begun, done) {
        Int(sharing[done]) >= tried
      }
    }

    if not is_free_for(guest, grudge, begun, evidence) { continue }

    var next = begun
    next[done] = grudge
    if share_out(evidence, next, done + 1) is some(found) { return found }
  }

  none
}

spec fn begins_alike(a: Sharing, b: Sharing, count: Int) -> Bool {
  every at in 0..6 { at >= count or a[at] == b[at] }
}

// Whether the first `count` guests have grudges of their own, which no piece rules out.
spec fn is_sound_so_far(sharing: Sharing, count: Int, evidence: [Piece]) -> Bool {
  (every a in 0..6 {
    every b in 0..6 { a >= b or b >= count or sharing[a] != sharing[b] }
  })
    and every guest: Guest {
      every piece in evidence {
        Int(guest) >= count or not piece.rules_out(guest, sharing[Int(guest)])
      }
    }
}

proof fn sound_is_fitting(sharing: Sharing, evidence: [Piece]) {
  claim is_sound_so_far(sharing, 6, evidence) == fits(sharing, evidence)
}
