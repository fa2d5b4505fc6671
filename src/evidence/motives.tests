import random

test "two guests with two grudges between them leave those to nobody else" {
  evidence: List<Piece> = [
    :gossip(:frost, :ashby, [:will, :swindle]),
    :gossip(:frost, :blythe, [:will, :swindle]),
    :gossip(:frost, :crane, [:will, :swindle, :letters]),
  ]
  expect settled_grudge(:crane, evidence) == :letters and settled_grudge(:ashby, evidence) is none
  expect grudges_left(each(Guest(:dacre), :ellis, :frost), evidence)
    == [:brother, :eviction, :scandal]
}

test "a paper settles a grudge once its other guest is ruled out" {
  paper: Piece = :paper(:hall, :letters, [:dacre, :ellis])
  gossip: Piece = :gossip(:ashby, :dacre, [:will, :eviction])
  expect settled_grudge(:ellis, [paper]) is none and not is_left(:frost, :letters, [paper])
  expect settled_grudge(:ellis, [paper, gossip]) == :letters
}

test "no evidence leaves everything open, and a contradiction leaves nothing" (guest: Guest) {
  expect grudges_left(guest, []) == Grudge.all.list()

  clashing: List<Piece> = [:quarrel(:frost, :ashby, :will), :quarrel(:frost, :blythe, :will)]
  expect grudges_left(guest, clashing) == [] and settled_grudge(guest, clashing) is none
}

// A plain model, which tries all 720 ways to share the grudges out.
fn every_sharing() -> List<List<Grudge>> {
  var sharings: List<List<Grudge>> = [[]]
  for _ in guests {
    sharings = sharings.flat_map(begun => {
      Grudge.all.filter(grudge => not begun.has(grudge)).map(grudge => begun + [grudge])
    })
  }

  sharings
}

fn agrees_with(piece: Piece, sharing: [Grudge]) -> Bool {
  match piece {
    :gossip(_, guest, grudges) => grudges.has(sharing[Int(guest)])
    :paper(_, grudge, holders) => holders.any(guest => sharing[Int(guest)] == grudge)
    :quarrel(_, guest, grudge) => sharing[Int(guest)] == grudge
  }
}

test "the grudges that are left are those of the sharings that fit" (seed: Int) {
  var rng = random.new(seed), sharings = every_sharing(), evidence = List<Piece>()
  while not sharings.is_empty() and evidence.size < 12 {
    (subject, grudge) = (guests[rng.below(6)], Grudge.all[rng.below(6)])
    piece: Piece = match rng.below(8) {
      0 => :quarrel(:ashby, subject, grudge)
      1..=3 => :paper(:hall, grudge, rng.sample(guests, rng.between(2, 3)))
      else => :gossip(:ashby, subject, rng.sample(Grudge.all, rng.between(2, 4)))
    }

    evidence.push(piece)
    sharings.retain(sharing => agrees_with(piece, sharing))
    for guest in guests {
      left = Grudge.all.filter(theirs => sharings.any(sharing => sharing[Int(guest)] == theirs))
      expect grudges_left(guest, evidence) == left
      expect settled_grudge(guest, evidence) == if left.size == 1 { left.first() } else { none }
    }
  }
}
