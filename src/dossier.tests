import ./evidence/motives { grudges_left }

fn draw_dossier(edit rng: Rng, level: Level) -> (Sharing, List<Piece>) {
  var grudges = Grudge.all
  rng.shuffle(edit grudges)
  (grudges, compile(edit rng, grudges, level))
}

test "each guest has true gossip about each other, and some rooms have a true paper" (
  seed: Int,
  level: Level,
) {
  var rng = random.new(seed), pairs = Set<(Guest, Guest)>(), rooms = Set<Room>()
  (truth, dossier) = draw_dossier(edit rng, level)
  for piece in dossier {
    match piece {
      :gossip(speaker, subject, named) => {
        expect speaker != subject and pairs.add((speaker, subject))
        expect 2 <= named.size <= 4 and named.has(truth[Int(subject)])

        // The order of a list mustn't give the true one away.
        expect named == Grudge.all.filter(grudge => named.has(grudge))
      }
      :paper(room, grudge, holders) => {
        expect rooms.add(room)
        expect 2 <= holders.size <= 3 and holders.any(guest => truth[Int(guest)] == grudge)
        expect holders == guests.filter(guest => holders.has(guest))
      }
      :quarrel(_, _, _) => panic("quarrels come from the evening")
    }
  }

  expect pairs.size == 30 and 0 < rooms.size < Room.all.size
}

test "papers never settle a grudge, gossip only does at Constable, and together they always do" (
  seed: Int,
  level: Level,
) {
  var rng = random.new(seed)
  (truth, dossier) = draw_dossier(edit rng, level)
  expect is_fair(dossier, truth, level)

  papers = papers_in(dossier)
  for guest in guests {
    gossip = gossip_about(guest, dossier)
    expect grudges_left(guest, papers).size > 1
    expect (grudges_left(guest, gossip).size == 1) == (level == :constable)

    // The player doesn't know whom to ask.
    for _ in 0..10 {
      heard = rng.sample(gossip, questions_needed(level))
      expect grudges_left(guest, papers + heard) == [truth[Int(guest)]]
    }
  }
}

test "a dossier isn't fair if it says too little, or too much for its level" {
  var rng = random.new(1)
  (truth, dossier) = draw_dossier(edit rng, :inspector)
  expect not is_fair(dossier.filter(piece => piece is :gossip(_, _, _)), truth, :inspector)
  expect not is_fair(dossier + [:gossip(:ashby, :frost, [truth[5]])], truth, :inspector)
  expect not is_fair(dossier + [:paper(:hall, truth[5], [:frost])], truth, :inspector)
  expect not is_fair(dossier, truth, :constable)
}
