// Makes up the gossip and the papers of a case. It's told the grudges and nothing of the evening,
// so what it makes can't hint at the killer.
import random { Rng }
import ./evidence/cast { Guest, guests }
import ./evidence/house { Room }
import ./evidence/motives { Grudge, Piece, Sharing, is_settled_on, settled_grudge }
import ./level { Level }

const paper_count = 4

// The gossip of any this many guests, with the papers, settles another's grudge. The harder levels
// leave less of the night for it.
pub table questions_needed(level: Level) -> Size {
  :constable      => 5
  :inspector      => 4
  :superintendent => 3
}

fn is_gossip_enough(level: Level) -> Bool { level == :constable }

pub fn compile(edit rng: Rng, grudges: Sharing, level: Level) -> List<Piece> {
  papers = draw_papers(edit rng, grudges)
  var dossier = copy papers
  for guest in guests {
    dossier += draw_gossip(edit rng, guest, grudges[Int(guest)], ruled_out(papers, guest), level)
  }

  dossier
}

// Each paper names the guest who has its grudge, and the guest who has it in a rival sharing-out
// that's wrong about everybody. So the papers alone settle nothing.
fn draw_papers(edit rng: Rng, grudges: Sharing) -> List<Piece> {
  var rival = grudges
  while guests.any(guest => rival[Int(guest)] == grudges[Int(guest)]) { rng.shuffle(edit rival) }

  loop {
    var papers = List<Piece>()
    subjects = rng.sample(Grudge.all, paper_count)
    for at, room in rng.sample(Room.all, paper_count) {
      (grudge, third) = (subjects[at], rng.choice(guests))
      holders = guests.filter(guest => {
        grudges[Int(guest)] == grudge or rival[Int(guest)] == grudge or third == some(guest)
      })

      papers.push(:paper(room, grudge, holders))
    }

    if guests.all(guest => not ruled_out(papers, guest).is_empty()) { return papers }
  }
}

fn ruled_out(papers: [Piece], guest: Guest) -> List<Grudge> {
  Grudge.all.filter(grudge => papers.any(paper => paper.rules_out(guest, grudge)))
}

// What the five others say of a guest. Where gossip mustn't be enough, they all name one wrong
// grudge, from those that a paper has `refuted`. Any other is named too seldom to last.
fn draw_gossip(
  edit rng: Rng,
  subject: Guest,
  truth: Grudge,
  refuted: [Grudge],
  level: Level,
) -> List<Piece> {
  var agreed: List<Grudge> = [truth]
  if not is_gossip_enough(level) { agreed += rng.sample(refuted, 1) }
  others = Grudge.all.filter(grudge => not agreed.has(grudge))

  loop {
    var gossip = List<Piece>()
    for speaker in guests {
      if speaker == subject { continue }
      extras = rng.sample(others, rng.between(2, 4) - agreed.size)
      named = Grudge.all.filter(grudge => agreed.has(grudge) or extras.has(grudge))
      gossip.push(:gossip(speaker, subject, named))
    }

    is_decisive = others.all(grudge => {
      gossip.count(piece => not piece.rules_out(subject, grudge)) < questions_needed(level)
    })

    if is_decisive { return gossip }
  }
}

// Whether the dossier is the puzzle that the level promises, for every guest alike.
pub fn is_fair(dossier: [Piece], grudges: Sharing, level: Level) -> Bool {
  claim result == every guest: Guest {
    truth = grudges[Int(guest)]
    not is_settled_on(guest, truth, papers_in(dossier))
      and is_settled_on(guest, truth, gossip_about(guest, dossier)) == (level == :constable)
      and is_settled_on(guest, truth, papers_and_gossip(guest, dossier))
  }

  guests.all(guest => {
    truth = grudges[Int(guest)]
    settled_grudge(guest, papers_in(dossier)) != truth
      and (settled_grudge(guest, gossip_about(guest, dossier)) == truth) == is_gossip_enough(level)
      and settled_grudge(guest, papers_and_gossip(guest, dossier)) == truth
  })
}

fn papers_in(dossier: [Piece]) -> List<Piece> { dossier.filter(piece => piece is :paper(_, _, _)) }

fn gossip_about(guest: Guest, dossier: [Piece]) -> List<Piece> {
  dossier.filter(piece => piece is :gossip(_, subject, _) and subject == guest)
}

fn papers_and_gossip(guest: Guest, dossier: [Piece]) -> List<Piece> {
  papers_in(dossier) + gossip_about(guest, dossier)
}
