// Deals every number that the menu can choose, and checks that a guest who's overheard quarrelling
// is the killer one time in six, like any other. Run it with `stet run slow/quarrels.stet`.
import cores
import /src/dealer { CaseId }
import /src/evidence/cast { guests }
import /src/level { Level }
import /src/vetting/quarrels { is_heard_quarrelling }

// How many guests are overheard in a case, and whether the killer is one of them.
fn tally(id: CaseId) -> (Int, Bool) {
  case = dealer.deal(id)
  overheard = guests.filter(guest => is_heard_quarrelling(guest, case))
  (overheard.size, overheard.has(case.killer))
}

fn main() -> u8 {
  var is_even = true
  for level in Level.all {
    tallies =
      cores.map(List.filled_by(9999, at => CaseId { level, number: at + 1 }), id => tally(id))
    (overheard, killers) =
      (tallies.sum(each_case => each_case.0), tallies.count(each_case => each_case.1))
    Console.print("{level.title}: {killers} of the {overheard} guests overheard were the killer")

    // Chance alone stays within three standard deviations.
    deviation = (F64(overheard) * 5.0 / 36.0).sqrt()
    if (F64(killers) - F64(overheard) / 6.0).abs() > 3.0 * deviation { is_even = false }
  }

  if is_even { 0 } else { 1 }
}
