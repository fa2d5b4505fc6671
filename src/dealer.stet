// Deals a number's case, by simulating evenings until one passes the checks in vetting/. The same
// search finds the evening that a save began with.
import random
import ./dossier
import ./level { Level }
import ./mystery { Mystery }
import ./simulation
import ./vetting/before_a_catch { keeps_a_second_suspect, takes_a_catch }
import ./vetting/dead_ends { has_dead_end }
import ./vetting/quarrels { keeps_quarrels_even }
import ./vetting/rehearsal { close, gossip_minutes, is_proved_in_any_order, is_solvable, solve }

pub type CaseNumber = Int where 1 <= it

// All that it takes to deal a case again.
pub data CaseId { level: Level, number: CaseNumber }

pub fn deal(id: CaseId) -> Mystery {
  claim solve(result, id.level) is some(solved)
    and solved.case == result
    and not solved.is_morning()
    and solved.notebook.suspects(:notes_alone) == [result.killer]
    and solved.notebook.points_to(result.killer)
  claim is_proved_in_any_order(result, gossip_minutes(id.level))
  claim takes_a_catch(result)
  claim not has_dead_end(result)
  claim result.dossier is some(pieces) and dossier.is_fair(pieces, result.grudges, id.level)
  claim close(result, id.level) is some(ending)
    and ending.night.case == result
    and not ending.night.is_morning()
    and ending.verdict() == :closed

  :dealt(case) = try_evenings(id, _ => false) else panic("none was wanted")
  case
}

// The case that `is_wanted` picks, among those that a deal tries.
pub fn find_case(id: CaseId, is_wanted: fn(Mystery) -> Bool) -> Mystery? {
  :wanted(case) = try_evenings(id, is_wanted) else return none
  case
}

type Stop = wanted(Mystery) | dealt(Mystery)

// Tries a number's evenings in turn, until one is wanted or is fair. An earlier version may have
// dealt one that's now passed over, and dealt it with no dossier, so each is offered both ways.
fn try_evenings(id: CaseId, is_wanted: fn(Mystery) -> Bool) -> Stop {
  var rng = random.stream(id.number, Int(id.level))
  loop {
    plain = simulation.simulate_case(edit rng, id.level)
    if is_wanted(plain) { return :wanted(plain) }

    case = with_dossier(plain, id)
    if is_wanted(case) { return :wanted(case) }
    if is_fair(case, id.level) { return :dealt(case) }
  }
}

// The dossier has a stream of its own, so a number tries the evenings that it always has.
fn with_dossier(take case: Mystery, id: CaseId) -> Mystery {
  var rng = random.stream(id.number, Level.all.size + Int(id.level))
  pieces = dossier.compile(edit rng, case.grudges, id.level)
  Mystery { ..case, dossier: pieces }
}

// This may only get stricter. If an earlier evening came to pass, its number would stop there, and
// never reach the one that's in a save.
fn is_fair(case: Mystery, level: Level) -> Bool {
  keeps_a_second_suspect(case)
    and keeps_quarrels_even(case, level)
    and is_solvable(case, level, gossip_minutes(level))
    and can_be_closed(case, level)
    and not has_dead_end(case)
}

fn can_be_closed(case: Mystery, level: Level) -> Bool {
  case.dossier is some(pieces)
    and dossier.is_fair(pieces, case.grudges, level)
    and close(case, level) is not none
}
