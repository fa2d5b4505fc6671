// How hard a case is.

// - `window` is the number of half hours in which the surgeon says that the victim could have died.
// - `liars` is the number of innocent guests with something to hide.
// - `doubts` is the fewest suspects that remain until somebody has been caught in a lie,
//   counting claims that are borne out, but not the weapon.
// - With `has_hints`, the notebook marks clashes and strikes out whoever is cleared.
pub table Level  | title: Str       | window: Int | liars: Int | doubts: Int | has_hints: Bool {
  constable      | "Constable"      | 2           | 2          | 2           | true
  inspector      | "Inspector"      | 3           | 3          | 3           | false
  superintendent | "Superintendent" | 4           | 5          | 4           | false
}
