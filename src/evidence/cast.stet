// The people in the house.
pub module

import ./house { Room }

// Each has an initial of their own, which is their mark on the plan and their key.
pub table Person | surname: Str | title: Str      | haunts: [Room; 2] {
  ashby          | "Ashby"      | "Colonel Ashby" | [:billiard, :dining]
  blythe         | "Blythe"     | "Mrs Blythe"    | [:drawing, :music]
  crane          | "Crane"      | "Dr Crane"      | [:library, :orangery]
  dacre          | "Dacre"      | "Miss Dacre"    | [:music, :orangery]
  ellis          | "Ellis"      | "Canon Ellis"   | [:library, :kitchen]
  frost          | "Frost"      | "Mr Frost"      | [:billiard, :drawing]
  vane           | "Vane"       | "Lord Vane"     | [:study, :dining]
}

pub const person_count = 7
pub const victim: Person = :vane

pub type Guest = Person where it != victim

pub const guests: List<Guest> = [:ashby, :blythe, :crane, :dacre, :ellis, :frost]

pub fn Person.initial(self) -> Str { @surname.first_bytes(1) }

expect Person.all.map(person => Text(person.initial())).join("") == "ABCDEFV"
