// What the player can do, and what they see come of it.
pub module

import ./cast { Guest, Person }
import ./house { Room, Slot }

// What an innocent guest was doing. A shared secret takes two, who can vouch for each other.
pub table Secret | is_shared: Bool {
  affair         | true
  card_debt      | true
  moneylender    | false
  theft          | false
  drink          | false
}

pub type Move =
  | ask_time(Guest, Slot)
  | ask_about(Guest, Person)
  | search(Room)
  // Puts two notes to whoever made the first, or the second if the first is physical evidence.
  | challenge(Size, Size)

// The lists are positions in the notebook.
pub type Outcome =
  | learned(List<Size>)
  | no_clash
  | stood_firm
  | already_withdrawn
  | confessed(Secret, Room, List<Size>)
  | fell_silent

pub data Exchange { move: Move, outcome: Outcome }
