// How long the night is, and what each move costs.
//
// A save's clock comes from replaying its moves, so each has to cost what it did when it was made.
import ./evidence/moves { Exchange, Move, Outcome }

// From midnight until six.
pub const night_minutes = 360

pub table Price   | minutes: Size {
  time_question   | 5
  person_question | 10
  search          | 15
  quick_return    | 5
  challenge       | 10
  wrong_challenge | 20
  repeat          | 0
}

// On the old clock, going back to a room for a clue was slow, and cost a whole search. A night that
// was begun on it is quick from the position in its history at which this version took it up, and a
// new one from 0. Only the nights that vet a case stay slow.
pub type GoingBack = always_slow | quick_from(Size)

// What an exchange costs, after the `earlier` ones.
pub fn price_of(
  exchange: Exchange,
  adds_notes: Bool,
  earlier: [Exchange],
  going_back: GoingBack,
) -> Price {
  is_quick = going_back is :quick_from(first) and first <= earlier.size
  if is_quick and exchange.move is :search(_) and is_among(exchange.move, earlier) {
    return if adds_notes { :quick_return } else { :repeat }
  }

  if earlier.has(exchange) { :repeat } else { full_price(exchange.move, exchange.outcome) }
}

table full_price(move: Move, outcome: Outcome) -> Price {
  :ask_time(_, _)  | _         => :time_question
  :ask_about(_, _) | _         => :person_question
  :search(_)       | _         => :search
  :challenge(_, _) | :no_clash => :wrong_challenge
  :challenge(_, _) | _         => :challenge
}

// The challenge that puts two of a guest's own notes to them, in the order that they were first
// put, so that it's a repeat whichever is pinned first. The order is settled before the move is
// made, and not in `price_of`, since earlier versions charged for both orders and their saves hold
// both.
pub fn challenge_as_first_put(a: Size, b: Size, earlier: [Exchange]) -> Move {
  if is_among(:challenge(b, a), earlier) { :challenge(b, a) } else { :challenge(a, b) }
}

fn is_among(move: Move, earlier: [Exchange]) -> Bool { earlier.any(past => past.move == move) }
