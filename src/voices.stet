// The writing: each guest's manner, and the stock of motives, secrets and clues.
import ./evidence/cast { Guest, Person }
import ./evidence/motives { Grudge }
import ./evidence/house { Room }
import ./evidence/moves { Secret }

pub data Manner {
  sketch: Str,
  openers: [Str; 3],
  nothing_to_add: Str,
  no_clash: Str,
  stands_firm: Str,
  is_caught: Str,
  // What they say of the victim, which neither admits nor denies a grudge.
  evasion: Str,
}

pub fn manner(guest: Guest) -> Manner {
  match guest {
    :ashby => Manner {
      sketch: "Late of the Lancers. He stands with his back to the fire, and barks.",
      openers: ["Hrm.", "Simple enough.", "I'll be brief."],
      nothing_to_add: "Nothing to report on their movements.",
      no_clash: "And? Both perfectly possible. I've cashiered men for less.",
      stands_firm: "They don't tally, I grant you. But mine's the true bill.",
      is_caught: "Outflanked, by George.",
      evasion: "How I stood with Vane is not for discussion.",
    }
    :blythe => Manner {
      sketch: "Twice widowed, and richer each time. She is already in black.",
      openers: ["Oh, my dear.", "Let me think.", "Such a ghastly night."],
      nothing_to_add: "Where they got to, I really couldn't say.",
      no_clash: "But darling, why shouldn't both be true? Do have a lie-down.",
      stands_firm: "How thrilling, somebody's fibbing! It isn't me, dear.",
      is_caught: "Oh, you horrid, clever creature.",
      evasion: "What I felt about him? One never tells, darling.",
    }
    :crane => Manner {
      sketch: "The family physician. She watches you as if you were a symptom.",
      openers: ["I can be exact.", "I noted the time.", "Certainly."],
      nothing_to_add: "I have no observations of them to offer.",
      no_clash: "Those are quite compatible. When did you last sleep?",
      stands_firm: "A real discrepancy. The error is in the other account.",
      is_caught: "A correct diagnosis, I'm afraid.",
      evasion: "My opinion of him is confidential.",
    }
    :dacre => Manner {
      sketch: "Lord Vane's niece. She drives too fast, and hasn't shed a tear.",
      openers: ["Too dull for words.", "Golly.", "If you must know."],
      nothing_to_add: "I'm not their keeper, you know.",
      no_clash: "Is that meant to be a trap? It hasn't any teeth.",
      stands_firm: "Well spotted! Now go and bully the one who's lying.",
      is_caught: "Oh, blast.",
      evasion: "Did I hate him? Wouldn't you like to know.",
    }
    :ellis => Manner {
      sketch: "Rector of the parish. His teacup rattles in its saucer.",
      openers: ["Dear me.", "Bless my soul.", "Ah, yes."],
      nothing_to_add: "As to their whereabouts, I can bear no witness.",
      no_clash: "Forgive me, but I see no conflict. I shall pray for you.",
      stands_firm: "Then someone bears false witness. It is not I.",
      is_caught: "Be sure your sin will find you out.",
      evasion: "What lay between us is for a higher court.",
    }
    :frost => Manner {
      sketch: "Something in the City. He keeps looking at his watch.",
      openers: ["Quickly, then.", "For the record.", "No secret there."],
      nothing_to_add: "I don't keep their diary.",
      no_clash: "Those books balance. You're wasting my time, and yours.",
      stands_firm: "It doesn't add up, agreed. Audit the other party.",
      is_caught: "All right. I'll cut my losses.",
      evasion: "My dealings with him? No comment.",
    }
    :vane => panic("the victim isn't a guest")
  }
}

pub table opinion(guest: Guest, of: Guest) -> Str {
  :ashby  | :blythe => "Fine woman. Buried two husbands without a tremor."
  :ashby  | :crane  => "Wants me off the port. Knows where to hit a chap, I'd say."
  :ashby  | :dacre  => "Put her motor through my hedge. Nerves of steel."
  :ashby  | :ellis  => "Padre's sound enough, but jumps when a cork pops."
  :ashby  | :frost  => "Wears brown shoes in town. Capable of anything."
  :blythe | :ashby  => "A lamb, though he does go on about bayonets."
  :blythe | :crane  => "She attended both my husbands. So discreet."
  :blythe | :dacre  => "That frock was never paid for, you know."
  :blythe | :ellis  => "We've all given to his roof fund. It still leaks."
  :blythe | :frost  => "Handsome, like a safe. And about as warm."
  :crane  | :ashby  => "Choleric. Stronger in the arm than he lets on."
  :crane  | :blythe => "She faints often, and always near a sofa."
  :crane  | :dacre  => "A resting pulse of fifty, even tonight. Remarkable."
  :crane  | :ellis  => "A tremor in both hands. Conscience, or sherry."
  :crane  | :frost  => "He has an ulcer, and he has earned it."
  :dacre  | :ashby  => "He's shot one of everything. Why stop at uncles?"
  :dacre  | :blythe => "People do seem to die around her, don't they?"
  :dacre  | :crane  => "Brainy. If she'd done it you'd never know."
  :dacre  | :ellis  => "He christened me, and he's never got over it."
  :dacre  | :frost  => "He'd sell his mother, and then short her."
  :ellis  | :ashby  => "He reads the lesson like a declaration of war."
  :ellis  | :blythe => "A great comfort to the bereaved, from long practice."
  :ellis  | :crane  => "An unbeliever, alas, but very punctual."
  :ellis  | :dacre  => "A spirited child. She once bit an archdeacon."
  :ellis  | :frost  => "I have spoken to him of camels and needles."
  :frost  | :ashby  => "All medals and no capital."
  :frost  | :blythe => "Best head for an annuity that I ever met."
  :frost  | :crane  => "She knows everybody's secrets. I'd charge more."
  :frost  | :dacre  => "Spends like an heiress. Perhaps she is one, now."
  :frost  | :ellis  => "I've seen the parish accounts. Works of faith."
  _       | _       => "You have me in front of you. Judge for yourself."
}

// `grudges` lists those that the subject may have.
pub fn gossip(speaker: Guest, subject: Str, grudges: Str) -> Text {
  match speaker {
    :ashby => "Word in the mess is that {subject} fell out with Vane over {grudges}."
    :blythe => "You didn't hear it from me, dear, but with {subject} it was {grudges}."
    :crane => "I have narrowed the cause of {subject}'s grudge to {grudges}."
    :dacre => "Too funny, how {subject} loathed Uncle. It was over {grudges}."
    :ellis => "One hears things in the vestry. {subject}'s grievance was {grudges}."
    :frost => "A free tip: {subject} had a score to settle, over {grudges}."
    :vane => panic("the victim isn't a guest")
  }
}

// What a guest admits about the victim, in the replay or an old case, what's overheard when they
// quarrel, what he left in writing, and the whole truth.
pub data Motive { admission: Str, quarrel: Str, paper: Str, truth: Str }

pub fn motive(grudge: Grudge) -> Motive {
  match grudge {
    :will => Motive {
      admission: "He was seeing his lawyer tomorrow. I was in the old will.",
      quarrel: "Not a penny, after tomorrow!",
      paper: "Vane's note to his lawyer, much blotted.",
      truth: "to stop him from signing a new will",
    }
    :swindle => Motive {
      admission: "He sold me shares in a silver mine. There was no mine.",
      quarrel: "You knew that mine was worthless!",
      paper: "Vane's list of shareholders, torn across.",
      truth: "for a fortune lost in a mine that never was",
    }
    :letters => Motive {
      admission: "He had some letters of mine. He liked to quote them.",
      quarrel: "Give me back those letters!",
      paper: "Vane's tally of hush money, half in cipher.",
      truth: "to end six years of blackmail",
    }
    :brother => Motive {
      admission: "He was at the wheel when my brother died. It was hushed up.",
      quarrel: "You left my brother in that ditch!",
      paper: "Vane's cuttings from an inquest, with his notes.",
      truth: "to avenge a brother left to die in a ditch",
    }
    :eviction => Motive {
      admission: "He owned my house, and he had given me until Easter.",
      quarrel: "You'll be out by Easter!",
      paper: "Vane's draft of a notice to quit, half burned.",
      truth: "to keep a home that he meant to pull down",
    }
    :scandal => Motive {
      admission: "He was writing his memoirs. I gather I'm chapter nine.",
      quarrel: "Print that and you'll regret it!",
      paper: "Vane's notes for chapter nine, with the names disguised.",
      truth: "to keep chapter nine of his memoirs out of print",
    }
  }
}

// `partner` is whoever shared the secret.
pub fn confession(secret: Secret, partner: Str) -> Text {
  match secret {
    :affair => "{partner} and I are in love, and have been since Ascot."
    :card_debt => "{partner} and I play cards for ruinous stakes. We had debts to settle."
    :moneylender => "I was begging a moneylender for time. I hid his wire under the rug."
    :theft => "I was stealing the silver. It's up the chimney, with a little clock."
    :drink => "I drink, in secret. The bottle's behind the clock."
  }
}

pub table hiding_place(secret: Secret) -> Str {
  :moneylender          => "under the rug"
  :theft                => "up the chimney"
  :drink                => "behind the clock"
  :affair or :card_debt => "everywhere"
}

// What bears out a confession.
pub fn secret_trace(secret: Secret, guest: Person, time: Str) -> Text {
  found = match secret {
    :moneylender => "a moneylender's wire, signed for here by {guest.surname} at {time}"
    :theft => "spoons in {guest.surname}'s scarf, and a clock that stopped at {time}"
    :drink => "gin, in {guest.surname}'s handkerchief. It jammed the pendulum at {time}"
    :affair | :card_debt => "signs that {guest.surname} was here at {time}"
  }

  "You look {hiding_place(secret)}, and find {found}."
}

pub fn ordinary_trace(room: Room, guest: Person, time: Str) -> Text {
  who = guest.surname
  match room {
    :library => "The lending book has {who} signing here at {time}."
    :study => "The exchange rang through to {who} here at {time}."
    :billiard => "The table's meter was punched for {who} at {time}."
    :drawing => "The butler's chit: coffee brought here to {who} at {time}."
    :hall => "The post book has {who} handing in letters here at {time}."
    :dining => "The cellar book: port poured here for {who} at {time}."
    :music => "A maid's note: wound the gramophone for {who} at {time}."
    :orangery => "The gardener's log: cut a gardenia for {who} at {time}."
    :kitchen => "Cook's slate: cocoa for {who}, who came in at {time}."
  }
}

pub table weapon(home: Room) -> Str {
  :library  => "bronze bookend"
  :study    => "granite inkstand"
  :billiard => "weighted cue"
  :drawing  => "brass poker"
  :hall     => "blackthorn stick"
  :dining   => "silver candlestick"
  :music    => "bust of Mozart"
  :orangery => "iron dibber"
  :kitchen  => "marble rolling pin"
}
