import ./facts { Earshot, Trail }

fn fresh_notebook() -> Notebook {
  Notebook { scene: :study, notes: [Note { speaker: none, fact: :body(:study, 3, 4) }] }
}

test "an alibi has to cover every time at which he could have died" {
  var book = fresh_notebook()
  _ = book.write(:ashby, :company(3, :hall, [:ashby, :blythe, :crane]))
  expect book.suspects(:everything) == guests

  _ = book.write(:ashby, :company(4, :hall, [:ashby, :blythe]))
  expect book.suspects(:everything) == [:crane, :dacre, :ellis, :frost]
}

test "seeing him alive, or hearing him die, narrows the time" {
  var seen = fresh_notebook(), heard = fresh_notebook()
  _ = seen.write(:ashby, :company(3, :hall, [:ashby, :vane]))
  expect not seen.could_have_died_at(3) and seen.could_have_died_at(4)

  _ = heard.write(:ashby, :cry(Earshot { slot: 3, listener: :ashby, from: :hall, source: :study }))
  expect heard.could_have_died_at(3) and not heard.could_have_died_at(4)
  expect not heard.is_suspect(:ashby)
}

test "a claim to have been alone clears nobody until something bears it out" {
  var book = fresh_notebook()
  for slot in 3..=4 { _ = book.write(:ellis, :company(slot, :kitchen, [:ellis])) }
  expect book.is_suspect(:ellis)
  expect book.claimed_room(:ellis, 3) == :kitchen and book.known_room(:ellis, 3) is none

  for slot in 3..=4 { _ = book.write(none, :trace(slot, :kitchen, :ellis)) }
  expect not book.is_suspect(:ellis) and book.known_room(:ellis, 3) == :kitchen
}

test "a note is written once, and stops clashing when it's withdrawn" {
  var book = fresh_notebook()
  lie = book.write(:ellis, :company(3, :library, [:ellis]))
  clue = book.write(none, :company(3, :library, []))
  expect book.write(:ellis, :company(3, :library, [:ellis])) == lie
  expect book.clashes_with(book.notes[clue]) == [lie]

  book.notes[lie].is_withdrawn = true
  expect book.clashes_with(book.notes[clue]).is_empty() and book.claimed_room(:ellis, 3) is none
}

test "notes can rule out a time together that none rules out alone" {
  var book = fresh_notebook()
  _ = book.write(:ashby, :company(3, :hall, [:ashby, :blythe, :crane, :dacre]))
  _ = book.write(:ellis, :company(4, :hall, [:ashby, :blythe, :crane, :dacre, :ellis]))
  expect book.suspects(:everything) == [:ellis, :frost]

  // With the other rooms empty, Ellis and Frost were both in the Study, so Ellis has an alibi.
  for room in Room.all {
    if room != :study and room != :hall { _ = book.write(none, :company(3, room, [])) }
  }

  expect book.suspects(:everything) == [:frost]
}

test "a find clears whoever was elsewhere, or missing from the room, at each time that's left" {
  var book = fresh_notebook()
  book.finds.push(Find { room: :library, trail: :gone })
  _ = book.write(:ashby, :company(2, :library, [:ashby, :blythe]))
  expect book.suspects(:everything) == guests

  _ = book.write(:crane, :company(3, :hall, [:crane, :dacre]))
  _ = book.write(:ellis, :company(3, :kitchen, [:ellis]))
  expect book.suspects(:everything) == [:ashby, :blythe, :ellis, :frost]
  expect book.suspects(:all_but_weapon) == guests
}

test "a find says nothing of the other half hour" {
  var book = fresh_notebook()
  for slot in [2, 4] { _ = book.write(none, :trace(slot, :library, :ashby)) }
  book.finds = [Find { room: :library, trail: each(Trail.gone, :left_here) }]
  expect book.is_suspect(:ashby)
}

test "two finds have to fit the same time of death" {
  var book = fresh_notebook()
  _ = book.write(none, :trace(2, :kitchen, :ashby))
  _ = book.write(none, :trace(5, :kitchen, :ashby))
  finds: List<Find> = [
    Find { room: :library, trail: :gone },
    Find { room: :hall, trail: :left_here },
  ]
  for find in finds { expect Notebook { ..book, finds: [find] }.is_suspect(:ashby) }
  expect Notebook { ..book, finds }.suspects(:everything)
    == [:blythe, :crane, :dacre, :ellis, :frost]
}

test "a find rules out no time of death" {
  var book = fresh_notebook()
  book.finds.push(Find { room: :library, trail: :gone })
  _ = book.write(none, :company(2, :library, []))
  expect book.could_have_died_at(3) and book.could_have_died_at(4)
}

test "a standing claim that's borne out keeps everybody else out of its room" {
  var book = Notebook { scene: :study, notes: [Note { speaker: none, fact: :body(:study, 3, 3) }] }
  book.finds.push(Find { room: :hall, trail: :left_here })
  claimed = book.write(:crane, :company(4, :hall, [:crane]))

  // A trace from another time doesn't bear it out, and nor does another guest's claim to the room.
  _ = book.write(none, :trace(5, :hall, :crane))
  _ = book.write(:ashby, :company(4, :hall, [:ashby]))
  expect book.suspects(:everything) == guests

  from_hall = Earshot { slot: 4, listener: :crane, from: :hall, source: :dining }
  book.notes.push(
    each(
      Note { speaker: none, fact: :trace(4, :hall, :crane) },
      Note { speaker: :crane, fact: :voices(from_hall, [:dacre, :ellis]) },
    )
  )
  expect book.suspects(:everything) == [:crane] and book.suspects(:all_but_claims).has(:ashby)

  book.notes[claimed].is_withdrawn = true
  expect book.is_suspect(:ashby)
}

test "a claim to have been alone at the scene rules out a time of death, once it's borne out" {
  var book = fresh_notebook()
  _ = book.write(:ellis, :company(3, :study, [:ellis]))
  expect book.could_have_died_at(3)

  _ = book.write(none, :trace(3, :study, :ellis))
  expect not book.could_have_died_at(3) and book.could_have_died_at(4)
}
