# Notes

## Open questions
None.

## Rules that must always hold
1. I can solve every case before morning, with only what I can ask for or find, whichever liar I catch first. In a newly dealt case, that includes settling the killer's grudge. The one exception is an early version's save that some order of catches can leave unprovable, and I'm warned when I open it.
2. That evidence points to one guest, and it's the killer. The notebook clears a guest exactly when what I've been told to trust, the weapon and each `✓` included, rules them out. It never clears the killer.
3. If two statements can't both be true, my challenge is accepted, whatever they're about. If they can, it isn't.
4. Guests remember only what they saw in their own room or overheard from the next.
5. Guests keep their stories straight until I catch them.
6. The replay shows the evening that the testimony came from.
7. A saved case comes back with its notebook, its interviews, its clock, its evidence of the grudges and its pencil marks as I left them, whichever version saved it.
8. If the notebook shows me a note with a `!`, there's a standing note that it clashes with.
9. What my searches tell me is true of the house, and never contradicts itself.
10. A liar always claims to have been alone, and I'm told so. Everything else in the notebook is true.
11. No newly dealt case can be proved without catching a lie. At least two suspects remain until then, whatever I ask or search, and counting each `✓`.
12. Each guest has one of the six grudges, and no two share. All that I learn of them is true, even from the killer, and none of it hints at who the killer is. But a quarrel's time is testimony, and may hint at guilt.
13. Any guest's grudge can be settled, an innocent's as readily as the killer's.
14. Going back to a room finds all that a first search would find at that moment.
15. No move takes longer than it did when going back to a room cost the full 15 minutes.
16. Whichever room is locked, the plan joins all the others.
17. Any move, pencil mark or accusation that the screen has shown reaches the disk, however soon I suspend the game. Unless a save has failed, that game writes nothing more until I play in it.

## Other rules
- A case is solved when the notebook's true statements and finds leave just one guest who could have been alone with the victim as he died.
- The notebook clears a guest from its trusted notes, the claims that they bear out and my finds of the weapon, all taken together. A find counts from the search that makes it, in an old save too.
- A standing claim to have been alone is borne out when a trusted note puts that guest in that room at that time, even their own word of what they overheard there. Its `✓` means exactly that. It then counts like a trusted note, for the ticks, the times of death and the verdict, in an old save too. A claim with a `?` counts for nothing.
- A find means just what its words say. The notebook draws nothing from a room with no sign of the weapon, or from the scene's door having been locked, so a right accusation that rests on those counts as lucky.
- At every level, my finds stay in view below the interview: the room, and whether the killer was there before, after or both. The briefing says that they count.
- Finds rule out no time of death, and put nobody on the plan.
- A dealt case can be solved without the weapon or any `✓`. Each level's fewest suspects are counted with each `✓`, but without the weapon.
- Only statements in the notebook can be paired. They say where people were, what was overheard and when the victim died. Opinions, finds of the weapon and evidence of the grudges can't be paired.
- A liar lies about one half hour only, names a room that's neither the one they were in nor the scene, and keeps back whatever they overheard during it.
- An innocent liar comes clean when caught. The killer gives a false confession, and falls silent if that's caught too.
- Two guests who share a secret have to be caught one at a time.
- An accepted challenge gets no confession if the guest was telling the truth, or if either note has already been withdrawn.
- At Constable, the notes that clash come first in their cell. The first is the one that's shown, and is selected when the cursor arrives. Tab reaches every note.
- At Inspector and Superintendent, nothing in a cell's look or order depends on what clashes.
- The plan shows everybody who claims a room, and that it was empty, with nothing cut. Where the word doesn't fit it's `∅`, and a crowd may share one `?`, as in `[ABCDEF]?`.
- In every case, an old save too, the plan and the replay show a baize door between the Kitchen and the Orangery. It looks unlike a wall or an ordinary door, even without color. People pass through it, but nothing is overheard through it, and the briefing's first page says so.
- A pair of physical clues can't be put to anybody. They never clash.
- What bears out or breaks a confession is only found by searching its room after the confession.
- A search never calls a hiding place empty, or a room bare. It says that there's nothing of the false confessor's in the place, and gives whatever another guest has confessed to hiding there, and whose it is. Its words give away no secret that hasn't been confessed.
- The weapon is gone from the room that the killer was in the half hour before the murder, and turns up in the one after. If that's the same room, there's one find: the weapon is back in its place, and the killer was there both times.
- Whoever is seen or heard is alive. The body isn't moved, and nobody enters its room before midnight.
- In every case, an old save too, the first search of a room takes 15 minutes, even if a confession sent me there. A later one takes 5 if it adds any clues to the notebook, and otherwise no time, whatever it says.
- Time that I spent going back in an earlier version stays spent, however often the case is saved again.
- Putting the same two notes to the same guest is a repeat, whichever I pin first. Time that an earlier version charged for it stays spent.
- Repeating a move that gives the same result takes no time. A move that's begun before six is finished.
- After six, the notebook and the page of grudges can still be read, and the page pencilled, but the only move is to accuse.
- A right accusation counts as proved if the notebook clears everybody else, or if the killer was caught twice.
- A case is saved from its first move or pencil mark, and its save is removed at the accusation. The cursor and the pin aren't saved.
- If a save fails, the screen says so, play goes on, and it's tried again every quarter of a second.
- Opening a case takes its save as it is at that moment, unless this game has a move in it that it has failed to write.
- If a case on the menu has been finished in another game, Resume says so, drops its line and deals nothing.
- A save comes back with the evening that it began with, even if its number now deals another. An old save's evening may be one that the weapon or a `✓` proves with no lie caught.
- The warning that a case can be left unprovable names no guest, room or time, and the case plays on. It counts every question and search, the weapon and each `✓`, and ignores the clock. It's given each time that such a case is opened, whatever I've done in it, so it doesn't say whether my catches were the right ones. A newly dealt case never gets it.
- A save that's damaged, or whose evening this version can't find from its number, is reported and left alone.

### The grudges
- Asked about Lord Vane, a guest neither admits nor denies a grudge. Asked about themselves, they don't gossip.
- Gossip narrows another guest's grudge to between two and four. At Constable, the gossip about a guest settles their grudge. At the other levels it never does by itself.
- A paper narrows one grudge to two or three guests. The first search of its room finds it. Papers alone never settle anybody's grudge.
- A quarrel with Vane settles that guest's grudge, once somebody tells me that they overheard it, in any answer or confession. The note of who was heard where is an ordinary note, and can be paired.
- The evidence places nobody and clears nobody. A repeated move gives the same evidence.
- At Constable, the page strikes out a cell exactly when no sharing-out that fits all my evidence gives that guest that grudge. At the other levels, it strikes out only what each piece says by itself.
- At Inspector and Superintendent, a quarrel strikes out the rest of that guest's row, and I work out the column.
- Only an open cell can be pencilled. Once evidence strikes a cell out, that shows in place of its pencil mark. Pencil takes no time, and counts for nothing.
- A proved killer closes the case only if I name the one grudge that all my evidence, taken together, leaves them, at any level. Otherwise it's "CAUGHT, BUT WHY?", and my grudge was wrong if it wasn't theirs, and a lucky guess if it was.
- Any key that doesn't answer a step of the accusation cancels it. `q` also goes to the menu, as it does at any prompt.
- With every paper, the gossip of any four guests settles another's grudge at Inspector, and of any three at Superintendent.
- A dealt case leaves time for that gossip if I stop catching liars once the killer is proved. Catching the rest may use the time up.
- The page lists the evidence about the cursor's guest first. `a` works from the page, and `m` from the briefing.
- A case from before the grudges were a puzzle has no grudges to find or to name, however often it's saved again. Its guests still admit their grudges, and its briefing has no page about them.
