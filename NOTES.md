# Notes

## Open questions
None.

## Rules that must always hold
1. I can solve every case before morning, with only what I can ask for or find, whichever liar I catch first. In a newly dealt case, that includes settling the killer's grudge. The one exception is an early version's save that some order of catches can leave unprovable, whatever else I ask or search and however long I take. I'm warned each time that I open one, whatever I've done in it, in words that name no guest, room or time.
2. That evidence points to one guest, and it's the killer. The notebook clears a guest exactly when its trusted notes, my finds of the weapon and each `✓`, taken together, rule them out. It never clears the killer. A standing claim to have been alone has a `✓` exactly when a trusted note puts that guest in that room at that time, even their own word of what they overheard there. It then counts like a trusted note, and until then it counts for nothing.
3. If two statements can't both be true, my challenge is accepted, whatever they're about. If they can, it isn't.
4. Guests remember only what they saw in their own room or overheard from the next.
5. Guests keep their stories straight until I catch them.
6. The replay shows the evening that the testimony came from.
7. A saved case comes back as I left it, whichever version saved it, and however often it's saved again. It has its notebook, its interviews, its evidence of the grudges and its pencil marks. It has its evening, even if its number now deals another, and its clock, even if its moves would now cost less.
8. If the notebook shows me a note with a `!`, there's a standing note that it clashes with.
9. What my searches tell me is true of the house, and never contradicts itself.
10. A liar always claims to have been alone, and I'm told so. Everything else in the notebook is true.
11. No newly dealt case can be proved without catching a lie. At least two suspects remain until then, whatever I ask or search.
12. Each guest has one of the six grudges, and no two share. All that I learn of them is true, even from the killer, and none of it hints at who the killer is. But a quarrel's time is testimony, and may hint at guilt.
13. Any guest's grudge can be settled, an innocent's as readily as the killer's.
14. Going back to a room finds all that a first search would find at that moment. No move takes longer than it did when going back cost the full 15 minutes.
15. Whichever room is locked, the plan joins all the others.
16. Any move, pencil mark or accusation that the screen has shown reaches the disk, however soon I suspend the game. Unless a save has failed, that game writes nothing more until I play in it.

## Other rules
### The evening and its evidence
- Whoever is seen or heard is alive.
- A liar keeps back whatever they overheard during the half hour that they lie about.
- Two guests who share a secret have to be caught one at a time.
- Finds of the weapon, opinions and evidence of the grudges can't be paired. Two clues never clash, and can't be put to anybody.
- What bears out or breaks a confession is only found by searching its room after the confession.
- A search never calls a hiding place empty, or a room bare. It says that there's nothing of the false confessor's in the place, and gives whatever another guest has confessed to hiding there, and whose it is.
- The weapon is gone from the room that the killer was in the half hour before the murder, and turns up in the one after. If that's the same room, there's one find: the weapon is back in its place.
- A find means just what its words say, and puts nobody on the plan. The notebook draws nothing from a room with no sign of the weapon, or from the scene's door having been locked, so a right accusation that rests on those counts as lucky.
- In a newly dealt case, asking everybody about the surgeon's times and searching every room leaves at least two suspects at Constable, three at Inspector and four at Superintendent, if the weapon isn't counted.

### The grudges
- Asked about themselves, guests don't gossip.
- A quarrel counts from any answer or confession that tells of it. The note of who was heard where is an ordinary note, and can be paired.
- The evidence places nobody, and a repeated move gives the same evidence.
- With every paper, the gossip of any four guests settles another's grudge at Inspector, and of any three at Superintendent. A dealt case leaves time for that if I stop catching liars once the killer is proved. Catching the rest may use the time up.
- The page lists the evidence about the cursor's guest first.
- Only an open cell can be pencilled. Once evidence strikes a cell out, that shows in place of its pencil mark.

### The screens and the keys
- At Constable, the notes that clash come first in their cell. At the other levels, nothing in a cell's look or order depends on what clashes.
- The plan shows everybody who claims a room, and that it was empty, with nothing cut. Where the word doesn't fit it's `∅`, and a crowd may share one `?`, as in `[ABCDEF]?`.
- The baize door looks unlike a wall or an ordinary door, even without color, on the plan and in the replay.
- The briefing's first page explains the baize door, and says that finds of the weapon count.
- `a` works from the page of grudges, and `m` from the briefing.
- The game ignores a key that's pressed with Ctrl, such as Ctrl-G, even at a prompt. But Ctrl-C ends it, Ctrl-Z suspends it and Ctrl-L redraws it.
- Any other key that doesn't answer a prompt cancels it, at any step of an accusation too. `q` also goes to the menu.
- A terminal that's smaller than 80 by 24 is asked to grow. Until it does, `q` quits and nothing can be played. In one that's larger than 128 by 36, the game is centered at that size.

### The clock
- A move that's begun before six is finished. After six, the notebook and the page of grudges can still be read, and the page pencilled, but the only move is to accuse.

### Saves
- A case is saved from its first move or pencil mark, and its save is removed at the accusation. The cursor and the pin aren't saved.
- If a save fails, "Not saved" and the reason take the place of the top row, clock and all. Play goes on, and the save is tried again every quarter of a second.
- Opening a case takes its save as it is at that moment, unless this game has a move in it that it has failed to write.
- If a case on the menu has been finished in another game, Resume says so, drops its line and deals nothing.
- A save that's damaged, or whose evening this version can't find from its number, is reported and left alone.
