# Notes

## Open questions about the spec
- **What does it mean for evidence to point to one killer, when anyone may lie?** The game tells the player one law: a liar always claims to have been alone. Everything else in the notebook is true. A case is solved when those true statements leave just one guest who could have been alone with the victim as he died.
- **Which statements can be paired?** Those in the notebook, which say where people were, what was overheard and when the victim died. Opinions, and the trail of the weapon, are only in the interview.

## Rules that must always hold
1. I can solve every case before morning, with only what I can ask for or find.
2. That evidence points to one guest, and it's the killer. Nothing that I'm told to trust ever clears the killer.
3. If two statements can't both be true, my challenge is accepted, whatever they're about. If they can, it isn't.
4. Guests remember only what they saw in their own room or overheard from the next.
5. Guests keep their stories straight until I catch them.
6. The replay shows the evening that the testimony came from.
7. A saved case comes back just as I left it.
