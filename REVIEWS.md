# Reviews

## 2027-01-07, of af616a8
Three bugs. None of them loses a save, or changes the verdict of a newly dealt case.

### Bugs, worst first
**1. Guests walk through the locked room where the body lies.**
- Input: `tmp/main --level constable --case 19`. Vane died in the Dining Room by 9:30, and its door was broken down at midnight. On the plan, the Kitchen's only door is to the Dining Room. Ask Blythe about 11:00 and 11:30. Then accuse anybody, and watch the replay.
- Right answer: after the murder, nobody goes into or out of the Kitchen, or else the plan shows another way there. NOTES.md says that nobody enters the body's room before midnight, and the player is meant to reason from the plan.
- What it did: Blythe says, truly, that she was in the Study at 11:00 and in the Kitchen with Frost at 11:30. That looks impossible, but confronting her with the two costs 20 minutes, and says "They could both be true". In the replay, Ellis "locks the door" at 9:30 with Blythe in the Kitchen, yet she's in the Drawing Room at 10:00. At 11:30, she and Frost "raid the larder".
- How often: in 858 of the first 3,000 cases of each level, or about one in ten, somebody enters or leaves the Kitchen after the Dining Room has been locked. No other room gets cut off.

**2. A case saved by an early version can become unsolvable, with no warning.**
- Input: build e6daf30, open `--level superintendent --case 651`, ask one question and quit. Resume it in this version. Ask Frost and Dacre about 11:00. Both say that they were alone in the Drawing Room. Confront Frost with the pair. Ask everybody about 9:30 to 11:00, search every room, and catch Blythe. At 4:40, accuse Crane.
- Right answer: the case can still be proved. SPEC.md says that every case must be solvable, and rule 1 of NOTES.md says "whichever liar I catch first". It excuses old saves only from the grudge.
- What it did: "RIGHT, BUT NOT PROVED", since Dacre isn't cleared. No standing note clashes with her lie or with Crane's, and by my model of the game no other question or search helps. Confronting Dacre first gives "CASE CLOSED".
- How often: it's the only such case among that version's first 1,500 of each level. I found none among this version's.

**3. Repeating a challenge costs its time again, if the two notes are pinned in the other order.**
- Input: `tmp/main --level constable --case 1`, and Esc. Press `t` `l` `t` to ask Ashby about 9:30 and 10:00. Press Space `h` Space `a` to confront him with the two, and it's 12:30. Press Space `l` Space `a` to confront him with the same two.
- Right answer: it's still 12:30. NOTES.md says "Repeating a move that gives the same result takes no time", and it's the same guest, the same pair and the same answer.
- What it did: it's 12:50. It takes two notes from one guest. Repeating them in the first order is free.

### Named gaps, for the owner to decide
- **The last game to save wins, and says nothing.** With Constable 1 open in two games, I played one to 1:00 and quit. One pencil mark in the other then put the save back to 12:05, and seven moves were lost. A move there also brought the case back after I'd finished it in another game.
- **The locked door counts for nothing.** In Inspector 1293, ask everybody about 9:00 to 11:30, and search every room. With the locked door, only Blythe can have done it, but accusing her gives "RIGHT, BUT NOT PROVED". Before any lie is caught, the door decides only that one of 9,000 cases.

### What I tried, and found nothing wrong with
- 180 games through the keys of the built program, at all levels and three sizes, against a model that I wrote in another language. They mixed questions, searches, going back and challenges, and then quit, resumed and accused. The clock after every move, the Constable's ticks and the verdict all agreed with it.
- In that model, every order of catches in 4,500 cases, and the gap that catching every liar may leave no time for the grudge. It always left enough, in one random order for each of 1,500 cases.
- 27,000 saves written by six earlier versions. Each came back with the same notes and the same clock.
- Saves that were cut short, empty, doubled or altered are reported and left alone. A linked folder works, and a save that's a link out of its folder is refused. I also tried empty, relative and unset state folders, and case numbers up to and past the largest.
- Ctrl-C, a closed terminal, and HUP, INT, QUIT and TERM all keep the last move. After 1,500 repeated questions, a move takes under 0.05 s.

I read the screens as text, and didn't see their colors.

## 2027-01-07, second review, of 652b4ad
Three more bugs. The first gives a wrong verdict, and about one case in nine allows it. The code is the same as in the review above, so its findings still stand.

### Bugs, worst first
**1. A claim that the notebook shows as "alone, and borne out" isn't counted, so a sound proof is called luck.**
- Input: `tmp/main --level constable --case 1`, and Esc. Press `jjjjt` `s2` `jjjllt`, and it's 12:25. Then accuse Crane with `ac6y`.
- What the screen shows by then: Ellis was in the Study with Vane at 9:30, so only 10:00 has a `†`. The weapon says `Killer: Study after`, which is 10:30. Crane's cell for 10:30 reads `Stu ✓`, and the briefing says that this means "alone, and borne out".
- Right answer: the killer was in the Study at 10:30, and Crane was alone there, so the other five are cleared and she's proved. Rule 2 of NOTES.md clears a guest "exactly when what I've been told to trust, the weapon included, rules them out". The `✓` is never wrong, since a liar never names their real room. The ticket on the weapon left out a claim that "may be a lie for all I know", and this one can't be.
- What it did: nobody is ticked, and the verdict is "RIGHT, BUT NOT PROVED", since the "notebook had yet to clear Ashby, Blythe, Dacre, Ellis and Frost".
- It also breaks rule 11, as a player sees it. Three moves give the killer away with no lie caught, which is what that ticket set out to stop.
- How often: in 3,354 of cases 1 to 9,999 of the three levels, this reasoning leaves only the killer before any lie is caught. That's 1,194 at Constable, 1,122 at Inspector (such as 19) and 1,038 at Superintendent (such as 5). Ask everybody about the surgeon's times and the half hour on each side, and search every room. The count is from my own model, whose suspects agreed with the built game's verdict in all 180 cases that I played, 17 of them of this kind.

**2. A move just before Ctrl-Z isn't saved, and later overwrites newer progress.**
- Input: from a shell, `tmp/main --case 1`, and Esc. Press `t` `j` `t`, and wait a second. Press `j` `t`, and Ctrl-Z within a quarter of a second. Run `tmp/main --case 1` again, search rooms 1 to 5, and quit. Then close the terminal, with the first game still suspended.
- Right answer: the second game opens at 12:15 and ends at 1:30, and the save keeps all eight moves. README.md says that every move is saved within a quarter of a second. That's just what happens if Ctrl-Z comes a second later.
- What it did: the third move wasn't saved while the game was suspended, so the second game ended at 1:25. Closing the terminal then put the save back to three moves, and the five searches were lost with no warning. "The last to save wins" allows for two open games, but no key was pressed in the first after the second began.
- How often: rarely, since it takes that quarter of a second.

**3. A key with Ctrl doesn't cancel an accusation.** This one does little harm.
- Input: in Constable 1, press Esc, `aa1`, and then Ctrl-G or Ctrl-Up.
- Right answer: the prompt goes, as it does for F1 or Backspace. NOTES.md says "Any key that doesn't answer a step of the accusation cancels it".
- What it did: it still asks "Accuse Colonel Ashby, over the will? This ends the case."

### Gaps, for the owner to decide
- **A quarrel's time can be a sure sign of innocence.** Over the same 29,997 cases, 764 guests can be overheard quarrelling with Vane at the last but one of the surgeon's times. None is the killer, where one in six would be about 127. Rule 12 says that no evidence of the grudges hints at the killer, but README.md sets aside when a quarrel was heard.
- **While saves fail, the clock is hidden.** With the size of files limited to nothing, play goes on, and "Not saved" covers the top row. The time shows only for up to a quarter of a second after each key.

### What I tried, and found nothing wrong with
- The colors of the interview screen, which the first review didn't see: 256, 16 and none, under six values of TERM, NO_COLOR and `LANG=C`. No text has its background's color, and the cursor always shows.
- 240 games of random keys in the built program, resized as they went between nothing and 140 by 42, through to the replay. None panicked, and no line was cut short with a `…`.
- 80 games saved by a8738a5 and 8a8715c. Scrolled through, their interviews, evidence and pencil marks read the same in this version as in their own.
- In the 29,997 cases, no evening is dealt twice. The killer isn't given away by who they are, their grudge, the papers that name them, the length of the gossip or the number of their quarrels.
- A folder, a pipe, a looped link, and names with control characters or invalid UTF-8 among the saves. Accusing before any save exists. A held key doesn't put saving off.
- The replay's pace. The slowest of 300 Superintendent cases opened in about a third of a second.

As the issue asked, I didn't go through what README.md calls proved.
