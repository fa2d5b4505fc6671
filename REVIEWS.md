# Reviews

## 2027-01-07, of af616a8
Three bugs. None of them loses a save, or changes the verdict of a newly dealt case.

### Bugs, worst first
**1. Guests walk through the locked room where the body lies.**
- Input: `tmp/main --level constable --case 19`. Vane died in the Dining Room by 9:30, and its door was broken down at midnight. On the plan, the Kitchen's only door is to the Dining Room. Ask Blythe about 11:00 and 11:30. Then accuse anybody, and watch the replay.
- Right answer: after the murder, nobody goes into or out of the Kitchen, or else the plan shows another way there. NOTES.md says that nobody enters the body's room before midnight, and the player is meant to reason from the plan.
- What it did: Blythe says, truly, that she was in the Study at 11:00 and in the Kitchen with Frost at 11:30. That looks impossible, but confronting her with the two costs 20 minutes, and says "They could both be true". In the replay, Ellis "locks the door" at 9:30 with Blythe in the Kitchen, yet she's in the Drawing Room at 10:00. At 11:30, she and Frost "raid the larder".
- How often: in 858 of the first 3,000 cases of each level, or about one in ten, somebody enters or leaves the Kitchen after the Dining Room has been locked. No other room gets cut off.

**2. A case saved by an early version can become unsolvable, with no warning.**
- Input: build e6daf30, open `--level superintendent --case 651`, ask one question and quit. Resume it in this version. Ask Frost and Dacre about 11:00. Both say that they were alone in the Drawing Room. Confront Frost with the pair. Ask everybody about 9:30 to 11:00, search every room, and catch Blythe. At 4:40, accuse Crane.
- Right answer: the case can still be proved. SPEC.md says that every case must be solvable, and rule 1 of NOTES.md says "whichever liar I catch first". It excuses old saves only from the grudge.
- What it did: "RIGHT, BUT NOT PROVED", since Dacre isn't cleared. No standing note clashes with her lie or with Crane's, and by my model of the game no other question or search helps. Confronting Dacre first gives "CASE CLOSED".
- How often: it's the only such case among that version's first 1,500 of each level. I found none among this version's.

**3. Repeating a challenge costs its time again, if the two notes are pinned in the other order.**
- Input: `tmp/main --level constable --case 1`, and Esc. Press `t` `l` `t` to ask Ashby about 9:30 and 10:00. Press Space `h` Space `a` to confront him with the two, and it's 12:30. Press Space `l` Space `a` to confront him with the same two.
- Right answer: it's still 12:30. NOTES.md says "Repeating a move that gives the same result takes no time", and it's the same guest, the same pair and the same answer.
- What it did: it's 12:50. It takes two notes from one guest. Repeating them in the first order is free.

### Named gaps, for the owner to decide
- **The last game to save wins, and says nothing.** With Constable 1 open in two games, I played one to 1:00 and quit. One pencil mark in the other then put the save back to 12:05, and seven moves were lost. A move there also brought the case back after I'd finished it in another game.
- **The locked door counts for nothing.** In Inspector 1293, ask everybody about 9:00 to 11:30, and search every room. With the locked door, only Blythe can have done it, but accusing her gives "RIGHT, BUT NOT PROVED". Before any lie is caught, the door decides only that one of 9,000 cases.

### What I tried, and found nothing wrong with
- 180 games through the keys of the built program, at all levels and three sizes, against a model that I wrote in another language. They mixed questions, searches, going back and challenges, and then quit, resumed and accused. The clock after every move, the Constable's ticks and the verdict all agreed with it.
- In that model, every order of catches in 4,500 cases, and the gap that catching every liar may leave no time for the grudge. It always left enough, in one random order for each of 1,500 cases.
- 27,000 saves written by six earlier versions. Each came back with the same notes and the same clock.
- Saves that were cut short, empty, doubled or altered are reported and left alone. A linked folder works, and a save that's a link out of its folder is refused. I also tried empty, relative and unset state folders, and case numbers up to and past the largest.
- Ctrl-C, a closed terminal, and HUP, INT, QUIT and TERM all keep the last move. After 1,500 repeated questions, a move takes under 0.05 s.

I read the screens as text, and didn't see their colors.
