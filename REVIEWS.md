# Reviews

## 2027-01-09, at 58dbde4

**No bug was found.** The games named by letters are those of the ticket "Let me change my mind about an old turn".

### What was tried

All of it was on the built site, in Chromium.

- **125 random games,** with about 3,000 changed answers and 570 Take backs among their picks, close calls and open questions. After each step, the page was compared with a separate model of README.md's rules: the saved game, the pair, which hint it gets, the title, the favorites' notes and turns, the afternoon, the dilemmas and what changed. Some fortunes were also checked in a second tab, after a reload, in the copied words, and for the saved picture's line breaks.
- **The extremes:** saves of 42 choices with up to 25 dilemmas, games in which a facet was never chosen, and game D's 17 rings.
- **Slips:** double clicks and double taps on the dialogs' buttons, the twentieth pick, Take this day instead and Back to my fortune. Enter held down on five controls, and an arrow key behind a recalled turn.
- **Saving:** storage that's full or blocked, where the game goes on and says that it couldn't save. A frozen tab, the browser's Back, and a save that was cut short.
- **Small windows:** changing a turn at four sizes, down to 320 by 256.

### For the owner to decide

README.md allows each of these, but each could cost someone an answer.

1. **Should Take back say so when it doesn't ask the pair again?** In game C, press the first Answer it, choose one dear person, change turn 10, and press Take back. Turn 21 is forgotten, but the same title stays, and there's no notice. The line on what changed goes, which is easy to miss. Someone who thinks that the press failed, and presses again, loses turn 20 too. In the random games, about one Take back in four left the fortune showing.
2. **Should Take back ask turn 20's own pair after a change?** With seed 1, take the left day twenty times, change turn 1, and press Take back. Turn 20 was being needed or the city, and is now a steady rhythm or the city. So a stray Take back can't be put right by giving the same answer again. In that game, 10 of the 19 earlier turns do this when changed.
3. **Should a save that can't be read get a notice?** With game C's save cut short, the page shows "Turn 1 of 20" and says nothing. The next pick replaces it, and the page has no way to bring back the copy that's kept as "somedays.unread". Nothing that was done on the page made such a save.
4. **Should a pick just after Take back be a slip?** At turn 11, press Take back, and ← a tenth of a second later. That answers turn 10 before anyone could read it. A pick that soon after another pick, Settle the close calls or Answer it is ignored.

### What's called proved

README.md said too much in two places, and is corrected. In a copy, Take back was made to reverse the last answer, and a changed answer was made to offer the first close call. `stet prove` still passed with both. So it's only tested that no other control changes an answer, and that the page never offers an extra pair unasked.
