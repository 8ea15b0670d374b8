# Reviews

## 2027-01-09, at 58dbde4

**No bug was found.** The games named by letters are those of the ticket "Let me change my mind about an old turn".

### What was tried

All of it was on the built site, in Chromium.

- **125 random games,** with about 3,000 changed answers and 570 Take backs among their picks, close calls and open questions. After each step, the page was compared with a separate model of README.md's rules: the saved game, the pair, which hint it gets, the title, the favorites' notes and turns, the afternoon, the dilemmas and what changed. Some fortunes were also checked in a second tab, after a reload, in the copied words, and for the saved picture's line breaks.
- **The extremes:** saves of 42 choices with up to 25 dilemmas, games in which a facet was never chosen, and game D's 17 rings.
- **Slips:** double clicks and double taps on the dialogs' buttons, the twentieth pick, Take this day instead and Back to my fortune. Enter held down on five controls, and an arrow key behind a recalled turn.
- **Saving:** storage that's full or blocked, where the game goes on and says that it couldn't save. A frozen tab, the browser's Back, and a save that was cut short.
- **Small windows:** changing a turn at four sizes, down to 320 by 256.

### For the owner to decide

README.md allows each of these, but each could cost someone an answer.

1. **Should Take back say so when it doesn't ask the pair again?** In game C, press the first Answer it, choose one dear person, change turn 10, and press Take back. Turn 21 is forgotten, but the same title stays, and there's no notice. The line on what changed goes, which is easy to miss. Someone who thinks that the press failed, and presses again, loses turn 20 too. In the random games, about one Take back in four left the fortune showing.
2. **Should Take back ask turn 20's own pair after a change?** With seed 1, take the left day twenty times, change turn 1, and press Take back. Turn 20 was being needed or the city, and is now a steady rhythm or the city. So a stray Take back can't be put right by giving the same answer again. In that game, 10 of the 19 earlier turns do this when changed.
3. **Should a save that can't be read get a notice?** With game C's save cut short, the page shows "Turn 1 of 20" and says nothing. The next pick replaces it, and the page has no way to bring back the copy that's kept as "somedays.unread". Nothing that was done on the page made such a save.
4. **Should a pick just after Take back be a slip?** At turn 11, press Take back, and ← a tenth of a second later. That answers turn 10 before anyone could read it. A pick that soon after another pick, Settle the close calls or Answer it is ignored.

### What's called proved

README.md said too much in two places, and is corrected. In a copy, Take back was made to reverse the last answer, and a changed answer was made to offer the first close call. `stet prove` still passed with both. So it's only tested that no other control changes an answer, and that the page never offers an extra pair unasked.

## 2027-01-09, a second look, at 8540a32

**One small bug was found, which shows only on a very slow device.** The four questions above are still open.

### The bug

**On a very slow phone, a double tap can take back two turns, or answer two.**

- **Input.** Open the first 15 choices of game C, with seed 1, in Chromium as a touch screen of 390 by 844 at three pixels to one. Slow its CPU 20 times (`Emulation.setCPUThrottlingRate`). Tap Take back twice, 300 ms apart, without waiting for the page between the taps. Or tap the left day twice in the same way.
- **The right answer** is 14 choices after Take back, and 16 after the day. README.md says "A second pick, or a second Take back, within half a second is ignored, as a slip."
- **What it did.** Sometimes Take back left 13 choices, so turn 14 was lost too. Sometimes the day left 17, with "the city over a full table" saved as turn 17, which nobody had time to read. Neither gave a notice. The two clicks' own time stamps were about 300 ms apart.

| CPU slowed | Two turns taken back | Two turns answered |
|-|-|-|
| 6 or 8 times | 0 of 40 | 0 of 40 |
| 12 times | 3 of 20 | 0 of 20, but 2 of 8 with taps 200 ms apart |
| 20 times | 4 of 20 | 2 of 20 |

It wasn't seen with a mouse or the keys, in a few tries at each speed, and no real phone was tried. A double tap on a bead never changed an answer, in 36 slowed tries whose second tap landed on Take this day instead.

### What else was tried

All but the last was on the built site, in Chromium.

- **Stale screens:** 16 random games in two tabs, with 170 changed answers. About 1,100 times, a tab's markup and canvas pixels were compared with a fresh load's. Each of the 170 recalled turns had the words and pictures that were first offered.
- **Presses that might reach a day or Take back:** clicks outside a recalled turn, arrow keys in the start over question, arrows with Alt, Ctrl, Shift or ⌘, and Enter or Space held on Take back.
- **An upgrade:** a tab of the build before the ticket, left open while a new tab changed an answer. It followed the change, and couldn't overwrite it. Its own presses got the notice that they weren't saved.
- **Layout:** five screens in 16 windows, from 320 to 3440 wide, with the browser's font at 16, 24 and 32 pixels. No words overlapped, and every button could be reached.
- **A long sitting:** 120 changes without a reload, with no pile-up of elements, listeners or painting.
- **More players than the tests have:** each of 3,000 who keep to a secret order got their top wish as the lead. None of 3,000 who answer at random got a lead with more losses than wins.

### For the owner to decide

Nothing that's written down covers these.

1. **Should the legend work in a high-contrast theme?** With `forced-colors: active`, game C's "Twelve colors of glass" shows no colors and lights no wish, although its words say that the day's wishes "are lit". So the pattern has no key. The rest of the fortune reads well.
2. **Should the days stack when a phone's text is large?** At 340 wide with the browser's font at 32 pixels, the cards cut off the ends of words, such as "Making things" in a heading, and the page scrolls sideways. At 24 pixels, only "acquaintances" was seen cut off at that width.
