# A Kaleidoscope of Somedays

A fortune toy for someone who's wondering what they want from life. Each turn shows two ordinary days, ten years from now. Pick the one that you'd rather wake up in, by clicking it or with ← and →, and the beads shift.

After twenty turns you get your pattern, a fortune, and one whole day written as fiction. Each detail has numbered beads beside it, and pressing one brings back the turn that it came from. You can go on to settle its close calls and answer its open questions, change an old answer, take choices back, save the picture, or copy the words. Your choices stay in your browser.

It's written in Stet, whose pages are experimental. It has only been tried in Chromium. These commands need Node 22.15 or later, the tests need Chromium too, and the scripts need Python 3.10 or later.

    stet run --watch       # serves it at http://127.0.0.1:8080
    stet prove             # proves the claims
    stet test --scripts    # runs the tests, and the scripts that try the built site
    stet release           # writes the site to site/dist

## How it reads the brief

- **A day has four facets:** company, place, work and calm. Each facet has three *wishes*, such as the sea, the city or the mountains.
- **A pair is a trade-off between two wishes.** Each day has one and goes without the other. So a pair differs in one or two facets and holds the rest the same, and all four vary from turn to turn. If all four differed at once, nobody could say which had decided it.
- **A trade-off is uncertain** until you've answered it, or two different go-betweens imply the same answer. Choosing A over B and B over C is only a hint about A and C. Some later turns follow up such hints, which is how circles come to light.
- **A hint** is a shortest chain of your choices between the pair on offer. When chains run both ways it says so, and shows one each way, the left day's first. A dilemma that was just found takes its place.
- **One wish outranks another** when a chain of your choices, of any length, leads from the first down to the second, and no chain leads back. So wishes on one circle don't outrank each other.
- **A facet's favorite** is picked from its chosen wishes that no wish outranks. If there are none, it's picked from its chosen wishes that neither of the other two outranks. If you chose none of the three, your day goes without, and says so.
- **The leading wish** is picked from the favorites that no wish outranks. It opens your fortune, ends your day, and lies at the kaleidoscope's center, during play too.
- **The title** names the leading wish and the favorite place. When a place leads, its subject is picked from the other favorites, leaving out any that another of those outranks. The saved picture has no day to back the title, so it cites the wish that the title names besides the leading one. "A Life" and "Anywhere" name none.
- **Among the wishes that qualify,** the pick is the one that lost least often to the others. A tie goes to the better record (wins less losses, and then wins), and then to the one that the legend lists first.
- **For the lead and the title's subject, being mostly chosen counts first.** A wish with more wins than losses comes before one without, and the rule above then decides. Losses to all the wishes that qualify still count.
- **A favorite that wasn't mostly chosen** stays in the day. If you never gave it up for a wish of its own facet, its note says so, as in "You chose the city on 1 of 3 offers, and never gave it up for another place." Any other chosen wish gets just its count.
- **The afternoon's runner-up** is picked from the chosen wishes that aren't favorites, leaving out any that another of those outranks. It's the one with the best record, and then the one that the legend lists first.
- **The glass around the center** goes by record alone.
- **The fortune lists enough dilemmas** to take in every choice that's part of a circle. Where circles overlap, that may not be every circle.
- **Taking a choice back** forgets it, so its pair is asked again, extra or not, unless you've since changed an earlier answer (see below).
- **A second pick, or a second Take back, within half a second** is ignored, as a slip. So is a pick that soon after Settle the close calls or Answer it, and the second half of a double click or tap whose first half put another control in its place.
- **Each half second** goes by when the presses were made, however late a slow device hears of them. On such a device Stet's own guard may also drop a tap that comes a little later, in the same place, but never one on a day or on Take back.
- **A save that can't be read,** or that breaks the game's rules, gives way to a new game. Each visit says "Your saved game couldn't be read, so this is a new one", until a pick replaces that save. A tab that was already open keeps its game, and has no notice.
- **Each dilemma has a ring** on the glass. Past six, the rings get thinner, and share the band that six take.
- **The saved picture** never has one word alone on a line, in its title, the fortune's lines or their notes.

## Going on past twenty

- **A close call** is a facet's favorite and another wish of that facet, with no chain of choices between them either way. Wherever the favorite's note appears, it ends by naming them, as in "Nothing yet compares it with the sea or the mountains."
- **Settle the close calls** offers the first, by the legend's order of facets and then of rivals. They're worked out afresh after each answer, and can be settled however many choices you've made.
- **Answer it** offers an open question's pair, until you've made thirty choices.
- **An extra turn** has the wish that the legend lists first on the left. Keys and hints work as usual, so a dilemma that your last choice closed takes the hint's place. If its pair was a close call and another is left, that one follows your answer. Otherwise the fortune returns, from its top. Back to my fortune leaves without answering, and so does a reload.
- **When another tab changes the game,** an extra pair stays on offer only if it's still a close call, or still an open question with a button. Once it has gone, it doesn't come back unasked.
- **Extra choices count like any others.** Past twenty, the rim spaces them all evenly.
- **What changed** follows the fortune's opening lines, on the page and in the copied words, and cites every extra turn. It compares each favorite, and then the lead, with those of your first twenty choices, as they now stand.
- **With no dilemma and no open question,** "What you couldn't settle" is left out.

## Changing your mind

- **Take this day instead** is under the day you left, on any turn that a bead brings back while the fortune shows. It reverses that answer, closes the turn, and shows the fortune from its top. A press within half a second of bringing the turn back is a slip.
- **A changed turn** keeps its number and its two days, and its new answer counts everywhere. It's headed "You changed turn 14 to the sea over a full table", and its line in the copied choices ends "(changed)". Changing it back removes both marks.
- **Later turns stay,** even if the new answer would have made them needless to ask.
- **Take back doesn't undo a change.** It forgets the last turn, with any mark on it. What's asked next goes by your answers as they now stand, so up to twenty it may be another pair. An extra pair is asked again only if it's still a close call, or an open question with a button. Otherwise the fortune stays.
- **When Take back doesn't ask the same pair again,** a notice in that tab gives the answer as it last stood: "You took back turn 21, one dear person over the city." The same two wishes with their sides swapped are the same pair.
- **When another tab changes the game,** a turn that was brought back closes. A press in a tab that hasn't yet heard counts only if that turn is still as it was shown, and there's still a fortune.

## Large text and high contrast

- **From 340 pixels wide, with a font of up to 32 pixels,** no screen cuts off a word or scrolls sideways, and the words keep their size. In a window that's under 17.5 times the font's size, the left day goes above the right, and a recalled turn has the day you took above the day you left. If a device's typeface makes a word wider than the screen, it goes on in the next line.
- **When the days are stacked,** a pick doesn't scroll back up to the upper day.
- **In a high-contrast theme,** each wish's bead in the legend keeps the color of its glass, inside a ring. The favorites have a thick frame and a bold name.

## The rules, and how they're checked

The proofs cover which pair is asked, what a choice does to your game, and the fortune's *findings*. A finding is one fact about your answers, such as a favorite or a dilemma, with the turns behind it. The words and pictures that are made from all these are only tested.

| Rule | Proved | Only tested |
|-|-|-|
| Each new pair tests an uncertain trade-off. | The next pair is uncertain, in just the sense above, and there's always one to ask until the twentieth choice, however you answer. Every extra pair is uncertain too. Each of a pair's days has its own wish and goes without the other's, and they have the same wishes otherwise. A hint has a shortest chain of your choices each way between the two, and lacks one only if no chain runs that way. | That the cards and pictures show those days, also after another tab has changed the game. That the page shows both of a hint's chains, labeled and apart. That the pairs are useful ones: with 50 simulated people who each keep to a secret order, they find everyone's top wish, and at least 9 in 10 of the facets' favorites. |
| No pair repeats. | No two wishes meet twice in a session, on either side. Up to twenty, a press counts only for the pair that's on offer. After that, it counts just for a close call or, until thirty choices, for one of the fortune's open questions. | Double clicks, held keys, reloads and a second tab. |
| Your saved game changes only by a choice, by taking one back or changing one, or by a start over that you confirm. | Nothing else on the page writes to storage. A choice adds just itself, taking back removes just the last, and starting over leaves none. Only the arrow keys, the days' buttons, Take back, Take this day instead and a start over can save anything. A start over needs a yes to its own question. | That each of those controls does its own job and no other's, with the right wishes, and just once for a double click, on a slow phone too. That the result is stored, also with two tabs open. That a save that can't be read gets its notice. |
| Changing an answer changes that one alone. | A change counts exactly when there are twenty choices or more, and the turn is still as it was shown. It swaps that turn's two wishes and turns its mark on or off. The turn's number, every other choice and the game's seed stay as they were. Choosing and taking back leave the other turns' marks alone. The changed game still passes the checks that are made on loading. | That only Take this day instead changes an answer, that it shows only with the fortune, and that it asks for its own turn. Slips, the keyboard and a small phone. The marks' words. That the page, the pattern and both keepsakes follow the new answer, and that the page does after a reload and in another tab. That older saves load. |
| Take back either asks the pair again or tells you which choice it forgot. | The rules report the last choice, as it stood, exactly when it's taken back and the pair then on offer isn't its own. They report no other. | That the page shows that report as a notice, in the right words and in just that tab, and none for a slip. |
| Circular preferences are reported as a dilemma. | Every choice that's part of a circle, of any length, is in one of the fortune's dilemmas. Every dilemma is a circle of choices that you made, and none is listed twice. If there are any, the fortune's last line and the day's night are each about one. During play, one is found exactly when your latest choice closes a circle. Choices that fit one order never give one. | That the page lists and draws them, and mentions the one that was just found. That the shorter way round is preferred. |
| The fortune is built from what you kept preferring. | After the first choice there's always a leading wish. It's a favorite, no wish outranks it, and the fortune's first line is about it. It has more wins than losses whenever some favorite that nothing outranks does. Each facet that you chose from has just one favorite, which no wish of that facet outranks. If the facet has a chosen wish that nothing outranks, nothing outranks its favorite. No other favorite, places aside, outranks the title's subject. When a place leads, the subject has more wins than losses whenever a favorite that qualifies does. The leading wish comes first in the order of the glass. | Which of the wishes that qualify is picked, by comparing with a plain model on every turn of random games. That the title's words, the day's picture, the legend, the copied words and the drawn center follow the picks. |
| The day is a whole one, and each detail comes from your answers. | It has every hour that your choices give something to say, once each and in order. Each facet's hours hold that facet's favorite, or if you always traded it away, say so. No chosen wish outside the favorites outranks the afternoon's, which has the best record of those that qualify. Teatime has the never-chosen wish that you gave up most. With no dilemma, the night has an open question, if any two chosen wishes leave one. The day ends with the leading wish. | The passages and the clock times. That a tie for the afternoon goes by the legend. Which open questions are shown. |
| Every claim about what you favored cites your choices. | Each finding behind the day's details and the fortune's lines cites at least one choice, and only choices that you made. A favorite or a runner-up was chosen at least once, and comes with every turn for it and against it. A wish counts as never given up exactly when none of your choices gave it up for another of its facet. The finding for the saved picture's title is about just the wish that the title names besides the leading one. A refused wish, or a facet that you let go, was never chosen, and comes with every turn on which you gave it up. An open question comes with every turn on which either wish was chosen. | The wording, which note a finding gets, and its counts, by comparing the copied words with a plain model on random answers. That the page and the saved picture give those words and turns. |
| A favorite's note owns up to each of its close calls, and to no other. | Each finding about a favorite carries just the wishes of its facet that no chain joins it to. | That the note names them, in the legend's order, on the page and in both keepsakes. |
| Settling always ends. | From twenty choices on, any close call can be answered. Each answer uses up one of the twelve pairs that lie within a facet, so there can't be more than twelve. With no close call left, a chain leads from each favorite down to both its rivals. | The order of the close calls, against a plain model. That the button shows while there is one. |
| Going on is up to you. | Past twenty, there's no pair unless one is asked for. The rules ask for one in just two cases: the next close call after you answer one, and an extra pair that you take back. Changing an answer asks for none. | That the page offers those pairs, and those of Settle the close calls and Answer it, and never any other. Back to my fortune, reloads, slips, the keyboard, a small phone, and a pair that another tab or a changed answer has done away with. |
| The fortune says what changed. | There's a comparison exactly when there are extra choices, and it cites just those. It has every new favorite, with the one that it replaced, any new lead, and nothing that stayed the same. | Its words and their order, against a plain model. |
| You're told when a keepsake fails. | Copy the words reports success only if the browser said that it had copied them. | That a refused copy, or a picture that can't be made, gets its notice, and that nothing is downloaded. |

**Where the proofs stop.** Working out the next pair, and the findings for the fortune's lines, the day and what's unsettled, is proved to finish without crashing. The other proofs say what's true if the code finishes. The claims about the whole page rest on Stet's experimental model of pages, and on its storage and dialog.

**Checked as it runs.** A saved game is checked against the session's rules each time that it's loaded, and one that breaks them gives way to a new game, with the notice above. Those rules are that no pair repeats, that each choice is uncertain given the earlier ones that were never changed, and that any past thirty stay within one facet. The words and the drawing keep a few guards on indexes and sums.

**The tests.** Page tests read back the words, the citations, and pixels of the pictures and the kaleidoscope, and compare them with games that were worked out by hand. test/saved_picture.py saves the picture for ten games, and checks its words, that none is alone on a line, its citations and its rim in the PNG itself. test/saved_glass.py checks its glass and its thread for three, and all 17 rings of a fourth, on the page too. test/refused_keepsakes.py has the browser refuse to copy and to make the picture. test/wiped_canvases.py checks that every canvas comes back after the browser wipes it. test/slow_phone.py taps twice on a slowed phone, and test/late_presses.py tries each kind of slip with presses that are heard late. test/large_text.py measures every word of each kind of screen, in windows and fonts of many sizes. test/high_contrast.py reads the legend's pixels with forced colors, light and dark. test/blocked_storage.py opens the page in a browser that blocks storage.

## The code

It's all in site/src, apart from the scripts in test/.

| Part | Files |
|-|-|
| The rules, which have no vars or views | wishes, choices, enough_questions, probe, session, glimpses, chains, ranks, dilemmas, tallies, findings, fortune, hours, extras, settling, revision, slips |
| The words | passages, story, transcript, words |
| The drawing | brush, scene/, pattern, mirrors, poster |
| The state | game, presses |
| The views | app, choosing, asking, glimpse_card, aside, kaleidoscope, reading, citations, loose_ends, legend, keepsakes |

It uses Stet's look, icons, dialog, toasts, tooltips and shortcuts. It leaves out extra/data_table, since the legend is twelve fixed cards with nothing to sort or filter, and widgets/tabs, since the fortune is meant to be read from top to bottom. The notice about an unreadable save is the look's alert and not a toast, since it stays just as long as that save does.
