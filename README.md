# A Kaleidoscope of Somedays

This page is a fortune toy for someone who's wondering what they want from life. Each turn shows two ordinary days, ten years from now, and you pick the one that you'd rather wake up in. After twenty turns, the page draws your pattern, tells your fortune and writes one whole day as fiction. Each detail cites the turns that it came from. Your choices stay in your browser.

A day has four *facets*: company, place, work and calm. Each facet has three *wishes*, such as the sea, the city and the mountains. Your fortune is built on your *favorite* wish in each facet, and one of those is the *lead*. Choices that go round in a circle are a *dilemma*.

## Get a fortune

You need Stet, and Node 22.15 or later. Run this, and open http://127.0.0.1:8080.

    stet run --watch

Pick a day by clicking it, or with ← and →. A new game is random, so for a set one, paste this into the browser's console. It replaces any game that you've saved.

    localStorage.somedays = '{"seed":1,"choices":[]}'; location.reload()

The first turn offers being needed on the left and the mountains on the right. Take the right day twenty times, at least half a second apart, and your fortune begins like this:

> **The Long Table by the Sea**
>
> *You will never own enough chairs.*
>
> You chose a full table on 3 of 4 offers.

The beads under that note are turns 2, 16 and 18, "but not" 9, and pressing one brings that turn back. Further down are your day and six dilemmas. From there you can answer more pairs, change an old answer, save the picture or copy the words.

## What is proved

Stet proves these for every game. They cover what's asked, what's saved, and the fortune's findings. A finding is one fact about your answers, such as a favorite, with the turns behind it. The words in italics are explained under "The rules".

- **The pairs.** There's always a pair to ask until the twentieth choice. Every pair is *uncertain*, and no two wishes meet twice. Each day has its own wish and goes without the other's, and their other wishes are the same. A *hint* has a shortest *chain* each way that one runs.
- **Your game.** A choice adds just itself, and counts only for a pair that can be asked. Taking back removes just the last choice, and reports it exactly when its pair isn't then on offer. A change reverses just that answer, and leaves a game that passes the checks made on loading.
- **Saving.** Only the days, the arrow keys, Take back, Take this day instead and a start over can save anything. A start over needs your yes.
- **Dilemmas.** Every choice that's part of a circle is in a listed dilemma. Each dilemma is a circle of your own choices, and none is listed twice. During play, one is found exactly when your latest choice closes a circle.
- **The picks.** Each facet that you chose from has one favorite, which no wish of that facet *outranks*. The lead is a favorite that nothing outranks, and it's *mostly chosen* whenever such a favorite is. The title's subject and the afternoon's wish each come from the wishes that qualify.
- **The day.** It has each hour that your choices say something about, once and in order, with the right kind of finding in each. The lead opens the fortune and ends the day.
- **Citations.** Each finding behind the day and the fortune's lines cites at least one choice, and only choices that you made. A finding about one wish has every turn for it and against it, and a favorite's has just its own *close calls*.
- **Going on.** Past twenty choices, there's no pair unless one is asked for. Settling the close calls takes twelve answers at most, and leaves a chain from each favorite down to both its rivals. What changed has every new favorite and any new lead, and nothing that stayed the same.
- **Copying.** Copy the words reports success only if the browser said that it had copied them.

Working out the next pair, and the findings for the fortune's lines, the day and what's unsettled, is proved to finish without crashing. The other proofs say what's true if the code finishes. Those about saving and copying rest on Stet's experimental model of pages.

A saved game is checked each time that it's loaded. No pair may repeat, each choice must be uncertain given the earlier ones that were never changed, and any past thirty must stay within one facet.

## What is only tested

- **All that you see is only tested.** That covers the words, the counts, the notices, the pictures, the layout, the saved picture and the copied words, and that they follow the findings. Tests compare them with games that were worked out by hand, and the copied words with a plain model.
- **So are the controls.** Tests check that each does its own job and no other's, that the result is stored, and that no extra pair appears unasked. They cover slips, reloads, other tabs and older or damaged saves.
- **So is the order of things.** Tests check which of the wishes that qualify is picked, which close call comes first, which open questions are shown, and that a dilemma takes the shorter way round.
- **So is the worth of the pairs.** With 50 simulated people who each keep to a secret order, they find everyone's top wish, and at least 9 in 10 of the favorites.

## The rules

These add to SPEC.md.

### What must always hold

- Every pair is uncertain, and none repeats.
- Every circle of choices shows up in a dilemma, and the fortune cites only choices that you made.
- Your saved game changes only when you choose, take back, change an answer or confirm a start over.
- Take back either asks the pair again or tells you which choice it forgot.
- You're told when the picture can't be saved or the words can't be copied.
- Going on past twenty is up to you, and settling the close calls always ends.

### Pairs

- **A pair** is a trade-off between two wishes. Its days differ in just those wishes' facets, since otherwise nobody could say what had decided it.
- **A trade-off is uncertain** until you've answered it, or two different go-betweens imply the same answer. Choosing A over B and B over C makes a *chain*, which only hints at A and C. Some turns follow up such hints, which is how circles come to light.
- **A hint** shows a shortest chain between the wishes on offer. When chains run both ways, it shows one each way, the left day's first. A dilemma that your last choice closed takes its place.

### The fortune

One wish *outranks* another when a chain of any length leads down from it to the other, and none leads back. A wish is *mostly chosen* when it has more wins than losses. The better *record* has more wins less losses, and then more wins.

- **A favorite** is picked from its facet's chosen wishes that nothing outranks, or failing that, from those that neither rival outranks. If you chose none of the three, your day goes without, and says so.
- **The lead** is picked from the favorites that nothing outranks.
- **The title** names the lead and the favorite place. When a place leads, the title's subject is picked from the other favorites that none of those outranks.
- **Each of those picks** goes to the wish that lost least often to the others that qualify, then to the better record, and then to the one that the legend lists first. For the lead and the subject, being mostly chosen counts before all that.
- **The afternoon** has the best record among the chosen wishes that aren't favorites, leaving out any that another of those outranks. The legend breaks a tie. Teatime has the never-chosen wish that you gave up most.
- **The night,** like the fortune's last line, has a dilemma, or else an *open question*, which is an uncertain pair of chosen wishes. With neither, it's left out, and so is "What you couldn't settle".
- **The dilemmas** that are listed take in every choice on a circle. Where circles overlap, that may not be every circle.
- **A favorite's note** ends by naming its *close calls*, the wishes of its facet that no chain joins it to. If it wasn't mostly chosen, but you never gave it up within its facet, the note says that too.
- **The pattern** has the lead at its center, during play too, and the other wishes around it by record. The rim spaces any extra choices evenly with the rest. Each dilemma has a ring, and past six, the rings share the band that six take.
- **The saved picture** also cites the wish that its title names besides the lead, if there is one. It never has one word alone on a line.

### Extra turns

- **Settle the close calls** offers the first one, by the legend's order of facets and then of rivals. They're worked out afresh after each answer, and can be settled however many choices you've made.
- **Answer it** offers an open question's pair, until you've made thirty choices.
- **An extra turn** has the wish that the legend lists first on the left. If it was a close call and another is left, that one follows. Otherwise the fortune returns, from its top. Back to my fortune leaves without answering, and so does a reload.
- **An extra pair lapses** once it's neither a close call nor an open question with a button, and it doesn't come back unasked.
- **What changed** follows the fortune's opening lines, on the page and in the copied words, and cites every extra turn. It compares each favorite, and then the lead, with those of your first twenty choices as they now stand.

### Changing an answer, and Take back

- **Take this day instead** is under the day you left, on any turn that's brought back while the fortune shows. It reverses that answer, closes the turn and shows the fortune from its top. Later turns stay, even if they'd now be needless to ask.
- **A changed turn** keeps its number and its days. It's headed "You changed turn 14 to the sea over a full table", and its line in the copied words ends "(changed)". Changing it back removes both marks.
- **Take back** forgets the last turn, with any mark on it, and never undoes a change. It asks that pair again, perhaps with its sides swapped, unless a changed answer calls for another pair or an extra one has lapsed. Then a notice in that tab gives the answer as it last stood: "You took back turn 21, one dear person over the city."

### Slips

The page ignores these presses as slips. Each half second goes by when the presses were made, however late a slow device hears of them.

- It ignores a pick within half a second of one that counted, or of Settle the close calls or Answer it.
- It ignores a Take back within half a second of one that counted.
- It ignores Take this day instead within half a second of bringing that turn back.
- It ignores the second half of a double click or tap whose first half put another control in its place.

### Saves and other tabs

- **Tabs share one game.** When another tab changes it, a turn that was brought back closes. In a tab that hasn't yet heard, a pick counts only if its pair can still be asked, and a change only if there's still a fortune and that turn is as it was shown.
- **A save that can't be read,** or that fails the checks on loading, gives way to a new game. Each visit says "Your saved game couldn't be read, so this is a new one", until a pick replaces it. A tab that was already open keeps its game, and has no notice.
- **When the browser can't save,** a notice says so, and the game goes on until a reload.

### Large text and high contrast

- **From 340 pixels wide, with a font of up to 32 pixels,** no screen cuts off a word, shrinks one or scrolls sideways. In a window under 17.5 times the font's size, the left day goes above the right, and the day you took above the day you left. A word that's wider than the screen goes on in the next line.
- **In a high-contrast theme,** the legend's beads keep their colors, inside a ring. The favorites have a thick frame and a bold name.

## Limits

- When the days are stacked, a pick doesn't scroll back up to the upper day.
- On a slow device, Stet's own guard may drop a real tap that comes in the same place just after the half second. It never drops one on a day or on Take back.
- Stet's pages are experimental, and this one has only been tried in Chromium.

## Working on it

The tests need Chromium, and the scripts need Python 3.10 or later.

    stet prove             # proves the claims
    stet test --scripts    # runs the tests, and the scripts that try the built site
    stet release           # writes the site to site/dist

The code is in site/src, and each file's tests are beside it.

| Part | Files |
|-|-|
| The game's rules | wishes, choices, chains, probe, glimpses, extras, session, streams |
| The fortune's rules | ranks, tallies, picks, dilemmas, open_questions, findings, fortune, hours, details, revision |
| Longer proofs | enough_questions, settling |
| The words | passages, story, transcript, words |
| The drawing | brush, scene/, pattern, mirrors, poster |
| The state | game, slips, key_times |
| The views | app, choosing, asking, glimpse_card, aside, kaleidoscope, reading, citations, loose_ends, legend, keepsakes |
| Tests that span several files | take_back, saves |
| What the tests share | games, helpers, plain_chains |

The scripts in test/ try what a page test can't, such as a slow phone or the inside of a PNG. Each says what it checks at its top, and drives Chromium through devtools.py. Tests and scripts both take their set games from test/games.txt.

The page uses Stet's look, icons, dialog, toasts, tooltips and shortcuts. It leaves out extra/data_table, since the legend has nothing to sort or filter, and widgets/tabs, since the fortune is read from top to bottom. The notice about an unreadable save is the look's alert and not a toast, since it stays as long as that save does.
