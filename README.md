# A Kaleidoscope of Somedays

A fortune toy for someone who's wondering what they want from life. Each turn shows two ordinary days, ten years from now. Pick the one that you'd rather wake up in, by clicking it or with ← and →, and the beads shift.

After twenty turns you get your pattern, a fortune, and one whole day written as fiction. Each detail has numbered beads beside it, and pressing one brings back the turn that it came from. You can take choices back, save the picture, or copy the words. Your choices stay in your browser.

It's written in Stet, whose pages are experimental. It has only been tried in Chromium. These commands need Node 22.15 or later, and the tests need Chromium too.

    stet run --watch    # serves it at http://127.0.0.1:8080
    stet prove          # proves the claims
    stet test           # runs the tests
    stet release        # writes the site to site/dist

## How it reads the brief

- **A day has four facets:** company, place, work and calm. Each facet has three *wishes*, such as the sea, the city or the mountains.
- **A pair is a trade-off between two wishes.** Each day has one and goes without the other. So a pair differs in one or two facets and holds the rest the same, and all four vary from turn to turn. If all four differed at once, nobody could say which had decided it.
- **A trade-off is uncertain** until you've answered it, or two different go-betweens imply the same answer. Choosing A over B and B over C is only a hint about A and C. Some later turns follow up such hints, which is how circles come to light.
- **One wish outranks another** when a chain of your choices, of any length, leads from the first down to the second, and no chain leads back. So wishes on one circle don't outrank each other.
- **A facet's favorite** is picked from its chosen wishes that no wish outranks. If there are none, it's picked from its chosen wishes that neither of the other two outranks. If you chose none of the three, your day goes without, and says so.
- **The leading wish** is picked from the favorites that no wish outranks. It opens your fortune, ends your day, and lies at the kaleidoscope's center, during play too.
- **The title** names the leading wish and the favorite place. When a place leads, its subject is picked from the other favorites, leaving out any that another of those outranks.
- **Among the wishes that qualify,** the pick is the one that lost least often to the others. A tie goes to the better record (wins less losses, and then wins), and then to the one that the legend lists first.
- **The rest goes by record alone:** the afternoon's runner-up, and the order of the glass around the center.
- **Taking a choice back** forgets it, so its pair is asked again. A press within half a second of the last is ignored, as a slip.

## The rules, and how they're checked

| Rule | Proved | Only tested |
|-|-|-|
| Each new pair tests an uncertain trade-off. | The next pair is uncertain, and there's always one to ask until the twentieth choice, however you answer. Its two days have the same wishes, apart from the two at stake. | That the code's definition of "uncertain" is the one above, beyond its never having been answered. That the pairs are useful ones: with 50 simulated people who each keep to a secret order, they find everyone's top wish, and at least 9 in 10 of the facets' favorites. |
| No pair repeats. | No two wishes meet twice in a session, on either side. A press counts only for the pair that's on offer. | Double clicks, held keys, reloads and a second tab. That a saved session which breaks the rules isn't loaded. |
| Circular preferences are reported as a dilemma. | Every choice that's part of a circle, of any length, is in one of the fortune's dilemmas. Every dilemma is a circle of choices that you made. | That the page lists and draws them, and mentions one as soon as it closes. |
| The fortune is built from what you kept preferring. | After the first choice there's always a leading wish. It's a favorite, no wish outranks it, and the fortune's first line is about it. Each facet that you chose from has a favorite, which no wish of that facet outranks. If the facet has a chosen wish that nothing outranks, nothing outranks its favorite. Apart from the afternoon's runner-up, the day favors only favorites. No other favorite, places aside, outranks the title's subject. The leading wish comes first in the order of the glass. | Which of the wishes that qualify is picked, by comparing with a plain model on every turn of random games. That the title's words, the day's picture, the legend, the copied words and the drawn center follow the picks. |
| Every claim about what you favored cites your choices. | Each finding behind the day's details and the fortune's lines cites at least one choice, and only choices that you made. A favored wish was chosen at least once, and comes with every turn for it and against it. | The wording, the title, which finding goes with which hour, and that the day runs from waking to sleep. |

The proofs are about calls that return, and say nothing about what's drawn. Page tests read back the words, the citations, and pixels of the pictures and the kaleidoscope, and compare them with a game that was worked out by hand. Of the saved picture, only its format and size are tested.

## The code

It's all in site/src.

| Part | Files |
|-|-|
| The rules, which have no vars or views | wishes, choices, enough_questions, probe, session, glimpses, chains, ranks, dilemmas, tallies, findings, fortune |
| The words | passages, story, transcript, words |
| The drawing | brush, scene/, pattern, mirrors, poster |
| The state | game |
| The views | app, choosing, glimpse_card, aside, kaleidoscope, reading, citations, loose_ends, legend, keepsakes |

It uses Stet's look, icons, dialog, toasts, tooltips and shortcuts. It leaves out extra/data_table, since the legend is twelve fixed cards with nothing to sort or filter, and widgets/tabs, since the fortune is meant to be read from top to bottom.
