// Puts the findings into words. The day is fiction, and the notes beside it are fact.
import ./choices { Choice }
import ./details { Detail }
import ./findings { Finding }
import ./hours { Hour }
import ./passages { passages_for, plain_passages }
import ./picks { favorites, subject }
import ./revision { Revision }
import ./tallies { Tally }
import ./wishes { Facet, Wish }
import ./words { listed }

pub const disclaimer =
  "This is fiction, and predicts nothing. Only the choices that it cites are real."

// The leading wish that isn't a place, and then the place, as in "The Long Table by the Sea".
pub fn title(choices: [Choice]) -> Text {
  place = favorites(choices).first_where(wish => wish.facet == :place)
  start = subject(choices).map(wish => passages_for(wish).title) else "A Life"
  if place is some(wish) { "{start} {passages_for(wish).title}" } else { "{start}, Anywhere" }
}

// The words for one of a fortune's `headlines`.
pub fn prophecy(finding: Finding) -> Text {
  match finding {
    :favored(it, _) => passages_for(it.wish).prophecy
    :torn(dilemma) => {
      wishes = dilemma.circle.map(choice => Text(choice.chosen.label))
      "You will never quite decide between {listed(wishes)}."
    }
    :left_open(a, b) => "You may yet have to choose between {a.wish.label} and {b.wish.label}."
    :runner_up(_) | :refused(_) | :let_go(_, _) => panic("no headline is of this kind")
  }
}

pub fn fiction(detail: Detail) -> Text {
  is_reprise = detail.hour is :dusk | :evening
  match detail.finding {
    :favored(it, _) | :runner_up(it) => passage_at(detail.hour, it.wish)
    :refused(it) => passages_for(it.wish).farewell
    :let_go(facet, _) => if is_reprise { plain_passages(facet).1 } else { plain_passages(facet).0 }
    :torn(dilemma) => circling(dilemma.circle.map(choice => passages_for(choice.chosen).longing))
    :left_open(a, b) => wondering(passages_for(a.wish).longing, passages_for(b.wish).longing)
  }
}

fn passage_at(hour: Hour, wish: Wish) -> Text {
  match hour {
    :dusk | :evening => passages_for(wish).reprise
    :afternoon => passages_for(wish).cameo
    :sleep => passages_for(wish).last_thought
    else => passages_for(wish).arrival
  }
}

// The longings come in the circle's order, in which each was chosen over the next.
fn circling(longings: [Text]) -> Text {
  steps = longings[1..].reversed().map(longing => "More than that, {longing}.").join(" ")
  "Brushing your teeth, you have the old argument. You want {longings[0]}. {steps} "
    + "And more than that, {longings[0]}. Ten years haven't settled it, and you've grown fond of it."
}

fn wondering(first: Str, second: Str) -> Text {
  "Brushing your teeth, you wonder which you'd keep if you had to: {first}, or {second}. "
    + "Nobody has ever made you say, and you don't bring it up."
}

// What the choices show, with nothing added.
pub fn note(finding: Finding) -> Text {
  match finding {
    :favored(it, uncompared) => favorite_note(it) + caveat(uncompared)
    :runner_up(it) => "You chose {score(it)}."
    :refused(it) => "You gave up {it.wish.label} on {share(it.lost.size, it.offers())}."
    :let_go(facet, _) => "Whenever {facet.name} was at stake, you traded it for something else."
    :torn(dilemma) => "You chose {listed(dilemma.circle.map(said))}. That goes round in a circle."
    :left_open(a, b) => "You chose {a.wish.label}, and you chose {b.wish.label}, but never between "
      + "them. Your other answers don't settle it."
  }
}

fn favorite_note(it: Tally) -> Text {
  if it.is_mostly_chosen() or not it.held_its_facet() { return "You chose {score(it)}." }
  "You chose {score(it)}, and never gave it up for {another(it.wish.facet)}."
}

fn caveat(uncompared: [Wish]) -> Text {
  if uncompared.is_empty() { return "" }
  " Nothing yet compares it with {uncompared.map(rival => Text(rival.label)).join(" or ")}."
}

table another(facet: Facet) -> Str {
  :company => "other company"
  :place   => "another place"
  :work    => "other work"
  :calm    => "another kind of calm"
}

pub fn what_changed(revision: Revision) -> Text {
  var sentences = revision.new_favorites.map(change => {
    start = "Your favorite {change.now.facet.name}"
    match change.was {
      some(was) => "{start} was {was.label}, and is now {change.now.label}."
      none => "{start} is now {change.now.label}."
    }
  })

  if revision.new_leader is some(wish) { sentences.push("The lead has passed to {wish.label}.") }
  if sentences.is_empty() {
    "Your favorites and the lead still stand."
  } else {
    sentences.join(" ")
  }
}

pub fn said(choice: Choice) -> Text { "{choice.chosen.label} over {choice.passed.label}" }

fn score(it: Tally) -> Text { "{it.wish.label} on {share(it.won.size, it.offers())}" }

fn share(part: Int, whole: Int) -> Text { "{part} of {whole.with_noun("offer", "offers")}" }
