// Compares what's said of each finding with a plain reading of the choices, on any answers.
import ./games { answers, sample_game }
import ./picks { favorites, leader }
import ./plain_chains { plain_uncompared }
import ./wishes { Facet, Wish }

const plain_others = ["other company", "another place", "other work", "another kind of calm"]

fn plain_turns(choices: [Choice]) -> Text {
  numbers = choices.map(choice => "{choice.turn}")
  if numbers.size == 1 { "turn {numbers[0]}" } else { "turns {numbers.join(", ")}" }
}

fn plain_offers(count: Int) -> Text {
  if count == 1 { "1 offer" } else { "{count} offers" }
}

// This takes just the finding's subject from it, and counts the choices again for itself.
fn plain_note(choices: [Choice], finding: Finding) -> Text {
  match finding {
    :favored(it, _) | :runner_up(it) => {
      won = choices.filter(choice => choice.chosen == it.wish)
      lost = choices.filter(choice => choice.passed == it.wish)
      score = "{it.wish.label} on {won.size} of {plain_offers(won.size + lost.size)}"
      lost_at_home = lost.any(choice => choice.chosen.facet == choice.passed.facet)
      start = if won.size <= lost.size and favorites(choices).has(it.wish) and not lost_at_home {
        "You chose {score}, and never gave it up for {plain_others[Int(it.wish.facet)]}"
      } else {
        "You chose {score}"
      }

      caveat = match plain_uncompared(choices, it.wish) {
        _ if not favorites(choices).has(it.wish) => ""
        [one] => " Nothing yet compares it with {one.label}."
        [one, other] => " Nothing yet compares it with {one.label} or {other.label}."
        else => ""
      }

      end = if lost.is_empty() { "." } else { ", but not {plain_turns(lost)}." }
      "{start}.{caveat} See {plain_turns(won)}{end}"
    }
    :refused(it) => {
      lost = choices.filter(choice => choice.passed == it.wish)
      "You gave up {it.wish.label} on {lost.size} of {plain_offers(lost.size)}. "
        + "See {plain_turns(lost)}."
    }
    :let_go(facet, _) => "Whenever {facet.name} was at stake, you traded it for something else. "
      + "See {plain_turns(choices.filter(choice => choice.passed.facet == facet))}."
    :torn(dilemma) => {
      steps = dilemma.circle.map(choice => "{choice.chosen.label} over {choice.passed.label}")
      "You chose {steps[..steps.size - 1].join(", ")} and {steps[steps.size - 1]}. "
        + "That goes round in a circle. See {plain_turns(dilemma.circle)}."
    }
    :left_open(a, b) => {
      won = [a.wish, b.wish].flat_map(wish => choices.filter(choice => choice.chosen == wish))
      "You chose {a.wish.label}, and you chose {b.wish.label}, but never between them. "
        + "Your other answers don't settle it. See {plain_turns(won)}."
    }
  }
}

fn plain_changes(choices: [Choice]) -> Text {
  var text = ""
  for facet in Facet.all {
    now = favorites(choices).first_where(wish => wish.facet == facet) else continue
    match favorites(choices[..20]).first_where(wish => wish.facet == facet) {
      some(was) if was == now => {}
      some(was) => text += "Your favorite {facet.name} was {was.label}, and is now {now.label}. "
      none => text += "Your favorite {facet.name} is now {now.label}. "
    }
  }

  if leader(choices) is some(wish) and leader(choices[..20]) != wish {
    text += "The lead has passed to {wish.label}. "
  }

  if text == "" { text = "Your favorites and the lead still stand. " }
  "{text}See {plain_turns(choices[20..])}."
}

fn expect_plain_words(pairs: [(Wish, Wish)]) {
  choices = answers(pairs.filter(((chosen, passed)) => chosen != passed))
  var expected: List<Text> = [title(choices)]
  for finding in headlines(choices) {
    expected += [prophecy(finding), "[{plain_note(choices, finding)}]"]
  }

  if choices.size > 20 { expected.push(plain_changes(choices)) }
  expected += ["A TUESDAY, TEN YEARS FROM NOW", disclaimer]
  for detail in details(choices) {
    expected.push("{detail.hour.clock}. {fiction(detail)}")
    expected.push("[{plain_note(choices, detail.finding)}]")
  }

  if not unsettled(choices).is_empty() { expected.push("WHAT YOU COULDN'T SETTLE") }
  expected += unsettled(choices).map(finding => plain_note(choices, finding))
  expected.push("YOUR CHOICES")
  expected += choices.map(
    choice => "{choice.turn}. {capitalized(choice.chosen.label)} over {choice.passed.label}"
  )
  expect transcript(choices).lines().filter(line => line != "").map(line => Text(line)) == expected
}

test "the copied words leave out no finding or choice, and count and cite each one rightly" (
  pairs: List<(Wish, Wish)>,
) {
  expect_plain_words(pairs)
}

test "after any extra choices, the copied words say what changed" (extras: List<(Wish, Wish)>) {
  expect_plain_words(sample_game + extras)
}
