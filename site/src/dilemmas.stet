// A dilemma is a run of choices that comes back round to where it began.
import ./chains { chains_from, is_chain, leads_down }
import ./choices { Choice }
import ./wishes { Wish }

pub data Dilemma { circle: List<Choice> }

pub spec fn is_circle(choices: [Choice], circle: [Choice]) -> Bool {
  not circle.is_empty() and is_chain(choices, circle, circle[0].chosen, circle[0].chosen)
}

// Whether some chain leads from the wish that `choice` gave up back to the one that it took.
pub spec fn is_contradicted(choices: [Choice], choice: Choice) -> Bool {
  leads_down(choices, choice.passed, choice.chosen)
}

pub spec fn has_circle(choices: [Choice]) -> Bool {
  any choice in choices { is_contradicted(choices, choice) }
}

// Returns a shortest circle that ends with `choice`.
fn dilemma_around(choices: [Choice], choice: Choice) -> Dilemma? {
  proved require choices.has(choice)
  claim (result is not none) == is_contradicted(choices, choice)
  claim if result is some(found) {
    is_circle(choices, found.circle) and found.circle.has(choice) and found.circle.last() == choice
  }

  chains = chains_from(choices, choice.passed)
  way_back = try chains.get(choice.chosen)
  Dilemma { circle: way_back + [choice] }
}

// The circle that the last choice closed, if it did.
pub fn latest_dilemma(choices: [Choice]) -> Dilemma? {
  claim (result is not none) == (choices.last() is some(last) and is_contradicted(choices, last))
  claim if result is some(found) {
    is_circle(choices, found.circle) and found.circle.last() == choices.last()
  }

  dilemma_around(choices, try choices.last())
}

// Circles can overlap in a great many ways, so this lists just enough of them to take in every
// choice that's part of one. It starts from the latest choice, since that's the one that closed its
// circle.
pub fn dilemmas_in(choices: [Choice]) -> List<Dilemma> {
  claim result.is_empty() == not has_circle(choices)
  claim every dilemma in result { is_circle(choices, dilemma.circle) }
  claim every choice in choices {
    if is_contradicted(choices, choice) {
      any dilemma in result { dilemma.circle.has(choice) }
    }
  }

  // No circle is listed twice, even from another starting point: each has a choice that's new.
  claim every later, dilemma in result {
    any choice in dilemma.circle {
      every earlier in 0..later { not result[earlier].circle.has(choice) }
    }
  }

  var found = List<Dilemma>()
  for choice in reverse choices {
    if found.any(dilemma => dilemma.circle.has(choice)) { continue }
    if dilemma_around(choices, choice) is some(dilemma) { found.push(dilemma) }
  }

  found
}

// Someone whose choices all fit one order is never told that they go round in a circle.
pub proof fn one_order_has_no_dilemma(choices: [Choice], heights: Map<Wish, Int>) {
  require fits_order(choices, heights)
  claim latest_dilemma(choices) is none and dilemmas_in(choices).is_empty()

  if latest_dilemma(choices) is some(found) { chain_descends(choices, heights, found.circle) }
  if dilemmas_in(choices).first() is some(found) { chain_descends(choices, heights, found.circle) }
}

spec fn fits_order(choices: [Choice], heights: Map<Wish, Int>) -> Bool {
  (every wish: Wish { heights.has(wish) })
    and every choice in choices { heights[choice.chosen] > heights[choice.passed] }
}

proof fn chain_descends(choices: [Choice], heights: Map<Wish, Int>, links: [Choice]) {
  require fits_order(choices, heights) and not links.is_empty()
  require is_chain(choices, links, links[0].chosen, links[links.size - 1].passed)
  claim heights[links[0].chosen] > heights[links[links.size - 1].passed]

  if links.size > 1 { chain_descends(choices, heights, links[1..]) }
}
