// A dilemma is a run of choices that comes back round to where it began.
import ./chains { chains_from, is_chain, leads_down }
import ./choices { Choice }

pub data Dilemma { circle: List<Choice> }

pub spec fn is_circle(choices: [Choice], circle: [Choice]) -> Bool {
  not circle.is_empty() and is_chain(choices, circle, circle[0].chosen, circle[0].chosen)
}

// Whether some chain leads from the wish that `choice` gave up back to the one that it took.
pub spec fn is_contradicted(choices: [Choice], choice: Choice) -> Bool {
  leads_down(choices, choice.passed, choice.chosen)
}

// Returns a shortest circle that ends with `choice`.
fn dilemma_around(choices: [Choice], choice: Choice) -> Dilemma? {
  proved require choices.has(choice)
  claim (result is not none) == is_contradicted(choices, choice)
  claim if result is some(found) {
    is_circle(choices, found.circle) and found.circle.has(choice)
  }

  chains = chains_from(choices, choice.passed)
  way_back = try chains.get(choice.chosen)
  Dilemma { circle: way_back + [choice] }
}

// The circle that the last choice closed, if it did.
pub fn latest_dilemma(choices: [Choice]) -> Dilemma? {
  claim if result is some(found) { is_circle(choices, found.circle) }

  dilemma_around(choices, try choices.last())
}

// Circles can overlap in a great many ways, so this lists just enough of them to take in every
// choice that's part of one. It starts from the latest choice, since that's the one that closed its
// circle.
pub fn dilemmas_in(choices: [Choice]) -> List<Dilemma> {
  claim every dilemma in result { is_circle(choices, dilemma.circle) }
  claim every choice in choices {
    if is_contradicted(choices, choice) {
      any dilemma in result { dilemma.circle.has(choice) }
    }
  }

  var found = List<Dilemma>()
  for choice in reverse choices {
    if found.any(dilemma => dilemma.circle.has(choice)) { continue }
    if dilemma_around(choices, choice) is some(dilemma) { found.push(dilemma) }
  }

  found
}
