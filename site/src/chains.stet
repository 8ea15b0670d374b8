// Chains of choices, such as "the sea over the city, and the city over slow hours".
import ./choices { Choice }
import ./wishes { Wish }

// Whether each link is one of `choices`, and picks up the wish that the link before it gave up.
pub spec fn is_chain(choices: [Choice], links: [Choice], from: Wish, to: Wish) -> Bool {
  if links.is_empty() { return from == to }
  links[0].chosen == from
    and links[links.size - 1].passed == to
    and every link in links { choices.has(link) }
    and every i in 1..links.size { links[i - 1].passed == links[i].chosen }
}

pub spec fn leads_down(choices: [Choice], from: Wish, to: Wish) -> Bool {
  any links: List<Choice> { is_chain(choices, links, from, to) }
}

// Whether no choice leads from a wish that's been reached to one that hasn't.
pub spec fn is_closed(choices: [Choice], reached: Map<Wish, List<Choice>>) -> Bool {
  every choice in choices {
    if reached.has(choice.chosen) { reached.has(choice.passed) }
  }
}

// Finds every wish that a chain leads down to from `start`, with a shortest chain to each.
pub fn chains_from(choices: [Choice], start: Wish) -> Map<Wish, List<Choice>> {
  claim result.has(start) and is_closed(choices, result)
  claim every end, links in result { is_chain(choices, links, start, end) }

  var chains = Map<Wish, List<Choice>>()
  chains[start] = []
  loop {
    exits = choices.filter(choice => chains.has(choice.chosen) and not chains.has(choice.passed))
    nearest = exits.min_by(choice => chains[choice.chosen].size) else return chains
    chains[nearest.passed] = chains[nearest.chosen] + [nearest]
  }
}

pub proof fn chain_is_reached(
  choices: [Choice],
  reached: Map<Wish, List<Choice>>,
  links: [Choice],
  from: Wish,
  to: Wish,
) {
  require is_closed(choices, reached) and reached.has(from) and is_chain(choices, links, from, to)
  claim reached.has(to)

  if not links.is_empty() {
    chain_is_reached(choices, reached, links[1..], links[0].passed, to)
  }
}
