// Chains of choices, such as "the sea over the city, and the city over slow hours".
import ./choices { Choice, beats }
import ./wishes { Wish }

// Whether each link is one of `choices`, and picks up the wish that the link before it gave up.
pub spec fn is_chain(choices: [Choice], links: [Choice], from: Wish, to: Wish) -> Bool {
  if links.is_empty() { return from == to }
  links[0].chosen == from
    and links[links.size - 1].passed == to
    and every link in links { choices.has(link) }
    and every i in 1..links.size { links[i - 1].passed == links[i].chosen }
}

pub spec fn leads_down(choices: [Choice], from: Wish, to: Wish) -> Bool {
  any links: List<Choice> { is_chain(choices, links, from, to) }
}

// Whether no choice leads from a wish that's been reached to one that hasn't.
spec fn is_closed(choices: [Choice], reached: Map<Wish, List<Choice>>) -> Bool {
  every choice in choices {
    if reached.has(choice.chosen) { reached.has(choice.passed) }
  }
}

// Whether no choice gives a shorter way to a wish than the chain that reached it.
spec fn has_no_shortcut(choices: [Choice], reached: Map<Wish, List<Choice>>) -> Bool {
  every choice in choices {
    if reached.has(choice.chosen) and reached.has(choice.passed) {
      reached[choice.passed].size <= reached[choice.chosen].size + 1
    }
  }
}

// Finds every wish that a chain leads down to from `start`, with a shortest chain to each.
pub fn chains_from(choices: [Choice], start: Wish) -> Map<Wish, List<Choice>> {
  claim result.has(start) and is_closed(choices, result)
  claim every end, links in result { is_chain(choices, links, start, end) }
  claim every end: Wish { result.has(end) == leads_down(choices, start, end) }
  claim result[start].is_empty() and has_no_shortcut(choices, result)
  claim terminates

  var chains = Map<Wish, List<Choice>>()
  chains[start] = []
  loop {
    // Each round reaches one more wish, so the search ends, and its chains stay short.
    invariant chains.size + unreached_count(Wish.all, chains) <= Wish.all.size + 1
    invariant every _, links in chains { links.size < chains.size }
    decreases unreached_count(Wish.all, chains)

    // The nearest wishes are reached first.
    invariant has_no_shortcut(choices, chains)
    invariant every choice in choices {
      if chains.has(choice.chosen) and not chains.has(choice.passed) {
        every _, links in chains { links.size <= chains[choice.chosen].size + 1 }
      }
    }

    exits = choices.filter(choice => chains.has(choice.chosen) and not chains.has(choice.passed))
    nearest = exits.min_by(choice => chains[choice.chosen].size) else break
    spec before = chains
    chains[nearest.passed] = chains[nearest.chosen] + [nearest]
    proof reaching_leaves_fewer(Wish.all, before, chains, nearest.passed)
  }

  // No choice leads out of what's been reached, so no chain does.
  prove every end: Wish {
    every links: List<Choice> {
      if is_chain(choices, links, start, end) { chains.has(end) }
    }
  } by {
    if is_chain(choices, links, start, end) { chain_is_reached(choices, chains, links, start, end) }
  }

  chains
}

spec fn unreached_count(wishes: [Wish], reached: Map<Wish, List<Choice>>) -> Int {
  wishes.count(wish => not reached.has(wish))
}

proof fn reaching_leaves_fewer(
  wishes: [Wish],
  before: Map<Wish, List<Choice>>,
  after: Map<Wish, List<Choice>>,
  found: Wish,
) {
  require every wish: Wish {
    if before.has(wish) { after.has(wish) }
  }

  require after.has(found) and not before.has(found)
  claim unreached_count(wishes, after) + Int(wishes.has(found)) <= unreached_count(wishes, before)

  if not wishes.is_empty() {
    reaching_leaves_fewer(wishes[..wishes.size - 1], before, after, found)
  }
}

proof fn chain_is_reached(
  choices: [Choice],
  reached: Map<Wish, List<Choice>>,
  links: [Choice],
  from: Wish,
  to: Wish,
) {
  require is_closed(choices, reached) and reached.has(from) and is_chain(choices, links, from, to)
  claim reached.has(to)
  claim if has_no_shortcut(choices, reached) { reached[to].size <= reached[from].size + links.size }

  if not links.is_empty() {
    chain_is_reached(choices, reached, links[1..], links[0].passed, to)
  }
}

pub proof fn a_choice_is_a_chain(choices: [Choice], from: Wish, to: Wish) {
  claim if beats(choices, from, to) { leads_down(choices, from, to) }

  prove if beats(choices, from, to) { chains_from(choices, from).has(to) }
}

// One chain can be followed by another.
pub proof fn chains_join(choices: [Choice], from: Wish, middle: Wish, to: Wish) {
  require leads_down(choices, from, middle) and leads_down(choices, middle, to)
  claim leads_down(choices, from, to)

  reached = chains_from(choices, from)
  prove every links: List<Choice> {
    if is_chain(choices, links, middle, to) { reached.has(to) }
  } by {
    chain_is_reached(choices, reached, links, middle, to)
  }
}

// No chain between two wishes is shorter than the one that's found.
pub proof fn found_chain_is_shortest(choices: [Choice], links: [Choice], from: Wish, to: Wish) {
  require is_chain(choices, links, from, to)
  claim chains_from(choices, from).get(to) is some(found) and found.size <= links.size

  chain_is_reached(choices, chains_from(choices, from), links, from, to)
}
