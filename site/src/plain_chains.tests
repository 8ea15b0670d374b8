// A slow, plain model of chains, for other models to build on. It shares no code with chains.stet.
import ./choices { Choice }
import ./wishes { Wish }

// Every (upper, lower) pair that a chain of choices joins.
pub fn plain_chains(choices: [Choice]) -> Set<(Wish, Wish)> {
  var joined = Set.of(choices.map(choice => (choice.chosen, choice.passed)))
  for middle in Wish.all {
    for upper in Wish.all {
      for lower in Wish.all {
        if joined.has((upper, middle)) and joined.has((middle, lower)) {
          joined.add((upper, lower))
        }
      }
    }
  }

  joined
}

// The other wishes of its facet that no chain joins to `wish`.
pub fn plain_uncompared(choices: [Choice], wish: Wish) -> List<Wish> {
  joined = plain_chains(choices)
  Wish.all
    .filter(other => other != wish and other.facet == wish.facet)
    .filter(other => not joined.has((wish, other)) and not joined.has((other, wish)))
}
