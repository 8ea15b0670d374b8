// Which wishes the choices put above which others.
import ./chains { a_choice_is_a_chain, chains_from, chains_join, leads_down }
import ./choices { Choice, goes_between, is_uncertain, win_count }
import ./wishes { Wish }

// A chain leads from `upper` down to `lower`, and none leads back. So wishes on one circle don't
// outrank each other.
pub spec fn outranks(choices: [Choice], upper: Wish, lower: Wish) -> Bool {
  leads_down(choices, upper, lower) and not leads_down(choices, lower, upper)
}

// Whether none of `rivals` outranks `wish`.
pub spec fn is_top_among(choices: [Choice], wish: Wish, rivals: [Wish]) -> Bool {
  every rival in rivals { not outranks(choices, rival, wish) }
}

// Whether no wish at all outranks `wish`.
pub spec fn is_top(choices: [Choice], wish: Wish) -> Bool {
  every other: Wish { not outranks(choices, other, wish) }
}

// Whether one of `rivals` outranks `wish`.
pub fn is_outranked(choices: [Choice], wish: Wish, rivals: [Wish]) -> Bool {
  claim result == not is_top_among(choices, wish, rivals)

  below = chains_from(choices, wish)
  rivals.any(rival => not below.has(rival) and chains_from(choices, rival).has(wish))
}

// Climbs from `start` to each rival in turn that outranks the wish reached so far.
pub spec fn summit(choices: [Choice], start: Wish, rivals: [Wish]) -> Wish {
  rival = rivals.first() else return start
  reached = summit(choices, start, rivals[1..])
  if outranks(choices, rival, reached) { rival } else { reached }
}

// However the choices circle, climbing from a chosen wish ends at one that no rival outranks.
pub proof fn something_is_on_top(choices: [Choice], start: Wish, rivals: [Wish]) {
  require win_count(choices, start) > 0

  spec top = summit(choices, start, rivals)
  claim top == start or rivals.has(top)
  claim win_count(choices, top) > 0
  claim is_top_among(choices, top, rivals)

  if not rivals.is_empty() {
    something_is_on_top(choices, start, rivals[1..])
    outranking_carries_down(choices, rivals[0])
  }
}

proof fn outranking_carries_down(choices: [Choice], upper: Wish) {
  claim every middle: Wish {
    every lower: Wish {
      if outranks(choices, upper, middle) and outranks(choices, middle, lower) {
        outranks(choices, upper, lower)
      }
    }
  }

  prove every a: Wish {
    every b: Wish {
      every c: Wish {
        if leads_down(choices, a, b) and leads_down(choices, b, c) { leads_down(choices, a, c) }
      }
    }
  } by {
    if leads_down(choices, a, b) and leads_down(choices, b, c) { chains_join(choices, a, b, c) }
  }
}

// They're two wishes of one facet, and no chain runs between them either way.
pub spec fn are_uncompared(choices: [Choice], a: Wish, b: Wish) -> Bool {
  a != b and a.facet == b.facet and not leads_down(choices, a, b) and not leads_down(choices, b, a)
}

// The other wishes of its facet that nothing compares with `wish`, in the legend's order.
pub fn uncompared_with(choices: [Choice], wish: Wish) -> List<Wish> {
  claim every rival: Wish { result.has(rival) == are_uncompared(choices, wish, rival) }

  below = chains_from(choices, wish)
  wish.facet.wishes()
    .filter(rival => not below.has(rival) and not chains_from(choices, rival).has(wish))
}

// Whatever settles a trade-off is a chain, of one choice or two.
pub proof fn uncompared_is_uncertain(choices: [Choice], a: Wish, b: Wish) {
  claim if are_uncompared(choices, a, b) { is_uncertain(choices, a, b) }

  a_choice_is_a_chain(choices, a, b)
  a_go_between_makes_a_chain(choices, a, b)

  // The same goes for the other way round.
  a_choice_is_a_chain(choices, b, a)
  a_go_between_makes_a_chain(choices, b, a)
}

proof fn a_go_between_makes_a_chain(choices: [Choice], upper: Wish, lower: Wish) {
  claim every middle: Wish {
    if goes_between(choices, upper, middle, lower) { leads_down(choices, upper, lower) }
  }

  middle = Wish.all.first_where(wish => goes_between(choices, upper, wish, lower)) else return
  a_choice_is_a_chain(choices, upper, middle)

  // The second link starts where the first one ends.
  a_choice_is_a_chain(choices, middle, lower)
  chains_join(choices, upper, middle, lower)
}
