// Picks the wishes that a fortune is built on: each facet's favorite, the lead and the title's
// subject.
import ./choices { Choice, loss_count, win_count }
import ./ranks { is_outranked, is_top, is_top_among, something_is_on_top, summit }
import ./tallies { defeats, tally }
import ./wishes { Facet, Wish }

// No other wish of its facet outranks a favorite. Nor does any wish at all, unless that's so of
// every wish that was chosen in the facet.
spec fn may_be_favorite(choices: [Choice], wish: Wish) -> Bool {
  win_count(choices, wish) > 0
    and is_top_among(choices, wish, wish.facet.wishes())
    and every other in wish.facet.wishes() {
      if win_count(choices, other) > 0 and is_top(choices, other) { is_top(choices, wish) }
    }
}

// Each facet's favorite, leaving out a facet in which nothing was ever chosen.
pub fn favorites(choices: [Choice]) -> List<Wish> {
  claim every wish in result { may_be_favorite(choices, wish) }
  claim every facet: Facet {
    if favorite_in(choices, facet) is some(wish) { result.has(wish) }
  }

  claim every choice in choices {
    any wish in result { wish.facet == choice.chosen.facet }
  }

  // No facet has two.
  claim every a in result {
    every b in result { a.facet != b.facet or a == b }
  }

  Facet.all.filter_map(facet => favorite_in(choices, facet))
}

pub fn favorite_in(choices: [Choice], facet: Facet) -> Wish? {
  claim (result is none) == every choice in choices { choice.chosen.facet != facet }
  claim if result is some(wish) { wish.facet == facet and may_be_favorite(choices, wish) }

  favorite_among(choices, on_top(choices, facet.wishes()))
    else favorite_among(choices, facet.wishes())
}

// Those of `wishes` that no wish at all outranks.
fn on_top(choices: [Choice], wishes: [Wish]) -> List<Wish> {
  claim every wish: Wish {
    result.has(wish) == (wishes.has(wish) and is_top(choices, wish))
  }

  wishes.filter(wish => not is_outranked(choices, wish, Wish.all))
}

// The favorite of the favorites. It's none only before the first choice.
pub fn leader(choices: [Choice]) -> Wish? {
  claim (result is none) == choices.is_empty()
  claim if result is some(wish) { favorites(choices).has(wish) and is_top(choices, wish) }

  // A wish that wasn't mostly chosen never leads while one that was could.
  claim every other in favorites(choices) {
    if is_top(choices, other) and was_mostly_chosen(choices, other) {
      result is some(wish) and was_mostly_chosen(choices, wish)
    }
  }

  proof some_favorite_is_on_top(choices)
  leader_among(choices, on_top(choices, favorites(choices)))
}

// Some chosen wish is on top, and so its facet's favorite is too.
proof fn some_favorite_is_on_top(choices: [Choice]) {
  claim choices.is_empty() or any wish in favorites(choices) { is_top(choices, wish) }

  if not choices.is_empty() {
    something_is_on_top(choices, choices[0].chosen, Wish.all)
    top = summit(choices, choices[0].chosen, Wish.all)
    prove is_top(choices, top) and top.facet.wishes().has(top)
  }
}

// What a title is about: the leading wish, or if that's a place, the best of the other favorites.
pub fn subject(choices: [Choice]) -> Wish? {
  spec others = favorites(choices).filter(wish => wish.facet != :place)
  claim (result is none) == others.is_empty()
  claim if result is some(wish) { others.has(wish) and is_top_among(choices, wish, others) }
  claim if leader(choices) is some(wish) and wish.facet != :place { result == wish }
  claim if leader(choices) is some(place) and place.facet == :place {
    every other in others {
      if is_top_among(choices, other, others) and was_mostly_chosen(choices, other) {
        result is some(wish) and was_mostly_chosen(choices, wish)
      }
    }
  }

  // Every favorite was chosen, so there's a pick unless there are no others.
  prove if not others.is_empty() {
    favorites(choices).has(others[0]) and win_count(choices, others[0]) > 0
  }

  match leader(choices) {
    some(wish) if wish.facet != :place => wish
    else => leader_among(choices, favorites(choices).filter(wish => wish.facet != :place))
  }
}

// Of the rivals that were ever chosen, and that no other rival outranks, picks the one that lost
// least often to the others. What the person said head to head comes first, and only then how each
// wish did against the rest.
fn favorite_among(choices: [Choice], rivals: [Wish]) -> Wish? {
  claim (result is none) == every wish in rivals { win_count(choices, wish) == 0 }
  claim if result is some(favorite) {
    rivals.has(favorite)
      and win_count(choices, favorite) > 0
      and is_top_among(choices, favorite, rivals)
      and every wish in rivals {
        if win_count(choices, wish) > 0 and is_top_among(choices, wish, rivals) {
          defeats(choices, favorite, rivals) <= defeats(choices, wish, rivals)
        }
      }
  }

  unbeaten_among(choices, rivals).min_by(wish => placing(choices, wish, rivals))
}

// Picks as `favorite_among` does, except that a wish with more wins than losses comes before one
// without.
fn leader_among(choices: [Choice], rivals: [Wish]) -> Wish? {
  claim (result is none) == every wish in rivals { win_count(choices, wish) == 0 }
  claim if result is some(leader) {
    rivals.has(leader)
      and win_count(choices, leader) > 0
      and is_top_among(choices, leader, rivals)
      and every wish in rivals {
        if win_count(choices, wish) > 0 and is_top_among(choices, wish, rivals) {
          if was_mostly_chosen(choices, wish) == was_mostly_chosen(choices, leader) {
            defeats(choices, leader, rivals) <= defeats(choices, wish, rivals)
          } else {
            was_mostly_chosen(choices, leader)
          }
        }
      }
  }

  unbeaten_among(choices, rivals)
    .min_by(wish => (not tally(choices, wish).is_mostly_chosen(), placing(choices, wish, rivals)))
}

spec fn was_mostly_chosen(choices: [Choice], wish: Wish) -> Bool {
  win_count(choices, wish) > loss_count(choices, wish)
}

// The rivals that were ever chosen, and that no other rival outranks.
pub fn unbeaten_among(choices: [Choice], rivals: [Wish]) -> List<Wish> {
  claim result.is_empty() == every wish in rivals { win_count(choices, wish) == 0 }
  claim every wish: Wish {
    result.has(wish)
      == (rivals.has(wish) and win_count(choices, wish) > 0 and is_top_among(choices, wish, rivals))
  }

  if rivals.first_where(wish => win_count(choices, wish) > 0) is some(start) {
    proof something_is_on_top(choices, start, rivals)
  }

  rivals.filter(wish => win_count(choices, wish) > 0 and not is_outranked(choices, wish, rivals))
}

// The lowest placing is the best.
fn placing(choices: [Choice], wish: Wish, rivals: [Wish]) -> (Int, (Int, Int)) {
  (defeats(choices, wish, rivals), tally(choices, wish).record_key())
}
