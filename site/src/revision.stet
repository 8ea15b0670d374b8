// What the extra choices have changed, next to the fortune of the first twenty.
import ./choices { Choice, turn_count }
import ./picks { favorites, leader }
import ./wishes { Wish }

// `was` is none if the first twenty choices, as they now stand, never chose from this facet.
// Changing an answer can bring that about.
pub data NewFavorite { was: Wish?, now: Wish }

pub data Revision { new_favorites: List<NewFavorite>, new_leader: Wish?, cited: List<Choice> }

pub fn revision_of(choices: [Choice]) -> Revision? {
  claim (result is none) == (choices.size <= turn_count)
  claim if result is some(it) { is_true_revision(choices[..turn_count], choices, it) }
  claim if result is some(it) { it.cited == choices[turn_count..] }

  if choices.size <= turn_count { return none }
  first_favorites = favorites(choices[..turn_count])
  new_favorites = favorites(choices)
    .filter(now => not first_favorites.has(now))
    .map(now => NewFavorite { was: first_favorites.first_where(it => it.facet == now.facet), now })

  lead = leader(choices)
  new_leader = if lead == leader(choices[..turn_count]) { none } else { lead }
  Revision { new_favorites, new_leader, cited: choices[turn_count..] }
}

// It tells of every change, and of nothing that stayed the same.
spec fn is_true_revision(first: [Choice], all: [Choice], revision: Revision) -> Bool {
  every wish: Wish {
    (any change in revision.new_favorites { change.now == wish })
        == (favorites(all).has(wish) and not favorites(first).has(wish))
      and (revision.new_leader == wish) == (leader(all) == wish and leader(first) != wish)
      and every change in revision.new_favorites {
        (change.was == wish) == (favorites(first).has(wish) and wish.facet == change.now.facet)
      }
  }
}
