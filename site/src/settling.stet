// A proof that settling the close calls ends, however they're answered, and of what it leaves.
//
// A close call is between two wishes of one facet that haven't met. There are twelve such pairs at
// most, and each answer leaves one fewer.
import ./chains { leads_down }
import ./choices { Choice, beats }
import ./extras { close_calls, pair_of }
import ./picks { favorites }
import ./probe { Pair }
import ./ranks { uncompared_is_uncertain }
import ./wishes { Wish }

pub proof fn settling_ends(before: [Choice], call: Pair, answer: Choice, after: [Choice]) {
  require close_calls(before).has(call) and answer.weighs(call.left, call.right)
  require after == before + [answer]
  claim 0 <= unmet_count(after) < unmet_count(before) <= 12

  uncompared_is_uncertain(before, call.left, call.right)
  meeting_leaves_fewer(before, answer, after)
}

pub proof fn settled_favorites_are_above_their_rivals(
  choices: [Choice],
  favorite: Wish,
  rival: Wish,
) {
  require close_calls(choices).is_empty()
  require favorites(choices).has(favorite) and rival.facet == favorite.facet and rival != favorite
  claim leads_down(choices, favorite, rival)

  prove not close_calls(choices).has(pair_of(favorite, rival))
  prove favorite.facet.wishes().has(rival)
}

spec fn unmet_count(choices: [Choice]) -> Int {
  unmet_among(choices, :friends, :partner, :solitude)
    + unmet_among(choices, :sea, :city, :mountains)
    + unmet_among(choices, :craft, :care, :discovery)
    + unmet_among(choices, :slowness, :rhythm, :surprise)
}

spec fn unmet_among(choices: [Choice], a: Wish, b: Wish, c: Wish) -> Int {
  3 - Int(have_met(choices, a, b)) - Int(have_met(choices, a, c)) - Int(have_met(choices, b, c))
}

spec fn have_met(choices: [Choice], a: Wish, b: Wish) -> Bool {
  beats(choices, a, b) or beats(choices, b, a)
}

proof fn meeting_leaves_fewer(before: [Choice], answer: Choice, after: [Choice]) {
  require after == before + [answer]
  require answer.chosen.facet == answer.passed.facet
  require not have_met(before, answer.chosen, answer.passed)
  claim 0 <= unmet_count(after) < unmet_count(before) <= 12

  prove every a: Wish {
    every b: Wish {
      have_met(after, a, b) == (have_met(before, a, b) or answer.weighs(a, b))
    }
  }
}
