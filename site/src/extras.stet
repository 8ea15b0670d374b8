// The pairs that someone can ask for once they have their fortune.
import ./choices { Choice, is_uncertain, last_open_turn, turn_count }
import ./open_questions { open_pairs }
import ./picks { favorites }
import ./probe { Pair }
import ./ranks { are_uncompared, uncompared_is_uncertain, uncompared_with }
import ./wishes { Wish }

// The wish that the legend lists first is on the left, as it is in an open question. So a pair has
// the same sides however it comes to be asked.
pub fn pair_of(a: Wish, b: Wish) -> Pair {
  if Int(a) < Int(b) { Pair { left: a, right: b } } else { Pair { left: b, right: a } }
}

// One is its facet's favorite, and nothing compares it with the other.
pub spec fn is_close_call(choices: [Choice], a: Wish, b: Wish) -> Bool {
  are_uncompared(choices, a, b) and (favorites(choices).has(a) or favorites(choices).has(b))
}

// They go by the legend's order of facets, and then of rivals.
pub fn close_calls(choices: [Choice]) -> List<Pair> {
  claim every pair: Pair {
    result.has(pair)
      == (Int(pair.left) < Int(pair.right) and is_close_call(choices, pair.left, pair.right))
  }

  favorites(choices).flat_map(favorite => close_calls_of(choices, favorite))
}

fn close_calls_of(choices: [Choice], favorite: Wish) -> List<Pair> {
  claim every pair: Pair {
    result.has(pair)
      == (Int(pair.left) < Int(pair.right)
        and are_uncompared(choices, pair.left, pair.right)
        and (pair.left == favorite or pair.right == favorite))
  }

  uncompared_with(choices, favorite).map(rival => pair_of(favorite, rival))
}

pub fn takes_open_questions(choices: [Choice]) -> Bool { choices.size < last_open_turn }

pub fn can_ask(choices: [Choice], pair: Pair) -> Bool {
  claim if result { is_uncertain(choices, pair.left, pair.right) }
  claim result
    == (choices.size >= 20
      and Int(pair.left) < Int(pair.right)
      and (is_close_call(choices, pair.left, pair.right)
        or (choices.size < 30 and open_pairs(choices).has(pair))))

  proof uncompared_is_uncertain(choices, pair.left, pair.right)
  if choices.size < turn_count { return false }
  close_calls(choices).has(pair)
    or (takes_open_questions(choices) and open_pairs(choices).has(pair))
}
