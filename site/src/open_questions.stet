// Finds the trade-offs between chosen wishes that are still uncertain, and matter most.
import ./choices { Choice, is_uncertain, loss_count, win_count }
import ./findings { Finding, is_borne_out }
import ./probe { Pair, hint_for, uncertain_pairs }
import ./tallies { tally }
import ./wishes { Wish }

const open_questions_shown = 2

// Whether the trade-off between some two chosen wishes is still uncertain.
pub spec fn has_open_question(choices: [Choice]) -> Bool {
  any a: Wish {
    any b: Wish {
      win_count(choices, a) > 0 and win_count(choices, b) > 0 and is_uncertain(choices, a, b)
    }
  }
}

pub fn open_questions(choices: [Choice]) -> List<Finding> {
  claim every finding in result { is_borne_out(choices, finding) }
  claim every finding in result { finding is :left_open(_, _) }
  claim result.is_empty() == not has_open_question(choices)

  open_pairs(choices)
    .map(pair => Finding.left_open(tally(choices, pair.left), tally(choices, pair.right)))
}

// A question matters most when no chain hints at its answer, and even its weaker wish did well.
pub fn open_pairs(choices: [Choice]) -> List<Pair> {
  var pairs = uncertain_pairs(choices).filter(
    pair => Int(pair.left) < Int(pair.right)
      and win_count(choices, pair.left) > 0
      and win_count(choices, pair.right) > 0
  )
  pairs.sort_by(
    pair => (
      not hint_for(choices, pair).is_empty(),
      -min(margin(choices, pair.left), margin(choices, pair.right)),
    )
  )
  pairs.truncate(open_questions_shown)
  pairs
}

fn margin(choices: [Choice], wish: Wish) -> Int {
  claim result == win_count(choices, wish) - loss_count(choices, wish)

  tally(choices, wish).margin()
}
