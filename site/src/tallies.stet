// How each wish has fared. A tally holds the choices themselves, so whatever is said about a wish
// has its evidence with it.
import ./choices { Choice, loss_count, win_count }
import ./ranks { is_outranked, is_top_among, something_is_on_top }
import ./wishes { Wish }

pub data Tally { wish: Wish, won: List<Choice>, lost: List<Choice> }

pub fn tally(choices: [Choice], wish: Wish) -> Tally {
  claim result.wish == wish and is_true_tally(choices, result)

  Tally {
    wish,
    won: choices.filter(choice => choice.chosen == wish),
    lost: choices.filter(choice => choice.passed == wish),
  }
}

// Whether a tally cites every choice for and against its wish, and nothing else.
pub spec fn is_true_tally(choices: [Choice], cited: Tally) -> Bool {
  cited.won.size == choices.count(choice => choice.chosen == cited.wish)
    and cited.lost.size == choices.count(choice => choice.passed == cited.wish)
    and every choice: Choice {
      cited.won.has(choice) == (choices.has(choice) and choice.chosen == cited.wish)
        and cited.lost.has(choice) == (choices.has(choice) and choice.passed == cited.wish)
    }
}

pub fn Tally.offers(self) -> Int { @won.size + @lost.size }

pub fn Tally.margin(self) -> Int { @won.size - @lost.size }

// Whether its wish was never given up for another of the same facet.
pub fn Tally.held_its_facet(self) -> Bool {
  @lost.all(choice => choice.chosen.facet != @wish.facet)
}

// "Never" covers every choice that was made, and isn't withheld from anyone it's true of.
pub proof fn never_means_never(choices: [Choice], cited: Tally) {
  require is_true_tally(choices, cited)
  claim cited.held_its_facet() == every choice in choices {
    if choice.passed == cited.wish { choice.chosen.facet != choice.passed.facet }
  }
}

// How often `wish` was given up for one of `rivals`.
pub fn defeats(choices: [Choice], wish: Wish, rivals: [Wish]) -> Int {
  choices.count(choice => choice.passed == wish and rivals.has(choice.chosen))
}

// Of the rivals that were ever chosen, and that no other rival outranks, picks the one that lost
// least often to the others. What the person said head to head comes first, and only then how each
// wish did against the rest.
pub fn favorite_among(choices: [Choice], rivals: [Wish]) -> Wish? {
  claim (result is none) == every wish in rivals { win_count(choices, wish) == 0 }
  claim if result is some(favorite) {
    rivals.has(favorite)
      and win_count(choices, favorite) > 0
      and is_top_among(choices, favorite, rivals)
      and every wish in rivals {
        if win_count(choices, wish) > 0 and is_top_among(choices, wish, rivals) {
          defeats(choices, favorite, rivals) <= defeats(choices, wish, rivals)
        }
      }
  }

  unbeaten_among(choices, rivals).min_by(wish => placing(choices, wish, rivals))
}

// Picks as `favorite_among` does, except that a wish with more wins than losses comes before one
// without.
pub fn leader_among(choices: [Choice], rivals: [Wish]) -> Wish? {
  claim (result is none) == every wish in rivals { win_count(choices, wish) == 0 }
  claim if result is some(leader) {
    rivals.has(leader)
      and win_count(choices, leader) > 0
      and is_top_among(choices, leader, rivals)
      and every wish in rivals {
        if win_count(choices, wish) > 0 and is_top_among(choices, wish, rivals) {
          if was_mostly_chosen(choices, wish) == was_mostly_chosen(choices, leader) {
            defeats(choices, leader, rivals) <= defeats(choices, wish, rivals)
          } else {
            was_mostly_chosen(choices, leader)
          }
        }
      }
  }

  unbeaten_among(choices, rivals)
    .min_by(wish => (tally(choices, wish).margin() <= 0, placing(choices, wish, rivals)))
}

pub spec fn was_mostly_chosen(choices: [Choice], wish: Wish) -> Bool {
  win_count(choices, wish) > loss_count(choices, wish)
}

// The rivals that were ever chosen, and that no other rival outranks.
pub fn unbeaten_among(choices: [Choice], rivals: [Wish]) -> List<Wish> {
  claim result.is_empty() == every wish in rivals { win_count(choices, wish) == 0 }
  claim every wish: Wish {
    result.has(wish)
      == (rivals.has(wish) and win_count(choices, wish) > 0 and is_top_among(choices, wish, rivals))
  }

  if rivals.first_where(wish => win_count(choices, wish) > 0) is some(start) {
    proof something_is_on_top(choices, start, rivals)
  }

  rivals.filter(wish => win_count(choices, wish) > 0 and not is_outranked(choices, wish, rivals))
}

// The lowest placing is the best.
fn placing(choices: [Choice], wish: Wish, rivals: [Wish]) -> (Int, Int, Int) {
  (defeats(choices, wish, rivals), -tally(choices, wish).margin(), -win_count(choices, wish))
}
