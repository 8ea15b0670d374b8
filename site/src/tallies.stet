// How each wish has fared. A tally holds the choices themselves, so whatever is said about a wish
// has its evidence with it.
import ./choices { Choice }
import ./wishes { Wish }

pub data Tally { wish: Wish, won: List<Choice>, lost: List<Choice> }

pub fn tally(choices: [Choice], wish: Wish) -> Tally {
  claim result.wish == wish and is_true_tally(choices, result)

  Tally {
    wish,
    won: choices.filter(choice => choice.chosen == wish),
    lost: choices.filter(choice => choice.passed == wish),
  }
}

// Whether a tally cites every choice for and against its wish, and nothing else.
pub spec fn is_true_tally(choices: [Choice], cited: Tally) -> Bool {
  cited.won.size == choices.count(choice => choice.chosen == cited.wish)
    and cited.lost.size == choices.count(choice => choice.passed == cited.wish)
    and every choice: Choice {
      cited.won.has(choice) == (choices.has(choice) and choice.chosen == cited.wish)
        and cited.lost.has(choice) == (choices.has(choice) and choice.passed == cited.wish)
    }
}

pub fn Tally.offers(self) -> Int { @won.size + @lost.size }

pub fn Tally.margin(self) -> Int { @won.size - @lost.size }

pub fn Tally.is_mostly_chosen(self) -> Bool { @margin() > 0 }

// Sorting by this puts the better record first: the wider margin, and then the more wins.
pub fn Tally.record_key(self) -> (Int, Int) { (-@margin(), -@won.size) }

// Whether its wish was never given up for another of the same facet.
pub fn Tally.held_its_facet(self) -> Bool {
  @lost.all(choice => choice.chosen.facet != @wish.facet)
}

// "Never" covers every choice that was made, and isn't withheld from anyone it's true of.
pub proof fn never_means_never(choices: [Choice], cited: Tally) {
  require is_true_tally(choices, cited)
  claim cited.held_its_facet() == every choice in choices {
    if choice.passed == cited.wish { choice.chosen.facet != choice.passed.facet }
  }
}

// How often `wish` was given up for one of `rivals`.
pub fn defeats(choices: [Choice], wish: Wish, rivals: [Wish]) -> Int {
  choices.count(choice => choice.passed == wish and rivals.has(choice.chosen))
}
