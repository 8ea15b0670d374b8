// What a choice is, and when some choices have settled a trade-off.
import json { Json }
import ./wishes { Wish }

// The fortune comes after this many choices.
pub const turn_count = 20

// After this turn, only close calls can be answered.
pub const last_open_turn = 30

// An answer that was changed back looks like any other. But later turns may have been asked while
// it stood the other way, which a session's rules have to allow for.
pub type History = never_changed | changed | changed_back
pub History is Json

// On this turn, counted from 1, the person took the day with one wish and gave up the other.
pub data Choice { turn: Int, chosen: Wish, passed: Wish, history: History = :never_changed }
  where chosen != passed

pub Choice is Json

pub fn Choice.is_changed(self) -> Bool { @history == :changed }

// The same turn, with the other day taken.
pub fn Choice.with_answer_changed(self) -> Choice {
  claim result.turn == @turn and result.chosen == @passed and result.passed == @chosen
  claim result.is_changed() == not @is_changed()

  history: History = if @is_changed() { :changed_back } else { :changed }
  Choice { turn: @turn, chosen: @passed, passed: @chosen, history }
}

pub fn Choice.weighs(self, a: Wish, b: Wish) -> Bool {
  (@chosen == a and @passed == b) or (@chosen == b and @passed == a)
}

pub fn beats(choices: [Choice], winner: Wish, loser: Wish) -> Bool {
  choices.any(choice => choice.chosen == winner and choice.passed == loser)
}

pub fn win_count(choices: [Choice], wish: Wish) -> Int {
  choices.count(choice => choice.chosen == wish)
}

pub fn loss_count(choices: [Choice], wish: Wish) -> Int {
  choices.count(choice => choice.passed == wish)
}

// Whether `upper` was chosen over `middle`, and `middle` over `lower`.
pub fn goes_between(choices: [Choice], upper: Wish, middle: Wish, lower: Wish) -> Bool {
  beats(choices, upper, middle) and beats(choices, middle, lower)
}

// One go-between is only a hint. If it counted as an answer, the question that can close a circle
// would never be asked, and nobody would ever turn out to have a dilemma.
fn is_implied(choices: [Choice], upper: Wish, lower: Wish) -> Bool {
  Wish.all.any(
    first => goes_between(choices, upper, first, lower)
      and Wish.all.any(second => second != first and goes_between(choices, upper, second, lower))
  )
}

// A trade-off is uncertain until it's answered outright, or two different go-betweens imply the
// same answer.
pub fn is_uncertain(choices: [Choice], a: Wish, b: Wish) -> Bool {
  claim result == (a != b and not is_put_above(choices, a, b) and not is_put_above(choices, b, a))
  claim if result {
    a != b and every choice in choices { not choice.weighs(a, b) }
  }

  is_answered = beats(choices, a, b) or beats(choices, b, a)
  a != b and not is_answered and not is_implied(choices, a, b) and not is_implied(choices, b, a)
}

// Leaving some choices out can't settle anything.
pub proof fn fewer_choices_settle_less(all: [Choice], fewer: [Choice], a: Wish, b: Wish) {
  require every choice in fewer { all.has(choice) }
  require is_uncertain(all, a, b)
  claim is_uncertain(fewer, a, b)
}

// Whether the choices settle a trade-off for `upper`. These two say it again without any of the
// code's helpers, so that a slip in one of those can't change the claim too.
spec fn is_put_above(choices: [Choice], upper: Wish, lower: Wish) -> Bool {
  was_chosen_over(choices, upper, lower) or any first: Wish {
    any second: Wish {
      first != second
        and was_chosen_over(choices, upper, first)
        and was_chosen_over(choices, first, lower)
        and was_chosen_over(choices, upper, second)
        and was_chosen_over(choices, second, lower)
    }
  }
}

spec fn was_chosen_over(choices: [Choice], winner: Wish, loser: Wish) -> Bool {
  any choice in choices { choice.chosen == winner and choice.passed == loser }
}
