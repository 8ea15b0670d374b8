// A proof that no run of answers, however decisive, settles everything before the last turn.
//
// Two go-betweens take two wins, so among wishes that won once at most, every trade-off has to be
// answered outright. With everything settled, there's then room for just one wish with no wins, and
// three with fewer than two. The twelve would have twenty wins between them.
import ./choices { Choice, beats, is_uncertain, turn_count, win_count }
import ./wishes { Wish }

pub proof fn something_is_uncertain(choices: [Choice]) {
  require choices.size < turn_count
  claim not is_all_settled(choices)

  if is_all_settled(choices) {
    each_choice_is_one_win(choices)
    at_most_one_never_won(choices)
    at_most_three_seldom_won(choices)
    wins_add_up(choices, Wish.all)
  }
}

pub spec fn is_all_settled(choices: [Choice]) -> Bool {
  every a: Wish {
    every b: Wish { not is_uncertain(choices, a, b) }
  }
}

proof fn at_most_one_never_won(choices: [Choice]) {
  require is_all_settled(choices)
  claim Wish.all.count(wish => win_count(choices, wish) == 0) <= 1

  few = Wish.all.filter(wish => win_count(choices, wish) == 0)
  if few.size > 1 { seldom_winners_have_met(choices, few[0], few[1]) }
}

// Four wishes make six trade-offs, which is more than their four wins could answer.
proof fn at_most_three_seldom_won(choices: [Choice]) {
  require is_all_settled(choices)
  claim Wish.all.count(wish => win_count(choices, wish) <= 1) <= 3

  few = Wish.all.filter(wish => win_count(choices, wish) <= 1)
  if few.size > 3 {
    seldom_winners_have_met(choices, few[0], few[1])
    seldom_winners_have_met(choices, few[0], few[2])
    seldom_winners_have_met(choices, few[0], few[3])
    seldom_winners_have_met(choices, few[1], few[2])
    seldom_winners_have_met(choices, few[1], few[3])
    seldom_winners_have_met(choices, few[2], few[3])
  }
}

proof fn seldom_winners_have_met(choices: [Choice], a: Wish, b: Wish) {
  require is_all_settled(choices)
  require a != b and win_count(choices, a) <= 1 and win_count(choices, b) <= 1
  claim beats(choices, a, b) or beats(choices, b, a)
  claim beats_one_at_most(choices, a) and beats_one_at_most(choices, b)

  one_win_beats_one_wish(choices, a)
  one_win_beats_one_wish(choices, b)
  prove not is_uncertain(choices, a, b)
}

spec fn beats_one_at_most(choices: [Choice], winner: Wish) -> Bool {
  every a: Wish {
    every b: Wish {
      if beats(choices, winner, a) and beats(choices, winner, b) { a == b }
    }
  }
}

proof fn one_win_beats_one_wish(choices: [Choice], winner: Wish) {
  require win_count(choices, winner) <= 1
  claim beats_one_at_most(choices, winner)

  if choices.size > 0 { one_win_beats_one_wish(choices[..choices.size - 1], winner) }
}

proof fn each_choice_is_one_win(choices: [Choice]) {
  claim Wish.all.sum(wish => win_count(choices, wish)) == choices.size

  if choices.size > 0 { each_choice_is_one_win(choices[..choices.size - 1]) }
}

// Each wish has two wins, less one if it seldom won, and less another if it never did.
proof fn wins_add_up(choices: [Choice], wishes: [Wish]) {
  claim wishes.sum(wish => win_count(choices, wish))
    >= 2 * wishes.size
      - wishes.count(wish => win_count(choices, wish) <= 1)
      - wishes.count(wish => win_count(choices, wish) == 0)

  if wishes.size > 0 { wins_add_up(choices, wishes[..wishes.size - 1]) }
}
