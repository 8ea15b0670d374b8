// One person's run of choices. Other files can't write its fields, and saved text that breaks its
// claims isn't loaded, so they hold for every session that the page ever has.
import json { Json }
import ./choices { Choice, fewer_choices_settle_less, is_uncertain, last_open_turn, turn_count }
import ./extras { can_ask, close_calls, is_close_call, pair_of }
import ./probe { Pair, next_pair }
import ./wishes { Wish }

pub type Session { pub readonly seed: u32, pub readonly choices: List<Choice> }
  claim every i, choice in @choices { choice.turn == i + 1 }
  // A close call stays within one facet. This says no more than that, so that a change to how
  // favorites are picked can't lose anyone's game.
  claim every i, choice in @choices {
    i < last_open_turn or choice.chosen.facet == choice.passed.facet
  }
  // Each choice answered something that the ones before it had left uncertain. Any that were ever
  // changed are left out, since they may have stood the other way at the time.
  // allow(slow-guard): There are only 66 pairs to be uncertain about.
  claim every i, choice in @choices {
    is_uncertain(never_changed(@choices[..i]), choice.chosen, choice.passed)
  }
  // No two wishes meet twice, even with their sides swapped.
  // allow(slow-guard): There are only 66 pairs to be uncertain about.
  claim every later, choice in @choices {
    every earlier in 0..later { not @choices[earlier].weighs(choice.chosen, choice.passed) }
  }

pub Session is Json

fn never_changed(choices: [Choice]) -> List<Choice> {
  choices.filter(choice => choice.history == :never_changed)
}

pub fn Session.new(seed: u32) -> Session {
  claim result.seed == seed and result.choices.is_empty()

  Session { seed, choices: [] }
}

// The pair to show now, or none for the fortune. From twenty choices on, there's one only if it was
// asked for, and still can be.
pub fn Session.pair(self, asked: Pair? = none) -> Pair? {
  claim never panics
  claim terminates
  claim if @choices.size < turn_count {
    result is not none
  } else {
    result == if asked is some(extra) and can_ask(@choices, extra) { asked } else { none }
  }

  claim if result is some(pair) {
    is_uncertain(@choices, pair.left, pair.right)
      and every choice in @choices { not choice.weighs(pair.left, pair.right) }
  }

  if @choices.size < turn_count { return next_pair(@choices, @seed) }
  if can_ask(@choices, try asked) { asked } else { none }
}

// All that the page can do to a session.
pub type Move =
  | choose(chosen: Wish, passed: Wish)
  | take_back
  | change_answer(seen: Choice)
  | start_over(seed: u32)

// What a move leaves for the page to show.
pub data Outcome {
  // The extra pair to ask next.
  extra: Pair? = none,
  // A choice that was taken back, and whose pair isn't the one that's now on offer.
  not_asked_again: Choice? = none,
}

// Each move's rule is a spec function below, just above the method that makes the move.
pub fn Session.apply(edit self, move: Move) -> Outcome {
  claim match move {
    :choose(chosen, passed) => did_choose(old self, chosen, passed, self, result)
    :take_back => did_take_back(old self, self, result)
    :change_answer(seen) => did_change_answer(old self, seen, self) and result == Outcome {}
    :start_over(seed) => @seed == seed and @choices.is_empty() and result == Outcome {}
  }

  // Short of starting over, no turn goes without being asked again or reported.
  claim move is :start_over(_) or every i, choice in old @choices {
    i < @choices.size
      or is_asked_again(self, result.extra, choice)
      or result.not_asked_again == choice
  }

  match move {
    :choose(chosen, passed) => return @choose(chosen, passed)
    :take_back => return @take_back()
    :change_answer(seen) => @change_answer(seen)
    :start_over(seed) => self = Session(seed)
  }

  Outcome {}
}

spec fn is_on_offer(session: Session, a: Wish, b: Wish) -> Bool {
  session.pair(asked: pair_of(a, b)) is some(pair)
    and (pair == Pair { left: a, right: b } or pair == Pair { left: b, right: a })
}

// A choice is added only if its pair is on offer. After a close call, the next one is asked.
spec fn did_choose(
  before: Session,
  chosen: Wish,
  passed: Wish,
  after: Session,
  outcome: Outcome,
) -> Bool {
  earlier = before.choices
  was_close_call = earlier.size >= turn_count and is_close_call(earlier, chosen, passed)
  after.seed == before.seed
    and outcome
      == Outcome { extra: if was_close_call { close_calls(after.choices).first() } else { none } }
    and if is_on_offer(before, chosen, passed) {
      after.choices == earlier + [Choice { turn: earlier.size + 1, chosen, passed }]
    } else {
      after.choices == earlier
    }
}

// The caller names both wishes, so that a press on a pair that has since been answered, perhaps in
// another tab, can't count for a pair that the person hasn't seen.
fn Session.choose(edit self, chosen: Wish, passed: Wish) -> Outcome {
  claim did_choose(old self, chosen, passed, self, result)

  is_settling = @choices.size >= turn_count and close_calls(@choices).has(pair_of(chosen, passed))
  @add_if_on_offer(chosen, passed)
  Outcome { extra: if is_settling { close_calls(@choices).first() } else { none } }
}

fn Session.add_if_on_offer(edit self, chosen: Wish, passed: Wish) {
  pair = @pair(asked: pair_of(chosen, passed)) else return
  if chosen == passed { return }
  choice = Choice { turn: @choices.size + 1, chosen, passed }
  if not choice.weighs(pair.left, pair.right) { return }
  proof fewer_choices_settle_less(@choices, never_changed(@choices), chosen, passed)
  @choices.push(choice)
}

spec fn is_asked_again(session: Session, extra: Pair?, choice: Choice) -> Bool {
  session.pair(asked: extra) is some(pair) and choice.weighs(pair.left, pair.right)
}

// The last choice goes, and if it was an extra one, its pair is asked for. It's reported unless
// that pair is then on offer.
spec fn did_take_back(before: Session, after: Session, outcome: Outcome) -> Bool {
  earlier = before.choices
  after.seed == before.seed
    and after.choices == earlier[..max(0, earlier.size - 1)]
    and match earlier.last() {
      none => outcome == Outcome {}
      some(last) => outcome == Outcome {
        extra: if earlier.size > turn_count { pair_of(last.chosen, last.passed) } else { none },
        not_asked_again: if is_asked_again(after, outcome.extra, last) { none } else { last },
      }
    }
}

fn Session.take_back(edit self) -> Outcome {
  claim did_take_back(old self, self, result)

  last = @choices.pop() else return Outcome {}
  extra = if last.turn > turn_count { some(pair_of(last.chosen, last.passed)) } else { none }
  is_back = @pair(asked: extra) is some(pair) and last.weighs(pair.left, pair.right)
  Outcome { extra, not_asked_again: if is_back { none } else { last } }
}

// That turn alone changes, and only if there's a fortune and `seen` is still one of its choices.
spec fn did_change_answer(before: Session, seen: Choice, after: Session) -> Bool {
  earlier = before.choices
  after.seed == before.seed
    and if earlier.size >= turn_count and earlier.has(seen) {
      after.choices.size == earlier.size and every i, choice in earlier {
        after.choices[i]
          == if choice.turn == seen.turn { seen.with_answer_changed() } else { choice }
      }
    } else {
      after.choices == earlier
    }
}

// The caller gives the whole choice, so that a press on a turn that has since been changed or taken
// back, perhaps in another tab, can't change an answer that the person hasn't seen.
fn Session.change_answer(edit self, seen: Choice) {
  claim did_change_answer(old self, seen, self)

  // Nobody loses a turn, or finds that another answer has moved. The rule implies this today, but
  // it's said without the rule or its helpers, so that a mistake in those would be caught.
  claim @choices.size == old @choices.size and every i, choice in old @choices {
    @choices[i].weighs(choice.chosen, choice.passed) and (choice == seen or @choices[i] == choice)
  }

  if @choices.size < turn_count { return }
  at = @choices.find(seen) else return
  spec before = @choices
  @choices[at] = seen.with_answer_changed()
  prove every i, choice in @choices {
    is_uncertain(never_changed(@choices[..i]), choice.chosen, choice.passed)
  } by {
    fewer_choices_settle_less(
      never_changed(before[..i]),
      never_changed(@choices[..i]),
      choice.chosen,
      choice.passed,
    )
  }
}
