// One person's run of choices. Other files can't write its fields, and saved text that breaks its
// claims isn't loaded, so they hold for every session that the page ever has.
import json { Json }
import ./choices { Choice, fewer_choices_settle_less, is_uncertain, last_open_turn, turn_count }
import ./extras { can_ask, close_calls, is_close_call, pair_of }
import ./probe { Pair, next_pair }
import ./wishes { Wish }

pub type Session { pub readonly seed: u32, pub readonly choices: List<Choice> }
  claim every i, choice in @choices { choice.turn == i + 1 }
  // A close call stays within one facet. This says no more than that, so that a change to how
  // favorites are picked can't lose anyone's game.
  claim every i, choice in @choices {
    i < last_open_turn or choice.chosen.facet == choice.passed.facet
  }
  // Each choice answered something that the ones before it had left uncertain. Any that were ever
  // changed are left out, since they may have stood the other way at the time.
  // allow(slow-guard): There are only 66 pairs to be uncertain about.
  claim every i, choice in @choices {
    is_uncertain(never_changed(@choices[..i]), choice.chosen, choice.passed)
  }
  // No two wishes meet twice, even with their sides swapped.
  // allow(slow-guard): There are only 66 pairs to be uncertain about.
  claim every later, choice in @choices {
    every earlier in 0..later { not @choices[earlier].weighs(choice.chosen, choice.passed) }
  }

pub Session is Json

fn never_changed(choices: [Choice]) -> List<Choice> {
  choices.filter(choice => choice.history == :never_changed)
}

pub fn Session.new(seed: u32) -> Session {
  claim result.seed == seed and result.choices.is_empty()

  Session { seed, choices: [] }
}

// The pair to show now, or none for the fortune. From twenty choices on, there's one only if it was
// asked for, and still can be.
pub fn Session.pair(self, asked: Pair? = none) -> Pair? {
  claim never panics
  claim terminates
  claim if @choices.size < turn_count {
    result is not none
  } else {
    result == if asked is some(extra) and can_ask(@choices, extra) { asked } else { none }
  }

  claim if result is some(pair) {
    is_uncertain(@choices, pair.left, pair.right)
      and every choice in @choices { not choice.weighs(pair.left, pair.right) }
  }

  if @choices.size < turn_count { return next_pair(@choices, @seed) }
  if can_ask(@choices, try asked) { asked } else { none }
}

spec fn is_on_offer(session: Session, a: Wish, b: Wish) -> Bool {
  session.pair(asked: pair_of(a, b)) is some(pair)
    and (pair == Pair { left: a, right: b } or pair == Pair { left: b, right: a })
}

// The caller names both wishes, so that a press on a pair that has since been answered, perhaps in
// another tab, can't count for a pair that the person hasn't seen.
pub fn Session.choose(edit self, chosen: Wish, passed: Wish) {
  claim @seed == old @seed
  claim if is_on_offer(old self, chosen, passed) {
    @choices == old @choices + [Choice { turn: old @choices.size + 1, chosen, passed }]
  } else {
    @choices == old @choices
  }

  pair = @pair(asked: pair_of(chosen, passed)) else return
  if chosen == passed { return }
  choice = Choice { turn: @choices.size + 1, chosen, passed }
  if not choice.weighs(pair.left, pair.right) { return }
  proof fewer_choices_settle_less(@choices, never_changed(@choices), chosen, passed)
  @choices.push(choice)
}

pub fn Session.take_back(edit self) {
  claim @seed == old @seed
  claim @choices == (old @choices)[..max(0, old @choices.size - 1)]

  _ = @choices.pop()
}

// There's a fortune, and `seen` is still one of its choices.
spec fn can_change(choices: [Choice], seen: Choice) -> Bool {
  choices.size >= turn_count and choices.has(seen)
}

spec fn is_changed_alone(before: [Choice], seen: Choice, after: [Choice]) -> Bool {
  after.size == before.size and every i, choice in before {
    after[i] == if choice.turn == seen.turn { seen.with_answer_changed() } else { choice }
  }
}

// The caller gives the whole choice, so that a press on a turn that has since been changed or taken
// back, perhaps in another tab, can't change an answer that the person hasn't seen.
pub fn Session.change_answer(edit self, seen: Choice) {
  claim @seed == old @seed
  claim if can_change(old @choices, seen) {
    is_changed_alone(old @choices, seen, @choices)
  } else {
    @choices == old @choices
  }

  // Nobody loses a turn, or finds that another answer has moved.
  claim @choices.size == old @choices.size
  claim every i, choice in old @choices {
    @choices[i].weighs(choice.chosen, choice.passed) and (choice == seen or @choices[i] == choice)
  }

  if @choices.size < turn_count { return }
  at = @choices.find(seen) else return
  spec before = @choices
  @choices[at] = seen.with_answer_changed()
  prove every i, choice in @choices {
    is_uncertain(never_changed(@choices[..i]), choice.chosen, choice.passed)
  } by {
    fewer_choices_settle_less(
      never_changed(before[..i]),
      never_changed(@choices[..i]),
      choice.chosen,
      choice.passed,
    )
  }
}

// All that the page can do to a session.
pub type Move =
  | choose(chosen: Wish, passed: Wish)
  | take_back
  | change_answer(seen: Choice)
  | start_over(seed: u32)

pub data Outcome {
  // The extra pair to ask next.
  extra: Pair? = none,
  // A choice that was taken back, and whose pair isn't the one that's now on offer.
  not_asked_again: Choice? = none,
}

spec fn is_asked_again(session: Session, extra: Pair?, choice: Choice) -> Bool {
  session.pair(asked: extra) is some(pair) and choice.weighs(pair.left, pair.right)
}

pub fn Session.apply(edit self, move: Move) -> Outcome {
  spec earlier = old @choices
  claim @seed == if move is :start_over(seed) { seed } else { old @seed }
  claim match move {
    :choose(chosen, passed) => if is_on_offer(old self, chosen, passed) {
      @choices == earlier + [Choice { turn: earlier.size + 1, chosen, passed }]
    } else {
      @choices == earlier
    }
    :take_back => @choices == earlier[..max(0, earlier.size - 1)]
    :change_answer(seen) => if can_change(earlier, seen) {
      is_changed_alone(earlier, seen, @choices)
    } else {
      @choices == earlier
    }
    :start_over(_) => @choices.is_empty()
  }

  claim result.extra == match move {
    :choose(chosen, passed)
      if earlier.size >= turn_count and is_close_call(earlier, chosen, passed) =>
        close_calls(@choices).first()
    :take_back if earlier.size > turn_count =>
      earlier.last().map(it => pair_of(it.chosen, it.passed))
    else => none
  }

  claim result.not_asked_again == match move {
    :take_back if earlier.last() is some(last) and not is_asked_again(self, result.extra, last) =>
      earlier.last()
    else => none
  }

  // Short of starting over, no turn goes without being asked again or reported.
  claim move is :start_over(_) or every i, choice in earlier {
    i < @choices.size
      or is_asked_again(self, result.extra, choice)
      or result.not_asked_again == choice
  }

  match move {
    :choose(chosen, passed) => {
      is_settling =
        @choices.size >= turn_count and close_calls(@choices).has(pair_of(chosen, passed))
      @choose(chosen, passed)
      Outcome { extra: if is_settling { close_calls(@choices).first() } else { none } }
    }
    :take_back => {
      last = @choices.last() else return Outcome {}
      @take_back()
      extra = if last.turn > turn_count { some(pair_of(last.chosen, last.passed)) } else { none }
      is_back = @pair(asked: extra) is some(pair) and last.weighs(pair.left, pair.right)
      Outcome { extra, not_asked_again: if is_back { none } else { last } }
    }
    :change_answer(seen) => {
      @change_answer(seen)
      Outcome {}
    }
    :start_over(seed) => {
      self = Session(seed)
      Outcome {}
    }
  }
}
