// One person's run of up to twenty choices. Other files can't write its fields, and saved text that
// breaks its claims isn't loaded, so they hold for every session that the page ever has.
import json { Json }
import ./choices { Choice, is_uncertain, turn_count }
import ./probe { Pair, next_pair }
import ./wishes { Wish }

pub type Session { pub readonly seed: u32, pub readonly choices: List<Choice> }
  claim @choices.size <= turn_count
  claim every i, choice in @choices { choice.turn == i + 1 }
  // Each choice answered something that the ones before it had left uncertain.
  claim every i, choice in @choices { is_uncertain(@choices[..i], choice.chosen, choice.passed) }
  // No two wishes meet twice, even with their sides swapped.
  // allow(slow-guard): The first claim keeps the list to twenty.
  claim every later, choice in @choices {
    every earlier in 0..later { not @choices[earlier].weighs(choice.chosen, choice.passed) }
  }

pub Session is Json

pub fn Session.new(seed: u32) -> Session {
  claim result.seed == seed and result.choices.is_empty()

  Session { seed, choices: [] }
}

// The pair to show now, or none once all the choices are made.
pub fn Session.pair(self) -> Pair? {
  claim never panics
  claim terminates
  claim (result is none) == (@choices.size == turn_count)
  claim if result is some(pair) {
    is_uncertain(@choices, pair.left, pair.right)
      and every choice in @choices { not choice.weighs(pair.left, pair.right) }
  }

  if @choices.size == turn_count { return none }
  next_pair(@choices, @seed)
}

spec fn is_on_offer(session: Session, a: Wish, b: Wish) -> Bool {
  session.pair() is some(pair)
    and (pair == Pair { left: a, right: b } or pair == Pair { left: b, right: a })
}

// The caller names both wishes, so that a press on a pair that has since been answered, perhaps in
// another tab, can't count for a pair that the person hasn't seen.
pub fn Session.choose(edit self, chosen: Wish, passed: Wish) {
  claim @seed == old @seed
  claim if is_on_offer(old self, chosen, passed) {
    @choices == old @choices + [Choice { turn: old @choices.size + 1, chosen, passed }]
  } else {
    @choices == old @choices
  }

  pair = @pair() else return
  if chosen == passed { return }
  choice = Choice { turn: @choices.size + 1, chosen, passed }
  if choice.weighs(pair.left, pair.right) { @choices.push(choice) }
}

pub fn Session.take_back(edit self) {
  claim @seed == old @seed
  claim @choices == (old @choices)[..max(0, old @choices.size - 1)]

  _ = @choices.pop()
}

// All that the page can do to a session.
pub type Change = choose(chosen: Wish, passed: Wish) | take_back | start_over(seed: u32)

pub fn Session.apply(edit self, change: Change) {
  spec earlier = old @choices
  claim @seed == if change is :start_over(seed) { seed } else { old @seed }
  claim match change {
    :choose(chosen, passed) => if is_on_offer(old self, chosen, passed) {
      @choices == earlier + [Choice { turn: earlier.size + 1, chosen, passed }]
    } else {
      @choices == earlier
    }
    :take_back => @choices == earlier[..max(0, earlier.size - 1)]
    :start_over(_) => @choices.is_empty()
  }

  match change {
    :choose(chosen, passed) => @choose(chosen, passed)
    :take_back => @take_back()
    :start_over(seed) => self = Session(seed)
  }
}
