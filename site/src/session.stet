// One person's run of up to twenty choices. Other files can't write its fields, and saved text that
// breaks its claims isn't loaded, so they hold for every session that the page ever has.
import json { Json }
import ./choices { Choice, is_uncertain, turn_count }
import ./probe { Pair, next_pair }
import ./wishes { Wish }

pub type Session { pub readonly seed: u32, pub readonly choices: List<Choice> }
  claim @choices.size <= turn_count
  claim every i, choice in @choices { choice.turn == i + 1 }
  // Each choice answered something that the ones before it had left uncertain.
  claim every i, choice in @choices { is_uncertain(@choices[..i], choice.chosen, choice.passed) }
  // No two wishes meet twice, even with their sides swapped.
  // allow(slow-guard): The first claim keeps the list to twenty.
  claim every later, choice in @choices {
    every earlier in 0..later { not @choices[earlier].weighs(choice.chosen, choice.passed) }
  }

pub Session is Json

pub fn Session.new(seed: u32) -> Session {
  claim result.choices.is_empty()

  Session { seed, choices: [] }
}

// The pair to show now, or none once all the choices are made.
pub fn Session.pair(self) -> Pair? {
  claim (result is none) == (@choices.size == turn_count)
  claim if result is some(pair) {
    is_uncertain(@choices, pair.left, pair.right)
      and every choice in @choices { not choice.weighs(pair.left, pair.right) }
  }

  if @choices.size == turn_count { return none }
  next_pair(@choices, @seed)
}

// The caller names both wishes, so that a press on a pair that has since been answered, perhaps in
// another tab, can't count for a pair that the person hasn't seen.
pub fn Session.choose(edit self, chosen: Wish, passed: Wish) {
  spec is_on_offer = old @pair() is some(pair)
    and (pair == Pair { left: chosen, right: passed }
      or pair == Pair { left: passed, right: chosen })
  claim @seed == old @seed
  claim if is_on_offer {
    @choices == old @choices + [Choice { turn: old @choices.size + 1, chosen, passed }]
  } else {
    @choices == old @choices
  }

  pair = @pair() else return
  if chosen == passed { return }
  choice = Choice { turn: @choices.size + 1, chosen, passed }
  if choice.weighs(pair.left, pair.right) { @choices.push(choice) }
}

pub fn Session.take_back(edit self) {
  claim @seed == old @seed
  claim @choices == (old @choices)[..max(0, old @choices.size - 1)]

  _ = @choices.pop()
}
