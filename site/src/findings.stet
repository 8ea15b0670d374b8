// Everything that the fortune says about someone is a Finding, which carries the choices behind it.
import ./choices { Choice, is_uncertain }
import ./dilemmas { Dilemma, is_circle }
import ./ranks { are_uncompared }
import ./tallies { Tally, is_true_tally }
import ./wishes { Facet, Wish }

pub type Finding =
  // This wish is its facet's favorite, though nothing compares it with these rivals.
  | favored(record: Tally, uncompared: List<Wish>)
  // This wish was chosen at times, but isn't a favorite.
  | runner_up(Tally)
  | refused(Tally)
  // Whenever this facet had something to offer, the person took something else.
  | let_go(facet: Facet, given_up: List<Choice>)
  | torn(Dilemma)
  // Both wishes were chosen at times, and the trade-off between them is still uncertain.
  | left_open(Tally, Tally)

// What each kind of finding has to mean.
pub spec fn is_borne_out(choices: [Choice], finding: Finding) -> Bool {
  match finding {
    :favored(it, uncompared) => is_true_tally(choices, it)
      and not it.won.is_empty()
      and every rival: Wish {
        uncompared.has(rival) == are_uncompared(choices, it.wish, rival)
      }
    :runner_up(it) => is_true_tally(choices, it) and not it.won.is_empty()
    :refused(it) => is_true_tally(choices, it) and it.won.is_empty() and not it.lost.is_empty()
    :let_go(facet, given_up) => not given_up.is_empty()
      and every choice in choices { choice.chosen.facet != facet }
      and given_up == choices.filter(choice => choice.passed.facet == facet)
    :torn(dilemma) => is_circle(choices, dilemma.circle)
    :left_open(a, b) => is_true_tally(choices, a)
      and is_true_tally(choices, b)
      and not a.won.is_empty()
      and not b.won.is_empty()
      and is_uncertain(choices, a.wish, b.wish)
  }
}

// The choices that speak for a finding.
pub fn Finding.cited(self) -> List<Choice> {
  match self {
    :favored(it, _) | :runner_up(it) => it.won
    :refused(it) => it.lost
    :let_go(_, given_up) => given_up
    :torn(dilemma) => dilemma.circle
    :left_open(a, b) => a.won + b.won
  }
}

// The choices that speak against it, which are shown too.
pub fn Finding.despite(self) -> List<Choice> {
  if self is :favored(it, _) | :runner_up(it) { it.lost } else { [] }
}

// Nobody is told something on no evidence, or shown a choice that they didn't make.
pub proof fn findings_cite_real_choices(choices: [Choice], finding: Finding) {
  require is_borne_out(choices, finding)
  claim not finding.cited().is_empty()
  claim every choice in finding.cited() { choices.has(choice) }
  claim every choice in finding.despite() { choices.has(choice) }
}

// Nobody is shown just the turns that suit a finding. It cites every turn that bears on it, on the
// side that the turn is on.
pub proof fn findings_cite_every_turn(choices: [Choice], finding: Finding, choice: Choice) {
  require is_borne_out(choices, finding) and choices.has(choice)
  claim finding.cited().has(choice) == match finding {
    :favored(it, _) | :runner_up(it) => choice.chosen == it.wish
    :refused(it) => choice.passed == it.wish
    :let_go(facet, _) => choice.passed.facet == facet
    :torn(dilemma) => dilemma.circle.has(choice)
    :left_open(a, b) => choice.chosen == a.wish or choice.chosen == b.wish
  }

  claim finding.despite().has(choice)
    == (finding is :favored(it, _) | :runner_up(it) and choice.passed == it.wish)
}
