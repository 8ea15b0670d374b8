import ./choices { Choice }
import ./wishes { Wish }

// Numbers some (chosen, passed) answers from turn 1.
pub fn answers(pairs: [(Wish, Wish)]) -> List<Choice> {
  var choices = List<Choice>()
  for (chosen, passed) in pairs {
    choices.push(Choice { turn: choices.size + 1, chosen, passed })
  }

  choices
}
