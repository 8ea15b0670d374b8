// The findings behind a fortune's opening lines, its title and what's left unsettled. This decides
// what may be said, and story.stet finds the words.
import ./choices { Choice }
import ./dilemmas { dilemmas_in, has_circle, is_contradicted }
import ./findings { Finding, is_borne_out }
import ./hours { is_called_for, suits }
import ./open_questions { open_questions }
import ./picks { favorite_in, favorites, leader, subject }
import ./ranks { uncompared_with }
import ./tallies { tally }
import ./wishes { Wish }

// What a fortune leads with: the thing most wanted, and the first thing left unsettled.
pub fn headlines(choices: [Choice]) -> List<Finding> {
  claim never panics
  claim terminates
  claim every finding in result { is_borne_out(choices, finding) }
  claim if leader(choices) is some(wish) {
    result.first() is some(:favored(it, _)) and it.wish == wish
  }

  claim if has_circle(choices) { result.last() is some(:torn(_)) }

  // `prophecy` has words for just these kinds.
  claim every finding in result { finding is :favored(_, _) | :torn(_) | :left_open(_, _) }

  [lead_finding(choices), unsettled(choices).first()].filter_map(finding => finding)
}

// A title names its subject and the favorite place.
spec fn is_in_title(choices: [Choice], wish: Wish) -> Bool {
  subject(choices) == wish or (wish.facet == :place and favorites(choices).has(wish))
}

// What backs the wish that the title names besides the leading one, if it names another.
pub fn title_backing(choices: [Choice]) -> Finding? {
  claim if result is some(finding) { is_borne_out(choices, finding) }
  claim if result is some(finding) {
    finding is :favored(it, _) and favorites(choices).has(it.wish)
  }

  claim every wish: Wish {
    (result is some(:favored(it, _)) and it.wish == wish)
      == (is_in_title(choices, wish) and leader(choices) != wish)
  }

  first = try leader(choices)
  other = if first.facet == :place { subject(choices) } else { favorite_in(choices, :place) }
  favored(choices, try other)
}

pub fn lead_finding(choices: [Choice]) -> Finding? {
  claim if result is some(finding) { is_borne_out(choices, finding) }

  favored(choices, try leader(choices))
}

pub fn favored(choices: [Choice], wish: Wish) -> Finding {
  :favored(tally(choices, wish), uncompared_with(choices, wish))
}

// Every dilemma, and then the closest of the questions that were never reached.
pub fn unsettled(choices: [Choice]) -> List<Finding> {
  claim never panics
  claim terminates
  claim every finding in result { is_borne_out(choices, finding) }
  claim every choice in choices {
    if is_contradicted(choices, choice) {
      any finding in result { finding is :torn(dilemma) and dilemma.circle.has(choice) }
    }
  }

  // Its dilemmas are just those that were found, so none is added or repeated here.
  spec found = dilemmas_in(choices)
  claim result.size >= found.size
  claim every i, finding in result {
    if i < found.size { finding == Finding.torn(found[i]) } else { finding is :left_open(_, _) }
  }

  claim result.is_empty() == not is_called_for(choices, :night)
  claim if result.first() is some(finding) { suits(choices, :night, finding) }

  dilemmas_in(choices).map(dilemma => Finding.torn(dilemma)) + open_questions(choices)
}
