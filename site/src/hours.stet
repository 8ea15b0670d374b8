// The hours of the imagined day, and what each has to be about. That's said here apart from
// details.stet, which fills them, so that its claims don't share its mistakes.
import ./choices { Choice, loss_count, win_count }
import ./dilemmas { has_circle }
import ./findings { Finding }
import ./open_questions { has_open_question }
import ./picks { favorites, leader }
import ./ranks { outranks }
import ./wishes { Facet, Wish }

pub table Hour | clock: Str {
  waking       | "6:50 am"
  breakfast    | "8:10 am"
  morning      | "10:00 am"
  noon         | "12:45 pm"
  afternoon    | "3:20 pm"
  teatime      | "5:00 pm"
  dusk         | "6:40 pm"
  evening      | "8:00 pm"
  night        | "10:30 pm"
  sleep        | "11:15 pm"
}

// Whether the choices give this hour anything to say.
pub spec fn is_called_for(choices: [Choice], hour: Hour) -> Bool {
  match hour {
    :waking | :dusk => came_up(choices, :place)
    :breakfast => came_up(choices, :calm)
    :morning => came_up(choices, :work)
    :noon | :evening => came_up(choices, :company)
    :afternoon => any wish: Wish { is_also_ran(choices, wish) }
    :teatime => any wish: Wish { is_refused(choices, wish) }
    :night => has_circle(choices) or has_open_question(choices)
    :sleep => not choices.is_empty()
  }
}

// Whether this hour may hold this finding.
pub spec fn suits(choices: [Choice], hour: Hour, finding: Finding) -> Bool {
  match hour {
    :waking | :dusk => is_verdict_on(choices, :place, finding)
    :breakfast => is_verdict_on(choices, :calm, finding)
    :morning => is_verdict_on(choices, :work, finding)
    :noon | :evening => is_verdict_on(choices, :company, finding)
    :afternoon => finding is :runner_up(it) and is_runner_up(choices, it.wish)
    :teatime => finding is :refused(it) and is_most_refused(choices, it.wish)
    :night => if has_circle(choices) { finding is :torn(_) } else { finding is :left_open(_, _) }
    :sleep => finding is :favored(it, _) and leader(choices) == it.wish
  }
}

pub spec fn came_up(choices: [Choice], facet: Facet) -> Bool {
  any choice in choices { choice.chosen.facet == facet or choice.passed.facet == facet }
}

// A facet's hours hold its favorite. Only if it has none do they say that it was let go.
pub spec fn is_verdict_on(choices: [Choice], facet: Facet, finding: Finding) -> Bool {
  match finding {
    :favored(it, _) => it.wish.facet == facet and favorites(choices).has(it.wish)
    :let_go(lost, _) => lost == facet and every wish in favorites(choices) { wish.facet != facet }
    else => false
  }
}

pub spec fn is_also_ran(choices: [Choice], wish: Wish) -> Bool {
  win_count(choices, wish) > 0 and not favorites(choices).has(wish)
}

// No other also-ran outranks it.
spec fn is_top_also_ran(choices: [Choice], wish: Wish) -> Bool {
  is_also_ran(choices, wish) and every other: Wish {
    if is_also_ran(choices, other) { not outranks(choices, other, wish) }
  }
}

pub spec fn is_runner_up(choices: [Choice], wish: Wish) -> Bool {
  is_top_also_ran(choices, wish) and every other: Wish {
    if is_top_also_ran(choices, other) { record(choices, other) <= record(choices, wish) }
  }
}

// Wins less losses, and then wins.
spec fn record(choices: [Choice], wish: Wish) -> (Int, Int) {
  (win_count(choices, wish) - loss_count(choices, wish), win_count(choices, wish))
}

pub spec fn is_refused(choices: [Choice], wish: Wish) -> Bool {
  win_count(choices, wish) == 0 and loss_count(choices, wish) > 0
}

pub spec fn is_most_refused(choices: [Choice], wish: Wish) -> Bool {
  is_refused(choices, wish) and every other: Wish {
    if is_refused(choices, other) { loss_count(choices, other) <= loss_count(choices, wish) }
  }
}
