// Reads a fortune from the choices. This decides what may be said, and story.stet finds the words.
import ./choices { Choice, is_uncertain, loss_count, win_count }
import ./dilemmas { dilemmas_in, has_circle, is_contradicted }
import ./findings { Finding, is_borne_out }
import ./hours {
  came_up, has_open_question, is_also_ran, is_called_for, is_most_refused, is_refused, is_runner_up,
  is_verdict_on, suits,
}
import ./probe { Pair, hint_for, uncertain_pairs }
import ./picks { favorite_in, favorites, leader, subject, unbeaten_among }
import ./ranks { uncompared_with }
import ./tallies { tally }
import ./wishes { Facet, Wish }

const open_questions_shown = 2

pub table Hour | clock: Str {
  waking       | "6:50 am"
  breakfast    | "8:10 am"
  morning      | "10:00 am"
  noon         | "12:45 pm"
  afternoon    | "3:20 pm"
  teatime      | "5:00 pm"
  dusk         | "6:40 pm"
  evening      | "8:00 pm"
  night        | "10:30 pm"
  sleep        | "11:15 pm"
}

// One moment of the imagined day, and the finding that put it there.
pub data Detail { hour: Hour, finding: Finding }

// What a fortune leads with: the thing most wanted, and the first thing left unsettled.
pub fn headlines(choices: [Choice]) -> List<Finding> {
  claim never panics
  claim terminates
  claim every finding in result { is_borne_out(choices, finding) }
  claim if leader(choices) is some(wish) {
    result.first() is some(:favored(it, _)) and it.wish == wish
  }

  claim if has_circle(choices) { result.last() is some(:torn(_)) }

  [Hour.sleep, Hour.night].filter_map(hour => finding_at(choices, hour))
}

// A title names its subject and the favorite place.
spec fn is_in_title(choices: [Choice], wish: Wish) -> Bool {
  subject(choices) == wish or (wish.facet == :place and favorites(choices).has(wish))
}

// What backs the wish that the title names besides the leading one, if it names another.
pub fn title_backing(choices: [Choice]) -> Finding? {
  claim if result is some(finding) { is_borne_out(choices, finding) }
  claim if result is some(finding) {
    finding is :favored(it, _) and favorites(choices).has(it.wish)
  }

  claim every wish: Wish {
    (result is some(:favored(it, _)) and it.wish == wish)
      == (is_in_title(choices, wish) and leader(choices) != wish)
  }

  first = try leader(choices)
  other = if first.facet == :place { subject(choices) } else { favorite_in(choices, :place) }
  favored(choices, try other)
}

fn heart(choices: [Choice]) -> Finding? {
  claim if result is some(finding) { is_borne_out(choices, finding) }

  favored(choices, try leader(choices))
}

fn favored(choices: [Choice], wish: Wish) -> Finding {
  :favored(tally(choices, wish), uncompared_with(choices, wish))
}

// Every dilemma, and then the closest of the questions that were never reached.
pub fn unsettled(choices: [Choice]) -> List<Finding> {
  claim never panics
  claim terminates
  claim every finding in result { is_borne_out(choices, finding) }
  claim every choice in choices {
    if is_contradicted(choices, choice) {
      any finding in result { finding is :torn(dilemma) and dilemma.circle.has(choice) }
    }
  }

  // Its dilemmas are just those that were found, so none is added or repeated here.
  spec found = dilemmas_in(choices)
  claim result.size >= found.size
  claim every i, finding in result {
    if i < found.size { finding == Finding.torn(found[i]) } else { finding is :left_open(_, _) }
  }

  claim result.is_empty() == not is_called_for(choices, :night)
  claim if result.first() is some(finding) { suits(choices, :night, finding) }

  dilemmas_in(choices).map(dilemma => Finding.torn(dilemma)) + open_questions(choices)
}

// An hour that the choices have nothing to say about is left out, rather than made up.
pub fn details(choices: [Choice]) -> List<Detail> {
  claim never panics
  claim terminates
  claim every detail in result { is_borne_out(choices, detail.finding) }

  // The day has just the hours that the choices call for, once each and in order, and each hour
  // holds what it's for.
  claim every hour: Hour {
    is_called_for(choices, hour) == any detail in result { detail.hour == hour }
  }

  claim every i in 1..result.size { Int(result[i - 1].hour) < Int(result[i].hour) }
  claim every detail in result { suits(choices, detail.hour, detail.finding) }

  // Nobody reads a day that leaves out one of their favorites, or ends on anything but the leader.
  claim every wish in favorites(choices) {
    any detail in result { detail.finding is :favored(it, _) and it.wish == wish }
  }

  claim if leader(choices) is some(wish) {
    result.last() is some(detail) and detail.finding is :favored(it, _) and it.wish == wish
  }

  // Only a favorite is spoken of as one.
  claim every detail in result {
    if detail.finding is :favored(it, _) { favorites(choices).has(it.wish) }
  }

  day = Hour.all.filter_map(hour => Detail { hour, finding: try finding_at(choices, hour) })

  // A favorite was chosen, so its facet came up and has an hour.
  prove every wish in favorites(choices) { came_up(choices, wish.facet) }
  prove every wish in favorites(choices) {
    any detail in day { is_verdict_on(choices, wish.facet, detail.finding) }
  }

  day
}

fn finding_at(choices: [Choice], hour: Hour) -> Finding? {
  claim if result is some(finding) { is_borne_out(choices, finding) }
  claim if result is some(:favored(it, _)) { favorites(choices).has(it.wish) }
  claim (result is not none) == is_called_for(choices, hour)
  claim if result is some(finding) { suits(choices, hour, finding) }

  match hour {
    :waking | :dusk => verdict_on(choices, :place)
    :breakfast => verdict_on(choices, :calm)
    :morning => verdict_on(choices, :work)
    :noon | :evening => verdict_on(choices, :company)
    :afternoon => runner_up(choices)
    :teatime => most_refused(choices)
    :night => unsettled(choices).first()
    :sleep => heart(choices)
  }
}

fn verdict_on(choices: [Choice], facet: Facet) -> Finding? {
  claim if result is some(finding) { is_borne_out(choices, finding) }
  claim if result is some(:favored(it, _)) { favorites(choices).has(it.wish) }
  claim (result is not none) == came_up(choices, facet)
  claim if result is some(finding) { is_verdict_on(choices, facet, finding) }

  if favorite_in(choices, facet) is some(wish) { return favored(choices, wish) }
  given_up = choices.filter(choice => choice.passed.facet == facet)
  if given_up.is_empty() { none } else { :let_go(facet, given_up) }
}

// The best of the wishes that were chosen at times, but lost their facet to another, leaving out
// any that another of them outranks.
fn runner_up(choices: [Choice]) -> Finding? {
  claim if result is some(finding) { is_borne_out(choices, finding) }
  claim (result is not none) == any wish: Wish { is_also_ran(choices, wish) }
  claim if result is some(finding) { finding is :runner_up(it) and is_runner_up(choices, it.wish) }

  winners = favorites(choices)
  others = Wish.all.filter(wish => not winners.has(wish) and win_count(choices, wish) > 0)
  best = try unbeaten_among(choices, others).min_by(wish => tally(choices, wish).record_key())
  :runner_up(tally(choices, best))
}

fn most_refused(choices: [Choice]) -> Finding? {
  claim if result is some(finding) { is_borne_out(choices, finding) }
  claim (result is not none) == any wish: Wish { is_refused(choices, wish) }
  claim if result is some(finding) {
    finding is :refused(it) and is_most_refused(choices, it.wish)
  }

  refused = Wish.all.filter(wish => win_count(choices, wish) == 0 and loss_count(choices, wish) > 0)
  :refused(tally(choices, try refused.max_by(wish => loss_count(choices, wish))))
}

fn open_questions(choices: [Choice]) -> List<Finding> {
  claim every finding in result { is_borne_out(choices, finding) }
  claim every finding in result { finding is :left_open(_, _) }
  claim result.is_empty() == not has_open_question(choices)

  open_pairs(choices)
    .map(pair => Finding.left_open(tally(choices, pair.left), tally(choices, pair.right)))
}

// A question matters most when no chain hints at its answer, and even its weaker wish did well.
pub fn open_pairs(choices: [Choice]) -> List<Pair> {
  var pairs = uncertain_pairs(choices).filter(
    pair => Int(pair.left) < Int(pair.right)
      and win_count(choices, pair.left) > 0
      and win_count(choices, pair.right) > 0
  )
  pairs.sort_by(
    pair => (
      not hint_for(choices, pair).is_empty(),
      -min(margin(choices, pair.left), margin(choices, pair.right)),
    )
  )
  pairs.truncate(open_questions_shown)
  pairs
}

fn margin(choices: [Choice], wish: Wish) -> Int {
  claim result == win_count(choices, wish) - loss_count(choices, wish)

  tally(choices, wish).margin()
}
