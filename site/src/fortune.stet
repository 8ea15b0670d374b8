// Reads a fortune from the choices. This decides what may be said, and story.stet finds the words.
import ./choices { Choice, is_uncertain, loss_count, win_count }
import ./dilemmas { dilemmas_in, has_circle, is_contradicted }
import ./findings { Finding, is_borne_out }
import ./hours {
  came_up, has_open_question, is_also_ran, is_called_for, is_most_refused, is_refused, is_runner_up,
  is_verdict_on, suits,
}
import ./probe { Pair, hint_for, uncertain_pairs }
import ./ranks { is_outranked, is_top, is_top_among, something_is_on_top, summit, uncompared_with }
import ./tallies { Tally, favorite_among, leader_among, tally, unbeaten_among, was_mostly_chosen }
import ./wishes { Facet, Wish }

const open_questions_shown = 2

pub table Hour | clock: Str {
  waking       | "6:50 am"
  breakfast    | "8:10 am"
  morning      | "10:00 am"
  noon         | "12:45 pm"
  afternoon    | "3:20 pm"
  teatime      | "5:00 pm"
  dusk         | "6:40 pm"
  evening      | "8:00 pm"
  night        | "10:30 pm"
  sleep        | "11:15 pm"
}

// One moment of the imagined day, and the finding that put it there.
pub data Detail { hour: Hour, finding: Finding }

// No other wish of its facet outranks a favorite. Nor does any wish at all, unless that's so of
// every wish that was chosen in the facet.
spec fn may_be_favorite(choices: [Choice], wish: Wish) -> Bool {
  win_count(choices, wish) > 0
    and is_top_among(choices, wish, wish.facet.wishes())
    and every other in wish.facet.wishes() {
      if win_count(choices, other) > 0 and is_top(choices, other) { is_top(choices, wish) }
    }
}

// Each facet's favorite, leaving out a facet in which nothing was ever chosen.
pub fn favorites(choices: [Choice]) -> List<Wish> {
  claim every wish in result { may_be_favorite(choices, wish) }
  claim every facet: Facet {
    if favorite_in(choices, facet) is some(wish) { result.has(wish) }
  }

  claim every choice in choices {
    any wish in result { wish.facet == choice.chosen.facet }
  }

  // No facet has two.
  claim every a in result {
    every b in result { a.facet != b.facet or a == b }
  }

  Facet.all.filter_map(facet => favorite_in(choices, facet))
}

fn favorite_in(choices: [Choice], facet: Facet) -> Wish? {
  claim (result is none) == every choice in choices { choice.chosen.facet != facet }
  claim if result is some(wish) { wish.facet == facet and may_be_favorite(choices, wish) }

  favorite_among(choices, on_top(choices, facet.wishes()))
    else favorite_among(choices, facet.wishes())
}

// Those of `wishes` that no wish at all outranks.
fn on_top(choices: [Choice], wishes: [Wish]) -> List<Wish> {
  claim every wish: Wish {
    result.has(wish) == (wishes.has(wish) and is_top(choices, wish))
  }

  wishes.filter(wish => not is_outranked(choices, wish, Wish.all))
}

// What a fortune leads with: the thing most wanted, and the first thing left unsettled.
pub fn headlines(choices: [Choice]) -> List<Finding> {
  claim never panics
  claim terminates
  claim every finding in result { is_borne_out(choices, finding) }
  claim if leader(choices) is some(wish) {
    result.first() is some(:favored(it, _)) and it.wish == wish
  }

  claim if has_circle(choices) { result.last() is some(:torn(_)) }

  [Hour.sleep, Hour.night].filter_map(hour => finding_at(choices, hour))
}

// The favorite of the favorites. It's none only before the first choice.
pub fn leader(choices: [Choice]) -> Wish? {
  claim (result is none) == choices.is_empty()
  claim if result is some(wish) { favorites(choices).has(wish) and is_top(choices, wish) }

  // A wish that wasn't mostly chosen never leads while one that was could.
  claim every other in favorites(choices) {
    if is_top(choices, other) and was_mostly_chosen(choices, other) {
      result is some(wish) and was_mostly_chosen(choices, wish)
    }
  }

  proof some_favorite_is_on_top(choices)
  leader_among(choices, on_top(choices, favorites(choices)))
}

// Some chosen wish is on top, and so its facet's favorite is too.
proof fn some_favorite_is_on_top(choices: [Choice]) {
  claim choices.is_empty() or any wish in favorites(choices) { is_top(choices, wish) }

  if not choices.is_empty() {
    something_is_on_top(choices, choices[0].chosen, Wish.all)
    top = summit(choices, choices[0].chosen, Wish.all)
    prove is_top(choices, top) and top.facet.wishes().has(top)
  }
}

// What a title is about: the leading wish, or if that's a place, the best of the other favorites.
pub fn subject(choices: [Choice]) -> Wish? {
  spec others = favorites(choices).filter(wish => wish.facet != :place)
  claim (result is none) == others.is_empty()
  claim if result is some(wish) { others.has(wish) and is_top_among(choices, wish, others) }
  claim if leader(choices) is some(wish) and wish.facet != :place { result == wish }
  claim if leader(choices) is some(place) and place.facet == :place {
    every other in others {
      if is_top_among(choices, other, others) and was_mostly_chosen(choices, other) {
        result is some(wish) and was_mostly_chosen(choices, wish)
      }
    }
  }

  // Every favorite was chosen, so there's a pick unless there are no others.
  prove if not others.is_empty() {
    favorites(choices).has(others[0]) and win_count(choices, others[0]) > 0
  }

  match leader(choices) {
    some(wish) if wish.facet != :place => wish
    else => leader_among(choices, favorites(choices).filter(wish => wish.facet != :place))
  }
}

// A title names its subject and the favorite place.
spec fn is_in_title(choices: [Choice], wish: Wish) -> Bool {
  subject(choices) == wish or (wish.facet == :place and favorites(choices).has(wish))
}

// What backs the wish that the title names besides the leading one, if it names another.
pub fn title_backing(choices: [Choice]) -> Finding? {
  claim if result is some(finding) { is_borne_out(choices, finding) }
  claim if result is some(finding) {
    finding is :favored(it, _) and favorites(choices).has(it.wish)
  }

  claim every wish: Wish {
    (result is some(:favored(it, _)) and it.wish == wish)
      == (is_in_title(choices, wish) and leader(choices) != wish)
  }

  first = try leader(choices)
  other = if first.facet == :place { subject(choices) } else { favorite_in(choices, :place) }
  favored(choices, try other)
}

fn heart(choices: [Choice]) -> Finding? {
  claim if result is some(finding) { is_borne_out(choices, finding) }

  favored(choices, try leader(choices))
}

fn favored(choices: [Choice], wish: Wish) -> Finding {
  :favored(tally(choices, wish), uncompared_with(choices, wish))
}

// Every dilemma, and then the closest of the questions that were never reached.
pub fn unsettled(choices: [Choice]) -> List<Finding> {
  claim never panics
  claim terminates
  claim every finding in result { is_borne_out(choices, finding) }
  claim every choice in choices {
    if is_contradicted(choices, choice) {
      any finding in result { finding is :torn(dilemma) and dilemma.circle.has(choice) }
    }
  }

  // Its dilemmas are just those that were found, so none is added or repeated here.
  spec found = dilemmas_in(choices)
  claim result.size >= found.size
  claim every i, finding in result {
    if i < found.size { finding == Finding.torn(found[i]) } else { finding is :left_open(_, _) }
  }

  claim result.is_empty() == not is_called_for(choices, :night)
  claim if result.first() is some(finding) { suits(choices, :night, finding) }

  dilemmas_in(choices).map(dilemma => Finding.torn(dilemma)) + open_questions(choices)
}

// An hour that the choices have nothing to say about is left out, rather than made up.
pub fn details(choices: [Choice]) -> List<Detail> {
  claim never panics
  claim terminates
  claim every detail in result { is_borne_out(choices, detail.finding) }

  // The day has just the hours that the choices call for, once each and in order, and each hour
  // holds what it's for.
  claim every hour: Hour {
    is_called_for(choices, hour) == any detail in result { detail.hour == hour }
  }

  claim every i in 1..result.size { Int(result[i - 1].hour) < Int(result[i].hour) }
  claim every detail in result { suits(choices, detail.hour, detail.finding) }

  // Nobody reads a day that leaves out one of their favorites, or ends on anything but the leader.
  claim every wish in favorites(choices) {
    any detail in result { detail.finding is :favored(it, _) and it.wish == wish }
  }

  claim if leader(choices) is some(wish) {
    result.last() is some(detail) and detail.finding is :favored(it, _) and it.wish == wish
  }

  // Only a favorite is spoken of as one.
  claim every detail in result {
    if detail.finding is :favored(it, _) { favorites(choices).has(it.wish) }
  }

  day = Hour.all.filter_map(hour => Detail { hour, finding: try finding_at(choices, hour) })

  // A favorite was chosen, so its facet came up and has an hour.
  prove every wish in favorites(choices) { came_up(choices, wish.facet) }
  prove every wish in favorites(choices) {
    any detail in day { is_verdict_on(choices, wish.facet, detail.finding) }
  }

  day
}

fn finding_at(choices: [Choice], hour: Hour) -> Finding? {
  claim if result is some(finding) { is_borne_out(choices, finding) }
  claim if result is some(:favored(it, _)) { favorites(choices).has(it.wish) }
  claim (result is not none) == is_called_for(choices, hour)
  claim if result is some(finding) { suits(choices, hour, finding) }

  match hour {
    :waking | :dusk => verdict_on(choices, :place)
    :breakfast => verdict_on(choices, :calm)
    :morning => verdict_on(choices, :work)
    :noon | :evening => verdict_on(choices, :company)
    :afternoon => runner_up(choices)
    :teatime => most_refused(choices)
    :night => unsettled(choices).first()
    :sleep => heart(choices)
  }
}

fn verdict_on(choices: [Choice], facet: Facet) -> Finding? {
  claim if result is some(finding) { is_borne_out(choices, finding) }
  claim if result is some(:favored(it, _)) { favorites(choices).has(it.wish) }
  claim (result is not none) == came_up(choices, facet)
  claim if result is some(finding) { is_verdict_on(choices, facet, finding) }

  if favorite_in(choices, facet) is some(wish) { return favored(choices, wish) }
  given_up = choices.filter(choice => choice.passed.facet == facet)
  if given_up.is_empty() { none } else { :let_go(facet, given_up) }
}

// The best of the wishes that were chosen at times, but lost their facet to another, leaving out
// any that another of them outranks.
fn runner_up(choices: [Choice]) -> Finding? {
  claim if result is some(finding) { is_borne_out(choices, finding) }
  claim (result is not none) == any wish: Wish { is_also_ran(choices, wish) }
  claim if result is some(finding) { finding is :runner_up(it) and is_runner_up(choices, it.wish) }

  winners = favorites(choices)
  others = Wish.all.filter(wish => not winners.has(wish) and win_count(choices, wish) > 0)
  best = try unbeaten_among(choices, others)
    .max_by(wish => (margin(choices, wish), win_count(choices, wish)))
  :runner_up(tally(choices, best))
}

fn most_refused(choices: [Choice]) -> Finding? {
  claim if result is some(finding) { is_borne_out(choices, finding) }
  claim (result is not none) == any wish: Wish { is_refused(choices, wish) }
  claim if result is some(finding) {
    finding is :refused(it) and is_most_refused(choices, it.wish)
  }

  refused = Wish.all.filter(wish => win_count(choices, wish) == 0 and loss_count(choices, wish) > 0)
  :refused(tally(choices, try refused.max_by(wish => loss_count(choices, wish))))
}

fn open_questions(choices: [Choice]) -> List<Finding> {
  claim every finding in result { is_borne_out(choices, finding) }
  claim every finding in result { finding is :left_open(_, _) }
  claim result.is_empty() == not has_open_question(choices)

  open_pairs(choices)
    .map(pair => Finding.left_open(tally(choices, pair.left), tally(choices, pair.right)))
}

// A question matters most when no chain hints at its answer, and even its weaker wish did well.
pub fn open_pairs(choices: [Choice]) -> List<Pair> {
  var pairs = uncertain_pairs(choices).filter(
    pair => Int(pair.left) < Int(pair.right)
      and win_count(choices, pair.left) > 0
      and win_count(choices, pair.right) > 0
  )
  pairs.sort_by(
    pair => (
      not hint_for(choices, pair).is_empty(),
      -min(margin(choices, pair.left), margin(choices, pair.right)),
    )
  )
  pairs.truncate(open_questions_shown)
  pairs
}

fn margin(choices: [Choice], wish: Wish) -> Int {
  claim result == win_count(choices, wish) - loss_count(choices, wish)

  tally(choices, wish).margin()
}
