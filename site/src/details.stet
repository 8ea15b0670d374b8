// Fills each hour of the imagined day with a finding.
import ./choices { Choice, loss_count, win_count }
import ./findings { Finding, is_borne_out }
import ./fortune { favored, lead_finding, unsettled }
import ./hours {
  Hour, came_up, is_also_ran, is_called_for, is_most_refused, is_refused, is_runner_up,
  is_verdict_on, suits,
}
import ./picks { favorite_in, favorites, leader, unbeaten_among }
import ./tallies { tally }
import ./wishes { Facet, Wish }

// One moment of the imagined day, and the finding that put it there.
pub data Detail { hour: Hour, finding: Finding }

// An hour that the choices have nothing to say about is left out, rather than made up.
pub fn details(choices: [Choice]) -> List<Detail> {
  claim never panics
  claim terminates
  claim every detail in result { is_borne_out(choices, detail.finding) }

  // The day has just the hours that the choices call for, once each and in order, and each hour
  // holds what it's for.
  claim every hour: Hour {
    is_called_for(choices, hour) == any detail in result { detail.hour == hour }
  }

  claim every i in 1..result.size { Int(result[i - 1].hour) < Int(result[i].hour) }
  claim every detail in result { suits(choices, detail.hour, detail.finding) }

  // Nobody reads a day that leaves out one of their favorites, or ends on anything but the leader.
  claim every wish in favorites(choices) {
    any detail in result { detail.finding is :favored(it, _) and it.wish == wish }
  }

  claim if leader(choices) is some(wish) {
    result.last() is some(detail) and detail.finding is :favored(it, _) and it.wish == wish
  }

  // Only a favorite is spoken of as one.
  claim every detail in result {
    if detail.finding is :favored(it, _) { favorites(choices).has(it.wish) }
  }

  day = Hour.all.filter_map(hour => Detail { hour, finding: try finding_at(choices, hour) })

  // A favorite was chosen, so its facet came up and has an hour.
  prove every wish in favorites(choices) { came_up(choices, wish.facet) }
  prove every wish in favorites(choices) {
    any detail in day { is_verdict_on(choices, wish.facet, detail.finding) }
  }

  day
}

fn finding_at(choices: [Choice], hour: Hour) -> Finding? {
  claim if result is some(finding) { is_borne_out(choices, finding) }
  claim if result is some(:favored(it, _)) { favorites(choices).has(it.wish) }
  claim (result is not none) == is_called_for(choices, hour)
  claim if result is some(finding) { suits(choices, hour, finding) }

  match hour {
    :waking | :dusk => verdict_on(choices, :place)
    :breakfast => verdict_on(choices, :calm)
    :morning => verdict_on(choices, :work)
    :noon | :evening => verdict_on(choices, :company)
    :afternoon => runner_up(choices)
    :teatime => most_refused(choices)
    :night => unsettled(choices).first()
    :sleep => lead_finding(choices)
  }
}

fn verdict_on(choices: [Choice], facet: Facet) -> Finding? {
  claim if result is some(finding) { is_borne_out(choices, finding) }
  claim if result is some(:favored(it, _)) { favorites(choices).has(it.wish) }
  claim (result is not none) == came_up(choices, facet)
  claim if result is some(finding) { is_verdict_on(choices, facet, finding) }

  if favorite_in(choices, facet) is some(wish) { return favored(choices, wish) }
  given_up = choices.filter(choice => choice.passed.facet == facet)
  if given_up.is_empty() { none } else { :let_go(facet, given_up) }
}

// The best of the wishes that were chosen at times, but lost their facet to another, leaving out
// any that another of them outranks.
fn runner_up(choices: [Choice]) -> Finding? {
  claim if result is some(finding) { is_borne_out(choices, finding) }
  claim (result is not none) == any wish: Wish { is_also_ran(choices, wish) }
  claim if result is some(finding) { finding is :runner_up(it) and is_runner_up(choices, it.wish) }

  winners = favorites(choices)
  others = Wish.all.filter(wish => not winners.has(wish) and win_count(choices, wish) > 0)
  best = try unbeaten_among(choices, others).min_by(wish => tally(choices, wish).record_key())
  :runner_up(tally(choices, best))
}

fn most_refused(choices: [Choice]) -> Finding? {
  claim if result is some(finding) { is_borne_out(choices, finding) }
  claim (result is not none) == any wish: Wish { is_refused(choices, wish) }
  claim if result is some(finding) {
    finding is :refused(it) and is_most_refused(choices, it.wish)
  }

  refused = Wish.all.filter(wish => win_count(choices, wish) == 0 and loss_count(choices, wish) > 0)
  :refused(tally(choices, try refused.max_by(wish => loss_count(choices, wish))))
}
