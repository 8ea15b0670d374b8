// The whole reading as plain text, with its citations, to keep or to send to someone.
import ./choices { Choice }
import ./details { details }
import ./findings { Finding }
import ./fortune { headlines, unsettled }
import ./revision { revision_of }
import ./story { disclaimer, fiction, note, prophecy, said, title, what_changed }
import ./words { capitalized }

pub fn transcript(choices: [Choice]) -> Text {
  var parts: List<Text> = [title(choices)]
  parts += headlines(choices).map(finding => "{prophecy(finding)}\n[{sourced_note(finding)}]")
  if revision_of(choices) is some(revision) {
    parts.push("{what_changed(revision)} See {turns(revision.cited)}.")
  }

  parts.push("A TUESDAY, TEN YEARS FROM NOW\n{disclaimer}")
  for detail in details(choices) {
    parts.push("{detail.hour.clock}. {fiction(detail)}\n[{sourced_note(detail.finding)}]")
  }

  loose_ends = unsettled(choices)
  if not loose_ends.is_empty() { parts.push("WHAT YOU COULDN'T SETTLE") }
  parts += loose_ends.map(sourced_note)
  parts.push("YOUR CHOICES")
  parts.push(choices.map(entry).join("\n"))
  parts.join("\n\n")
}

fn entry(choice: Choice) -> Text {
  mark = if choice.is_changed() { " (changed)" } else { "" }
  "{choice.turn}. {capitalized(said(choice))}{mark}"
}

pub fn sourced_note(finding: Finding) -> Text {
  despite = finding.despite()
  against = if despite.is_empty() { "" } else { ", but not {turns(despite)}" }
  "{note(finding)} See {turns(finding.cited())}{against}."
}

fn turns(choices: [Choice]) -> Text {
  noun = if choices.size == 1 { "turn" } else { "turns" }
  "{noun} " + choices.map(choice => "{choice.turn}").join(", ")
}
