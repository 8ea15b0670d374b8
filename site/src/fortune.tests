import ./games { answers, sample_game, workbench_game }

// What a finding is about, and the turns that it cites.
pub fn summary(finding: Finding) -> Text {
  subject = match finding {
    :favored(it, _) => "favored {it.wish.name}"
    :runner_up(it) => "runner-up {it.wish.name}"
    :refused(it) => "refused {it.wish.name}"
    :let_go(facet, _) => "let go {facet.name}"
    :torn(_) => "torn"
    :left_open(a, b) => "{a.wish.name} or {b.wish.name}"
  }

  "{subject}: " + finding.cited().map(choice => "{choice.turn}").join(" ")
}

test "dilemmas come before open questions" {
  expect unsettled(answers(sample_game)).map(summary)[..2]
    == ["torn: 1 8 14", "partner or city: 4 12 15 18 5 13"]
}

test "a title is backed by its place, or if that leads, by its subject" {
  expect title_backing(answers(sample_game)).map(summary) == "favored sea: 1 7 11 20"
  expect title_backing(answers(workbench_game)).map(summary) == "favored craft: 15 19"
}

test "\"A Life\" and \"Anywhere\" have nothing to back" {
  expect title_backing(answers([(:mountains, :sea)])) is none
  expect title_backing(answers([(:rhythm, :sea), (:craft, :city)])) is none
}
