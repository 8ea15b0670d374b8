import ./details { details }
import ./fortune { headlines, unsettled }
import ./games { answers, play_sides, sample_game }
import ./tallies { tally }
import ./transcript { sourced_note }

test "a title names the leading wish and the place" {
  expect title(answers(sample_game)) == "The Long Table by the Sea"
  expect title(answers([(:city, :craft), (:craft, :care)])) == "The Workbench above the City"
  expect title(answers([(:rhythm, :sea)])) == "The Well-Worn Path, Anywhere"
  expect title(answers([(:mountains, :sea)])) == "A Life in the Mountains"
}

test "a note gives just the count, even when a wish lost as often as it won" {
  choices = answers(sample_game)
  expect note(:favored(tally(choices, :craft), [])) == "You chose making things on 3 of 4 offers."
  expect note(:runner_up(tally(choices, :discovery)))
    == "You chose a big question on 1 of 3 offers."
  expect note(:runner_up(tally(choices[..8], :craft)))
    == "You chose making things on 1 of 2 offers."
}

test "a favorite's note stops saying never once it's been given up within its own facet" {
  choices = answers([(:sea, :city), (:craft, :sea), (:city, :mountains), (:mountains, :sea)])
  expect note(:favored(tally(choices[..1], :sea), [])) == "You chose the sea on 1 of 1 offer."
  expect note(:favored(tally(choices[..3], :sea), []))
    == "You chose the sea on 1 of 2 offers, and never gave it up for another place."
  expect note(:favored(tally(choices, :sea), [])) == "You chose the sea on 1 of 3 offers."
}

test "a leading wish that wasn't mostly chosen has a favorite's note too" {
  choices = answers([(:sea, :craft), (:craft, :friends), (:friends, :sea)])
  expect note(headlines(choices)[0])
    == "You chose a full table on 1 of 2 offers, and never gave it up for other company. "
      + "Nothing yet compares it with one dear person or time alone."
}

test "the night's argument climbs the circle in the direction that was chosen" {
  torn = unsettled(answers(sample_game))[0]
  expect note(torn)
    == "You chose the sea over making things, making things over a full table "
      + "and a full table over the sea. That goes round in a circle."
  expect fiction(Detail { hour: :night, finding: torn }).contains(
    "You want salt on the windows. More than that, a houseful for dinner. "
      + "More than that, something half made on the bench. And more than that, salt on the windows."
  )
}

test "with no circle, the night wonders about both wishes of an open question" {
  day = details(answers([(:sea, :craft), (:friends, :rhythm)]))
  night = day.first_where(detail => detail.hour == :night) else panic("a question is open")
  expect fiction(night).contains("a houseful for dinner, or salt on the windows.")
}

test "any game gives a day from waking to sleep, with no passage blank or repeated" (
  seed: u32,
  sides: [Bool; 20],
) {
  day = details(play_sides(seed, sides).choices)
  hours = day.map(detail => detail.hour)
  expect Hour.all.all(hour => hours.has(hour) or hour is :afternoon | :teatime | :night)
  passages = day.map(fiction)
  expect not passages.has("") and Set.of(passages).size == passages.size
}

// The start of each passage that's about a facet which was let go, and then its note.
fn plain_hours(pairs: [(Wish, Wish)]) -> List<Text> {
  details(answers(pairs))
    .filter(detail => detail.finding is :let_go(_, _))
    .map(detail => "{fiction(detail).first_bytes(18)}… {sourced_note(detail.finding)}")
}

test "a facet that was always traded away has plain hours, which cite every such turn" {
  pairs: List<(Wish, Wish)> = [
    (:rhythm, :sea), (:rhythm, :friends), (:slowness, :craft), (:surprise, :city),
    (:slowness, :solitude), (:slowness, :rhythm), (:surprise, :sea),
  ]
  traded = "was at stake, you traded it for something else."
  expect plain_hours(pairs) == [
    "You wake in a flat… Whenever place {traded} See turns 1, 4, 7.",
    "You do your job, w… Whenever work {traded} See turn 3.",
    "You eat lunch amon… Whenever company {traded} See turns 2, 5.",
    "The streetlights c… Whenever place {traded} See turns 1, 4, 7.",
    "There are a few me… Whenever company {traded} See turns 2, 5.",
  ]
}

// Each wish can be a favorite, the runner-up, the most refused or the leader.
test "every wish has words of its own for each hour that it can have" {
  var said_so_far = Set<Text>()
  for wish in Wish.all {
    own_hours: List<Hour> = match wish.facet {
      :company => [:noon, :evening]
      :place => [:waking, :dusk]
      :work => [:morning]
      :calm => [:breakfast]
    }

    record = tally([], wish)
    passages = (own_hours + [Hour.sleep]).map(hour => fiction(Detail {
      hour,
      finding: :favored(record, []),
    }))

    cameo = fiction(Detail { hour: :afternoon, finding: :runner_up(record) })
    farewell = fiction(Detail { hour: :teatime, finding: :refused(record) })
    for passage in passages + [cameo, farewell, prophecy(:favored(record, []))] {
      expect not passage.is_blank() and not said_so_far.has(passage)
      said_so_far.add(passage)
    }
  }
}
