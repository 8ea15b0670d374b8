import ./fortune { summary }
import ./games { answers, city_game, long_afternoon_game, open_door_game, sample_game }

test "each hour of the day rests on the finding that was worked out by hand" {
  expect details(answers(sample_game)).map(detail => summary(detail.finding)) == [
    "favored sea: 1 7 11 20",
    "let go calm: 2 3 4 12 13 16 20",
    "favored craft: 8 10 17",
    "favored friends: 2 9 14 19",
    "runner-up partner: 4 12 15 18",
    "refused slowness: 2 12 13",
    "favored sea: 1 7 11 20",
    "favored friends: 2 9 14 19",
    "torn: 1 8 14",
    "favored friends: 2 9 14 19",
  ]
}

// Of the runners-up, one dear person has the best record. Of the wishes that were never chosen, the
// mountains were given up most often.
test "a day with a favorite in every facet has each in its own hours, and ends with the leader" {
  day = details(answers(city_game)).filter(detail => detail.hour != :night)
  expect day.map(detail => "{detail.hour.name}, {summary(detail.finding)}") == [
    "waking, favored city: 5 10",
    "breakfast, favored rhythm: 12 15 18 20",
    "morning, favored craft: 1 8",
    "noon, favored solitude: 6 9 11 13 17",
    "afternoon, runner-up partner: 3 7 14",
    "teatime, refused mountains: 4 14 16",
    "dusk, favored city: 5 10",
    "evening, favored solitude: 6 9 11 13 17",
    "sleep, favored solitude: 6 9 11 13 17",
  ]
}

fn afternoon(pairs: [(Wish, Wish)]) -> Text? { runner_up(answers(pairs)).map(summary) }

test "the afternoon passes over a better record that another runner-up outranks" {
  expect afternoon(open_door_game) == "runner-up discovery: 6 14"
  expect afternoon(long_afternoon_game) == "runner-up care: 12 14"
}

test "runners-up with the same margin are told apart by their wins, and then by the legend" {
  pairs: List<(Wish, Wish)> = [
    (:sea, :mountains), (:sea, :city), (:mountains, :craft), (:city, :craft), (:mountains, :care),
    (:sea, :rhythm), (:friends, :mountains),
  ]
  expect afternoon(pairs[..4]) == "runner-up city: 4"
  expect afternoon(pairs) == "runner-up mountains: 3 5"
}

test "nothing is said about a facet that never came up" {
  expect details([]).is_empty()
  expect details(answers([(:sea, :city)])).map(detail => detail.hour)
    == [Hour.waking, Hour.teatime, Hour.dusk, Hour.sleep]
}
