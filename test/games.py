"""The games that the scripts open. A game is a list of answers, such as "sea>craft"."""
import json
import pathlib

KNOWN_GAMES = pathlib.Path(__file__).with_name("games.txt").read_text()

COLORS = {
    "friends": "ff7849", "partner": "ff4f8b", "solitude": "ffb8c6",
    "sea": "2cd3f0", "city": "5b8cff", "mountains": "35dd96",
    "craft": "ffab24", "care": "b9e648", "discovery": "ffe97a",
    "slowness": "a98bff", "rhythm": "cfe0ff", "surprise": "ec6bff",
}


def game_named(name):
    words = KNOWN_GAMES.split(f"\n{name}\n")[1].split("\n\n")[0].split()
    return [answer for word in words for answer in ([word] if ">" in word else game_named(word))]


SAMPLE = game_named("sample_game")
CITY = game_named("city_game")
ANSWERED = game_named("answered_game")
CLOSE = game_named("close_game")
WORKBENCH = game_named("workbench_game")
BOTH_WAYS = game_named("both_ways_game")
WAVERING = game_named("wavering_game")
ONLY_PLACES = game_named("only_places_game")
LONGEST = game_named("longest_game")

# Turn 14 is changed, which leaves no dilemma. The title is then "The Workbench by the Sea".
CHANGED_SAMPLE = [*SAMPLE[:13], "sea>friends*", *SAMPLE[14:]]


def saved_game(answers, seed=1):
    """An answer that ends in a star was changed. The rest are as an older build saved them."""
    choices = []
    for turn, answer in enumerate(answers, start=1):
        chosen, passed = answer.removesuffix("*").split(">")
        mark = {"history": "changed"} if answer.endswith("*") else {}
        choices.append({"turn": turn, "chosen": chosen, "passed": passed, **mark})
    return json.dumps({"seed": seed, "choices": choices})
