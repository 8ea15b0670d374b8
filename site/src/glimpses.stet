// Composes the two days that put a trade-off to someone.
import ./streams { Chance }
import ./wishes { Facet, Wish }

// A day has at most one wish in each facet. Where it has none, it makes do with something plain.
pub data Day { wishes: List<Wish> }

pub fn Day.wish_in(self, facet: Facet) -> Wish? { @wishes.first_where(wish => wish.facet == facet) }

// Seeds what varies from turn to turn without being at stake.
pub data Occasion { seed: u32, turn: Int }

// The two days of a turn are alike in all but the trade-off, so that a choice between them says
// something about those two wishes and nothing else.
pub fn days_for(a: Wish, b: Wish, occasion: Occasion) -> (Day, Day) {
  require a != b
  claim result.0.wishes.has(a) and not result.0.wishes.has(b)
  claim result.1.wishes.has(b) and not result.1.wishes.has(a)
  claim every wish: Wish {
    if wish != a and wish != b { result.0.wishes.has(wish) == result.1.wishes.has(wish) }
  }

  // A card and a picture show one wish in each facet, so a second could hide the one at stake.
  claim result.0.wish_in(a.facet) == a and result.1.wish_in(b.facet) == b
  claim every facet: Facet {
    if facet != a.facet and facet != b.facet { result.0.wish_in(facet) == result.1.wish_in(facet) }
  }

  claim if a.facet != b.facet {
    result.0.wish_in(b.facet) is none and result.1.wish_in(a.facet) is none
  }

  shared = backdrop(occasion).filter(wish => wish.facet != a.facet and wish.facet != b.facet)
  (Day { wishes: shared + [a] }, Day { wishes: shared + [b] })
}

fn backdrop(occasion: Occasion) -> List<Wish> {
  var rng = Chance.backdrops.stream(occasion.seed, occasion.turn)
  Facet.all.filter_map(facet => rng.choice(facet.wishes()))
}

// The wording changes with the turn, so that a wish that comes back doesn't read the same.
pub fn Day.line(self, facet: Facet, turn: Int) -> Str {
  lines = if @wish_in(facet) is some(wish) { lines_with(wish) } else { lines_without(facet) }
  lines[turn % lines.size]
}

fn lines_with(wish: Wish) -> [Str; 3] {
  match wish {
    :friends => [
      "Friends let themselves in. There are never enough chairs.",
      "Nine for dinner, and you only invited five.",
      "The table is loud with people you love.",
    ]
    :partner => [
      "One person, who knows how you take your tea.",
      "Two cups, and a talk that began years ago.",
      "Someone saves the best part of their day to tell you.",
    ]
    :solitude => [
      "Your own company, a good book and the cat.",
      "A door that closes, and nobody to answer to.",
      "Whole hours in which you can hear yourself think.",
    ]
    :sea => [
      "Salt on the windows. The tide is your clock.",
      "A white house at the end of the harbor wall.",
      "You can hear the sea from your bed.",
    ]
    :city => [
      "Five floors up, over a street that never shuts.",
      "Rooftops, trams and a bakery on the corner.",
      "The whole lit city starts at your door.",
    ]
    :mountains => [
      "A timber house, up where the road gives out.",
      "Pines, woodsmoke and snow on the far peaks.",
      "The valley fills with cloud below your porch.",
    ]
    :craft => [
      "You make things that will outlast you.",
      "Clay to the elbows, and a shelf of finished pots.",
      "By evening, something exists that didn't before.",
    ]
    :care => [
      "People come to you stuck, and leave less so.",
      "A child you taught can finally do it alone.",
      "Someone's week is better because you turned up.",
    ]
    :discovery => [
      "You chase a question nobody has answered.",
      "Six years on one puzzle, and it just moved.",
      "You're paid to wonder, and sometimes to find out.",
    ]
    :slowness => [
      "Nothing is urgent. The afternoon goes on for miles.",
      "You haven't set an alarm in years.",
      "There's time to watch the light change.",
    ]
    :rhythm => [
      "Each hour knows its job, and so do you.",
      "The same walk every morning, and it never wears out.",
      "Bread on Tuesdays. The week keeps its promises.",
    ]
    :surprise => [
      "By noon the plan has changed, for the better.",
      "A packed bag waits by the door, just in case.",
      "No two days have ever been alike.",
    ]
  }
}

fn lines_without(facet: Facet) -> [Str; 3] {
  match facet {
    :company => [
      "People all day, and none of them close.",
      "Plenty of acquaintances, and a lot of small talk.",
      "You're seldom alone, and seldom really known.",
    ]
    :place => [
      "A flat by the ring road. It was available.",
      "A town you never chose, with good parking.",
      "The window looks out on other windows.",
    ]
    :work => [
      "The job pays, and that's all you'd say for it.",
      "Forms come in, and forms go out.",
      "You work at a desk, and forget it by six.",
    ]
    :calm => [
      "You're ten minutes late for everything.",
      "Other people fill your calendar.",
      "The phone is buzzing before you're awake.",
    ]
  }
}
