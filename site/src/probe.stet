// Picks the next trade-off to ask about. The rule is that it has to be uncertain. The weights here
// only say which of the uncertain ones would teach the most.
import ./chains { chains_from, found_chain_is_shortest, is_chain, leads_down }
import ./choices { Choice, is_uncertain, turn_count }
import ./enough_questions { something_is_uncertain }
import ./streams { Chance }
import ./tallies { defeats, tally }
import ./wishes { Wish }

// The wish that each of two days has, and that the other goes without.
pub data Pair { left: Wish, right: Wish }

// These turns go back to an answer that earlier ones only hinted at, which is how circles show up.
const second_look_turns = [11, 14, 17, 20]

// What the answers so far say about one wish.
data Standing {
  wish: Wish,
  offers: Int,
  margin: Int,
  // It's still in the running for its facet.
  is_contender: Bool,
  was_just_shown: Bool,
  chains: Map<Wish, List<Choice>>,
} where 0 <= offers <= 2 * turn_count and -turn_count <= margin <= turn_count

pub fn next_pair(choices: [Choice], seed: u32) -> Pair {
  proved require choices.size < turn_count
  claim is_uncertain(choices, result.left, result.right)
  claim never panics
  claim terminates

  // There's always a candidate, since twenty turns are too few to settle everything.
  proof something_is_uncertain(choices)
  var candidates = uncertain_pairs(choices)

  // The shuffle breaks ties, and decides which side each wish appears on.
  var rng = Chance.pairs.stream(seed, choices.size)
  rng.shuffle(edit candidates)
  standings = Wish.all.map(wish => standing(choices, wish))
  turn = choices.size + 1
  best =
    candidates.max_by(pair => worth(standings[Int(pair.left)], standings[Int(pair.right)], turn))

  prove best is not none
  best else panic("something is always uncertain")
}

pub fn uncertain_pairs(choices: [Choice]) -> List<Pair> {
  claim every pair: Pair {
    result.has(pair) == is_uncertain(choices, pair.left, pair.right)
  }

  all_pairs().filter(pair => is_uncertain(choices, pair.left, pair.right))
}

fn all_pairs() -> List<Pair> {
  claim every pair: Pair { result.has(pair) }

  Wish.all.flat_map(left => Wish.all.map(right => Pair { left, right }))
}

// A shortest chain from each day's wish down to the other's. A side is empty if no chain runs that
// way.
pub data Hint { for_left: List<Choice>, for_right: List<Choice> }

pub fn Hint.is_empty(self) -> Bool { @for_left.is_empty() and @for_right.is_empty() }

pub fn hint_for(choices: [Choice], pair: Pair) -> Hint {
  claim every choice in result.for_left + result.for_right { choices.has(choice) }
  claim result.for_left.is_empty() or is_chain(choices, result.for_left, pair.left, pair.right)
  claim result.for_right.is_empty() or is_chain(choices, result.for_right, pair.right, pair.left)

  // A chain that runs one way never hides one that runs the other.
  claim if pair.left != pair.right {
    result.for_left.is_empty() == not leads_down(choices, pair.left, pair.right)
      and result.for_right.is_empty() == not leads_down(choices, pair.right, pair.left)
  }

  Hint {
    for_left: chains_from(choices, pair.left).get(pair.right) else [],
    for_right: chains_from(choices, pair.right).get(pair.left) else [],
  }
}

pub proof fn hints_are_shortest(choices: [Choice], pair: Pair, links: [Choice]) {
  spec hint = hint_for(choices, pair)
  claim if is_chain(choices, links, pair.left, pair.right) { hint.for_left.size <= links.size }
  claim if is_chain(choices, links, pair.right, pair.left) { hint.for_right.size <= links.size }

  if is_chain(choices, links, pair.left, pair.right) {
    // Each side is what the search found from that day's wish.
    found_chain_is_shortest(choices, links, pair.left, pair.right)
  }

  if is_chain(choices, links, pair.right, pair.left) {
    found_chain_is_shortest(choices, links, pair.right, pair.left)
  }
}

fn standing(choices: [Choice], wish: Wish) -> Standing {
  proved require choices.size < turn_count

  record = tally(choices, wish)
  Standing {
    wish,
    offers: record.offers(),
    margin: record.margin(),
    is_contender: defeats(choices, wish, wish.facet.wishes()) == 0,
    was_just_shown: choices.last() is some(last) and (last.chosen == wish or last.passed == wish),
    chains: chains_from(choices, wish),
  }
}

fn worth(a: Standing, b: Standing, turn: Int) -> Int {
  closeness = -6 * (a.margin - b.margin).abs()
  a.appeal() + b.appeal() + closeness + rivalry(a, b) + openness(a, b, turn)
}

// Every wish gets a turn first. After that, the ones that are doing well matter most.
fn Standing.appeal(self) -> Int {
  if @offers == 0 { return 200 }
  5 * @margin - 5 * @offers + 10 * Int(@is_contender) - 40 * Int(@was_just_shown)
}

// A day can have just one wish of each facet, so contenders for the same facet need to meet. They
// wait until they've been seen, so that the first turns are bargains between facets.
fn rivalry(a: Standing, b: Standing) -> Int {
  if a.wish.facet != b.wish.facet { return 0 }
  if a.offers > 0 and b.offers > 0 and a.is_contender and b.is_contender { 12 } else { -20 }
}

fn openness(a: Standing, b: Standing, turn: Int) -> Int {
  hint = a.chains.get(b.wish) else b.chains.get(a.wish) else return 0
  if second_look_turns.has(turn) and hint.size == 2 { 50 } else { -30 }
}
