// Where the glass lies in the one wedge that the kaleidoscope's mirrors repeat.
import random
import ./choices { Choice, turn_count }
import ./picks { leader }
import ./streams { Chance }
import ./tallies { Tally, tally }
import ./wishes { Wish }

// Each wish has a pane and a gem, and each choice adds a pearl.
pub type Cut = pane | gem | pearl

// Lengths are fractions of the kaleidoscope's radius. `across` runs from one mirror, at 0, to the
// other, at 1.
pub data Bead { wish: Wish, cut: Cut, distance: F64, across: F64, size: F64, tilt: F64 }

// Lists the beads from back to front. Every pattern has the same ones in the same order, so that
// one can glide into the next, and those that don't show have no size. Extra choices' pearls come
// last.
pub fn beads_for(choices: [Choice], seed: u32) -> List<Bead> {
  var rng = Chance.beads.stream(seed, choices.size)
  tallies = ranked(choices, seed)
  var panes = List<Bead>(), gems = List<Bead>()
  for wish in Wish.all {
    rank = tallies.find_where(it => it.wish == wish) else panic("every wish is ranked")
    distance = 0.1 + 0.86 * (F64(rank) / 11.0).pow(0.8)
    size = glass_size(tallies[rank]) * (0.6 + 0.5 * distance)
    gems.push(scatter(edit rng, wish, :gem, distance, size))

    // The panes of the four leading wishes fill the glass between them, and give it its colors.
    pane_size = if rank < 4 { 0.22 + 0.03 * F64(rank) } else { 0.0 }
    panes.push(scatter(edit rng, wish, :pane, 0.2 + 0.24 * F64(min(rank, 4)), pane_size))
  }

  pearls = List.filled_by(max(turn_count, choices.size), i => {
    // Each further twenty lie a little farther out, so that no pearl can hide an earlier one.
    place = F64(i * 7 % turn_count) + 0.4 * F64(i / turn_count)
    distance = 0.2 + 0.78 * (place / F64(turn_count)).sqrt()
    (wish, size) = if choices.get(i) is some(made) { (made.chosen, 0.017) } else { (Wish.sea, 0.0) }
    scatter(edit rng, wish, :pearl, distance, size)
  })

  panes + gems + pearls
}

// The fortune's leading wish lies at the center, and the rest follow by how well they've done.
fn ranked(choices: [Choice], seed: u32) -> List<Tally> {
  claim if leader(choices) is some(wish) { not result.is_empty() and result[0].wish == wish }

  // The shuffle breaks ties. It has the same numbers on every turn, so that tied wishes stay put.
  var tallies = Wish.all.map(wish => tally(choices, wish)), rng = random.new(seed)
  rng.shuffle(edit tallies)
  first = leader(choices)
  prove if first is some(wish) { tallies.has(tally(choices, wish)) }
  tallies.sorted_by(it => (it.wish != first, it.record_key()))
}

// Glass grows each time that its wish is chosen, and wears down each time that it's given up.
fn glass_size(record: Tally) -> F64 {
  0.068 * (1.0 + 0.6 * F64(record.won.size).sqrt()) / (1.0 + 0.36 * F64(record.lost.size))
}

fn scatter(edit rng: random.Rng, wish: Wish, cut: Cut, distance: F64, size: F64) -> Bead {
  // Beads that touch a mirror join their reflections, which makes the best shapes.
  across = (1.5 * rng.float() - 0.25).clamp(0.0, 1.0)
  Bead { wish, cut, distance, across, size, tilt: 1.6 * rng.float() - 0.8 }
}

// Moves a bead this fraction of the way to where `goal` lies. A pearl that's being taken back keeps
// its color as it shrinks.
pub fn Bead.toward(self, goal: Bead, fraction: F64) -> Bead {
  Bead {
    wish: if goal.size > 0.0 { goal.wish } else { @wish },
    cut: goal.cut,
    distance: between(@distance, goal.distance, fraction),
    across: between(@across, goal.across, fraction),
    size: between(@size, goal.size, fraction),
    tilt: between(@tilt, goal.tilt, fraction),
  }
}

pub fn between(from: F64, to: F64, fraction: F64) -> F64 { from + (to - from) * fraction }
