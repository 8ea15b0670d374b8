// Which wishes the choices put above which others.
import ./chains { leads_down }
import ./choices { Choice }
import ./wishes { Wish }

// A chain leads from `upper` down to `lower`, and none leads back. So wishes on one circle don't
// outrank each other.
pub spec fn outranks(choices: [Choice], upper: Wish, lower: Wish) -> Bool {
  leads_down(choices, upper, lower) and not leads_down(choices, lower, upper)
}

// Whether none of `rivals` outranks `wish`.
pub spec fn is_top_among(choices: [Choice], wish: Wish, rivals: [Wish]) -> Bool {
  every rival in rivals { not outranks(choices, rival, wish) }
}

// Whether no wish at all outranks `wish`.
pub spec fn is_top(choices: [Choice], wish: Wish) -> Bool {
  every other: Wish { not outranks(choices, other, wish) }
}
