import ./glimpses { Day }
import ./wishes { Facet, Wish }

// One imagined day, which has `offered` at the price of `withheld`.
pub view GlimpseCard(day: Day, offered: Wish, withheld: Wish, turn: Int) {
  <span class="glimpse" style.--bead={offered.color}>
    <span class="headline">
      <strong>{offered.label}</strong>
      " "
      <small>"without {withheld.label}"</small>
    </span>
    for facet in Facet.all {
      <span
        class="line"
        class.gained={facet == offered.facet}
        class.shared={facet != offered.facet and facet != withheld.facet}
      >
        <span class="facet">{facet.label}</span>
        " "
        <span class="words">{day.line(facet, turn)}</span>
      </span>
    }
  </span>
}
