import ./glimpses { Day }
import ./scene/picture { Picture }
import ./wishes { Facet, Wish }
import ./words { capitalized }

// One imagined day, which has `offered` at the price of `withheld`.
pub view GlimpseCard(day: Day, offered: Wish, withheld: Wish, turn: Int) {
  <span class="glimpse" style.--bead={offered.color}>
    <Picture day={day}/>
    <span class="headline">
      <strong>{capitalized(offered.label)}</strong>
      " "
      <small>"without {withheld.label}"</small>
    </span>
    for facet in Facet.all {
      <span
        class="line"
        class.gained={facet == offered.facet}
        class.shared={facet != offered.facet and facet != withheld.facet}
      >
        <span class="facet">{facet.label}</span>
        " "
        <span class="words">{day.line(facet, turn)}</span>
      </span>
    }
  </span>
}
