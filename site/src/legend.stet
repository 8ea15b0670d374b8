// The key to the pattern, which also accounts for every choice.
import ./choices { Choice }
import ./citations { Turns }
import ./picks { favorites }
import ./tallies { Tally, tally }
import ./wishes { Facet }
import ./words { capitalized }

pub view Legend(choices: [Choice]) {
  live winners = favorites(choices)

  <section class="legend">
    <header>
      <p class="eyebrow">"How to read your pattern"</p>
      <h2>"Twelve colors of glass"</h2>
      <p>
        "The wish that leads your fortune is at the center, and the ones that fared worst are at "
        "the edge. The rim holds your choices, clockwise from the top, and each stitched ring is a "
        "dilemma. Below, the wishes that your day is built on are lit."
      </p>
    </header>
    <div class="facets">
      for facet in Facet.all {
        <div>
          <h3>{facet.label}</h3>
          <ul>
            for wish in facet.wishes() {
              <Entry record={tally(choices, wish)} is_favorite={@winners.has(wish)}/>
            }
          </ul>
        </div>
      }
    </div>
  </section>
}

view Entry(record: Tally, is_favorite: Bool) {
  <li class.favorite={is_favorite} style.--bead={record.wish.color}>
    <p class="wish"><span class="bead"></span> {capitalized(record.wish.label)}</p>
    if not record.won.is_empty() {
      <p class="won"><small>"Chosen"</small> <Turns choices={record.won}/></p>
    }
    if not record.lost.is_empty() {
      <p class="lost"><small>"Given up"</small> <Turns choices={record.lost} is_hollow={true}/></p>
    }
  </li>
}
