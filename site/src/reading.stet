// The screen that follows the twentieth choice, and any extra ones.
import ./asking { Ask }
import ./choices { Choice }
import ./citations { Evidence, Turns }
import ./details { details }
import ./extras { close_calls }
import ./fortune { headlines }
import ./glimpses { Day }
import ./kaleidoscope { Kaleidoscope }
import ./keepsakes { Keepsakes }
import ./legend { Legend }
import ./loose_ends { LooseEnds }
import ./picks { favorites }
import ./revision { revision_of }
import ./scene/picture { Picture }
import ./story { disclaimer, fiction, prophecy, title, what_changed }

pub view Reading(choices: [Choice]) {
  <main class="reading" on.mount={Window.scroll("html", 0, 0)}>
    <Opening choices={choices}/>
    <OneDay choices={choices}/>
    <LooseEnds choices={choices}/>
    <Legend choices={choices}/>
  </main>
}

view Opening(choices: [Choice]) {
  <section class="opening">
    <Kaleidoscope/>
    <div>
      <p class="eyebrow">"Your pattern, and your fortune"</p>
      <h2 tabindex="-1" autofocus>{title(choices)}</h2>
      if close_calls(choices).first() is some(pair) {
        <Ask pair={pair}>"Settle the close calls"</Ask>
      }
      for i, finding in headlines(choices) key i {
        <p class="prophecy">{prophecy(finding)}</p>
        <Evidence finding={finding}/>
      }
      if revision_of(choices) is some(revision) {
        <div class="revision">
          <p>{what_changed(revision)}</p>
          <Turns choices={revision.cited}/>
        </div>
      }
      <Keepsakes/>
    </div>
  </section>
}

view OneDay(choices: [Choice]) {
  <section class="day" id="day">
    <header>
      <p class="eyebrow">"A work of fiction"</p>
      <h2>"A Tuesday, ten years from now"</h2>
      <p>"{disclaimer} Press a numbered bead to see that turn again."</p>
    </header>
    <div class="frame"><Picture day={Day { wishes: favorites(choices) }}/></div>
    <ol>
      for detail in details(choices) key detail.hour {
        <li class="detail">
          <span class="clock">{detail.hour.clock}</span>
          <p class="fiction">{fiction(detail)}</p>
          <Evidence finding={detail.finding}/>
        </li>
      }
    </ol>
  </section>
}
