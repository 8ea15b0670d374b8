// The screen that follows the last choice.
import ./choices { Choice }
import ./citations { Evidence }
import ./fortune { details, favorites, heart }
import ./glimpses { Day }
import ./kaleidoscope { Kaleidoscope }
import ./passages { passages_for }
import ./scene/picture { Picture }
import ./story { disclaimer, fiction, title }

pub view Reading(choices: [Choice]) {
  <main class="reading">
    <Opening choices={choices}/>
    <OneDay choices={choices}/>
  </main>
}

view Opening(choices: [Choice]) {
  <section class="opening">
    <Kaleidoscope/>
    <div>
      <p class="eyebrow">"Your pattern, and your fortune"</p>
      <h2 tabindex="-1" autofocus>{title(choices)}</h2>
      if heart(choices) is some(:favored(it)) {
        <p class="prophecy" style.--bead={it.wish.color}>{passages_for(it.wish).prophecy}</p>
        <Evidence finding={:favored(it)}/>
      }
    </div>
  </section>
}

view OneDay(choices: [Choice]) {
  live day = Day { wishes: favorites(choices) }

  <section class="day" id="day">
    <header>
      <p class="eyebrow">"A work of fiction"</p>
      <h2>"A Tuesday, ten years from now"</h2>
      <p>"{disclaimer} Press a numbered bead to see that turn again."</p>
    </header>
    <div class="frame"><Picture key={@day.wishes} day={@day}/></div>
    <ol>
      for detail in details(choices) key detail.hour {
        <li class="detail">
          <span class="clock">{detail.hour.clock}</span>
          <p class="fiction">{fiction(detail)}</p>
          <Evidence finding={detail.finding}/>
        </li>
      }
    </ol>
  </section>
}
