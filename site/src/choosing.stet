// The screen on which the choices are made.
import ./aside { Aside }
import ./asking { BackToFortune }
import ./choices { turn_count }
import ./game
import ./glimpse_card { GlimpseCard }
import ./glimpses { Day, Occasion, days_for }
import ./kaleidoscope { Kaleidoscope }
import ./probe { Pair }
import ./wishes { Wish }

pub view Choosing(pair: Pair) {
  live turn = game.choices.size + 1
  live is_extra = @turn > turn_count
  live days = days_for(pair.left, pair.right, Occasion { seed: game.current.seed, turn: @turn })

  <main class="choosing" on.mount={Window.scroll("html", 0, 0)}>
    <hgroup>
      // The button that asked for an extra turn has gone, so the keyboard goes on from here.
      <h2 tabindex="-1" autofocus={@is_extra}>"Which day would you rather wake up in?"</h2>
      <p>
        "Two ordinary days, ten years from now. Each has something that the other goes without."
      </p>
    </hgroup>
    <Option side="left" day={@days.0} offered={pair.left} withheld={pair.right} turn={@turn}/>
    <div class="middle">
      <Kaleidoscope/>
      <p class="turn" role="status">
        if @is_extra { "Turn {@turn}" } else { "Turn {@turn} of {turn_count}" }
      </p>
      <Aside choices={game.choices} pair={pair}/>
      if @is_extra { <BackToFortune/> }
    </div>
    <Option side="right" day={@days.1} offered={pair.right} withheld={pair.left} turn={@turn}/>
  </main>
}

// The button stays from turn to turn, so that it keeps the keyboard's focus. That's also why it has
// to ignore an Enter key that's held down.
view Option(side: Literal, day: Day, offered: Wish, withheld: Wish, turn: Int) {
  <button
    class="plain option {side}"
    // Stet's own guard can drop a real tap on a slow phone, so slips.stet guards this instead.
    data-allow-double-press=""
    on.click={game.choose(offered, withheld, event.time_stamp)}
    on.keydown.enter={if event.repeat { event.prevent_default() }}
  >
    <GlimpseCard key={(turn, offered)} day={day} offered={offered} withheld={withheld} turn={turn}/>
  </button>
}
