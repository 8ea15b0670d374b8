import icons { Icon }
import widgets/dialog
import widgets/tooltips
import ./choosing { Choosing }
import ./citations { RecalledTurn }
import ./game
import ./reading { Reading }

view Page() {
  <div class="page dark">
    <header class="masthead">
      <h1>"A Kaleidoscope of " <em>"Somedays"</em></h1>
      <button class="ghost" disabled={game.choices.is_empty()} on.click={game.take_back()}>
        <Icon name={icons.undo_2}/>
        <span>"Take back"</span>
      </button>
      <button
        class="ghost"
        disabled={game.choices.is_empty()}
        on.click={await offer_to_start_over()}
      >
        <Icon name={icons.refresh_cw}/>
        <span>"Start over"</span>
      </button>
    </header>
    if game.pair is some(pair) {
      <Choosing pair={pair}/>
    } else {
      <Reading choices={game.choices}/>
    }
    <RecalledTurn/>
    <dialog.ConfirmDialog/>
    <tooltips.Tooltips/>
  </div>
}

fn offer_to_start_over() {
  is_sure = await dialog.confirm(
    "Shake out the beads?",
    detail: "Your choices so far will be forgotten.",
    accept: "Shake them out",
    decline: "Keep them",
    is_destructive: true,
  )
  if is_sure { game.start_over() }
}
