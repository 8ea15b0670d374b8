import browser
import icons { Icon }
import widgets/dialog
import widgets/shortcuts
import widgets/toasts
import widgets/tooltips
import ./asking
import ./choosing { Choosing }
import ./citations { RecalledTurn }
import ./game
import ./key_times
import ./reading { Reading }
import ./slips

const start_over_question = "Shake out the beads?"

// The saved game changes only by a choice, by taking one back or changing one, or by a start over
// that the person has agreed to. Session.apply says what each of those does to it.
claim never uses Storage.set except [game.save]
claim never uses game.save except [game.choose, game.take_back, game.change_answer, game.start_over]

claim before game.save(move) {
  if move is :start_over(_) { dialog.confirm(start_over_question) returned true }
}

// Nothing answers for the person, or takes back or changes an answer, but the controls that are
// there for it.
claim never uses game.choose except [pick_by_key, choosing.Option]
claim never uses game.take_back except [TakeBack]
claim never uses game.change_answer except [citations.TakeInstead]

// Going on is up to the person.
claim never uses game.ask except [asking.Ask]

type Side = left | right

// As a constant, this would stall the proof of the rule above on the widget's check of its keys.
live commands = [
  shortcuts.Command { id: Side.left, label: "Pick the left day", keys: "left" },
  shortcuts.Command { id: Side.right, label: "Pick the right day", keys: "right" },
]

var listener = shortcuts.Listener()

view Page() {
  <div
    class="page dark"
    on.mount={
      key_times.watch(element)
      slips.guard_double_presses(element)
    }
    on.keydown={pick_by_key(event)}
  >
    <header class="masthead">
      <h1>"A Kaleidoscope of " <em>"Somedays"</em></h1>
      <TakeBack/>
      <button
        class="ghost"
        disabled={game.choices.is_empty()}
        on.click={await offer_to_start_over()}
      >
        <Icon name={icons.refresh_cw}/>
        <span>"Start over"</span>
      </button>
    </header>
    if game.is_save_lost {
      <p class="alert warning" role="alert">
        "Your saved game couldn't be read, so this is a new one."
      </p>
    }
    if game.pair is some(pair) {
      <Choosing pair={pair}/>
    } else {
      <Reading key={game.answer_changes} choices={game.choices}/>
    }
    <RecalledTurn/>
    <dialog.ConfirmDialog/>
    <toasts.ToastList/>
    <tooltips.Tooltips/>
  </div>
}

view TakeBack() {
  <button
    class="ghost"
    disabled={game.choices.is_empty()}
    // Stet's own guard can drop a real tap on a slow phone, so slips.stet guards this instead.
    data-allow-double-press=""
    on.click={game.take_back(event.time_stamp)}
  >
    <Icon name={icons.undo_2}/>
    <span>"Take back"</span>
  </button>
}

// A key that's held down would otherwise answer pair after pair.
fn pick_by_key(event: KeyEvent) {
  pair = game.pair else return
  if event.repeat { return }
  side = @listener.press(event, @commands) else return
  match side {
    :left => game.choose(pair.left, pair.right, key_times.pressed_at(event))
    :right => game.choose(pair.right, pair.left, key_times.pressed_at(event))
  }
}

fn offer_to_start_over() {
  is_sure = await dialog.confirm(
    start_over_question,
    detail: "Your choices so far will be forgotten.",
    accept: "Shake them out",
    decline: "Keep them",
    is_destructive: true,
  )
  if is_sure { game.start_over() }
}
