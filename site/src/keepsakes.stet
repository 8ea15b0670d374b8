// Two ways to take a fortune away.
import browser
import icons { Icon }
import widgets/toasts
import ./game
import ./kaleidoscope
import ./poster { poster_of }
import ./transcript { transcript }

pub view Keepsakes() {
  <div class="keepsakes row">
    <button class="round primary" on.click={await save_poster()}>
      <Icon name={icons.download}/>
      "Save the picture"
    </button>
    <button class="round outlined" on.click={await copy_words()}>
      <Icon name={icons.clipboard}/>"Copy the words"
    </button>
  </div>
}

fn save_poster() {
  if poster_of(kaleidoscope.settled) is some(poster)
      and await poster.blob("image/png") is some(png) {
    Files.download(File([png], "someday.png", type: "image/png"))
  } else {
    toasts.show("This browser couldn't make the picture.", kind: :error)
  }
}

fn copy_words() {
  // Nobody is told that their fortune was kept when it wasn't.
  claim before toasts.show(_, kind, _) {
    if kind != :error { Clipboard.write returned true }
  }

  if await Clipboard.write(transcript(game.choices)) {
    toasts.show("Your fortune is copied, ready to paste.", kind: :success)
  } else {
    toasts.show("This browser wouldn't copy it.", kind: :error)
  }
}
