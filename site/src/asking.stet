// The buttons that lead from the fortune to an extra turn, and back.
import ./game
import ./probe { Pair }

pub view Ask(pair: Pair, children: view(), ...button) {
  <button class="round outlined ask" on.click={game.ask(pair, event.time_stamp)} ...>
    children()
  </button>
}

pub view BackToFortune() {
  <button class="round outlined back" on.click={game.back_to_fortune()}>
    "Back to my fortune"
  </button>
}
