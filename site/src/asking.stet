import ./game
import ./probe { Pair }

// A button on the fortune that offers `pair` as an extra turn.
pub view Ask(pair: Pair, children: view(), ...button) {
  <button class="ask" on.click={game.ask(pair)} ...>children()</button>
}
