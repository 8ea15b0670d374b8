// The few words under the kaleidoscope, which say why a pair is being asked about.
import widgets/shortcuts
import ./choices { Choice }
import ./citations { Evidence, Turns }
import ./dilemmas { latest_dilemma }
import ./probe { Pair, hint_for }
import ./tallies { tally }

pub view Aside(choices: [Choice], pair: Pair) {
  live hint = hint_for(choices, pair)
  live is_new = [pair.left, pair.right].all(wish => tally(choices, wish).offers() == 0)

  <div class="aside" aria-live="polite">
    if choices.is_empty() {
      <p>"Pick a day, and the beads will shift. After twenty turns, they'll tell your fortune."</p>
      <p class="wide-only">
        "You can also press "
        <shortcuts.KeyCaps keys="left"/>
        " or "
        <shortcuts.KeyCaps keys="right"/>
      </p>
    } else if latest_dilemma(choices) is some(dilemma) {
      <strong>"You've found a dilemma."</strong>
      <Evidence finding={:torn(dilemma)}/>
    } else if @is_new {
      <p>"Neither of these has come up yet."</p>
    } else if @hint.is_empty() {
      <p>"Nothing you've chosen so far says how these two compare."</p>
    } else {
      <p>"These turns hint at an answer, but you may surprise yourself."</p>
      <Turns choices={@hint}/>
    }
  </div>
}
