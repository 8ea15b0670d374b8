// The few words under the kaleidoscope, which say why a pair is being asked about.
import widgets/shortcuts
import ./choices { Choice }
import ./citations { Evidence, Turns }
import ./dilemmas { latest_dilemma }
import ./probe { Pair, hint_for }
import ./tallies { tally }
import ./wishes { Wish }
import ./words { capitalized }

pub view Aside(choices: [Choice], pair: Pair) {
  live hint = hint_for(choices, pair)
  live is_new = [pair.left, pair.right].all(wish => tally(choices, wish).offers() == 0)

  <div class="aside" aria-live="polite">
    if choices.is_empty() {
      <p>"Pick a day, and the beads will shift. After twenty turns, they'll tell your fortune."</p>
      <p class="wide-only">
        "You can also press "
        <shortcuts.KeyCaps keys="left"/>
        " or "
        <shortcuts.KeyCaps keys="right"/>
      </p>
    } else if latest_dilemma(choices) is some(dilemma) {
      <strong>"You've found a dilemma."</strong>
      <Evidence finding={:torn(dilemma)}/>
    } else if @is_new {
      <p>"Neither of these has come up yet."</p>
    } else if @hint.is_empty() {
      <p>"Nothing you've chosen so far says how these two compare."</p>
    } else if @hint.for_left.is_empty() or @hint.for_right.is_empty() {
      <p>"These turns hint at an answer, but you may surprise yourself."</p>
      <Turns choices={@hint.for_left + @hint.for_right}/>
    } else {
      <p>"Your turns point both ways."</p>
      <div class="ways">
        <Way upper={pair.left} lower={pair.right} chain={@hint.for_left}/>
        <Way upper={pair.right} lower={pair.left} chain={@hint.for_right}/>
      </div>
    }
  </div>
}

view Way(upper: Wish, lower: Wish, chain: [Choice]) {
  <div class="way">
    <p>"{capitalized(upper.label)} over {lower.label}"</p>
    <Turns choices={chain}/>
  </div>
}
