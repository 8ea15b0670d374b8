// Numbered beads that stand for choices. Pressing one brings back that turn's two days, and
// while the fortune shows, a way to take the other one.
import widgets/dialog
import ./choices { Choice }
import ./findings { Finding }
import ./game
import ./glimpse_card { GlimpseCard }
import ./glimpses { Occasion, days_for }
import ./slips
import ./story { note, said }

var recalled: Choice? = none

// Says what a finding is, and cites the turns for and against it.
pub view Evidence(finding: Finding) {
  <div class="evidence">
    <p class="note">{note(finding)}</p>
    <div class="sources">
      <Turns choices={finding.cited()}/>
      if not finding.despite().is_empty() {
        <span class="despite">
          "but not " <Turns choices={finding.despite()} is_hollow={true}/>
        </span>
      }
    </div>
  </div>
}

// Each bead has the color of the wish that was chosen. Hollow ones count against what's beside
// them.
pub view Turns(choices: [Choice], is_hollow: Bool = false) {
  <span class="turns" class.hollow={is_hollow}>
    for choice in choices key choice.turn {
      label = "Turn {choice.turn}: {said(choice)}"
      <button
        class="plain citation"
        style.--bead={choice.chosen.color}
        aria-label={label}
        data-tip={label}
        on.click={recall(choice, event.time_stamp)}
      >
        "{choice.turn}"
      </button>
    }
  </span>
}

fn recall(choice: Choice, pressed_at: F64) {
  @recalled = choice
  slips.note_recall(pressed_at)
}

// Another tab may change the choice, or take it back, while it's being shown.
task close_when_choices_change {
  restart on game.choices

  @recalled = none
}

pub view RecalledTurn() {
  if @recalled is some(choice) {
    (turn, chosen, passed) = (choice.turn, choice.chosen, choice.passed)
    days = days_for(chosen, passed, Occasion { seed: game.current.seed, turn })
    <dialog.Dialog class="recalled" aria-label="Turn {turn}" on.close={@recalled = none}>
      <header>
        <h2>
          if choice.is_changed() {
            "You changed turn {turn} to {said(choice)}"
          } else {
            "On turn {turn} you chose {said(choice)}"
          }
        </h2>
        <button on.click={@recalled = none}>"Close"</button>
      </header>
      <div class="taken" style.--bead={chosen.color}>
        <p>"The day you took"</p>
        <GlimpseCard day={days.0} offered={chosen} withheld={passed} turn={turn}/>
      </div>
      <div class="passed">
        <p>"The day you left"</p>
        <GlimpseCard day={days.1} offered={passed} withheld={chosen} turn={turn}/>
      </div>
      if game.pair is none { <TakeInstead choice={choice}/> }
    </dialog.Dialog>
  }
}

pub view TakeInstead(choice: Choice) {
  fn take_instead(pressed_at: F64) {
    if not slips.admit_take_instead(pressed_at) { return }
    @recalled = none
    game.change_answer(choice)
  }

  <button
    class="round outlined instead"
    style.--bead={choice.passed.color}
    on.click={take_instead(event.time_stamp)}
  >
    "Take this day instead"
  </button>
}
