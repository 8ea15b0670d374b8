// The page's state: one session, which the browser keeps.
import storage
import widgets/toasts
import ./choices { Choice }
import ./probe { Pair }
import ./session { Move, Outcome, Session }
import ./slips
import ./story { said }
import ./wishes { Wish }

var first_seed = new_seed()
live saved = storage.slot("somedays", Session(@first_seed))

// The extra pair to offer in this tab. It isn't saved, so a reload shows the fortune.
var asked: Pair? = none

// The fortune starts afresh, from its top, each time that this tab changes an answer.
pub var answer_changes = 0

pub live current = @saved.value
pub live choices = @current.choices
pub live pair = @current.pair(asked: @asked)

// A tab that was open when the save went bad still has its game.
pub live is_save_lost = @saved.is_unreadable and @saved.found is none

fn new_seed() -> u32 { u32(Random.below(1 << 32)) }

pub fn choose(chosen: Wish, passed: Wish, pressed_at: F64) {
  if not slips.admit_pick(pressed_at) { return }
  @asked = save(:choose(chosen, passed)).extra
}

pub fn take_back(pressed_at: F64) {
  if not slips.admit_take_back(pressed_at) { return }
  outcome = save(:take_back)
  @asked = outcome.extra
  if outcome.not_asked_again is some(choice) {
    toasts.show("You took back turn {choice.turn}, {said(choice)}.")
  }
}

pub fn change_answer(seen: Choice) {
  @asked = save(:change_answer(seen)).extra
  @answer_changes += 1
}

pub fn start_over() { @asked = save(:start_over(new_seed())).extra }

pub fn ask(extra: Pair, pressed_at: F64) {
  slips.note_asking(pressed_at)
  @asked = extra
}

pub fn back_to_fortune() { @asked = none }

// Once another tab has done away with a pair, a later change there mustn't bring it back. The same
// goes for a pair that's taken back after a changed answer has done away with it.
task forget_lapsed_pair {
  restart on @pair, @asked

  if @pair != @asked { @asked = none }
}

// The claims in app.stet say when this may be called, and that nothing else writes to storage. They
// let off whatever it does, so keep it to this one line.
fn save(move: Move) -> Outcome { @saved.change(it => it.apply(move)) }
