// The page's state: one session, which the browser keeps.
import storage
import ./choices { Choice }
import ./probe { Pair }
import ./session { Change, Session }
import ./wishes { Wish }

// A second pick or take back within this time is a slip of the finger, since nobody has read the
// new pair yet. So is a pick this soon after asking for a pair, or a change this soon after
// bringing a turn back.
pub const turn_time = 500ms

var first_seed = new_seed()
live saved = storage.slot("somedays", Session(@first_seed))

// The extra pair to offer in this tab. It isn't saved, so a reload shows the fortune.
var asked: Pair? = none

// The fortune starts afresh, from its top, each time that this tab reverses an answer.
pub var reversals = 0

pub live current = @saved.value
pub live choices = @current.choices
pub live pair = @current.pair(asked: @asked)

fn new_seed() -> u32 { u32(Random.below(1 << 32)) }

pub action choose(chosen: Wish, passed: Wish) {
  skip if running

  if pause_after_asking.running { return }
  @asked = save(:choose(chosen, passed))
  await sleep(turn_time)
}

pub action take_back() {
  skip if running

  @asked = save(:take_back)
  await sleep(turn_time)
}

pub fn reverse(seen: Choice) {
  @asked = save(:reverse(seen))
  @reversals += 1
}

pub fn start_over() { @asked = save(:start_over(new_seed())) }

pub fn ask(extra: Pair) {
  @asked = extra
  pause_after_asking()
}

action pause_after_asking() {
  restart if running

  await sleep(turn_time)
}

pub fn back_to_fortune() { @asked = none }

// Once another tab has done away with a pair, a later change there mustn't bring it back. The same
// goes for a pair that's taken back after a changed answer has done away with it.
task forget_lapsed_pair {
  restart on @pair, @asked

  if @pair != @asked { @asked = none }
}

// The claims in app.stet say when this may be called, and that nothing else writes to storage. They
// let off whatever it does, so keep it to this one line.
fn save(change: Change) -> Pair? { @saved.change(it => it.apply(change)) }
