// The page's state: one session, which the browser keeps.
import storage
import ./session { Change, Session }
import ./wishes { Wish }

// A second pick or take back within this time is a slip of the finger, since nobody has read the
// new pair yet.
const turn_time = 500ms

var first_seed = new_seed()
live saved = storage.slot("somedays", Session(@first_seed))

pub live current = @saved.value
pub live choices = @current.choices
pub live pair = @current.pair()

fn new_seed() -> u32 { u32(Random.below(1 << 32)) }

pub action choose(chosen: Wish, passed: Wish) {
  skip if running

  save(:choose(chosen, passed))
  await sleep(turn_time)
}

pub action take_back() {
  skip if running

  save(:take_back)
  await sleep(turn_time)
}

pub fn start_over() { save(:start_over(new_seed())) }

// The claims in app.stet say when this may be called, and that nothing else writes to storage. They
// let off whatever it does, so keep it to this one line.
fn save(change: Change) { _ = @saved.change(it => it.apply(change)) }
