// The whole rule about slips of the finger, which the page ignores. A press is a slip if it's:
// - a pick within half a second of a pick that counted, or of asking for an extra pair
// - a Take back that soon after one that counted
// - a Take this day instead that soon after its turn was brought back
// - the second half of a double click or tap whose first half put another control in its place
//
// Times are those of an event's time_stamp, in milliseconds, which say when a press was made. A
// slow device may hear of it much later, so no timer will do.
import browser

// Nobody has read what a press brought until this long after it.
const reading_ms = 500.0

// The two halves of a double tap are less than this many pixels apart.
const finger_width = 30.0

data Click { made_at: F64, x: F64, y: F64, control: browser.Element? }

var picked_or_asked_at: F64? = none
var taken_back_at: F64? = none
var recalled_at: F64? = none
var last_click: Click? = none

fn is_soon_after(pressed_at: F64, earlier: F64?) -> Bool {
  earlier is some(earlier_at) and pressed_at - earlier_at < reading_ms
}

expect is_soon_after(1499.0, 1000.0)
  and not is_soon_after(1500.0, 1000.0)
  and not is_soon_after(0.0, none)

// Each `admit` function returns false for a slip.
pub fn admit_pick(pressed_at: F64) -> Bool {
  if is_soon_after(pressed_at, @picked_or_asked_at) { return false }
  @picked_or_asked_at = pressed_at
  true
}

pub fn admit_take_back(pressed_at: F64) -> Bool {
  if is_soon_after(pressed_at, @taken_back_at) { return false }
  @taken_back_at = pressed_at
  true
}

pub fn admit_take_instead(pressed_at: F64) -> Bool { not is_soon_after(pressed_at, @recalled_at) }

pub fn note_asking(pressed_at: F64) { @picked_or_asked_at = pressed_at }

pub fn note_recall(pressed_at: F64) { @recalled_at = pressed_at }

// Stet has a guard of its own against double presses, but it goes by when a press is heard, and so
// errs both ways on a slow phone. The days and Take back opt out of it, and rely on this one.
// `page` is the outermost element.
pub fn guard_double_presses(page: HTMLElement) {
  page.on_click(event => drop_if_second_half(event), capture: true)
}

// This uses the browser's own stamps, which don't follow a page test's clock.
fn drop_if_second_half(event: browser.PointerEvent) {
  control = control_of(event.target?.as<browser.Element>())
  if @last_click is some(first) and is_double(first, event) and is_replaced(first, control) {
    event.stop_propagation()
  } else {
    @last_click = Click { made_at: event.time_stamp, x: event.client_x, y: event.client_y, control }
  }
}

// A click outside a dialog is a click on the dialog.
fn control_of(element: browser.Element?) -> browser.Element? { element?.closest("button, dialog") }

fn is_double(first: Click, event: browser.PointerEvent) -> Bool {
  is_soon = is_soon_after(event.time_stamp, first.made_at)
  if event.pointer_type == "touch" {
    is_soon and (event.client_x - first.x).hypot(event.client_y - first.y) < finger_width
  } else {
    // The device counts a mouse's clicks, at the speed that its owner has set.
    event.detail == 2 or (event.detail > 2 and is_soon)
  }
}

fn is_replaced(first: Click, pressed_next: browser.Element?) -> Bool {
  control = first.control else return false
  not control.is_same_node(pressed_next)
    and not control.is_same_node(control_of(document.element_from_point(first.x, first.y)))
}
