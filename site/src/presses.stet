// Makes up for the two places where Stet goes by when a press is heard, and not when it was made.
import browser
import ./slips { is_slip }

// The two halves of a double tap are less than this many pixels apart.
const finger_width = 30.0

data Click { made_at: F64, x: F64, y: F64, control: browser.Element? }

var last_click: Click? = none

// When nothing has the focus, Stet sends the page a copy of each key, with a later time stamp.
// These are the stamps of the latest key and the latest copy.
var key_stamp = 0.0
var copy_stamp: F64? = none

// `page` is the outermost element.
pub fn watch(page: HTMLElement) {
  window.on_keydown(event => note_key(event, page), capture: true)
  page.on_click(event => drop_if_second_half(event), capture: true)
}

fn note_key(event: KeyboardEvent, page: HTMLElement) {
  is_copy = not event.is_trusted and page.is_same_node(event.target?.as<browser.Node>())
  if is_copy { @copy_stamp = event.time_stamp } else { @key_stamp = event.time_stamp }
}

pub fn pressed_at(key: KeyEvent) -> F64 {
  if key.time_stamp == @copy_stamp { @key_stamp } else { key.time_stamp }
}

// The first half of a double tap may put another control in its place. Stet's own guard against
// that errs both ways on a slow phone, so the days and Take back opt out of it and rely on this.
// The browser's own stamps, which it uses, don't follow a page test's clock.
fn drop_if_second_half(event: browser.PointerEvent) {
  control = control_of(event.target?.as<browser.Element>())
  if @last_click is some(first) and is_double(first, event) and is_replaced(first, control) {
    event.stop_propagation()
  } else {
    @last_click = Click { made_at: event.time_stamp, x: event.client_x, y: event.client_y, control }
  }
}

// A click outside a dialog is a click on the dialog.
fn control_of(element: browser.Element?) -> browser.Element? { element?.closest("button, dialog") }

fn is_double(first: Click, event: browser.PointerEvent) -> Bool {
  is_soon = is_slip(event.time_stamp, first.made_at)
  if event.pointer_type == "touch" {
    is_soon and (event.client_x - first.x).hypot(event.client_y - first.y) < finger_width
  } else {
    // The device counts a mouse's clicks, at the speed that its owner has set.
    event.detail == 2 or (event.detail > 2 and is_soon)
  }
}

fn is_replaced(first: Click, pressed_next: browser.Element?) -> Bool {
  control = first.control else return false
  not control.is_same_node(pressed_next)
    and not control.is_same_node(control_of(document.element_from_point(first.x, first.y)))
}
