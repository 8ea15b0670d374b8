// Finds when a key was pressed, which slips.stet goes by. When nothing has the focus, Stet sends
// the page a copy of each key, with a later time stamp.
import browser

// These are the stamps of the latest key and the latest copy.
var key_stamp = 0.0
var copy_stamp: F64? = none

// `page` is the outermost element.
pub fn watch(page: HTMLElement) {
  window.on_keydown(event => note_key(event, page), capture: true)
}

fn note_key(event: KeyboardEvent, page: HTMLElement) {
  is_copy = not event.is_trusted and page.is_same_node(event.target?.as<browser.Node>())
  if is_copy { @copy_stamp = event.time_stamp } else { @key_stamp = event.time_stamp }
}

pub fn pressed_at(key: KeyEvent) -> F64 {
  if key.time_stamp == @copy_stamp { @key_stamp } else { key.time_stamp }
}
