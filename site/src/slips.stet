// When a press is a slip of the finger. Times are those of an event's time_stamp, in milliseconds,
// which say when a press was made. A slow device may hear of it much later, so no timer will do.

// Nobody has read what a press brought until this long after it.
const reading_ms = 500.0

pub fn is_slip(pressed_at: F64, earlier: F64?) -> Bool {
  earlier is some(earlier_at) and pressed_at - earlier_at < reading_ms
}

expect is_slip(1499.0, 1000.0) and not is_slip(1500.0, 1000.0) and not is_slip(0.0, none)
