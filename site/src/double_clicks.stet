// Keeps the second half of a double click or tap from reaching what a dialog was covering.
import browser

// These are in milliseconds and pixels.
const double_click_time = 500.0
const double_click_reach = 20.0

// This is the latest click in a dialog or on its backdrop. Every dialog is modal, so a press that's
// outside any shows that it has closed.
var last_click: PointerEvent? = none

// Whether the latest press was a second half.
pub var is_ignoring = false

fn is_in_dialog(event: PointerEvent) -> Bool {
  browser.event_of(event.handle)?.target_element?.closest("dialog") is not none
}

fn is_second_half(press: PointerEvent) -> Bool {
  first = @last_click else return false
  (across, down) = (press.client_x - first.client_x, press.client_y - first.client_y)
  press.time_stamp - first.time_stamp <= double_click_time
    and (across * across + down * down).sqrt() <= double_click_reach
    and not is_in_dialog(press)
}

// These two hear the whole page, though a dialog may keep its presses to itself.
pub fn press(event: PointerEvent) { @is_ignoring = is_second_half(event) }

pub fn lift(event: PointerEvent) {
  if is_in_dialog(event) { @last_click = event }
}

task ignore_second_halves {
  // Every press starts afresh, even one that `press` won't hear.
  window.on_pointerdown(_ => @is_ignoring = false, capture: true)

  // These follow a press, and would move a slider, take the focus or work a button. A click that's
  // made by a key has no press, and its `detail` is 0.
  window.on_touchstart(event => ignore(event), capture: true, passive: false)
  window.on_mousedown(event => ignore(event), capture: true)
  window.on_click(event => if event.detail > 0 { ignore(event) }, capture: true)
  await until false
}

fn ignore(event: Event) {
  if not @is_ignoring { return }
  event.stop_propagation()
  if event.cancelable { event.prevent_default() }
}
