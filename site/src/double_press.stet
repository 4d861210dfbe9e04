// Drops the second half of a double click or tap on a button, which may have closed a dialog or
// changed the screen. Stet drops only the click, and a slider pours as soon as it's pressed.
import browser

const longest_gap = 500ms
const furthest_slip = 24.0  // This is in pixels.

var first_half: MouseEvent? = none
var is_second_half = false

// These hear each event before any control does.
pub fn listen() {
  window.on_pointerdown(event => hear_press(event), capture: true)
  window.on_mousedown(event => drop_if_second_half(event), capture: true)
  window.on_touchstart(event => drop_if_second_half(event), capture: true, passive: false)
  window.on_touchmove(event => drop_if_second_half(event), capture: true, passive: false)
  window.on_touchend(event => drop_if_second_half(event), capture: true)
  window.on_click(event => hear_click(event), capture: true)
}

fn hear_press(press: MouseEvent) {
  @is_second_half = @first_half is some(first)
    and (press.client_x - first.client_x).hypot(press.client_y - first.client_y) < furthest_slip
}

fn drop_if_second_half(event: Event) {
  if not @is_second_half { return }
  event.prevent_default()
  event.stop_propagation()
}

fn hear_click(click: MouseEvent) {
  is_by_keyboard = click.detail == 0
  if is_by_keyboard { return }
  if @is_second_half {
    drop_if_second_half(click)
  } else if click.target_element is some(target) and is_guarded(target) {
    await_second_half(click)
  }
}

// A button that leaves the screen as it is can say `data-quick-presses`, and then every press on it
// counts. A click outside a dialog has the dialog as its target, and may close it.
fn is_guarded(target: Element) -> Bool {
  target.closest("button:not([data-quick-presses])") is not none or target.matches("dialog")
}

action await_second_half(click: MouseEvent) {
  restart if running

  @first_half = click

  // A press isn't heard while the click's work is being done, so that time doesn't count.
  _ = await Window.next_frame()
  await sleep(longest_gap)
  @first_half = none
}
