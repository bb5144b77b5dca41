// Drops the rest of a double click whose first half changed what's under the pointer, as by closing
// a dialog. Stet does that for a control's click, but a cell is painted as soon as it's pressed.
import browser
import page

// While a dialog or a menu is open, it has the whole window.
type Surface = popup | grid | other

data Press { surface: Surface, x: F64, y: F64 }

const double_click_time = 500ms

// How many pixels apart the two halves may be.
const mouse_reach = 6.0
const finger_reach = 24.0

// The press that the next one may be the second half of.
var first: Press? = none

// Whether the latest press is being dropped, with the clicks that come of it.
var is_stray = false

// These listeners hear each event before anything on the page does.
pub fn watch() {
  window.on_pointerdown(event => begin(event), capture: true)
  window.on_pointerup(_ => if not @is_stray { forget_soon() }, capture: true)
  window.on_mousedown(event => drop_if_stray(event), capture: true)
  window.on_click(event => drop_if_stray(event), capture: true)
  window.on_dblclick(event => drop_if_stray(event), capture: true)
}

fn begin(event: browser.PointerEvent) {
  press = Press { surface: surface_of(event), x: event.client_x, y: event.client_y }
  reach = if event.pointer_type == "mouse" { mouse_reach } else { finger_reach }
  @is_stray = @first is some(earlier)
    and press.surface != :popup
    and press.surface != earlier.surface
    and (press.x - earlier.x).hypot(press.y - earlier.y) <= reach
  if @is_stray { return event.stop_propagation() }
  @first = press
  forget_soon()
}

fn surface_of(event: browser.PointerEvent) -> Surface {
  if page.exists("dialog, [role=menu]") { return :popup }
  if event.target_element?.closest("#grid td") is none { :other } else { :grid }
}

// A click that's made by a key has a count of 0.
fn drop_if_stray(event: MouseEvent) {
  if not @is_stray or event.detail == 0 { return }
  event.stop_propagation()
  event.prevent_default()
}

// The wait starts again when a press is let go, though one that turns into a scroll never is.
action forget_soon() {
  restart if running

  // The time that the page takes over the first click doesn't count.
  _ = await Window.next_frame()
  await sleep(double_click_time)
  (@first, @is_stray) = (none, false)
}
