// Decides at which moment of a press the cursor leaves an Entry, and so enters what's typed there.
import browser
import ./entry
import ./turned_down

pub const supply_field_id: HtmlName = "supply"

// An entry can move things, and the browser drops a press whose control has moved before it ends.
// So the cursor stays in its field until the click, and leaves just before the control hears that.
// These hear each press before any control does, in the order in which they're written.
task enter_at_the_click {
  document.on_pointerdown(_ => turned_down.forget(), capture: true)
  document.on_mousedown(event => keep_cursor_in_field(event), capture: true)

  // A press by a key or a screen reader has no pointer, so it begins at its click.
  document.on_click(event => if event.detail == 0 { turned_down.forget() }, capture: true)
  document.on_click(event => move_cursor_to_control(event), capture: true)

  // This has to be a listener of its own, so that the page has been drawn again since the entry.
  document.on_click(event => stop_if_now_disabled(event), capture: true)
}

// The chart and the day's slider pick another day as soon as they're pressed, and that day's field
// takes the place of the supply's. A mouse's press has entered it by then, but a finger's hasn't.
pub fn enter_supply_first() {
  entry.finish_typing(document.get_element_by_id(supply_field_id))
  await next_draw()
}

fn keep_cursor_in_field(event: Event) {
  if entry.is_typing and pressed_control(event) is not none { event.prevent_default() }
}

fn move_cursor_to_control(event: Event) {
  if not entry.is_typing { return }
  control = pressed_control(event) else return
  entry.finish_typing(document.active_element)
  control.focus(focus_visible: false, prevent_scroll: true)
}

fn stop_if_now_disabled(event: Event) {
  if pressed_control(event)?.matches(":disabled") == true { event.stop_propagation() }
}

// A field, a slider and a select aren't counted, since they act as soon as they're pressed.
fn pressed_control(event: Event) -> Element? {
  target = try event.target?.as<Element>()
  if target.matches("input:not([type=radio]), select") { return none }
  target.closest("button, a, label:not(:focus-within)")
}
