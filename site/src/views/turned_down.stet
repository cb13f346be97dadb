// Remembers whether a press entered something that didn't get into the plan, which stops an export.
// An Entry records how each entry went, and presses.stet has that forgotten as each press begins.

var is_turned_down = false

pub fn record(is_turned_down: Bool) { @is_turned_down = is_turned_down }

pub fn forget() { @is_turned_down = false }

// This waits for the entry first, since a click by a script, such as a voice control's, reaches its
// button before the field's change is heard.
pub fn during_this_press() -> Bool {
  await next_draw()
  @is_turned_down
}
