// Keeps the browser's own undo and redo to the latest typing in the field that has the cursor.
// Undoing a change to the plan is in commands.stet.
import browser

// The browser has one history of typing for the whole page, and its latest step may be in any
// field.
task keep_to_the_cursor {
  document.on_beforeinput(event => {
    has_cursor = event.target?.as<Element>()?.matches(":focus") == true
    if event.input_type.starts_with("history") and not has_cursor { event.prevent_default() }
  })
}

// The browser's older steps were made on text that the page may have replaced since, and would be
// spliced into the new. So in an Entry it only gets to go back as far as this typing's start.
pub fn limit(event: InputEvent, is_typing: Bool, is_at_start: Bool) {
  match event.input_type {
    "historyUndo" if not is_typing or is_at_start => event.prevent_default()
    "historyRedo" if not is_typing => event.prevent_default()
    else => {}
  }
}

// Placing the cursor where it is makes the browser begin a new step of its history. Otherwise the
// keys before and after an Enter would be taken back together.
pub fn begin_step() {
  field = document.active_element?.as<HTMLInputElement>() else return
  if field.selection_end is some(end) { field.set_selection_range(field.selection_start, end) }
}
