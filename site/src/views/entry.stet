// Looks after a field for a number that takes effect as soon as it's entered.
import browser
import widgets/toasts
import ../state

// Whether the field that has the cursor has been typed in since it was last entered or left.
pub var is_typing = false

// Whether an entry has failed to get into the plan since the latest press began.
var was_turned_down = false

// This waits for the entry first, since a click by a script, such as a voice control's, reaches its
// button before the field's change is heard.
pub fn was_just_turned_down() -> Bool {
  await next_draw()
  @was_turned_down
}

// Outside a form, Stet only says that an entry isn't valid. This shows `refusal` instead, which
// says what to type. The field is its child, since Stet can't tie one to a generic type. It's tied
// to `typed`, which is none while its text doesn't fit.
pub view Entry<T: Copy + Equal + Owned>(
  current: T,
  edit typed: T?,
  refusal: Str,
  children: view(),
  on.enter: T,
) {
  task follow_current {
    restart on current

    @typed = current
  }

  fn enter() {
    end_typing()
    entry = @typed
    @typed = current
    match entry {
      some(number) => {
        @was_turned_down = state.was_out_of_date()
        if not @was_turned_down { on.enter(number) }
      }
      none => {
        @was_turned_down = true
        toasts.show(refusal, kind: :error, duration: 10s)
      }
    }
  }

  // The browser's older steps were made on text that the page may have replaced since, and would
  // be spliced into the new. So it only gets to go back as far as this typing's start.
  fn limit_history(event: InputEvent) {
    match event.input_type {
      "historyUndo" if not @is_typing or @typed == current => event.prevent_default()
      "historyRedo" if not @is_typing => event.prevent_default()
      else => {}
    }
  }

  <span
    on.mount={element.on_beforeinput(event => limit_history(event))}
    on.input={@is_typing = true}
    on.change={enter()}
    on.focusout={@is_typing = false}
  >
    children()
  </span>
}

// Placing the cursor where it is makes the browser begin a new step of its history. Otherwise the
// keys before and after an Enter would be taken back together.
fn end_typing() {
  @is_typing = false
  field = document.active_element?.as<HTMLInputElement>() else return
  if field.selection_end is some(end) { field.set_selection_range(field.selection_start, end) }
}

// The browser has one history of typing for the whole page, and its latest step may be in any
// field.
task keep_history_to_the_cursor {
  document.on_beforeinput(event => {
    has_cursor = event.target?.as<Element>()?.matches(":focus") == true
    if event.input_type.starts_with("history") and not has_cursor { event.prevent_default() }
  })
}

// An entry can move things, and the browser drops a press whose control has moved before it ends.
// So the cursor stays in its field until the click, and leaves just before the control hears that.
task enter_at_the_click {
  document.on_pointerdown(_ => @was_turned_down = false, capture: true)
  document.on_mousedown(event => {
    if @is_typing and pressed_control(event) is not none { event.prevent_default() }
  }, capture: true)

  document.on_click(event => {
    // A press by a key or a screen reader begins here.
    if event.detail == 0 { @was_turned_down = false }
    if not @is_typing { return }
    control = pressed_control(event) else return
    document.active_element?.blur()
    control.focus(focus_visible: false, prevent_scroll: true)
  }, capture: true)

  // The page has been drawn again by now, and the entry may have disabled the control.
  document.on_click(event => {
    if pressed_control(event)?.matches(":disabled") == true { event.stop_propagation() }
  }, capture: true)
}

// A field, a slider and a select aren't counted, since they act as soon as they're pressed.
fn pressed_control(event: Event) -> Element? {
  target = try event.target?.as<Element>()
  if target.matches("input:not([type=radio]), select") { return none }
  target.closest("button, a, label:not(:focus-within)")
}
