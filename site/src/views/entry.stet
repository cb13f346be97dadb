// A field for a number that takes effect as soon as it's entered. An entry goes from key to plan
// in three steps:
//
// 1. A key changes the field's text. `typed` follows that, and `is_typing` is set.
// 2. The browser sends `change`, at Enter or as the cursor leaves. Nothing else enters anything, so
//    a press has to move the cursor too, by `finish_typing`. presses.stet decides when.
// 3. `enter` turns the entry down, or gives it to `on.enter`, which changes the plan.
import browser
import widgets/toasts
import ../state
import ./turned_down
import ./typing_history

// Whether the field that has the cursor has been typed in since it was last entered or left.
pub var is_typing = false

// Enters whatever has been typed in this field, if it has the cursor.
pub fn finish_typing(field: Element?) { field?.blur() }

// Outside a form, Stet only says that an entry isn't valid. This shows `refusal` instead, which
// says what to type. The field is its child, since Stet can't tie one to a generic type. It's tied
// to `typed`, which is none while its text doesn't fit.
pub view Entry<T: Copy + Equal + Owned>(
  current: T,
  edit typed: T?,
  refusal: Str,
  children: view(),
  on.enter: T,
) {
  task follow_current {
    restart on current

    @typed = current
  }

  fn enter() {
    @is_typing = false
    typing_history.begin_step()
    entry = @typed
    @typed = current
    match entry {
      some(number) => {
        was_behind = state.catch_up_with_notice() == :was_behind
        turned_down.record(was_behind)
        if not was_behind { on.enter(number) }
      }
      none => {
        turned_down.record(true)
        toasts.show(refusal, kind: :error, duration: 10s)
      }
    }
  }

  <span
    on.mount={element.on_beforeinput(
      event => typing_history.limit(event, @is_typing, is_at_start: @typed == current)
    )}
    on.input={@is_typing = true}
    on.change={enter()}
    on.focusout={@is_typing = false}
  >
    children()
  </span>
}
