// Looks after a field for a number that takes effect as soon as it's entered.
import widgets/toasts

// Outside a form, Stet only says that an entry isn't valid. This shows `refusal` instead, which
// says what to type. The field is its child, since Stet can't tie one to a generic type. It's tied
// to `typed`, which is none while its text doesn't fit.
pub view Entry<T: Copy + Equal + Owned>(
  current: T,
  edit typed: T?,
  refusal: Str,
  children: view(),
  on.enter: T,
) {
  task follow_current {
    restart on current

    @typed = current
  }

  fn enter() {
    entry = @typed
    @typed = current
    match entry {
      some(number) => on.enter(number)
      none => toasts.show(refusal, kind: :error, duration: 10s)
    }
  }

  <span on.change={enter()}>children()</span>
}
