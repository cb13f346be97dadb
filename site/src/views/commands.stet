// The buttons and shortcuts that act on the whole curve or the whole plan.
import browser
import icons { Icon }
import widgets/shortcuts { Command }
import ../rules/acceptance
import ../state
import ./entry
import ./setbacks
import ./turned_down
import ./words

type Shortcut = undo | redo | cancel

const keys: List<Command<Shortcut>> = [
  Command { id: :undo, label: "Undo", keys: "mod+z" },
  Command { id: :redo, label: "Redo", keys: "mod+shift+z" },
  Command { id: :cancel, label: "Cancel a drag", keys: "escape" },
]

var listener = shortcuts.Listener()

// This hears every key on the page but those in a building's form, since Stet never lets a keydown
// leave a dialog. That alone keeps Undo from changing the plan behind the form.
pub fn press_key(event: KeyEvent) {
  match @listener.press(in_field_only_while_typing(event), keys) else return {
    :undo => state.undo_change()
    :redo => state.redo_change()
    :cancel => state.cancel_drag()
  }
}

// The listener leaves Ctrl+Z and Ctrl+Shift+Z to any text field. An Entry only needs them while it
// has typing of its own to take back, so at other times its keys count as pressed outside it.
fn in_field_only_while_typing(event: KeyEvent) -> KeyEvent {
  KeyEvent { ..event, in_text_field: event.in_text_field and entry.is_typing }
}

pub view HistoryButtons() {
  <button class="ghost" disabled={not state.can_undo} on.click={state.undo_change()}>
    <Icon name={icons.undo_2}/>"Undo"
  </button>
  <button class="ghost" disabled={not state.can_redo} on.click={state.redo_change()}>
    <Icon name={icons.redo_2}/>"Redo"
  </button>
}

fn download_curve(text: Str) { Files.download(File([text], "heating-curve.csv")) }

fn download_eight_points(text: Str) { Files.download(File([text], "heating-curve-8.csv")) }

pub view ExportButtons() {
  live why_not = if state.is_accepted { none } else { "Only an accepted curve can be exported." }

  <div class="row">
    <button
      class="primary"
      disabled={not state.is_accepted}
      data-tip={@why_not}
      on.click={await export_curve()}
    >
      <Icon name={icons.download}/>"Export curve"
    </button>
    <button
      style.border="1px solid var(--muted-foreground)"
      disabled={not state.is_accepted}
      data-tip={@why_not}
      on.click={await export_eight_points()}
    >
      <Icon name={icons.download}/>"Export 8 points"
    </button>
  </div>
}

fn export_curve() {
  if await turned_down.during_this_press() { return explain_entry() }
  if state.was_out_of_date() { return }

  setbacks.withdraw(:either_export)
  download_curve(
    acceptance.export_file(state.buildings, state.shown_curve, state.margin) else return
  )
}

fn export_eight_points() {
  if await turned_down.during_this_press() {
    setbacks.withdraw(:eight_points)
    return explain_entry()
  }

  if state.was_out_of_date() { return }

  setbacks.withdraw(:either_export)
  match acceptance.eight_point_file(state.buildings, state.shown_curve, state.margin) {
    some(text) => {
      download_eight_points(text)
      setbacks.withdraw(:eight_points)
    }
    none => explain_cold_lines()
  }
}

// The plan isn't what its fields showed when the button was pressed.
fn explain_entry() {
  setbacks.show(
    :either_export,
    "Nothing was exported, since what you typed wasn’t entered. Press again to export the plan as it’s shown now.",
  )
}

// The verdict still says "Accepted", and a disabled button's tip is out of reach of a finger or a
// key. So the button stays enabled, and this is its answer.
fn explain_cold_lines() {
  checked = acceptance.check(state.buildings, state.shown_curve.in_eight_points(), state.margin)
  who = words.listed(checked.cold.map(building => building.name))
  when = words.all_spans(checked.short_degrees)
  setbacks.show(
    :eight_points,
    "The 8 points weren’t exported. The controller’s straight lines between them would be too cool for {who} at {when}. Raise your curve at the nearest of the 8, or press “All +1°”, and try again.",
  )
}

pub view CurveButtons() {
  <div class="row" style.gap="0.4rem">
    <button on.click={state.set_curve(state.shown_curve.shifted(-1))}>"All −1°"</button>
    <button on.click={state.set_curve(state.shown_curve.shifted(1))}>"All +1°"</button>
    <button
      disabled={state.lowest_curve is none or state.buildings.is_empty()}
      on.click={state.set_curve(state.lowest_curve else return)}
    >
      <Icon name={icons.arrow_down_to_line}/>"Drop to lowest"
    </button>
  </div>
}
