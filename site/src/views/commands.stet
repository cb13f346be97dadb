// The buttons and shortcuts that act on the whole curve or the whole plan.
import icons { Icon }
import widgets/shortcuts { Command }
import ../rules/sample
import ../state
import ./entry

type Shortcut = undo | redo | cancel

const keys: List<Command<Shortcut>> = [
  Command { id: :undo, label: "Undo", keys: "mod+z" },
  Command { id: :redo, label: "Redo", keys: "mod+shift+z" },
  Command { id: :cancel, label: "Cancel a drag", keys: "escape" },
]

var listener = shortcuts.Listener()

// This hears every key on the page but those in a building's form, since Stet never lets a keydown
// leave a dialog. That alone keeps Undo from changing the plan behind the form.
pub fn press_key(event: KeyEvent) {
  match @listener.press(in_field_only_while_typing(event), keys) else return {
    :undo => state.undo_change()
    :redo => state.redo_change()
    :cancel => state.cancel_drag()
  }
}

// The listener leaves Ctrl+Z and Ctrl+Shift+Z to any text field. An Entry only needs them while it
// has typing of its own to take back, so at other times its keys count as pressed outside it.
fn in_field_only_while_typing(event: KeyEvent) -> KeyEvent {
  KeyEvent { ..event, in_text_field: event.in_text_field and entry.is_typing }
}

pub view HistoryButtons() {
  <button class="ghost" disabled={not state.can_undo} on.click={state.undo_change()}>
    <Icon name={icons.undo_2}/>"Undo"
  </button>
  <button class="ghost" disabled={not state.can_redo} on.click={state.redo_change()}>
    <Icon name={icons.redo_2}/>"Redo"
  </button>
}

pub view CurveButtons() {
  <div class="row" style.gap="0.4rem">
    <button on.click={state.set_curve(state.shown_curve.shifted(-1))}>"All −1°"</button>
    <button on.click={state.set_curve(state.shown_curve.shifted(1))}>"All +1°"</button>
    <button
      disabled={state.lowest_curve is none or state.buildings.is_empty()}
      on.click={state.set_curve(state.lowest_curve else return)}
    >
      <Icon name={icons.arrow_down_to_line}/>"Drop to lowest"
    </button>
  </div>
}

pub view DistrictButtons() {
  <div class="row">
    <button class="small" on.click={remove_all()}>"Remove all buildings"</button>
    <button class="small" on.click={load_sample()}>"Load the sample"</button>
  </div>
}

fn remove_all() {
  state.change_with_notice("Removed all the buildings.", it => it.replace_buildings([]))
}

fn load_sample() {
  state.change_with_notice("Loaded the sample district.", it => it = sample.district)
}
