// The buttons and shortcuts that act on the whole curve or the whole plan.
import browser
import icons { Icon }
import widgets/shortcuts { Command }
import ../rules/acceptance
import ../state

type Shortcut = undo | redo | cancel

const keys: List<Command<Shortcut>> = [
  Command { id: :undo, label: "Undo", keys: "mod+z" },
  Command { id: :redo, label: "Redo", keys: "mod+shift+z" },
  Command { id: :cancel, label: "Cancel a drag", keys: "escape" },
]

var listener = shortcuts.Listener()

pub fn press(event: KeyEvent) {
  match @listener.press(event, keys) else return {
    :undo => state.undo_change()
    :redo => state.redo_change()
    :cancel => state.cancel_drag()
  }
}

pub view HistoryButtons() {
  <button class="ghost" disabled={not state.can_undo} on.click={state.undo_change()}>
    <Icon name={icons.undo_2}/>"Undo"
  </button>
  <button class="ghost" disabled={not state.can_redo} on.click={state.redo_change()}>
    <Icon name={icons.redo_2}/>"Redo"
  </button>
}

fn download_curve(text: Str) { Files.download(File([text], "heating-curve.csv")) }

pub view ExportButton() {
  fn download() {
    if state.was_out_of_date() { return }
    download_curve(
      acceptance.export_file(state.buildings, state.shown_curve, state.margin) else return
    )
  }

  <button
    class="primary"
    disabled={not state.is_accepted}
    data-tip={if state.is_accepted { none } else { "Only an accepted curve can be exported." }}
    on.click={download()}
  >
    <Icon name={icons.download}/>"Export curve"
  </button>
}

pub view CurveButtons() {
  <div class="row" style.gap="0.4rem">
    <button on.click={state.set_curve(state.shown_curve.shifted(-1))}>"All −1°"</button>
    <button on.click={state.set_curve(state.shown_curve.shifted(1))}>"All +1°"</button>
    <button
      disabled={state.lowest_curve is none or state.buildings.is_empty()}
      on.click={state.set_curve(state.lowest_curve else return)}
    >
      <Icon name={icons.arrow_down_to_line}/>"Drop to lowest"
    </button>
  </div>
}
