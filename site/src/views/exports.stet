// The two buttons that export the curve for the plant, and what they say when they give no file.
import browser
import icons { Icon }
import ../rules/acceptance
import ../state
import ./setbacks
import ./turned_down
import ./words

type Export = whole_curve | eight_points

pub view ExportButtons() {
  <div class="row">
    <ExportButton class="primary" wanted={:whole_curve}>"Export curve"</ExportButton>
    <ExportButton class="outlined" wanted={:eight_points}>"Export 8 points"</ExportButton>
  </div>
}

view ExportButton(wanted: Export, children: view(), ...button) {
  live why_not = if state.is_accepted { none } else { "Only an accepted curve can be exported." }

  <button disabled={not state.is_accepted} data-tip={@why_not} on.click={await export(wanted)} ...>
    <Icon name={icons.download}/>
    children()
  </button>
}

fn export(wanted: Export) {
  if await turned_down.during_this_press() {
    withdraw_earlier_answers(wanted)
    return explain_entry()
  }

  // A tab that was behind has a notice of its own, and earlier answers stay up beside it.
  if state.catch_up_with_notice() == :was_behind { return }

  withdraw_earlier_answers(wanted)
  match wanted {
    :whole_curve => export_curve()
    :eight_points => export_eight_points()
  }
}

// A button's answer takes the place of any that it gave before. Either can say that nothing was
// exported, but only one can refuse the eight points, and the other leaves that notice up.
fn withdraw_earlier_answers(wanted: Export) {
  setbacks.withdraw(:either_export)
  if wanted == :eight_points { setbacks.withdraw(:eight_points) }
}

fn export_curve() {
  download_curve(
    acceptance.export_file(state.buildings, state.shown_curve, state.margin) else return
  )
}

fn export_eight_points() {
  match acceptance.eight_point_file(state.buildings, state.shown_curve, state.margin) {
    some(text) => download_eight_points(text)
    none => explain_cold_lines()
  }
}

fn download_curve(text: Str) { Files.download(File([text], "heating-curve.csv")) }

fn download_eight_points(text: Str) { Files.download(File([text], "heating-curve-8.csv")) }

// The plan isn't what its fields showed when the button was pressed.
fn explain_entry() {
  setbacks.show(
    :either_export,
    "Nothing was exported, since what you typed wasn’t entered. Press again to export the plan as it’s shown now.",
  )
}

// The verdict still says "Accepted", and a disabled button's tip is out of reach of a finger or a
// key. So the button stays enabled, and this is its answer.
fn explain_cold_lines() {
  checked = acceptance.check(state.buildings, state.shown_curve.in_eight_points(), state.margin)
  who = words.listed(checked.cold.map(building => building.name))
  when = words.all_spans(checked.short_degrees)
  setbacks.show(
    :eight_points,
    "The 8 points weren’t exported. The controller’s straight lines between them would be too cool for {who} at {when}. Raise your curve at the nearest of the 8, or press “All +1°”, and try again.",
  )
}
