// Moves the list of buildings to and from a spreadsheet.
import browser
import icons { Icon }
import uploads
import widgets/toasts
import ../rules/refusals
import ../rules/sheet
import ../state

pub view SheetButtons() {
  <uploads.FileButton
    class="ghost"
    accept=".csv,text/csv"
    multiple={false}
    on.files={for file in value { open(file) }}
  >
    <Icon name={icons.upload}/>"Open CSV"
  </uploads.FileButton>
  <button class="ghost" on.click={download_buildings()}>
    <Icon name={icons.download}/>"Save CSV"
  </button>
}

fn download_buildings() {
  Files.download(File([sheet.write(state.buildings)], "buildings.csv"))
}

action open(file: File) {
  queue if running

  text =
    await Files.read_text(file) else return refuse("It isn’t UTF-8 text. Save it as CSV UTF-8.")
  buildings = refusals.read_sheet(text) catch refusal { return refuse(refusal.reason) }
  if buildings.is_empty() { return refuse("It has no buildings in it.") }
  if buildings != state.buildings {
    state.change_with_notice(
      "Opened {buildings.size.with_noun("building", "buildings")} in place of the old list.",
      it => it.replace_buildings(buildings),
    )
  } else if state.change(it => it.replace_buildings(buildings)) {
    toasts.show("That file has the buildings that are already here.")
  }
}

fn refuse(reason: Str) {
  toasts.show("That file wasn’t opened. {reason}", kind: :error, duration: 20s)
}
