// Moves the list of buildings to and from a spreadsheet.
import browser
import icons { Icon }
import uploads
import widgets/toasts
import ../rules/building { Building }
import ../rules/refusals
import ../rules/sheet
import ../state
import ./setbacks

pub view SheetButtons() {
  <uploads.FileButton
    class="ghost"
    accept=".csv,text/csv"
    multiple={false}
    on.files={for file in value { open(file) }}
  >
    <Icon name={icons.upload}/>"Open CSV"
  </uploads.FileButton>
  <button class="ghost" on.click={download_buildings()}>
    <Icon name={icons.download}/>"Save CSV"
  </button>
}

fn download_buildings() {
  Files.download(File([sheet.write(state.buildings)], "buildings.csv"))
}

action open(file: File) {
  queue if running

  text =
    await Files.read_text(file) else return refuse("It isn’t UTF-8 text. Save it as CSV UTF-8.")
  buildings = refusals.read_sheet(text) catch refusal { return refuse(refusal.reason) }
  if buildings.is_empty() { return refuse("It has no buildings in it.") }
  take_in(buildings)
}

// The same buildings are taken in too, since that can still drop the sample's curve for today.
fn take_in(buildings: List<Building>) {
  before = state.whole_plan()
  if not state.change(it => it.replace_buildings(buildings)) { return }

  if buildings == before.buildings {
    toasts.show("That file has the buildings that are already here.")
  } else {
    opened = buildings.size.with_noun("building", "buildings")
    state.offer_to_restore(before, "Opened {opened} in place of the old list.")
  }

  setbacks.withdraw(:file)
}

fn refuse(reason: Str) { setbacks.show(:file, "That file wasn’t opened. {reason}") }
