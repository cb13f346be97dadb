// The dialog in which a building is added or changed.
import widgets/dialog { AlertDialog }
import ../rules/building { Building, Demand, Flow, Name, Rating, Room }
import ../state

// `existing` is none for a new building.
pub view BuildingForm(existing: Building?, on.close) {
  live is_outdated = existing is some(opened) and not state.buildings.has(opened)

  // This is only reached once every field fits its type. Until then, each shows its type's message.
  fn save(name: Name, demand: Demand, radiators: Rating, max_flow: Flow, room: Room) {
    id = existing?.id else state.next_id
    building = Building { id, name: name.trim(), demand, radiators, max_flow, room }
    if state.change(it => it.put(building)) { on.close() }
  }

  // Unlike a Dialog, this stays open at a stray click outside, which would lose what was typed.
  <AlertDialog aria-labelledby="form-title" on.close={on.close()}>
    // allow(unchecked-edit): It can't be sent once the building has changed underneath it.
    <form on.submit={save(form)}>
      <h2 id="form-title">
        if existing is none { "Add a building" } else { "Edit building" }
      </h2>
      <label>"Name" <input name="name" required autofocus value={existing?.name else ""}/></label>
      <label>
        "Heat demand, kW"
        <input name="demand" required inputmode="decimal" value={existing?.demand}/>
        <small>"What keeps it warm when it’s −20 °C outdoors."</small>
      </label>
      <label>
        "Radiator size, kW"
        <input name="radiators" required inputmode="decimal" value={existing?.radiators}/>
        <small>"Their rated output, with water at 75 °C in and 65 °C out."</small>
      </label>
      <label>
        "Maximum flow, m³/h"
        <input name="max_flow" required inputmode="decimal" value={existing?.max_flow}/>
        <small>"What it draws with its valve wide open."</small>
      </label>
      <label>
        "Kept at, °C"
        <input name="room" required inputmode="numeric" value={existing?.room else 20}/>
      </label>
      if @is_outdated {
        <p class="alert warning" role="alert">
          "Another tab has changed this building. Cancel, and open it again."
        </p>
      }
      <footer>
        <button type="button" on.click={on.close()}>"Cancel"</button>
        <button class="primary" disabled={@is_outdated}>"Save"</button>
      </footer>
    </form>
  </AlertDialog>
}
