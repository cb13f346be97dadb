// The dialog in which a building is added or changed.
import widgets/dialog { Dialog }
import ../rules/building { Building, Demand, Flow, Name, Rating, Room }
import ../state

// `existing` is none for a new building.
pub view BuildingForm(existing: Building?, on.close) {
  var name: Name? = existing?.name
  var demand: Demand? = existing?.demand
  var radiators: Rating? = existing?.radiators
  var max_flow: Flow? = existing?.max_flow
  var room: Room? = existing?.room else 20

  // The browser doesn't send the form while a field is blank or doesn't fit.
  fn entered(id: Int) -> Building? {
    Building {
      id,
      name: try Name.of((try @name).trim()),
      demand: try @demand,
      radiators: try @radiators,
      max_flow: try @max_flow,
      room: try @room,
    }
  }

  fn save() {
    building = entered(existing?.id else state.next_id) else return
    state.change(it => it.put(building))
    on.close()
  }

  <Dialog aria-labelledby="form-title" on.close={on.close()}>
    <form on.submit={save()}>
      <h2 id="form-title">
        if existing is none { "Add a building" } else { "Edit building" }
      </h2>
      <label>"Name" <input required autofocus value={edit @name}/></label>
      <label>
        "Heat demand, kW"
        <input required inputmode="decimal" value={edit @demand}/>
        <small>"What keeps it warm when it’s −20 °C outdoors."</small>
      </label>
      <label>
        "Radiator size, kW"
        <input required inputmode="decimal" value={edit @radiators}/>
        <small>"Their rated output, with water at 75 °C in and 65 °C out."</small>
      </label>
      <label>
        "Maximum flow, m³/h"
        <input required inputmode="decimal" value={edit @max_flow}/>
        <small>"What it draws with its valve wide open."</small>
      </label>
      <label>"Kept at, °C" <input required inputmode="numeric" value={edit @room}/></label>
      <footer>
        <button type="button" on.click={on.close()}>"Cancel"</button>
        <button class="primary">"Save"</button>
      </footer>
    </form>
  </Dialog>
}
