// The table of buildings: what was entered for each, and how it runs at the chosen outdoor degree.
import fields
import icons { Icon }
import extra/data_table { column }
import ../rules/building { Building, CubicMetersAnHour, Kilowatts }
import ../rules/heat
import ../rules/units { Margin, Outdoor, Supply, max_supply }
import ../state
import ./building_form { BuildingForm }
import ./colors { tint }
import ./pager { Pager }
import ./sheet_buttons { SheetButtons }
import ./words

// The solved values are numbers here, so that their columns sort.
data Row {
  id: Int,
  name: Text,
  demand: Kilowatts,
  radiators: Kilowatts,
  max_flow: CubicMetersAnHour,
  room: Int,
  needed: Int,
  flow: Int,
  returning: Int,
  is_warm: Bool,
}

Row is fields.Fields

type Form = closed | adding | editing(Building)

const columns = [
  column("name", "Building"),
  column("demand", "Demand", numeric: true),
  column("radiators", "Radiators", numeric: true),
  column("max_flow", "Max flow", numeric: true),
  column("room", "Kept at", numeric: true),
  column("needed", "Needs supply", numeric: true, cell_class: "solved"),
  column("flow", "Flow", numeric: true, cell_class: "solved"),
  column("returning", "Return", numeric: true, cell_class: "solved"),
  data_table.actions_column("Actions", width: 96),
]

var form = Form.closed

pub view Buildings() {
  live rows =
    state.buildings.map(building => solved(building, state.outdoor, state.day.supply, state.margin))
  live table = data_table.table(@rows, row => "{row.id}", columns)

  <section class="panel buildings" aria-labelledby="buildings-title">
    <header>
      <hgroup>
        <h2 id="buildings-title">"Buildings"</h2>
        <p>
          "The last three columns are for {words.celsius(state.outdoor)} outdoors, with water sent at {words.celsius(state.day.supply)}."
        </p>
      </hgroup>
      <div class="row">
        <SheetButtons/>
        <button on.click={@form = :adding}><Icon name={icons.plus}/>"Add a building"</button>
      </div>
    </header>
    <data_table.Table table={@table} label="Buildings" empty="There are no buildings yet.">
      view cell(row, field) { <Cell row={row} field={field}/> }
    </data_table.Table>
    <Pager table={@table}/>
    match @form {
      :closed => {}
      :adding => <BuildingForm key="new" existing={none} on.close={@form = :closed}/>
      :editing(building) => <BuildingForm
        key={building.id}
        existing={building}
        on.close={@form = :closed}
      />
    }
  </section>
}

view Cell(row: Row, field: Str) {
  match field {
    "name" => <span class="name" data-tint={tint(row.id)}>
      {row.name}
      if not row.is_warm { <span class="badge danger">"cold"</span> }
    </span>
    "demand" => "{words.plain(row.demand)} kW"
    "radiators" => "{words.plain(row.radiators)} kW"
    "max_flow" => "{words.plain(row.max_flow)} m³/h"
    "room" => "{words.celsius(row.room)}"
    "needed" => "{supply_needed(row.needed)}"
    "flow" => "{words.cubic_meters(row.flow)} m³/h"
    "returning" => "{words.to_a_tenth(row.returning)}"
    else => <Actions id={row.id} name={row.name}/>
  }
}

view Actions(id: Int, name: Str) {
  fn open_form() {
    @form = :editing(state.buildings.first_where(it => it.id == id) else return)
  }

  fn remove() {
    state.change_with_notice("Removed {name}.", it => it.remove(id))
  }

  <span class="actions">
    <button class="ghost icon small" aria-label="Edit {name}" on.click={open_form()}>
      <Icon name={icons.pencil}/>
    </button>
    // The second click of a double click would land on the row that moves up.
    <button
      class="ghost icon small"
      aria-label="Remove {name}"
      on.click={if event.click_count < 2 { remove() }}
    >
      <Icon name={icons.trash_2}/>
    </button>
  </span>
}

fn solved(building: Building, outdoor: Outdoor, supply: Supply, margin: Margin) -> Row {
  running = heat.solve(building, outdoor, supply, margin)
  Row {
    id: building.id,
    name: building.name,
    demand: building.demand,
    radiators: building.radiators,
    max_flow: building.max_flow,
    room: building.room,
    needed: heat.supply_to_send(building, outdoor, margin),
    flow: running.flow,
    returning: running.returning,
    is_warm: running.is_warm,
  }
}

// This rounds up, so that the figure shown is always enough.
fn supply_needed(needed: Int) -> Text {
  if needed > max_supply * 100 { return "over {max_supply} °C" }
  words.to_a_tenth(needed.ceil_div(10) * 10)
}
