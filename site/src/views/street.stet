// The buildings as they'd be at the outdoor degree that's being looked at.
import ../rules/heat
import ../rules/lowest
import ../rules/units { Outdoor, Supply, coldest, mildest }
import ../state
import ./entry { Entry }
import ./house { House }
import ./presses
import ./words

// A street that's any longer may run out of sight, so it begins with whoever goes cold first.
const short_street = 7

pub view Street() {
  live houses = if state.buildings.size > short_street {
    lowest.neediest_first(state.buildings, state.outdoor)
  } else {
    state.buildings
  }

  live largest = state.buildings.map(building => building.demand.units).max() else 1

  <section class="street" aria-label="The street" style.--frost={frost(state.outdoor)}>
    <div class="snow"></div>
    <Controls/>
    <ul>
      for building in @houses {
        <House
          building={building}
          running={heat.solve(building, state.outdoor, state.day.supply, state.margin)}
          share={F64(building.demand.units) / F64(@largest)}
        />
      }
    </ul>
    if state.buildings.is_empty() {
      <p>"The street is empty. Add a building below."</p>
    } else {
      <Readings/>
    }
  </section>
}

// This runs from 0 on the mildest day to 1 on the coldest, and darkens the sky.
fn frost(outdoor: Outdoor) -> F64 { F64(mildest - outdoor) / F64(mildest - coldest) }

view Controls() {
  <div class="controls">
    <label class="weather">
      <span>"Outdoors " <output>{words.celsius(state.outdoor)}</output></span>
      <input
        type="range"
        aria-label="Outdoor temperature"
        min={coldest}
        max={mildest}
        value={state.outdoor}
        on.pointerdown={await presses.enter_supply_first()}
        on.input={state.look_at(value)}
      />
    </label>
    <SupplyField key={state.outdoor} outdoor={state.outdoor}/>
  </div>
}

// It's tied to one degree, so that a number that's half typed can't land on another.
view SupplyField(outdoor: Outdoor) {
  var supply: Supply? = none

  <div class="sending">
    <label>
      "Send"
      <Entry
        current={state.shown_curve.supply_at(outdoor)}
        typed={edit @supply}
        refusal="Give the supply in whole degrees from 30 to 120."
        on.enter={state.set_supply(outdoor, value)}
      >
        <input
          id={presses.supply_field_id}
          aria-label="Supply to send"
          inputmode="numeric"
          value={edit @supply}
        />
      </Entry>
      "°C"
    </label>
    <button
      class="small"
      disabled={not state.shown_curve.can_remove(outdoor)}
      on.click={state.set_curve(state.shown_curve.without_point(outdoor))}
    >
      "Remove point"
    </button>
  </div>
}

view Readings() {
  live limit = state.limits[state.outdoor - coldest]

  <dl class="readings">
    <div>
      <dt>"Lowest workable"</dt><dd>{@limit.supply.map(it => words.celsius(it)) else "none"}</dd>
    </div>
    <div><dt>"Return"</dt><dd>{words.to_a_tenth(state.day.mixed.returning)}</dd></div>
    <div><dt>"Flow"</dt><dd>"{words.cubic_meters(state.day.mixed.flow)} m³/h"</dd></div>
    <div><dt>"Pipes lose"</dt><dd>"{state.day.lost_kw.to_fixed(1)} kW"</dd></div>
    <div><dt>"Limit set by"</dt><dd>{@limit.set_by?.name else "the plant"}</dd></div>
    <div><dt>"Winter hours"</dt><dd>"{state.day.hours}"</dd></div>
  </dl>
}
