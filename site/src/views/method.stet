// The pipes' settings, and an account of how the figures are worked out.
import ../rules/network { Leakage, Meters, ground_temperature }
import ../rules/sample
import ../rules/units { Margin }
import ../state
import ./entry { Entry }

pub view Method() {
  <section class="panel method">
    <PipeSettings/>
    <div>
      <h2>"Working the curve"</h2>
      <p>
        "Drag a point, or drag the line to add one. With a point selected, the arrow keys move it and Delete removes it. Press anywhere else on the chart to see the street on that day."
      </p>
      <p>
        "The curve is checked and exported at every whole degree from −20 to 15 °C. Between your points, the supply is rounded down to a whole degree before it’s checked."
      </p>
      <p>
        "“Export 8 points” gives just every fifth degree. The controller follows straight lines between those, so they have to keep every building warm too."
      </p>
    </div>
    <div>
      <h2>"How it’s worked out"</h2>
      <p>
        "A building’s demand falls in a straight line as it gets milder. Radiators give heat by the 4/3 power of how much warmer they are than the room, and each valve opens just as far as it has to."
      </p>
      <p>
        "The margin covers the water’s cooling on the way: every building gets water that many degrees cooler than the plant sends. The curve and the supplies that are needed are what the plant sends, and the supply pipe’s loss is counted at that."
      </p>
      <p>
        "The margin doesn’t cover hot tap water, heat exchangers, wind or pumping, so leave room for them."
      </p>
    </div>
  </section>
}

view PipeSettings() {
  var route: Meters? = none
  var leakage: Leakage? = none
  var margin: Margin? = none

  <div class="pipes">
    <h2>"Pipes"</h2>
    <label>
      "Route length, m"
      <Entry
        current={state.pipes.route}
        typed={edit @route}
        refusal="Give the route’s length in whole meters from 1 to 500000."
        on.enter={state.change(it => it.pipes.route = value)}
      >
        <input inputmode="numeric" value={edit @route}/>
      </Entry>
    </label>
    <label>
      "Loss from each pipe, W/m·K"
      <Entry
        current={state.pipes.leakage}
        typed={edit @leakage}
        refusal="Give a loss from 0.01 to 5 W/m·K, with at most two decimals."
        on.enter={state.change(it => it.pipes.leakage = value)}
      >
        <input inputmode="decimal" value={edit @leakage}/>
      </Entry>
    </label>
    <label>
      "Cooling on the way"
      <Entry
        current={state.margin}
        typed={edit @margin}
        refusal="Give the cooling on the way in whole degrees from 0 to 10."
        on.enter={state.change(it => it.margin = value)}
      >
        <input inputmode="numeric" value={edit @margin}/>
      </Entry>
    </label>
    <small class="muted">
      "A supply pipe and a return pipe, in ground at {ground_temperature} °C. Cooling on the way is a margin of 0 to 10 degrees."
    </small>
    <div class="row">
      <button class="small" on.click={remove_all()}>"Remove all buildings"</button>
      <button class="small" on.click={load_sample()}>"Load the sample"</button>
    </div>
  </div>
}

fn remove_all() {
  state.change_with_notice("Removed all the buildings.", it => it.replace_buildings([]))
}

fn load_sample() {
  state.change_with_notice("Loaded the sample district.", it => it = sample.district)
}
