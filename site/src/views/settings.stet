// The fields for the pipes and the margin.
import ../rules/network { Leakage, Meters, ground_temperature }
import ../rules/units { Margin }
import ../state
import ./commands { DistrictButtons }
import ./entry { Entry }

pub view Settings() {
  var route: Meters? = none
  var leakage: Leakage? = none
  var margin: Margin? = none

  <div class="pipes">
    <h2>"Pipes"</h2>
    <label>
      "Route length, m"
      <Entry
        current={state.pipes.route}
        typed={edit @route}
        refusal="Give the route’s length in whole meters from 1 to 500000."
        on.enter={state.change(it => it.pipes.route = value)}
      >
        <input inputmode="numeric" value={edit @route}/>
      </Entry>
    </label>
    <label>
      "Loss from each pipe, W/m·K"
      <Entry
        current={state.pipes.leakage}
        typed={edit @leakage}
        refusal="Give a loss from 0.01 to 5 W/m·K, with at most two decimals."
        on.enter={state.change(it => it.pipes.leakage = value)}
      >
        <input inputmode="decimal" value={edit @leakage}/>
      </Entry>
    </label>
    <label>
      "Cooling on the way"
      <Entry
        current={state.margin}
        typed={edit @margin}
        refusal="Give the cooling on the way in whole degrees from 0 to 10."
        on.enter={state.change(it => it.margin = value)}
      >
        <input inputmode="numeric" value={edit @margin}/>
      </Entry>
    </label>
    <small class="muted">
      "A supply pipe and a return pipe, in ground at {ground_temperature} °C. Cooling on the way is a margin of 0 to 10 degrees."
    </small>
    <DistrictButtons/>
  </div>
}
