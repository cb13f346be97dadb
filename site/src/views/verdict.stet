// Says whether the curve is accepted, and if not, who goes cold and when.
import icons { Icon }
import ../rules/acceptance
import ../rules/units { Margin, max_supply }
import ../state
import ./words

live cold_names = state.checked.cold.map(building => building.name)
live unworkable = state.limits.filter(limit => limit.supply is none).map(limit => limit.outdoor)

live out_of_reach_names =
  acceptance.out_of_reach(state.buildings, state.margin).map(building => building.name)

pub view Verdict() {
  <div class="verdict" class.accepted={state.is_accepted} role="status">
    <Icon name={if state.is_accepted { icons.circle_check } else { icons.snowflake }}/>
    if state.buildings.is_empty() {
      <p><strong>"Nothing to check"</strong><span>"Add a building to begin."</span></p>
    } else if state.is_accepted {
      <p>
        <strong>"Accepted"</strong>
        <span>
          "With {allowance(state.margin)}, every building stays warm at all 36 outdoor degrees."
        </span>
      </p>
    } else if not @unworkable.is_empty() {
      <p>
        <strong>"No curve can work"</strong>
        <span>
          "Even {max_supply} °C is too cool for {words.listed(@out_of_reach_names)} at {words.spans(@unworkable)}."
        </span>
        <WorkLink/>
      </p>
    } else {
      <p>
        <strong>"Not accepted"</strong>
        <span>
          "Too cool for {words.listed(@cold_names)} at {words.spans(state.short_degrees)}."
        </span>
        <WorkLink/>
      </p>
    }
  </div>
}

// The chart and the street fill most screens, so the list is often just out of sight.
view WorkLink() {
  if not state.jobs.is_empty() { <a href="#work">"See the work"</a> }
}

// This leads its sentence, since a narrow screen cuts off the end.
fn allowance(margin: Margin) -> Text {
  if margin == 0 {
    "no margin for cooling"
  } else {
    "a margin of {margin.with_noun("degree", "degrees")}"
  }
}
