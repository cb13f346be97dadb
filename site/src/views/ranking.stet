// The radiator upgrades, best first. Pointing at one draws its curve on the chart.
import ../rules/lowest
import ../rules/units { outdoors }
import ../rules/upgrades { Percent, Upgrade }
import ../state
import ./colors { tint }
import ./words

var percent: Percent = 50
var pointed_at: Int? = none

live ranked = upgrades.ranked(state.buildings, @percent, state.margin)
pub live previewed = @ranked.first_where(upgrade => upgrade.id == @pointed_at)

pub view Ranking() {
  live others = state.buildings.size - @ranked.size

  <section class="panel ranking" aria-labelledby="ranking-title">
    <header><h2 id="ranking-title">"Radiator upgrades"</h2></header>
    <label>
      <span>"Enlarge by " <output>"{@percent}%"</output></span>
      <input
        type="range"
        aria-label="Upgrade size"
        min="10"
        max="100"
        step="10"
        value={edit @percent}
      />
    </label>
    <ol tabindex="-1">
      for upgrade in @ranked { <Row upgrade={upgrade}/> }
    </ol>
    <p class="muted">
      if state.buildings.is_empty() {
        "There are no radiators to upgrade yet."
      } else if @ranked.is_empty() {
        "No one upgrade of this size lowers the curve. The limit may be a building’s flow, or be shared by two buildings."
      } else if @others > 0 {
        "No other building’s upgrade would lower the curve. Savings compare the lowest curves, and count the cooler return."
      }
    </p>
  </section>
}

view Row(upgrade: Upgrade) {
  live saving = heat_saved(upgrade)

  <li
    data-tint={tint(upgrade.before.id)}
    on.pointerenter={@pointed_at = upgrade.id}
    on.pointerleave={@pointed_at = none}
    on.focusin={@pointed_at = upgrade.id}
    on.focusout={@pointed_at = none}
  >
    <div>
      <strong>{upgrade.before.name}</strong>
      <span class="drop">{drop(upgrade)}</span>
      <small>
        "{words.plain(upgrade.before.radiators)} → {words.plain(upgrade.after.radiators)} kW"
        if @saving is some(saved) { ", {saves_or_loses(saved)}" }
      </small>
    </div>
    // The second click of a double click would land on whichever upgrade is then in this place.
    <button
      class="small"
      aria-label="Upgrade {upgrade.before.name}"
      on.click={if event.click_count < 2 { apply(upgrade) }}
    >
      "Upgrade"
    </button>
  </li>
}

fn apply(upgrade: Upgrade) {
  @pointed_at = none
  state.change_with_notice(
    "{upgrade.after.name} now has {words.plain(upgrade.after.radiators)} kW of radiators.",
    it => it.buildings = upgrade.applied_to(it.buildings),
  )
}

fn drop(upgrade: Upgrade) -> Text {
  if upgrade.rescued > 0 {
    return "Makes {upgrade.rescued.with_noun("more degree", "more degrees")} workable"
  }

  average = F64(upgrade.total_drop) / F64(outdoors.size)
  "{average.to_fixed(2)}° lower on average, {upgrade.largest_drop}° at most"
}

fn saves_or_loses(saved: F64) -> Text {
  if saved < 0.0 { "loses {words.energy(-saved)} more" } else { "saves {words.energy(saved)}" }
}

// This compares the lowest workable curves before and after, so it's none if either is missing.
fn heat_saved(upgrade: Upgrade) -> F64? {
  before = try state.lowest_losses
  lowered = try lowest.curve_along(upgrade.limits)
  before - state.losses(upgrade.applied_to(state.buildings), lowered)
}
