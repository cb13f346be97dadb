// What the pipes lose over a winter, beside what they'd lose under the other two curves.
import ../rules/network
import ../rules/winter { Winter }
import ../state
import ./words

live yours = network.megawatt_hours_lost(state.degrees)
live most = max(max(@yours, state.today_losses else 0.0), max(state.lowest_losses else 0.0, 0.001))

pub view Losses() {
  <section class="panel losses" aria-labelledby="losses-title">
    <header>
      <h2 id="losses-title">"Pipe losses"</h2>
      <select
        aria-label="Winter"
        value={state.winter}
        on.change={state.change(it => it.winter = value)}
      >
        for choice in Winter.all {
          <option value={choice.name}>"{choice.label} winter"</option>
        }
      </select>
    </header>
    if state.buildings.is_empty() {
      <p class="muted">"Losses are totaled once there’s a building to heat."</p>
    } else {
      <p class="total"><strong>{words.energy(@yours)}</strong>" from October to April"</p>
      if state.today_losses is some(today) {
        <p class="saving" class.success={state.is_accepted and @yours < today}>
          {comparison(@yours, today, state.is_accepted)}
        </p>
      } else {
        <p class="muted">
          "To see what you save, draw the curve that the plant runs now, and press “Make yours today’s curve”."
        </p>
      }
      <dl>
        if state.today_losses is not none {
          <Bar kind="today" label="Today’s curve" lost={state.today_losses}/>
        }
        <Bar kind="yours" label="Your curve" lost={@yours}/>
        <Bar kind="lowest" label="Lowest workable" lost={state.lowest_losses}/>
      </dl>
      <button
        class="link"
        disabled={state.shown_curve == state.today_curve}
        on.click={state.change(it => it.today = it.curve)}
      >
        "Make yours today’s curve"
      </button>
    }
  </section>
}

view Bar(kind: Literal, label: Str, lost: F64?) {
  <div class={kind} style.--share="{(lost else 0.0) / @most * 100.0}%">
    <dt>{label}</dt>
    <dd>{lost.map(it => words.energy(it)) else "none"}</dd>
  </div>
}

// Heat that's saved by leaving a building cold isn't offered as a saving.
fn comparison(lost: F64, before: F64, is_accepted: Bool) -> Text {
  if not is_accepted { return "It doesn’t count while a building is cold." }
  words.against_today(lost, before)
}
