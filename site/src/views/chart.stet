// The chart of water temperature against outdoor temperature.
import ../rules/curve { Curve }
import ../rules/lowest { Limit }
import ../rules/units { outdoors }
import ../state
import ./colors { tint }
import ./plot { Plot }
import ./ranking
import ./scale
import ./words

const water_ticks = [20, 40, 60, 80, 100, 120]

pub view Chart() {
  <div class="chart">
    <div class="water-axis" aria-hidden="true">
      for water in water_ticks {
        <span style.top="{scale.percent_down(water)}%">"{water}°"</span>
      }
    </div>
    <Plot><Drawing/><Legend/></Plot>
    <span class="strip-name axis-name">"Outdoors"</span>
    <div class="outdoor-axis" aria-hidden="true">
      for outdoor in outdoors if outdoor % 5 == 0 {
        <span style.left="{scale.percent_across(outdoor)}%">"{words.signed(outdoor)}°"</span>
      }
    </div>
    <span class="strip-name">"Limit set by"</span>
    <LimitStrip/>
    <span class="strip-name">"Winter hours"</span>
    <HoursStrip/>
  </div>
}

view Drawing() {
  live returns = state.degrees.map(it => "{it.outdoor},{F64(-it.mixed.returning) / 100.0}")

  <svg
    viewBox="{scale.left} {-scale.top} {scale.width} {scale.height}"
    preserveAspectRatio="none"
    role="img"
    aria-label="Water temperature against outdoor temperature"
  >
    for water in water_ticks {
      <line class="grid" x1={scale.left} x2={scale.left + scale.width} y1={-water} y2={-water}/>
    }
    for limit in state.limits { <Column limit={limit}/> }
    if ranking.previewed is some(upgrade) {
      <polyline class="preview" points={steps_along(upgrade.limits)}/>
    }
    if state.today_curve is some(today) { <polyline class="today" points={line_through(today)}/> }
    if not state.buildings.is_empty() { <polyline class="return" points={@returns.join(" ")}/> }
    <polyline class="supply" points={line_through(state.shown_curve)}/>
  </svg>
}

// One outdoor degree: how high the water has to be, and how far above or below that it's sent.
view Column(limit: Limit) {
  live needed = limit.supply else scale.top
  live sent = state.shown_curve.supply_at(limit.outdoor)
  live x = F64(limit.outdoor) - 0.46

  <g
    data-tint={limit.set_by.map(it => tint(it.id))}
    class.cold={@sent < @needed}
    class.unworkable={limit.supply is none}
  >
    <rect class="needed" x={@x} width="0.92" y={-@needed} height={@needed - scale.bottom}/>
    <rect
      class={if @sent < @needed { "short" } else { "spare" }}
      x={@x}
      width="0.92"
      y={-max(@sent, @needed)}
      height={(@sent - @needed).abs()}
    />
    <line class="limit" x1={@x} x2={@x + 0.92} y1={-@needed} y2={-@needed}/>
  </g>
}

fn line_through(curve: Curve) -> Text {
  curve.points.map(point => "{point.outdoor},{-point.supply}").join(" ")
}

fn steps_along(limits: [Limit]) -> Text {
  steps = limits.map(limit => {
    (x, y) = (F64(limit.outdoor), -(limit.supply else scale.top))
    "{x - 0.5},{y} {x + 0.5},{y}"
  })

  steps.join(" ")
}

view Legend() {
  <ul class="legend">
    <li class="supply">"Your supply curve"</li>
    if state.today_curve is not none { <li class="today">"Today’s curve"</li> }
    <li class="needed">"Lowest workable"</li>
    <li class="return">"Return water"</li>
    if ranking.previewed is not none { <li class="preview">"After the upgrade"</li> }
  </ul>
}

view LimitStrip() {
  <ol class="limit-strip">
    for stretch in lowest.stretches(state.limits) {
      <li
        data-tint={tint(stretch.building.id)}
        style.left="{scale.percent_across(stretch.from) - 50.0 / scale.width}%"
        style.width="{F64(stretch.to - stretch.from + 1) / scale.width * 100.0}%"
        data-tip="{stretch.building.name}, {words.span(stretch.from, stretch.to)}"
      >
        {stretch.building.name}
      </li>
    }
  </ol>
}

view HoursStrip() {
  live most = state.degrees.map(degree => degree.hours).max() else 1

  <div class="hours-strip" role="img" aria-label="Hours of the winter at each outdoor degree">
    for degree in state.degrees {
      <span
        style.height="{degree.hours * 100 / @most}%"
        data-tip="{degree.hours.with_noun("hour", "hours")} at {words.celsius(degree.outdoor)}"
      ></span>
    }
  </div>
}
