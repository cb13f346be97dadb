// One building in the street. Its windows are lit while it's warm, and ice over when it isn't.
import ../rules/building { Building }
import ../rules/heat { Running }
import ./colors { tint }
import ./words

const ground = 80
const storey = 11

// `share` is its demand as a share of the largest, which sets how big it's drawn.
pub view House(building: Building, running: Running, share: F64) {
  live opening = heat.valve_percent(building, running)

  <li data-tint={tint(building.id)} class.cold={not running.is_warm}>
    <Facade storeys={(share * 5.0).ceil().to_int_clamped(1, 5)} style={building.id.floor_mod(3)}/>
    <div class="plate">
      <strong data-tip={building.name}>{building.name}</strong>
      <span class="indoor">
        {words.to_a_tenth(running.indoor)}
        if not running.is_warm { ", cold" }
      </span>
      <span class="valve" style.--opening="{@opening}%">"valve {@opening}%"</span>
    </div>
  </li>
}

view Facade(storeys: Int, style: Int) {
  live bays = if storeys > 4 { 4 } else { 5 + style % 2 }
  live half = @bays * 6 + 3
  live eaves = ground - storeys * storey - 8

  <svg viewBox="-50 0 100 {ground}" preserveAspectRatio="xMidYMax meet" aria-hidden="true">
    <rect class="chimney" x={@half - 16} y={@eaves - 14} width="6" height="14"/>
    <rect class="wall" x={-@half} y={@eaves} width={@half * 2} height={ground - @eaves}/>
    <polygon class="roof" points={roof(style, @half + 2, @eaves)}/>
    for floor in 0..storeys {
      for bay in 0..@bays {
        <rect
          class="window"
          x={bay * 12 - @half + 6}
          y={@eaves + 5 + floor * storey}
          width="6"
          height="7"
          rx="1"
        />
      }
    }
  </svg>
}

// A gable, a hipped roof or a flat one.
fn roof(style: Int, half: Int, eaves: Int) -> Text {
  (ridge, rise) = match style {
    0 => (half, 4)
    1 => (half - 12, 10)
    else => (0, 15)
  }

  "{-half},{eaves} {-ridge},{eaves - rise} {ridge},{eaves - rise} {half},{eaves}"
}
