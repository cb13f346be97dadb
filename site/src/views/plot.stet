// The part of the chart that takes the pointer and the keys.
import ../rules/curve { Curve, Point }
import ../rules/units { Outdoor, max_supply, min_supply, nearest_supply }
import ../state
import ./presses
import ./scale
import ./words

// How near a press has to be to a point or to the line to take hold of it, in pixels.
const reach = 16.0

// A press drags the curve if it began on it, and otherwise picks the outdoor degree to look at.
data Press { pointer: Int, water: F64, is_on_curve: Bool }

pub view Plot(children: view()) {
  var press: Press? = none
  live labeled = scale.labeled(state.shown_curve.points.map(it => it.outdoor), state.outdoor)

  fn begin(event: PointerEvent) {
    // A second finger mustn't take over from the first.
    if event.button != 0 or @press.map(it => it.pointer != event.id) == true { return }

    held = degree_held(state.shown_curve, event)
    @press = Press { pointer: event.id, water: water_under(event), is_on_curve: held is not none }
    state.look_at(held else degree_under(event))
    if held is some(outdoor) { state.begin_drag(outdoor) }
  }

  fn move(event: PointerEvent) {
    began = @press else return
    if began.pointer != event.id { return }
    if began.is_on_curve {
      state.drag_by((water_under(event) - began.water).round().to_int_clamped(-999, 999))
    } else {
      state.look_at(degree_under(event))
    }
  }

  fn end(event: PointerEvent, is_kept: Bool) {
    if @press?.pointer != event.id { return }
    @press = none
    if is_kept { state.finish_drag() } else { state.cancel_drag() }
    if state.shown_curve.has_point(state.outdoor) { Window.focus(handle_id(state.outdoor)) }
  }

  <div
    class="plot"
    tabindex="-1"
    on.pointerdown={
      await presses.enter_supply_first()
      begin(event)
    }
    on.pointermove={move(event)}
    on.pointerup={end(event, true)}
    on.pointercancel={end(event, false)}
  >
    children()
    <div class="cursor" style.left="{scale.percent_across(state.outdoor)}%"></div>
    for point in state.shown_curve.points {
      <Handle point={point} has_label={@labeled.has(point.outdoor)}/>
    }
  </div>
}

view Handle(point: Point, has_label: Bool) {
  fn press_key(event: KeyEvent) {
    match event.key {
      "ArrowUp" | "ArrowRight" => nudge(point.outdoor, 1)
      "ArrowDown" | "ArrowLeft" => nudge(point.outdoor, -1)
      "PageUp" => nudge(point.outdoor, 5)
      "PageDown" => nudge(point.outdoor, -5)
      "Delete" | "Backspace" => state.set_curve(state.shown_curve.without_point(point.outdoor))
      else => return
    }

    event.prevent_default()
  }

  <div
    id={handle_id(point.outdoor)}
    class="handle"
    class.current={point.outdoor == state.outdoor}
    class.short={state.short_degrees.has(point.outdoor)}
    style.left="{scale.percent_across(point.outdoor)}%"
    style.top="{scale.percent_down(point.supply)}%"
    role="slider"
    tabindex="0"
    aria-label="Supply at {words.celsius(point.outdoor)}"
    aria-orientation="vertical"
    aria-valuemin={min_supply}
    aria-valuemax={max_supply}
    aria-valuenow={point.supply}
    aria-valuetext={words.celsius(point.supply)}
    on.focus={state.look_at(point.outdoor)}
    on.keydown={press_key(event)}
  >
    if has_label { <span>"{point.supply}°"</span> }
  </div>
}

fn handle_id(outdoor: Outdoor) -> HtmlName { "point{outdoor}" }

fn nudge(outdoor: Outdoor, degrees: Int) {
  state.look_at(outdoor)
  state.set_supply(outdoor, nearest_supply(state.shown_curve.supply_at(outdoor) + degrees))
}

// The degree of the nearest point in reach, or else of the line where it's pressed.
fn degree_held(shown: Curve, event: PointerEvent) -> Outdoor? {
  nearest = try shown.points.min_by(point => pixels_to(point, event))
  if pixels_to(nearest, event) <= reach { return nearest.outdoor }

  outdoor = degree_under(event)
  on_line = Point { outdoor, supply: shown.supply_at(outdoor) }
  if pixels_above(on_line, event).abs() <= reach { outdoor } else { none }
}

fn pixels_to(point: Point, event: PointerEvent) -> F64 {
  across = scale.percent_across(point.outdoor) / 100.0 * event.width - event.x
  across.hypot(pixels_above(point, event))
}

fn pixels_above(point: Point, event: PointerEvent) -> F64 {
  scale.percent_down(point.supply) / 100.0 * event.height - event.y
}

fn degree_under(event: PointerEvent) -> Outdoor {
  scale.outdoor_at(event.x / max(event.width, 1.0))
}

fn water_under(event: PointerEvent) -> F64 { scale.water_at(event.y / max(event.height, 1.0)) }
