// The plan that's being worked on, its history, and whatever several views derive from it.
import storage
import extra/undo
import widgets/toasts
import ./rules/acceptance
import ./rules/building { Building }
import ./rules/curve { Curve, Point }
import ./rules/lowest
import ./rules/network
import ./rules/picking { Picks }
import ./rules/plan { Plan }
import ./rules/sample
import ./rules/units { Outdoor, Supply, coldest, nearest_supply }
import ./rules/ways { Way }
import ./rules/work

// A drag only shows on top of the saved curve until it's let go, so it can be dropped at any time.
data Drag { outdoor: Outdoor, from: Supply, to: Supply }

// Whether a tab had been showing the saved plan, or had missed another tab's change.
pub type Standing = was_current | was_behind

var history = undo.History<Plan>.new(max_steps: 200)
var drag: Drag? = none

// The outdoor degree that's being looked at.
pub var outdoor: Outdoor = -6

// Picks aren't part of the plan, and last only as long as the buildings that they were made for.
pub var picks: Picks = Map()
var picked_for: List<Building> = []

live saved = storage.slot("heating-plan", sample.district, on.outside_change: follow_other_tab())

pub live buildings = @saved.value.buildings
pub live pipes = @saved.value.pipes
pub live margin = @saved.value.margin
pub live winter = @saved.value.winter
pub live today_curve = @saved.value.today
pub live next_id = @saved.value.next_id()
pub live settled_curve = @saved.value.curve
pub live shown_curve = dragged(@settled_curve, @drag)
pub live is_save_unreadable = @saved.is_unreadable
pub live can_undo = @history.can_undo()
pub live can_redo = @history.can_redo()

pub live checked = acceptance.check(@buildings, @shown_curve, @margin)
pub live short_degrees = @checked.short_degrees
pub live is_accepted = @checked.is_accepted
pub live limits = lowest.limits(@buildings, @margin)
pub live lowest_curve = lowest.curve_along(@limits)
pub live degrees = network.run_winter(@buildings, @shown_curve, @margin, @pipes, @winter)
pub live day = @degrees[@outdoor - coldest]
pub live lowest_losses = @lowest_curve.map(it => losses(@buildings, it))
pub live today_losses = @today_curve.map(it => losses(@buildings, it))

// This waits for a drag to be let go, which keeps the drag smooth.
pub live jobs = work.jobs(@buildings, @settled_curve, @margin)

pub fn whole_plan() -> Plan { @saved.value }

// The megawatt-hours that this plan's pipes would lose in its winter.
pub fn losses(heated: [Building], followed: Curve) -> F64 {
  network.megawatt_hours_lost(network.run_winter(heated, followed, @margin, @pipes, @winter))
}

pub fn look_at(chosen: Outdoor) { @outdoor = chosen }

pub fn pick(id: Int, way: Way) {
  @picks[id] = way
  @picked_for = @buildings
}

// A tab that's frozen doesn't hear of another's saves. So before it acts on what it shows, it reads
// the saved plan again. If that's another, it now shows that one, and asks for the act again.
pub fn catch_up_with_notice() -> Standing {
  shown = copy @saved.value
  @saved.read_again()
  if @saved.value == shown { return :was_current }

  toasts.show(
    "Another tab had changed the plan. It’s up to date now, so try again.",
    kind: :warning,
  )
  :was_behind
}

// Makes a change as one step that can be undone. It returns false if the tab was behind.
pub fn change(make_change: fn(edit Plan)) -> ignorable Bool {
  if catch_up_with_notice() == :was_behind { return false }

  var changed = copy @saved.value
  @history.change(edit changed, make_change)
  save(changed)
  true
}

// The same, and if it makes any difference, announces it with a button that takes it back.
pub fn change_with_notice(message: Text, make_change: fn(edit Plan)) {
  before = copy @saved.value
  if change(make_change) and @saved.value != before { offer_to_restore(before, message) }
}

pub fn set_curve(next: Curve) { change(it => it.curve = next) }

// Asking for the supply that's already sent adds no point.
pub fn set_supply(at: Outdoor, supply: Supply) {
  if supply == @shown_curve.supply_at(at) { return }
  set_curve(@shown_curve.with_point(Point { outdoor: at, supply }))
}

pub fn undo_change() {
  if catch_up_with_notice() == :was_behind { return }

  var earlier = copy @saved.value
  if @history.undo(edit earlier) { save(earlier) }
}

pub fn redo_change() {
  if catch_up_with_notice() == :was_behind { return }

  var later = copy @saved.value
  if @history.redo(edit later) { save(later) }
}

// Announces the change that's just been made, with a button that takes it back. That doesn't use
// Undo, since the latest step may be another one by then, even if the plan looks the same.
pub action offer_to_restore(before: Plan, message: Text) {
  overlap if running

  announced = copy @saved.value
  if not await toasts.show_with_button(message, "Take it back") { return }
  if @saved.value == announced {
    change(it => it = before)
  } else {
    toasts.show("The plan has changed since then. Use Undo to step back.")
  }
}

pub fn begin_drag(at: Outdoor) {
  supply = @saved.value.curve.supply_at(at)
  @drag = Drag { outdoor: at, from: supply, to: supply }
}

pub fn drag_by(distance: Int) {
  if edit @drag is some(held) { held.to = nearest_supply(held.from + distance) }
}

pub fn finish_drag() {
  if @drag is not none { set_curve(@shown_curve) }
}

pub fn cancel_drag() { @drag = none }

fn dragged(start: Curve, held: Drag?) -> Curve {
  match held {
    some(it) if it.to != it.from => start.with_point(Point { outdoor: it.outdoor, supply: it.to })
    else => start
  }
}

fn save(next: Plan) {
  @drag = none
  @saved.set(next)
  drop_outdated_picks()
}

// Another tab has changed the plan, and an Undo here would erase its work.
fn follow_other_tab() {
  @drag = none
  @history.clear()
  drop_outdated_picks()
}

fn drop_outdated_picks() {
  if not @picks.is_empty() and @buildings != @picked_for { @picks.clear() }
}
