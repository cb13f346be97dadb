// The plan that's being worked on, and all that follows from it.
import storage
import ./rules/acceptance
import ./rules/lowest
import ./rules/network
import ./rules/sample

live saved = storage.slot("heating-plan", sample.district)

pub live buildings = @saved.value.buildings
pub live pipes = @saved.value.pipes
pub live winter = @saved.value.winter
pub live today = @saved.value.today
pub live curve = @saved.value.curve

pub live short_degrees = acceptance.short_degrees(@buildings, @curve)
pub live is_accepted = @short_degrees.is_empty() and not @buildings.is_empty()
pub live limits = lowest.limits(@buildings)
pub live degrees = network.run_winter(@buildings, @curve, @pipes, @winter)
