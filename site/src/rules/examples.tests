// Buildings whose answers can be worked out by hand, and the first line of a file of buildings.
import ./building { Building }
import ./curve { Curve }
import ./lowest
import ./sample

// Its radiators are just big enough at their own rating, and 8.6 m³/h carries 100 kW over 10
// degrees. So it needs 75 °C at -20 °C.
pub const textbook = Building {
  id: 1,
  name: "Textbook",
  demand: 100,
  radiators: 100,
  max_flow: 8.6,
}

// Its radiators are generous, but its flow has to cool by 57 degrees at -20 °C. So it needs hotter
// water than the textbook building in hard frost, and cooler water on mild days.
pub const narrow_pipe = Building {
  id: 2,
  name: "Narrow",
  demand: 100,
  radiators: 200,
  max_flow: 1.5,
}

// The sample's lowest curve, five degrees lower.
pub fn five_lower() -> Curve {
  found = lowest.curve_along(lowest.limits(sample.district.buildings, 0))
  (found else panic("the sample can be heated")).shifted(-5)
}

// A file may leave out its rooms.
pub const short_header = "name,demand_kw,radiators_kw,max_flow_m3h"
pub const header = "{short_header},room_c"
