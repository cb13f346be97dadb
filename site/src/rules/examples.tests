// Buildings whose answers can be worked out by hand.
import ./building { Building }

// Its radiators are just big enough at their own rating, and 8.6 m³/h carries 100 kW over 10
// degrees. So it needs 75 °C at -20 °C.
pub const textbook = Building {
  id: 1,
  name: "Textbook",
  demand: 100,
  radiators: 100,
  max_flow: 8.6,
}
