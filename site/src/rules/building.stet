// What an operator enters about a building.
import json { Json }

pub type Kilowatts = Decimal(1)
pub type CubicMetersAnHour = Decimal(2)

pub const largest_rating: Kilowatts = 20_000
pub const largest_flow: CubicMetersAnHour = 500

pub type Name = Text
  where not it.is_blank() and it.size <= 80,
    "Give it a name of 1 to 80 characters, or fewer with accents."

pub type Demand = Kilowatts where 1 <= it <= 5000, "Give a demand from 1 to 5000 kW."
pub type Rating = Kilowatts where 1 <= it <= largest_rating, "Give a size from 1 to 20000 kW."

pub type Flow = CubicMetersAnHour
  where 0.01 <= it <= largest_flow, "Give a flow from 0.01 to 500 m³/h."

// Every room is warmer than the mildest day, so a building always needs some heat.
pub type Room = Int where 16 <= it <= 25, "Give a whole number from 16 to 25."

pub data Building {
  key id: Int,
  name: Name,
  // The heat that keeps it at `room` when it's -20 °C outdoors.
  demand: Demand,
  // What its radiators give off with water at 75 °C in and 65 °C out, in a room at 20 °C.
  radiators: Rating,
  max_flow: Flow,
  room: Room = 20,
}

pub Building is Json
