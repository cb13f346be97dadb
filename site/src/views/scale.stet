// Where temperatures go on the chart. Each outdoor degree has a column, and the drawing's own
// coordinates are degrees: x is the outdoor temperature, and y is minus the water's.
import ../rules/units { Outdoor, coldest, mildest, outdoors }

pub const left = F64(coldest) - 0.5
pub const width = F64(outdoors.size)
pub const top = 125
pub const bottom = 15
pub const height = top - bottom

pub fn percent_across(outdoor: Int) -> F64 { (F64(outdoor) - left) / width * 100.0 }

pub fn percent_down(water: Int) -> F64 { F64(top - water) / F64(height) * 100.0 }

// These two take a share of the chart's width or height, from 0 to 1.
pub fn outdoor_at(across: F64) -> Outdoor {
  (left + across * width).round().to_int_clamped(coldest, mildest)
}

pub fn water_at(down: F64) -> F64 { F64(top) - down * F64(height) }
