// Where temperatures go on the chart. Each outdoor degree has a column, and the drawing's own
// coordinates are degrees: x is the outdoor temperature, and y is minus the water's.
import ../rules/units { coldest, outdoors }

pub const left = F64(coldest) - 0.5
pub const width = F64(outdoors.size)
pub const top = 125
pub const bottom = 20
pub const height = top - bottom

pub fn percent_across(outdoor: Int) -> F64 { (F64(outdoor) - left) / width * 100.0 }

pub fn percent_down(water: Int) -> F64 { F64(top - water) / F64(height) * 100.0 }
