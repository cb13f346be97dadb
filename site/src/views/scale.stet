// Where temperatures go on the chart. Each outdoor degree has a column, and the drawing's own
// coordinates are degrees: x is the outdoor temperature, and y is minus the water's.
import ../rules/units { Outdoor, coldest, mildest, outdoors }

pub const left = F64(coldest) - 0.5
pub const width = F64(outdoors.size)
pub const top = 125
pub const bottom = 15
pub const height = top - bottom

pub fn percent_across(outdoor: Int) -> F64 { (F64(outdoor) - left) / width * 100.0 }

pub fn percent_down(water: Int) -> F64 { F64(top - water) / F64(height) * 100.0 }

// These two take a share of the chart's width or height, from 0 to 1.
pub fn outdoor_at(across: F64) -> Outdoor {
  (left + across * width).round().to_int_clamped(coldest, mildest)
}

pub fn water_at(down: F64) -> F64 { F64(top) - down * F64(height) }

// A label is narrower than this many columns, except on a phone, where plot.css shows only one.
const label_columns = 3

// Which of the points at these degrees have room for a label.
pub fn labeled(points: [Outdoor], selected: Outdoor) -> List<Outdoor> {
  claim result.has(selected) == points.has(selected)
  claim every one in result {
    every other in result { one == other or (one - other).abs() >= label_columns }
  }

  // A label is only left out to make room for another.
  claim every point in points {
    any shown in result { (point - shown).abs() < label_columns }
  }

  var shown: List<Outdoor> = if points.has(selected) { [selected] } else { [] }
  for point in points {
    if shown.all(other => (point - other).abs() >= label_columns) { shown.push(point) }
  }

  shown
}

expect labeled([-20, -19, -17, 13, 14, 15], 15) == [15, -20, -17]
