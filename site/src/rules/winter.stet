// How many hours of a heating season are spent at each outdoor temperature.
import json { Json }
import ./units { Outdoor, coldest, outdoors }

// October to April.
pub const season_hours = 212 * 24

// Each winter is a bell curve of outdoor temperatures, cut off at the ends of the checked range.
pub table Winter | label: Str | middle: F64 | spread: F64 {
  mild           | "Mild"     | 5.0         | 5.0
  typical        | "Typical"  | 1.0         | 6.0
  harsh          | "Harsh"    | -4.0        | 7.0
}

pub Winter is Json

const hours_by_winter: List<List<Int>> = Winter.all.map(share_out_hours)

pub fn Winter.hours_at(self, outdoor: Outdoor) -> Int {
  hours_by_winter[Int(self)][outdoor - coldest]
}

// Rounding the running total, and not each share, makes the hours add up to the season exactly.
fn share_out_hours(winter: Winter) -> List<Int> {
  weights = outdoors.map(it => (-((F64(it) - winter.middle) / winter.spread).powi(2) / 2.0).exp())
  totals = List.filled_by(weights.size + 1, count => {
    (F64(season_hours) * weights[..count].sum() / weights.sum()).round().to_int_clamped()
  })

  List.filled_by(weights.size, i => totals[i + 1] - totals[i])
}

test "every winter lasts the whole season, and peaks at its middle" (winter: Winter) {
  expect outdoors.sum(it => winter.hours_at(it)) == 5088
  expect outdoors.max_by(it => winter.hours_at(it)) == winter.middle.to_int()
}
