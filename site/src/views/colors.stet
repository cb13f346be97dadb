// Each building keeps one color wherever it's shown. The style sheet turns this into `--tint`.
pub fn tint(building_id: Int) -> Int { building_id.floor_mod(8) }
