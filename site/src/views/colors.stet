import ../rules/building { Building }

// Each building keeps one color wherever it's shown. The style sheet turns this into `--tint`.
pub fn tint(building: Building) -> Int { building.id.floor_mod(8) }
